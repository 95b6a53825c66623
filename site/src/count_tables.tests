import json
import test_tabs { BrowserTab, css, role }
import ./helpers { plan_of, two_days_text, with_setup }
import ./page_helpers { choose_file, open_two_days, open_with, place, saved_text, totals_on }

with test_tabs

fn open_uneven() -> BrowserTab { open_with(plan_of(3, ["AB AC", "AB .B", "AB CA"])) }

fn cells(tab: BrowserTab, table: Str) -> Text { tab.texts(css(".of-{table} .count")).join("") }

fn lit(tab: BrowserTab) -> Text { tab.texts(css(".place:not(.dimmed) .letter")).join("") }

test "the tables show counts that were worked out by hand" {
  tab = open_uneven()
  expect cells(tab, "positions") == "415" + "044" + "112"
  expect cells(tab, "pairs") == "·32" + "3·2" + "22·"
  expect cells(tab, "successions") == "·31" + "0·0" + "10·"
  expect tab.texts(css(".share")) == ["even at 1–2", "even at 2–3", "even at 0–1"]
  expect tab.texts(css(".balance .figure")) == ["2", "7", "0", "3", "1"]
  expect tab.texts(css(".imbalance")) == ["13"]
  expect (tab.attribute(css(".balance dl div:nth-child(2) .gauge span"), "style") else "").contains(
    "41%"
  )
}

test "counts are marked if they're over or under their share" {
  tab = open_uneven()
  expect tab.texts(css(".count.is-over")) == ["4", "5", "4", "3"]
  expect tab.texts(css(".count.is-under")) == ["1", "0", "1", "2"]
}

test "the tables follow an edit" {
  tab = open_uneven()
  tab.press_in(place(1, 1, 0), "c")
  expect cells(tab, "positions") == "415" + "044" + "213"
  expect cells(tab, "pairs") == "·33" + "3·3" + "33·"
  expect cells(tab, "successions") == "·31" + "0·0" + "11·"
}

test "the tables are right when a letter is missing from the samples" {
  tab = open_with(with_setup(plan_of(3, ["AC", "AC", "CA"]), it => it.remove_sample(1)))
  expect tab.texts(css(".of-successions th .letter")) == ["A", "C"]
  expect cells(tab, "successions") == "·2" + "1·"
}

test "pointing at a count says what it means, and lights the servings behind it" {
  tab = open_uneven()
  for (meaning, letters) in [
    ("Rose comes right after Oud 1 time.", "CA"),
    ("2 people smell both Iris and Oud.", "BCBC"),
    ("Rose is in 1st position 4 times.", "AAAA"),
    ("Oud is served 2 times.", "CC"),
    ("Rose comes right after Iris 0 times.", ""),
  ] {
    tab.hover(meaning)
    expect tab.texts(css(".caption")) == [meaning] and lit(tab) == letters
  }
}

test "a click keeps a count's servings lit, until all are shown again" {
  tab = open_uneven()
  tab.click("Oud is served 2 times.")
  tab.hover(css("h1"))
  expect lit(tab) == "CC"
  tab.click("Show all")
  expect lit(tab) == "ABACABBABCA"
}

test "the Tab key reaches a count, which lights its servings" {
  tab = open_uneven()
  tab.press_in(role(:region, "Positions"), "tab")
  expect tab.texts(css(".caption")) == ["Rose is in 1st position 4 times."] and lit(tab) == "AAAA"
}

fn shown(tab: BrowserTab) -> Text { "{tab.texts(css(".caption"))[0]} {lit(tab)}" }

test "the arrows reach every count, and show and keep what the pointer does" {
  set_time_limit(120s)
  tab = open_with(with_setup(plan_of(4, ["AC AD", "AC .C", "AC DA"]), it => it.remove_sample(1)))
  title = each("Positions", "Pairs", "Successions")
  var pointed = List<Text>(), reached = List<Text>()
  for row in 1..=3 {
    for column in 2..=4 {
      tab.hover(css(".of-{title.lower_ascii()} tr:nth-child({row}) td:nth-child({column}) .count"))
      pointed.push(shown(tab))
    }
  }

  tab.hover(css("h1"))
  tab.press_in(role(:region, title), "tab")
  for _ in 1..=3 {
    for key in ["right", "right", "home"] {
      reached.push(shown(tab))
      tab.press(key)
    }

    tab.press("down")
  }

  expect reached == pointed and Set.of(reached).size >= 7
  for key in ["enter", "tab"] { tab.press(key) }
  tab.focus("Save to file")
  expect shown(tab).replace(" Show all", "") == pointed[6]
}

test "a table keeps its stop for the Tab key when it shrinks, or goes and comes back" {
  tab = open_uneven()
  tab.focus("Oud is served 2 times.")
  smaller = plan_of(2, ["A"])
  tab.store(:unsent, "study", json.encode(smaller))
  tab.press_in(role(:region, "Positions"), "tab")
  expect tab.is_focused("Iris is served 0 times.")
  tab.store(:unsent, "study", json.encode(with_setup(smaller, it => it.samples = [])))
  tab.store(:unsent, "study", json.encode(smaller))
  expect tab.count(css(".count[tabindex='0']")) == 3
}

test "Repeats says what it counts, which isn't the order of the sessions" {
  tab = open_with(plan_of(4, ["AB AB CD CD"]))
  repeats = css(".balance dl div:last-child")
  expect tab.texts(repeats) == ["Repeats 0"]
  expect tab.attribute(repeats, "data-tip")
    == "Each person gets all the samples they may smell equally often."
}

fn scopes_on(tab: BrowserTab) -> List<Text> { tab.texts(css(".counts .scope")) }

test "one session's tables have its own counts, shares, colors and lit servings" {
  set_time_limit(120s)
  tab = open_two_days()
  expect scopes_on(tab) == ["All sessions"; 3] and totals_on(tab) == ["4"; 4]
  tab.type("Tables show", "Session 1")
  expect scopes_on(tab) == ["Session 1"; 3]
  expect tab.texts(css(".share")) == ["even at 1", "even at 0–1", "even at 0–1"]
  expect cells(tab, "positions") == "224" + "112" + "112" + "000"
  expect tab.texts(css(".of-positions td:last-child .is-over")) == ["4"]
  expect tab.texts(css(".of-positions td:last-child .is-under")) == ["0"]
  expect cells(tab, "pairs") == "·220" + "2·00" + "20·0" + "000·"
  expect cells(tab, "successions") == "·110" + "1·00" + "10·0" + "000·"

  tab.hover("Iris is served 2 times in session 1.")
  expect shown(tab) == "Iris is served 2 times in session 1. BB"
  expect tab.count(css("#place-0-0-1:not(.dimmed), #place-1-0-0:not(.dimmed)")) == 2
  tab.hover("2 people smell both Rose and Iris in session 1.")
  expect lit(tab) == "ABBA"
  expect tab.texts(css(".imbalance")) == ["0"] and tab.is_disabled("Undo")
  expect saved_text(tab) == two_days_text()

  tab.type("Tables show", "Session 2")
  expect totals_on(tab) == ["0", "2", "2", "4"]
  tab.type("Tables show", "All sessions")
  expect totals_on(tab) == ["4"; 4]
}

test "the tables show all sessions once theirs has gone, or after a reload or another study" {
  set_time_limit(120s)
  tab = open_two_days()
  tab.type("Tables show", "Session 2")
  match each("shrink", "reload", "open") {
    "shrink" => {
      tab.click("Study")
      tab.type("Sessions", "1")
      tab.click("Orders")
      expect scopes_on(tab) == ["All sessions"; 3] and totals_on(tab) == ["4", "2", "2", "0"]
      tab.click("Undo")
    }
    "reload" => tab.reload()
    else => {
      choose_file(tab, two_days_text())
      tab.click("Replace")
    }
  }

  expect scopes_on(tab) == ["All sessions"; 3] and totals_on(tab) == ["4"; 4]
  expect tab.value("Tables show") == ""
}
