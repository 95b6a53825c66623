// Marking people away, on the page. The plan's rules for it are tested in away.tests.
import test_tabs { BrowserTab, css, role }
import ./helpers { plan_of, two_days, with_away }
import ./page_helpers {
  carry, choose, choose_file, expect_filling, figures_on, key_on, open_two_days, open_with,
  orders_on, place, saved_text, switch_balancing, totals_on,
}

with test_tabs

const mark = "Mark David away from session 2"
const mark_all = "Mark David away from every session that isn't served"
const unmark = "Unmark David as away from session 2"

// The orders that are flagged, as their first positions are named.
fn away_on(tab: BrowserTab) -> List<Text> {
  var names = List<Text>()
  for panelist in 0..4 {
    for session in 0..3 {
      flagged = css("td:has(.away-badge) #place-{panelist}-{session}-0")
      if tab.count(flagged) == 1 { names.push(tab.name_of(flagged)) }
    }
  }

  names
}

fn set_sessions(tab: BrowserTab, count: Int) {
  tab.click("Study")
  tab.type("Sessions", "{count}")
  tab.click("Orders")
}

test "marking takes out even a pinned serving, in one step, and the codes are never drawn again" {
  set_time_limit(120s)
  tab = open_two_days()
  switch_balancing(tab)
  for item in ["Pin in place", mark] { choose(tab, place(3, 1, 0), item) }
  expect tab.is_visible("2 servings were taken out of the orders.")
  expect tab.is_visible("14 of 14 positions filled") and tab.is_disabled("Fill the gaps")
  expect totals_on(tab) == ["4", "3", "4", "3"] and figures_on(tab)[5] == "9"
  expect away_on(tab) == ["David, session 2, 1st: empty, away"]
  expect tab.texts(css(".badge")) == ["away"]

  tab.click("Undo")
  expect tab.name_of(place(3, 1, 0)) == "David, session 2, 1st: Iris, pinned"
  expect key_on(tab).servings_of("David")[2..] == ["115 Iris", "116 Musk"]
  tab.click("Redo")
  tab.reload()
  choose(tab, place(3, 1, 0), unmark)
  expect orders_on(tab)[7] == ".." and tab.is_visible("14 of 16 positions filled")
  expect_filling(tab, 2)
  expect key_on(tab)
    .servings_of("David")
    .all(it => not it.starts_with("115") and not it.starts_with("116"))
}

test "nothing can be typed, dragged, swapped or chosen for someone who's away, and trying says so" {
  set_time_limit(120s)
  tab = open_with(with_away(two_days(), 3, 1))
  (saved, target) = (saved_text(tab), place(3, 1, 0))
  match each("type", "drag", "rack", "swap", "choose") {
    "type" => tab.press_in(target, "b")
    "drag" => {
      carry(tab, place(2, 1, 1), target)
      expect tab.count(css(".barred")) == 2
      tab.pointer_up()
    }
    "rack" => {
      carry(tab, css(".rack .vial", showing: "Iris"), target)
      tab.pointer_up()
    }
    "swap" => for it in [place(2, 1, 1), "Swap with another position", target] { tab.click(it) }
    else => {
      tab.click(target)
      expect tab.texts(role(:menuitem)) == [unmark, mark_all]
    }
  }

  expect tab.is_visible("David is away from session 2.") and saved_text(tab) == saved
}

test "someone who's away gets no sheet and no row in the spreadsheet, and the key lists them" {
  set_time_limit(120s)
  tab = open_with(with_away(two_days(), 3, 1))
  tab.click("Sheets")
  expect tab.texts(css(".sheet header strong")) == ["P01", "P02", "P03", "P04", "P01", "P02", "P03"]
  expect tab.count(css(".alert")) == 0
  tab.click("Key")
  expect tab.texts(css(".key:has(.away-list) :is(h2, .away-list)"))
    == ["Two days: key to session 2", "Away: P04 David"]
  expect tab.texts(css(".trays tr:has(.away-badge) td")) == ["P04 David away", "–", "–"]
  tab.click("Download CSV")
  csv = tab.downloads()[0].text()
  expect csv.lines().size == 15 and csv.lines()[0].ends_with("letter,sample,heavy,absent")
}

test "someone who has left is away from all that isn't served, through serving, reopening and a file" {
  set_time_limit(120s)
  tab = open_two_days()
  set_sessions(tab, 3)
  for control in ["Session 1", "Mark as served"] { tab.click(control) }
  choose(tab, place(3, 1, 0), mark_all)
  expect tab.is_visible("2 servings were taken out of the orders.")
  away: List<Text> = ["David, session 2, 1st: empty, away", "David, session 3, 1st: empty, away"]
  expect away_on(tab) == away
  tab.click("Undo")
  expect away_on(tab) == [] and orders_on(tab)[9..] == ["CA", "BD", ".."]
  tab.click("Redo")
  expect_filling(tab, 6)
  expect key_on(tab).servings_of("David") == ["113 Oud", "114 Rose", "–", "–", "–", "–"]

  for control in ["Session 2", "Mark as served", place(3, 1, 0)] { tab.click(control) }
  expect tab.is_visible("David is away from session 2.") and tab.count(role(:menuitem)) == 0
  tab.press("escape")
  for control in ["Session 2", "Reopen", "Save to file"] { tab.click(control) }
  expect away_on(tab) == away

  (text, saved) = (tab.downloads()[0].text(), saved_text(tab))
  for button in ["New", "Blank study", "Replace"] { tab.click(button) }
  choose_file(tab, text)
  expect away_on(tab) == away and saved_text(tab) == saved

  serving = `[{"panelist":3,"session":2,"position":0},{"sample":1,"code":1000,"is_pinned":false}],`
  choose_file(tab, text.replace(`"servings":[`, `"servings":[` + serving))
  expect tab.is_visible("That file isn't a valid study, so nothing was changed.")
}

test "a session or a panelist that's added has no marks from the one that was removed" {
  set_time_limit(120s)
  tab = open_two_days()
  choose(tab, place(3, 1, 0), mark)
  for count in [1, 2] { set_sessions(tab, count) }
  expect away_on(tab) == []
  expect_filling(tab, 8)

  choose(tab, place(3, 1, 0), mark)
  for control in ["Study", "Remove panelist David"] { tab.click(control) }
  tab.type("New panelists", "Zoé")
  for control in ["Add panelists", "Orders"] { tab.click(control) }
  expect away_on(tab) == []
  expect_filling(tab, 4)
}

test "someone with no servings can be marked, and unmarking is a step to undo" {
  set_time_limit(120s)
  tab = open_with(plan_of(2, [". .", ". .", ". .", ". ."]))
  choose(tab, place(3, 1, 0), mark_all)
  expect tab.is_visible("0 servings were taken out of the orders.")
  expect tab.is_visible("0 of 6 positions filled")
  tab.click(place(3, 1, 0))
  expect tab.texts(role(:menuitem)) == [unmark]
  tab.click(unmark)
  expect tab.is_visible("0 of 7 positions filled") and tab.is_focused(place(3, 1, 0))
  tab.click("Undo")
  expect tab.is_visible("0 of 6 positions filled")
}
