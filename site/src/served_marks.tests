// Served sessions and absences, on the page. The plan's rules are tested in served_sessions.tests.
import test_tabs { BrowserTab, css, open_tab, role, wait }
import ./helpers { oud_trial, plan_of, with_served, with_setup }
import ./page_helpers {
  carry, choose, choose_file, key_on, open_with, orders_on, place, saved_text, served_on, totals_on,
}

with test_tabs

fn open_served() -> BrowserTab {
  tab = open_with(oud_trial())
  choose(tab, "Session 1", "Mark as served")
  tab
}

fn expect_session_one_as_smelled(tab: BrowserTab, excluded_codes: [Str] = []) {
  tab.click("Key")
  expect tab.texts(css(".key:has(.served-badge) h2")) == ["Oud trial: key to session 1"]
  expect tab.count(css(".key:has(.served-badge) .pause-mark")) == 0
  key = key_on(tab)
  expect key.editions[0] == "112092"
  expect key.servings()[..6]
    == ["101 Rose de mai", "102 Iris", "105 Iris", "106 Oud", "109 Oud", "110 Rose de mai"].map(
      it => if excluded_codes.has(it.first_bytes(3)) { "{it} excluded" } else { "{it}" }
    )
}

test "a served session is the same after typing, dragging, clearing, searching and a reload" {
  set_time_limit(120s)
  tab = open_served()
  saved = saved_text(tab)
  for (position, key) in [(0, "c"), (1, "delete")] {
    tab.press_in(place(0, 0, position), key)
    expect tab.has_text(css(".toast"), "Session 1 has been served.")
    tab.click("Dismiss")
  }

  carry(tab, place(0, 1, 0), place(0, 0, 0))
  expect tab.count(css(".barred")) == 6
  tab.pointer_up()
  expect tab.has_text(css(".toast"), "Session 1 has been served.")
  expect saved_text(tab) == saved

  choose(tab, "Session 2", "Clear all that isn't pinned")
  tab.click("Fill the gaps")
  wait(3s)
  if tab.is_enabled("Even out") { tab.click("Even out") }
  wait(3s)
  tab.reload()
  expect served_on(tab) == ["Session 1"] and tab.is_visible("12 of 12 positions filled")
  expect_session_one_as_smelled(tab)
}

test "the other sessions are evened out around a served one" {
  tab = open_with(with_served(plan_of(2, ["A A", "A A"]), 0))
  expect tab.texts(css(".suggestions small:not(.muted)")) == ["S2 · 1st", "S2 · 1st"]
  tab.click("Even out")
  wait(3s)
  expect orders_on(tab) == ["A", "B", "A", "B"]
}

test "a served session's gaps are neither reported nor filled" {
  set_time_limit(120s)
  tab = open_with(oud_trial())
  for position in 0..2 { tab.press_in(place(2, 0, position), "delete") }
  tab.click("Sheets")
  expect tab.is_visible("2 positions are still empty.")
  tab.click("Orders")
  choose(tab, "Session 1", "Mark as served")
  expect tab.is_disabled("Fill the gaps")
  tab.click("Sheets")
  expect tab.count(css(".alert")) == 0

  tab.click("Orders")
  choose(tab, "Session 2", "Clear all that isn't pinned")
  tab.click("Fill the gaps")
  wait(3s)
  expect tab.is_visible("Filled 6 positions.") and orders_on(tab)[4] == ".."
}

test "a later exclusion leaves a served session alone, and reopening asks before it takes from it" {
  set_time_limit(120s)
  tab = open_served()
  tab.click("Study")
  tab.type("Excluded for Anne", "ros")
  tab.click(role(:option, "Rose de mai"))
  expect tab.is_visible("1 serving was taken out of the orders.")
  tab.click("Save to file")
  for button in ["New", "Blank study", "Replace"] { tab.click(button) }
  choose_file(tab, tab.downloads()[0].text())
  expect orders_on(tab)[..2] == ["AB", "C."] and totals_on(tab) == ["3", "4", "4"]
  expect_session_one_as_smelled(tab, excluded_codes: ["101"])

  choose(tab, "Session 1", "Reopen")
  expect tab.has_text(role(:dialog), "1 serving is now excluded")
  tab.click("Cancel")
  expect served_on(tab) == ["Session 1"]
  choose(tab, "Session 1", "Reopen")
  tab.click("Reopen")
  expect orders_on(tab)[0] == ".B" and totals_on(tab) == ["2", "4", "4"] and served_on(tab) == []
  tab.click("Undo")
  expect_session_one_as_smelled(tab, excluded_codes: ["101"])
}

test "a change to the study that would disturb a served session is refused, and names it" {
  set_time_limit(120s)
  tab = open_served()
  saved = saved_text(tab)
  tab.click("Study")
  for control in ["Remove sample Oud", "Remove panelist Bruno", "1", "3"] {
    if control.to_int() is none {
      tab.click(control)
    } else {
      tab.type("Positions per session", control)
    }

    expect tab.is_visible("Session 1 has been served. To make that change, reopen it first.")
    tab.click("Dismiss")
  }

  expect saved_text(tab) == saved and tab.value("Positions per session") == "2"
  tab.type("Sessions", "1")
  tab.click("Orders")
  expect orders_on(tab) == ["AB", "BC", "CA"]

  tab.click("Undo")
  choose(tab, "Session 2", "Mark as served")
  tab.click("Study")
  tab.type("Sessions", "1")
  expect tab.has_text(css(".toasts"), "Session 2 has been served.") and tab.value("Sessions") == "2"
}

test "a scent that's marked heavy later gets no pause in a served session" {
  tab = open_served()
  for control in ["Study", "Oud is heavy", "Sheets"] { tab.click(control) }
  expect tab.texts(css(".sheet li:has(.pause) .blotter")) == ["103", "112"]
  expect tab.texts(css(".edition"))[0] == "Edition 112092"
  expect_session_one_as_smelled(tab)
  expect tab.count(css(".place .pause-mark")) == 2
    and tab.count(css(".place.served .pause-mark")) == 0
  choose(tab, "Session 1", "Reopen")
  expect tab.count(css(".place .pause-mark")) == 4
}

test "if another tab excludes more while the question is open, nothing is reopened" {
  one = open_with(with_setup(with_served(oud_trial(), 0), it => it.set_excluded(0, [0])))
  other = open_tab("/")
  choose(one, "Session 1", "Reopen")
  other.click("Study")
  other.type("Excluded for Bruno", "oud")
  other.click(role(:option, "Oud"))
  one.click("Reopen")
  expect one.is_visible("The study was changed meanwhile, so nothing was reopened.")
  expect_session_one_as_smelled(one, excluded_codes: ["101", "106"])
}

test "an absent panelist's order is in no count, until they're unmarked" {
  set_time_limit(120s)
  tab = open_served()
  expect tab.is_visible("Oud comes right after Iris 2 times.")
  choose(tab, place(1, 0, 0), "Mark Bruno as absent")
  tab.reload()
  expect totals_on(tab) == ["4", "3", "3"]
  for count in [
    "Oud comes right after Iris 1 time.",
    "3 people smell both Rose de mai and Iris.",
    "2 people smell both Rose de mai and Oud.",
    "2 people smell both Iris and Oud.",
    "10 of 12 positions filled, not counting 2 marked absent",
  ] {
    expect tab.is_visible(count)
  }

  expect tab.texts(css("td:has(.absent-badge)")) == ["B Iris C Oud absent"]
  expect tab.name_of(place(1, 0, 0)) == "Bruno, session 1, 1st: Iris, served, absent"
  choose(tab, place(1, 0, 0), "Unmark Bruno as absent")
  expect totals_on(tab) == ["4", "4", "4"] and tab.count(css(".absent-badge")) == 0
  tab.click("Undo")
  expect totals_on(tab) == ["4", "3", "3"]
  choose(tab, "Session 1", "Reopen")
  expect totals_on(tab) == ["4", "4", "4"] and tab.count(css(".absent-badge")) == 0
}

test "an absence is flagged in the key and the spreadsheet, and changes no sheet" {
  set_time_limit(120s)
  tab = open_served()
  tab.click("Sheets")
  sheets = tab.texts(css(".sheet"))
  tab.click("Orders")
  choose(tab, place(1, 0, 0), "Mark Bruno as absent")
  expect_session_one_as_smelled(tab)
  tab.click("Sheets")
  expect tab.texts(css(".sheet")) == sheets and sheets.size == 6

  tab.click("Key")
  expect tab.texts(css(".trays tr:has(.absent-badge) td"))
    == ["P02 Bruno absent", "105 Iris", "106 Oud"]
  expect tab.texts(css(".blotters dd"))
    == ["101 110", "102 105 (absent)", "106 (absent) 109", "104 107", "108 111", "103 112"]
  tab.click("Download CSV")
  csv = tab.downloads()[0].text()
  rows = csv.lines()
  expect rows.filter(row => row.ends_with(",yes")).map(row => row.first_bytes(3)) == ["105", "106"]
  expect rows.count(row => row.ends_with(",no")) == 10
}
