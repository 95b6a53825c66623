import test_tabs { css, open_tab, wait }
import ./helpers { plan_of, with_setup }
import ./page_helpers { choose, open_with, orders_on, place, served_on }

with test_tabs

// Only Anne may smell B, so the imbalance can fall from 8 to 2, and a search runs all its rounds.
fn never_even() -> Plan {
  with_setup(plan_of(2, ["A", "A", "A", "A"]), setup => {
    for panelist in 1..4 { setup.set_excluded(panelist, [1]) }
  })
}

test "the example can be evened out completely, in one step that can be undone" {
  set_time_limit(120s)
  tab = open_tab("/")
  before = orders_on(tab)
  tab.click("Even out")
  wait(3s)
  expect tab.is_visible("The imbalance went from 17 to 0.")
  expect tab.count(css(".count.is-over, .count.is-under")) == 0 and tab.is_disabled("Even out")
  tab.click("Undo")
  expect orders_on(tab) == before
}

test "filling keeps what was placed by hand, and says what it couldn't fill" {
  tab = open_with(with_setup(plan_of(3, ["C..", "AB."]), it => it.set_excluded(0, [1])))
  tab.click("Fill the gaps")
  wait(3s)
  expect orders_on(tab) == ["CA.", "ABC"]
  expect tab.is_visible(
    "Filled 2 positions. 1 stays empty, for lack of a sample that's allowed there."
  )
}

test "a second search that finds nothing better says so" {
  tab = open_with(never_even())
  for report in [
    "The imbalance went from 8 to 2.",
    "Nothing more even was found, so the orders are as they were.",
  ] {
    tab.click("Even out")
    wait(3s)
    expect tab.is_visible(report) and orders_on(tab) == ["B", "A", "A", "A"]
  }
}

test "a search that's canceled changes nothing" {
  tab = open_with(never_even())
  tab.click("Even out")
  wait(200ms)
  tab.click("Cancel")
  wait(3s)
  expect orders_on(tab) == ["A", "A", "A", "A"]
}

test "an edit during a search isn't overwritten" {
  tab = open_with(never_even())
  tab.click("Even out")
  wait(200ms)
  tab.press_in(place(3, 0, 0), "delete")
  wait(3s)
  expect orders_on(tab) == ["A", "A", "A", "."]
  expect tab.is_visible("The orders were changed, so the search has stopped.")
}

test "marking a session stops a search that would have changed it" {
  tab = open_with(never_even())
  tab.click("Even out")
  choose(tab, "Session 1", "Mark as served")
  wait(3s)
  expect orders_on(tab) == ["A", "A", "A", "A"] and served_on(tab) == ["Session 1"]
}

test "a search doesn't change the sheets while they're on the screen" {
  tab = open_with(never_even())
  tab.click("Even out")
  tab.click("Sheets")
  wait(3s)
  expect tab.texts(css(".blotter")) == ["101", "102", "103", "104"]
  expect tab.is_visible("You left the orders, so the search has stopped.")
}

test "a pinned session's key is the same after clearing, filling and evening out" {
  set_time_limit(120s)
  tab = open_with(plan_of(4, ["AB AB", "AB AB", "AB AB"]))
  tab.click("Key")
  (trays, stamps) = (tab.texts(css(".trays")), tab.texts(css(".stamp")))
  for button in ["Orders", "Session 1", "Pin the whole session", "Even out"] { tab.click(button) }
  wait(3s)
  for session in ["Session 1", "Session 2"] {
    tab.click(session)
    tab.click("Clear all that isn't pinned")
  }

  tab.click("Fill the gaps")
  wait(3s)
  tab.click("Key")
  expect tab.texts(css(".trays"))[0] == trays[0] and tab.texts(css(".stamp"))[0] == stamps[0]
  expect tab.texts(css(".trays"))[1] != trays[1] and tab.texts(css(".stamp"))[1] != stamps[1]
}

// Codes that counted up would tell a panelist in what order the board was filled.
test "codes are scattered three-digit numbers, whether they're typed or filled in" {
  tab = open_with(plan_of(6, ["......", "......"]))
  tab.focus(place(0, 0, 0))
  for key in ["a", "b", "c", "d", "e", "f"] { tab.press(key) }
  tab.click("Fill the gaps")
  wait(3s)
  tab.click("Sheets")
  codes = tab.texts(css(".blotter")).filter_map(text => text.to_int())
  expect codes.size == 12 and codes.all(code => 100 <= code <= 999)
  for sheet in [codes[..6].sorted(), codes[6..].sorted()] { expect sheet[5] - sheet[0] > 100 }
}
