// The switch "Balance each session", on the page.
import test_tabs { BrowserTab, css, open_tab, wait }
import ./page_helpers {
  choose_file, figures_on, key_on, open_two_days, orders_on, place, switch_balancing, totals_on,
}

with test_tabs

fn is_balancing(tab: BrowserTab) -> Bool {
  tab.click("Study")
  is_on = tab.is_checked("Balance each session")
  tab.click("Orders")
  is_on
}

test "switching on adds a sixth figure, which the suggestions, the choices and Even out go by" {
  set_time_limit(120s)
  tab = open_two_days()
  expect not is_balancing(tab) and figures_on(tab) == ["0"; 5]
  switch_balancing(tab)
  expect figures_on(tab) == ["0", "0", "0", "0", "0", "12"]
  expect tab.texts(css(".balance dt"))[5] == "Sessions" and tab.texts(css(".imbalance")) == ["12"]
  expect key_on(tab).editions == ["520937", "631645"]
  expect [
    "A Chloé S1 · 1st D Chloé S2 · 1st −6 Swap",
    "A David S1 · 2nd D David S2 · 2nd −6 Swap",
  ].has(tab.texts(css(".suggestions li"))[0])

  // Musk there would take 4 off Sessions, and add 1 to each of the others but Pairs.
  tab.click(place(2, 0, 0))
  expect tab.texts(css(".choice", showing: "Musk")) == ["D Musk repeat 0"]
  tab.press("escape")

  tab.click("Even out")
  wait(3s)
  expect tab.is_visible("The imbalance went from 12 to 0.")
  for session in ["Session 1", "Session 2"] {
    tab.type("Tables show", session)
    expect tab.texts(css(".of-positions .count")).join("") == "112".repeat(4)
  }
}

test "Sessions is 0 in a study of one session" {
  set_time_limit(120s)
  tab = open_two_days()
  switch_balancing(tab)
  tab.click("Study")
  tab.type("Sessions", "1")
  tab.click("Orders")
  expect figures_on(tab) == ["4", "2", "2", "0", "0", "0"]
}

test "a served session counts toward Sessions without its absent, and Even out leaves it" {
  set_time_limit(120s)
  tab = open_two_days()
  switch_balancing(tab)
  for control in ["Session 1", "Mark as served", place(1, 0, 0), "Mark Bruno as absent"] {
    tab.click(control)
  }

  tab.type("Tables show", "Session 1")
  expect figures_on(tab)[5] == "9" and totals_on(tab) == ["3", "1", "2", "0"]
  tab.click("Even out")
  wait(3s)
  key = key_on(tab)
  expect key.editions[0] == "520937"
  expect key.servings()[..8].join(", ")
    == "101 Rose, 102 Iris, 105 Iris, 106 Rose, 109 Rose, 110 Oud, 113 Oud, 114 Rose"
}

test "the switch is one step to undo, and outlasts a reload and a file" {
  set_time_limit(120s)
  tab = open_two_days()
  before = orders_on(tab)
  switch_balancing(tab)
  tab.click("Undo")
  expect not is_balancing(tab) and tab.is_disabled("Undo")
  tab.click("Redo")
  tab.reload()
  expect is_balancing(tab) and orders_on(tab) == before
  for button in ["Save to file", "New", "The example", "Replace"] { tab.click(button) }
  expect not is_balancing(tab)
  choose_file(tab, tab.downloads()[0].text())
  expect is_balancing(tab) and orders_on(tab) == before
}

test "the switch is off in the example and on in a blank study, and neither asks to be replaced" {
  set_time_limit(120s)
  tab = open_tab("/")
  expect not is_balancing(tab) and tab.texts(css(".imbalance")) == ["17"]
  for button in ["New", "Blank study"] { tab.click(button) }
  expect tab.is_checked("Balance each session")
  for button in ["New", "The example"] { tab.click(button) }
  expect tab.texts(css("h1")) == ["Spring raw materials"]
}
