import json
import test_tabs { css, open_tab, role }
import ./helpers { oud_trial, plan_of }
import ./page_helpers { choose_file, open_with, orders_on }

with test_tabs

test "a study that's saved to a file comes back with the same codes" {
  tab = open_with(plan_of(3, ["CA"]))
  tab.click("Save to file")
  for button in ["New", "Blank study", "Replace"] { tab.click(button) }
  expect tab.is_visible("0 samples")
  choose_file(tab, tab.downloads()[0].text())
  expect orders_on(tab) == ["CA"]
  tab.click("Sheets")
  expect tab.texts(css(".blotter")) == ["101", "102"]
}

test "her own study is replaced only if she agrees, and the example without asking" {
  tab = open_with(plan_of(3, ["CA"]))
  for button in ["New", "The example", "Cancel"] { tab.click(button) }
  expect orders_on(tab) == ["CA"]
  for button in ["New", "The example", "Replace", "New", "Blank study"] { tab.click(button) }
  expect tab.is_visible("0 panelists")
}

test "a file that's damaged, or that has one code twice, is turned away" {
  tab = open_with(plan_of(3, ["CA"]))
  for text in ["hello", json.encode(plan_of(3, ["AB"])).replace("102", "101")] {
    choose_file(tab, text)
    expect tab.is_visible("That file isn't a valid study, so nothing was changed.")
    expect orders_on(tab) == ["CA"] and tab.count(role(:dialog)) == 0
    tab.click("Dismiss")
  }
}

test "a saved study whose names only look alike or blank still opens, and can be edited" {
  tab = open_tab("/")
  text = json.encode(oud_trial()).replace(`"Oud"`, `"Rose  de mai"`).replace("Anne", "\u{200b}")
  choose_file(tab, text)
  for control in ["Study", "Iris is heavy"] { tab.click(control) }
  tab.type("New samples", "Musk")
  tab.click("Add samples")
  tab.reload()
  expect tab.texts(css(".vial")) == ["A Rose de mai", "B Iris", "C Rose de mai", "D Musk"]
  expect tab.texts(css(".vial:has(.pause-mark)")) == ["B Iris"]
}
