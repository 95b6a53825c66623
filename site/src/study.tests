import json
import test_tabs { BrowserTab, css, open_tab, wait }
import ./helpers { plan_of }
import ./page_helpers { key_on, open_holding, open_with, orders_on, place }

with test_tabs

fn fill(tab: BrowserTab) {
  tab.click("Fill the gaps")
  wait(3s)
}

test "a code that the key has shown never stands for another scent, however it left the board" {
  set_time_limit(120s)
  tab = open_with(plan_of(8, ["........"; 8]))
  fill(tab)
  labeled = key_on(tab).servings().filter(it => it != "–")
  for button in each<List<Text>>(
    ["Undo"],
    ["Undo", "Redo", "Undo"],
    ["Session 1", "Clear all that isn't pinned"],
  ) {
    tab.click(button)
  }

  tab.reload()
  fill(tab)
  later = key_on(tab).servings().filter(it => it != "–")
  expect labeled.size == 64 and later.size == 64
  expect later.filter(label => labeled.any(it => it[..3] == label[..3] and it != label)) == []
}

test "a study that an earlier version kept is opened, and changes to it last" {
  tab = open_holding(:local, "study", json.encode(plan_of(3, ["AB"])))
  expect orders_on(tab) == ["AB"] and tab.count(css(".alert")) == 0
  tab.press_in(place(0, 0, 0), "c")
  tab.reload()
  expect orders_on(tab) == ["CB"]
}

test "changes can be undone and redone, and are still there after a reload" {
  tab = open_with(plan_of(3, [".."]))
  tab.focus(place(0, 0, 0))
  for key in ["a", "b", "ctrl+z"] { tab.press(key) }
  expect orders_on(tab) == ["A."]
  tab.click("Undo")
  expect orders_on(tab) == [".."] and tab.is_disabled("Undo")
  tab.click("Redo")
  tab.reload()
  expect orders_on(tab) == ["A."]
}

test "two tabs build on each other's changes, and neither can undo the other's" {
  one = open_with(plan_of(3, ["..."]))
  other = open_tab("/")
  one.press_in(place(0, 0, 0), "a")
  one.click(place(0, 0, 2))
  other.press_in(place(0, 0, 1), "b")
  expect one.is_disabled("Undo")
  one.click(css(".choice", showing: "Oud"))
  expect orders_on(one) == ["ABC"] and orders_on(other) == ["ABC"]
}
