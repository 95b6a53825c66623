import test_tabs
import ./helpers { plan_of, with_setup }
import ./page_helpers { open_with, orders_on, place }

with test_tabs

test "typing letters fills one position after another, and arrows and Delete work" {
  tab = open_with(plan_of(3, ["..", ".."]))
  tab.focus(place(0, 0, 0))
  for key in ["b", "z", "a", "c", "b"] { tab.press(key) }
  expect orders_on(tab) == ["BA", "CB"]
  for key in ["c", "up", "left", "left", "delete", "down", "right"] { tab.press(key) }
  expect orders_on(tab) == [".A", "BC"]
  expect tab.is_focused(place(1, 0, 1))
}

test "typing an excluded sample is refused, with the reason" {
  tab = open_with(with_setup(plan_of(3, [".."]), it => it.set_excluded(0, [2])))
  tab.press_in(place(0, 0, 0), "c")
  expect tab.is_visible("Oud is excluded for Anne.")
  expect orders_on(tab) == [".."]
  expect tab.is_focused(place(0, 0, 0)) and tab.is_disabled("Undo")
}

test "a pinned serving can't be typed over or cleared until it's unpinned" {
  tab = open_with(plan_of(3, ["AB CA"]))
  tab.click(place(0, 0, 0))
  tab.click("Pin in place")
  tab.press_in(place(0, 0, 0), "c")
  expect tab.is_visible("That would move a pinned serving. Unpin it first.")
  tab.click("Session 1")
  tab.click("Clear all that isn't pinned")
  expect orders_on(tab) == ["A.", "CA"]

  for item in ["Unpin", "Clear"] {
    tab.click(place(0, 0, 0))
    tab.click(item)
  }

  expect orders_on(tab) == ["..", "CA"]
}

test "a swap that was begun from the menu ends at Escape, another change or another screen" {
  tab = open_with(plan_of(4, ["AB", "CD"]))
  tab.click(place(0, 0, 0))
  tab.click("Swap with another position")
  expect tab.is_visible("Choose a position to swap with Rose (Anne, 1st). Escape cancels.")
  expect tab.is_focused(place(0, 0, 0))
  match each("escape", "change", "screen") {
    "escape" => tab.press("escape")
    "change" => for key in ["c", "ctrl+z"] { tab.press(key) }
    else => for screen in ["Key", "Orders"] { tab.click(screen) }
  }

  tab.click(place(1, 0, 0))
  expect orders_on(tab) == ["AB", "CD"] and tab.is_visible("Pin in place")
}
