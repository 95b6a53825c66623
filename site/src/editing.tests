import test_tabs { BrowserTab, css, open_tab }
import ./helpers { plan_of, with_setup }
import ./page_helpers { open_with, orders_on, place, saved_text, toasts_on }

with test_tabs

test "a position's menu ranks what may go there, and never offers what's excluded" {
  tab = open_with(with_setup(plan_of(5, ["AB C."]), it => it.set_excluded(0, [4])))
  tab.click("Anne, session 2, 2nd: empty")
  expect tab.texts(css(".choice"))
    == ["D Neroli 0", "A Rose repeat +2", "B Iris repeat +3", "C Oud swap 0"]
  expect tab.is_visible("Excluded: Vetiver")
  tab.click(css(".choice", showing: "Neroli"))
  expect orders_on(tab) == ["AB", "CD"]
  expect tab.is_focused(place(0, 1, 1))
}

test "typing letters fills one position after another, and arrows and Delete work" {
  tab = open_with(plan_of(3, ["..", ".."]))
  tab.focus(place(0, 0, 0))
  for key in ["b", "z", "a", "c", "b"] { tab.press(key) }
  expect orders_on(tab) == ["BA", "CB"]
  for key in ["c", "up", "left", "left", "delete", "down", "right"] { tab.press(key) }
  expect orders_on(tab) == [".A", "BC"]
  expect tab.is_focused(place(1, 0, 1))
}

test "typing an excluded sample is refused, with the reason" {
  tab = open_with(with_setup(plan_of(3, [".."]), it => it.set_excluded(0, [2])))
  tab.press_in(place(0, 0, 0), "c")
  expect tab.is_visible("Oud is excluded for Anne.")
  expect orders_on(tab) == [".."]
  expect tab.is_focused(place(0, 0, 0)) and tab.is_disabled("Undo")
}

test "a pinned serving can't be typed over or cleared until it's unpinned" {
  tab = open_with(plan_of(3, ["AB CA"]))
  tab.click(place(0, 0, 0))
  tab.click("Pin in place")
  tab.press_in(place(0, 0, 0), "c")
  expect tab.is_visible("That would move a pinned serving. Unpin it first.")
  tab.click("Session 1")
  tab.click("Clear all that isn't pinned")
  expect orders_on(tab) == ["A.", "CA"]

  for item in ["Unpin", "Clear"] {
    tab.click(place(0, 0, 0))
    tab.click(item)
  }

  expect orders_on(tab) == ["..", "CA"]
}

test "changes can be undone and redone, and are still there after a reload" {
  tab = open_with(plan_of(3, [".."]))
  tab.focus(place(0, 0, 0))
  for key in ["a", "b", "ctrl+z"] { tab.press(key) }
  expect orders_on(tab) == ["A."]
  tab.click("Undo")
  expect orders_on(tab) == [".."] and tab.is_disabled("Undo")
  tab.click("Redo")
  tab.reload()
  expect orders_on(tab) == ["A."]
}

test "two tabs build on each other's changes, and neither can undo the other's" {
  one = open_with(plan_of(3, ["..."]))
  other = open_tab("/")
  one.press_in(place(0, 0, 0), "a")
  one.click(place(0, 0, 2))
  other.press_in(place(0, 0, 1), "b")
  expect one.is_disabled("Undo")
  one.click(css(".choice", showing: "Oud"))
  expect orders_on(one) == ["ABC"] and orders_on(other) == ["ABC"]
}

fn choose_by_letter(tab: BrowserTab, target: Str, letter: Str) {
  tab.click(target)
  for key in [letter, "enter"] { tab.press(key) }
}

test "in a position's menu, a letter that isn't on offer changes nothing, and nor does Enter" {
  set_time_limit(120s)
  tab = open_tab("/")
  for letter in ["c", "s", "p", "m"] {
    choose_by_letter(tab, place(0, 1, 0), letter)
    tab.press("escape")
    expect orders_on(tab)[1] == "CEH" and toasts_on(tab) == []
    expect tab.count(css(".targeted")) == 0
  }

  choose_by_letter(tab, place(1, 0, 0), "g")
  expect toasts_on(tab) == ["Tubéreuse is excluded for Bastien."]
  tab.press("escape")
  expect orders_on(tab)[2] == "BCD" and tab.is_disabled("Undo")
  choose_by_letter(tab, place(0, 0, 0), "d")
  expect tab.name_of(place(0, 0, 0)) == "Amélie, session 1, 1st: Iris pallida"
}

test "M doesn't mark someone away, even if they exclude M, but the arrows still can" {
  set_time_limit(120s)
  tab = open_tab("/")
  tab.click("Study")
  tab.paste("New samples", "Hedione\nIso E Super\nGalaxolide\nAmbroxan\nLinalol")
  tab.click("Add samples")
  tab.type("Excluded for Amélie", "Linalol")
  tab.click("Orders")
  saved = saved_text(tab)
  choose_by_letter(tab, place(0, 0, 0), "m")
  expect toasts_on(tab) == ["Linalol is excluded for Amélie."]
  expect saved_text(tab) == saved and orders_on(tab)[0] == "BAF"
  for key in ["up", "up", "enter"] { tab.press(key) }
  expect tab.name_of(place(0, 0, 0)) == "Amélie, session 1, 1st: empty, away"
}
