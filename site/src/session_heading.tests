import test_tabs { css, role }
import ./helpers { plan_of }
import ./page_helpers { choose, open_with, served_on }

with test_tabs

test "a whole session can be pinned and unpinned" {
  tab = open_with(plan_of(3, ["AB CA"]))
  tab.click("Session 2")
  tab.click("Pin the whole session")
  expect tab.texts(css(".place:has(.pin)")) == ["C Oud", "A Rose"]
  tab.click("Session 2")
  tab.click("Unpin the whole session")
  expect tab.count(css(".place:has(.pin)")) == 0
}

test "only a session with a serving can be marked, and marking and reopening are a step each" {
  tab = open_with(plan_of(2, ["A ."]))
  tab.click("Session 2")
  expect tab.is_visible("Pin the whole session") and not tab.is_visible("Mark as served")
  tab.press("escape")
  choose(tab, "Session 1", "Mark as served")
  tab.click("Session 1")
  expect tab.texts(role(:menuitem)) == ["Reopen"]
  tab.click("Reopen")
  for served in [List<Text>(), ["Session 1"]] {
    expect served_on(tab) == served
    tab.click("Undo")
  }

  expect served_on(tab) == [] and tab.is_disabled("Undo")
}
