import test_tabs { css, open_tab, role }
import ./helpers { plan_of, with_served }
import ./page_helpers { open_with, place, toasts_on }

with test_tabs

const away_marks: List<Text> = [
  "Mark Amélie away from session 1",
  "Mark Amélie away from every session that isn't served",
]

test "a pinned position offers no samples, refuses Delete, and is one step to undo" {
  set_time_limit(120s)
  tab = open_tab("/")
  for control in [place(0, 0, 0), "Pin in place", place(0, 0, 0)] { tab.click(control) }
  expect tab.texts(role(:menuitem)) == ["Unpin", "Hand this order to a stand-in"] + away_marks
  tab.press("escape")
  tab.press_in(place(0, 0, 0), "delete")
  expect toasts_on(tab) == ["That would move a pinned serving. Unpin it first."]
  expect tab.name_of(place(0, 0, 0)) == "Amélie, session 1, 1st: Néroli, pinned"

  tab.press("ctrl+z")
  expect tab.name_of(place(0, 0, 0)) == "Amélie, session 1, 1st: Néroli" and tab.is_disabled("Undo")
  tab.press("ctrl+shift+z")
  expect tab.name_of(place(0, 0, 0)) == "Amélie, session 1, 1st: Néroli, pinned"
}

test "where someone was away from a served session, the keys and the menu each say why not" {
  set_time_limit(120s)
  (tab, target) = (open_tab("/"), place(0, 1, 0))
  for control in [target, "Mark Amélie away from session 2", "Dismiss"] { tab.click(control) }
  tab.press_in(target, "delete")
  expect toasts_on(tab) == []

  for control in ["Session 2", "Mark as served"] { tab.click(control) }
  for (key, said) in [
    ("b", "Amélie is away from session 2."),
    ("delete", "Session 2 has been served. To make that change, reopen it first."),
  ] {
    tab.press_in(target, key)
    expect toasts_on(tab) == [said]
    tab.click("Dismiss")
  }

  tab.click(target)
  expect tab.count(role(:menuitem)) == 0
  expect tab.texts(css(".place-menu p"))
    == ["Amélie is away from session 2.", "Session 2 has been served."]
}

test "for someone who excludes every sample, a menu lists them by letter and offers only away marks" {
  set_time_limit(120s)
  tab = open_tab("/")
  names = [
    "Bergamote", "Néroli", "Rose de mai", "Iris pallida", "Lavande", "Vétiver", "Tubéreuse", "Oud",
  ]
  tab.click("Study")
  for name in reverse names {
    tab.paste("Excluded for Amélie", name)
    tab.press("enter")
  }

  for control in ["Orders", place(0, 0, 0)] { tab.click(control) }
  expect tab.texts(css(".place-menu p"))
    == ["Excluded: {names.join(", ")}", "No sample is left for this position."]
  expect tab.texts(role(:menuitem)) == away_marks
}

test "a position in a served session offers only an absence, and only to someone with a serving" {
  tab = open_with(with_served(plan_of(3, ["A. BC", ".. CA"]), 0))
  for (target, items) in [
    (place(0, 0, 0), "Mark Anne as absent"),
    (place(0, 0, 1), "Mark Anne as absent"),
    (place(1, 0, 0), ""),
  ] {
    tab.click(target)
    expect tab.is_visible("Session 1 has been served.")
      and tab.texts(role(:menuitem)).join(", ") == items
    tab.press("escape")
  }

  tab.click(place(0, 1, 0))
  expect tab.is_visible("Clear") and not tab.is_visible("Mark Anne as absent")
}
