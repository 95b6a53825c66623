import test_tabs { BoundingBox, BrowserTab, css, open_tab, role }
import ./helpers { plan_of, with_26_samples, with_served, with_setup }
import ./page_helpers { expect_filling, open_with, orders_on, place, toasts_on }

with test_tabs

const away_marks: List<Text> = [
  "Mark Amélie away from session 1",
  "Mark Amélie away from every session that isn't served",
]

test "a position's menu ranks what may go there, and never offers what's excluded" {
  tab = open_with(with_setup(plan_of(5, ["AB C."]), it => it.set_excluded(0, [4])))
  tab.click("Anne, session 2, 2nd: empty")
  expect tab.texts(css(".choice"))
    == ["D Neroli 0", "A Rose repeat +2", "B Iris repeat +3", "C Oud swap 0"]
  expect tab.is_visible("Excluded: Vetiver")
  tab.click(css(".choice", showing: "Neroli"))
  expect orders_on(tab) == ["AB", "CD"]
  expect tab.is_focused(place(0, 1, 1))
}

test "a pinned position offers no samples, refuses Delete, and is one step to undo" {
  set_time_limit(120s)
  tab = open_tab("/")
  for control in [place(0, 0, 0), "Pin in place", place(0, 0, 0)] { tab.click(control) }
  expect tab.texts(role(:menuitem)) == ["Unpin", "Hand this order to a stand-in"] + away_marks
  tab.press("escape")
  tab.press_in(place(0, 0, 0), "delete")
  expect toasts_on(tab) == ["That would move a pinned serving. Unpin it first."]
  expect tab.name_of(place(0, 0, 0)) == "Amélie, session 1, 1st: Néroli, pinned"

  tab.press("ctrl+z")
  expect tab.name_of(place(0, 0, 0)) == "Amélie, session 1, 1st: Néroli" and tab.is_disabled("Undo")
  tab.press("ctrl+shift+z")
  expect tab.name_of(place(0, 0, 0)) == "Amélie, session 1, 1st: Néroli, pinned"
}

test "where someone was away from a served session, the keys and the menu each say why not" {
  set_time_limit(120s)
  (tab, target) = (open_tab("/"), place(0, 1, 0))
  for control in [target, "Mark Amélie away from session 2", "Dismiss"] { tab.click(control) }
  tab.press_in(target, "delete")
  expect toasts_on(tab) == []

  for control in ["Session 2", "Mark as served"] { tab.click(control) }
  for (key, said) in [
    ("b", "Amélie is away from session 2."),
    ("delete", "Session 2 has been served. To make that change, reopen it first."),
  ] {
    tab.press_in(target, key)
    expect toasts_on(tab) == [said]
    tab.click("Dismiss")
  }

  tab.click(target)
  expect tab.count(role(:menuitem)) == 0
  expect tab.texts(css(".place-menu p"))
    == ["Amélie is away from session 2.", "Session 2 has been served."]
}

test "for someone who excludes every sample, a menu lists them by letter and offers only away marks" {
  set_time_limit(120s)
  tab = open_tab("/")
  names = [
    "Bergamote", "Néroli", "Rose de mai", "Iris pallida", "Lavande", "Vétiver", "Tubéreuse", "Oud",
  ]
  tab.click("Study")
  for name in reverse names {
    tab.paste("Excluded for Amélie", name)
    tab.press("enter")
  }

  for control in ["Orders", place(0, 0, 0)] { tab.click(control) }
  expect tab.texts(css(".place-menu p"))
    == ["Excluded: {names.join(", ")}", "No sample is left for this position."]
  expect tab.texts(role(:menuitem)) == away_marks
}

test "a position in a served session offers only an absence, and only to someone with a serving" {
  tab = open_with(with_served(plan_of(3, ["A. BC", ".. CA"]), 0))
  for (target, items) in [
    (place(0, 0, 0), "Mark Anne as absent"),
    (place(0, 0, 1), "Mark Anne as absent"),
    (place(1, 0, 0), ""),
  ] {
    tab.click(target)
    expect tab.is_visible("Session 1 has been served.")
      and tab.texts(role(:menuitem)).join(", ") == items
    tab.press("escape")
  }

  tab.click(place(0, 1, 0))
  expect tab.is_visible("Clear") and not tab.is_visible("Mark Anne as absent")
}

// Scrolling goes by whole pixels, so a box may stick out by part of one.
fn is_within(inner: BoundingBox, outer: BoundingBox) -> Bool {
  inner.y > outer.y - 1.0 and inner.y + inner.height < outer.y + outer.height + 1.0
}

fn expect_actions_in_view(tab: BrowserTab, name: Str) {
  actions = css(".place-menu [role=menuitem]:not(.choice)")
  expect tab.texts(actions) == [
    "Swap with another position",
    "Pin in place",
    "Clear",
    "Hand this order to a stand-in",
    "Mark {name} away from session 1",
    "Mark {name} away from every session that isn't served",
  ]

  menu = tab.bounding_box(css(".place-menu"))
  expect is_within(menu, BoundingBox { x: 0.0, y: 0.0, width: 1280.0, height: 800.0 })
  expect tab.bounding_boxes(actions).all(box => is_within(box, menu))
  samples = tab.bounding_box(css(".choices"))
  expect is_within(samples, menu) and samples.height > 90.0
  expect not tab.bounding_boxes(actions).any(box => box.overlaps(samples))
}

test "with 26 samples, a menu's other choices are in view, and every sample can still be chosen" {
  set_time_limit(240s)
  tab = open_with(with_26_samples([".... ....", ".... ....", ".... ....", ".... ...."]))
  tab.resize(1280, 800)
  expect_filling(tab, 32)
  (target, first) = (place(1, 0, 0), orders_on(tab)[2].first_bytes(1))
  tab.press_in(target, "enter")
  expect_actions_in_view(tab, "Bruno")
  offered = tab.texts(css(".choice .letter"))
  expect (offered + [first]).sorted().join("") == "ABCDEFGHIJKLMNOPQRSTUVWXYZ"

  // The keys still start at the best fit, and bring each sample into view.
  for sample in offered {
    expect tab.texts(css(".choice:focus .letter")) == [sample]
    expect is_within(tab.bounding_box(css(".choice:focus")), tab.bounding_box(css(".choices")))
    tab.press("down")
  }

  expect tab.is_focused("Swap with another position")
  tab.press("escape")
  for sample in offered {
    tab.click(target)
    tab.click(css(".choice .letter", text: sample))
    expect tab.texts(css("#place-1-0-0 .letter")) == [sample]
  }
}

test "they're in view from any row, even with a long name and many exclusions" {
  set_time_limit(120s)
  name = "Marie-Christine de la Tour d'Auvergne"
  tab = open_with(with_setup(with_26_samples(["A", "A", "A", "A", "A", "A", "A", "A"]), setup => {
    for id in 0..8 {
      setup.rename_panelist(id, "{name} {id}")
      setup.set_excluded(id, setup.sample_ids()[6..])
    }
  }))

  tab.resize(1280, 800)
  for id in 0..8 {
    tab.click(place(id, 0, 0))
    expect_actions_in_view(tab, "{name} {id}")
    tab.press("escape")
  }
}
