import test_tabs { BoundingBox, BrowserTab, css }
import ./helpers { plan_of, rows_of, slot_at, with_away, with_served, with_setup }
import ./page_helpers { expect_filling, open_with, orders_on, place, saved_plan, toasts_on }
import ./plan { Plan }

with test_tabs

fn with_26_samples(rows: [Str]) -> Plan {
  with_setup(plan_of(8, rows), setup => {
    for number in 9..=26 { setup.add_sample("Accord {number}") }
  })
}

// Scrolling goes by whole pixels, so a box may stick out by part of one.
fn is_within(inner: BoundingBox, outer: BoundingBox) -> Bool {
  inner.y > outer.y - 1.0 and inner.y + inner.height < outer.y + outer.height + 1.0
}

fn expect_actions_in_view(tab: BrowserTab, name: Str) {
  actions = css(".place-menu [role=menuitem]:not(.choice)")
  expect tab.texts(actions) == [
    "Swap with another position",
    "Pin in place",
    "Clear",
    "Hand this order to a stand-in",
    "Mark {name} away from session 1",
    "Mark {name} away from every session that isn't served",
  ]

  menu = tab.bounding_box(css(".place-menu"))
  expect is_within(menu, BoundingBox { x: 0.0, y: 0.0, width: 1280.0, height: 800.0 })
  expect tab.bounding_boxes(actions).all(box => is_within(box, menu))
  samples = tab.bounding_box(css(".choices"))
  expect is_within(samples, menu) and samples.height > 90.0
  expect not tab.bounding_boxes(actions).any(box => box.overlaps(samples))
}

test "with 26 samples, a menu's other choices are in view, and every sample can still be chosen" {
  set_time_limit(240s)
  tab = open_with(with_26_samples([".... ....", ".... ....", ".... ....", ".... ...."]))
  tab.resize(1280, 800)
  expect_filling(tab, 32)
  (target, first) = (place(1, 0, 0), orders_on(tab)[2].first_bytes(1))
  tab.press_in(target, "enter")
  expect_actions_in_view(tab, "Bruno")
  offered = tab.texts(css(".choice .letter"))
  expect (offered + [first]).sorted().join("") == "ABCDEFGHIJKLMNOPQRSTUVWXYZ"

  // The keys still start at the best fit, and bring each sample into view.
  for sample in offered {
    expect tab.texts(css(".choice:focus .letter")) == [sample]
    expect is_within(tab.bounding_box(css(".choice:focus")), tab.bounding_box(css(".choices")))
    tab.press("down")
  }

  expect tab.is_focused("Swap with another position")
  tab.press("escape")
  for sample in offered {
    tab.click(target)
    tab.click(css(".choice .letter", text: sample))
    expect tab.texts(css("#place-1-0-0 .letter")) == [sample]
  }
}

test "they're in view from any row, even with a long name and many exclusions" {
  set_time_limit(120s)
  name = "Marie-Christine de la Tour d'Auvergne"
  tab = open_with(with_setup(with_26_samples(["A", "A", "A", "A", "A", "A", "A", "A"]), setup => {
    for id in 0..8 {
      setup.rename_panelist(id, "{name} {id}")
      setup.set_excluded(id, setup.sample_ids()[6..])
    }
  }))

  tab.resize(1280, 800)
  for id in 0..8 {
    tab.click(place(id, 0, 0))
    expect_actions_in_view(tab, "{name} {id}")
    tab.press("escape")
  }
}

// All that a command or a sample could change, apart from the codes, which are random.
data Outcome {
  orders: List<Text>,
  pinned: List<Slot> = [],
  away_marks: Int = 0,
  is_absent: Bool = false,
  // Swaps and handovers that have been begun.
  waiting: Int = 0,
  said: List<Text> = [],
}

// Returns what the keys led to, and then takes that back.
fn outcome_of(tab: BrowserTab, keys: [Str]) -> Outcome {
  for key in keys { tab.press(key) }
  plan = saved_plan(tab)
  outcome = Outcome {
    orders: rows_of(plan),
    pinned: plan.setup.slots().filter(slot => plan.is_pinned(slot)),
    away_marks: plan.away.size,
    is_absent: plan.is_absent(0, 0),
    waiting: tab.count(css(".targeted, dialog[open]")),
    said: toasts_on(tab),
  }

  if tab.count(css(".place-menu")) > 0 { tab.press("escape") }
  if tab.is_enabled("Undo") { tab.press("ctrl+z") }
  for _ in outcome.said { tab.click("Dismiss") }
  outcome
}

type Position = filled | empty | pinned | beside_a_pin | away | served

test "in any position's menu, a letter and Enter do just what that letter does with it closed" {
  set_time_limit(240s)
  position = Position.all[each(0..Position.all.size)]
  rows: List<Str> = [if position == :empty { ".BH" } else { "CBH" }]

  // Either way the commands' initials are tried, as excluded samples or as no sample at all.
  var plan = with_setup(
    if Int(position) % 2 == 0 { with_26_samples(rows) } else { plan_of(8, rows) },
    setup => setup.set_excluded(0, setup.sample_ids().filter(id => id >= 3 and id != 7)),
  )
  match position {
    :pinned => plan.set_pinned(slot_at(0, 0, 0), true)
    :beside_a_pin => plan.set_pinned(slot_at(0, 0, 2), true)
    :away => plan = with_away(plan, 0, 0)
    :served => plan = with_served(plan, 0)
    :filled | :empty => {}
  }

  tab = open_with(plan)
  for at, letter in ["a", "shift+b", "c", "d", "h", "m", "p", "s", "u", "ç"] {
    tab.focus(place(0, 0, 0))
    closed = outcome_of(tab, [letter])

    // The menu has nothing highlighted, or its first item, or its last.
    if at % 3 == 1 { tab.press_in(place(0, 0, 0), "enter") } else { tab.click(place(0, 0, 0)) }
    if at % 3 == 2 { tab.press("end") }
    expect outcome_of(tab, [letter, "enter"]) == closed
  }
}

test "in a position's menu the last letter counts, unless the letters spell a sample's name" {
  set_time_limit(120s)
  tab = open_with(with_setup(plan_of(6, ["AB"]), it => it.rename_sample(0, "Rose de mai")))
  cases: List<(Text, Text)> = [
    ("de", "EB"), ("mc", "CB"), ("dm", "AB"), ("oud", "AB"), ("xoud", "AB"), ("rose de mai", "AB"),
    ("pin ", "AB"),
  ]
  for (typed, order) in cases {
    tab.click(place(0, 0, 0))
    for char in typed.chars {
      tab.press(if char == ' ' { "space" } else { "{char}" })
    }

    expect outcome_of(tab, ["enter"]) == Outcome { orders: [order] }
  }

  tab.click(place(0, 0, 0))
  expect outcome_of(tab, ["d", "space"]) == Outcome { orders: ["DB"] }
}
