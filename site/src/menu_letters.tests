import test_tabs { BrowserTab, css, open_tab }
import ./helpers { plan_of, rows_of, slot_at, with_26_samples, with_away, with_served, with_setup }
import ./page_helpers { open_with, orders_on, place, saved_plan, saved_text, toasts_on }
import ./setup { Slot }

with test_tabs

test is_typing {
  "d", "", ["rose de mai"]        => true
  "Enter", "d", ["rose de mai"]   => false
  " ", "d", ["rose de mai"]       => false
  " ", "rose", ["rose de mai"]    => true
  " ", "rose de", ["rose de mai"] => true
}

fn choose_by_letter(tab: BrowserTab, target: Str, letter: Str) {
  tab.click(target)
  for key in [letter, "enter"] { tab.press(key) }
}

test "in a position's menu, a letter that isn't on offer changes nothing, and nor does Enter" {
  set_time_limit(120s)
  tab = open_tab("/")
  for letter in ["c", "s", "p", "m"] {
    choose_by_letter(tab, place(0, 1, 0), letter)
    tab.press("escape")
    expect orders_on(tab)[1] == "CEH" and toasts_on(tab) == []
    expect tab.count(css(".targeted")) == 0
  }

  choose_by_letter(tab, place(1, 0, 0), "g")
  expect toasts_on(tab) == ["Tubéreuse is excluded for Bastien."]
  tab.press("escape")
  expect orders_on(tab)[2] == "BCD" and tab.is_disabled("Undo")
  choose_by_letter(tab, place(0, 0, 0), "d")
  expect tab.name_of(place(0, 0, 0)) == "Amélie, session 1, 1st: Iris pallida"
}

test "M doesn't mark someone away, even if they exclude M, but the arrows still can" {
  set_time_limit(120s)
  tab = open_tab("/")
  tab.click("Study")
  tab.paste("New samples", "Hedione\nIso E Super\nGalaxolide\nAmbroxan\nLinalol")
  tab.click("Add samples")
  tab.type("Excluded for Amélie", "Linalol")
  tab.click("Orders")
  saved = saved_text(tab)
  choose_by_letter(tab, place(0, 0, 0), "m")
  expect toasts_on(tab) == ["Linalol is excluded for Amélie."]
  expect saved_text(tab) == saved and orders_on(tab)[0] == "BAF"
  for key in ["up", "up", "enter"] { tab.press(key) }
  expect tab.name_of(place(0, 0, 0)) == "Amélie, session 1, 1st: empty, away"
}

// All that a command or a sample could change, apart from the codes, which are random.
data Outcome {
  orders: List<Text>,
  pinned: List<Slot> = [],
  away_marks: Int = 0,
  is_absent: Bool = false,
  // Swaps and handovers that have been begun.
  waiting: Int = 0,
  said: List<Text> = [],
}

// Returns what the keys led to, and then takes that back.
fn outcome_of(tab: BrowserTab, keys: [Str]) -> Outcome {
  for key in keys { tab.press(key) }
  plan = saved_plan(tab)
  outcome = Outcome {
    orders: rows_of(plan),
    pinned: plan.setup.slots().filter(slot => plan.is_pinned(slot)),
    away_marks: plan.away.size,
    is_absent: plan.is_absent(0, 0),
    waiting: tab.count(css(".targeted, dialog[open]")),
    said: toasts_on(tab),
  }

  if tab.count(css(".place-menu")) > 0 { tab.press("escape") }
  if tab.is_enabled("Undo") { tab.press("ctrl+z") }
  for _ in outcome.said { tab.click("Dismiss") }
  outcome
}

type Position = filled | empty | pinned | beside_a_pin | away | served

test "in any position's menu, a letter and Enter do just what that letter does with it closed" {
  set_time_limit(240s)
  position = Position.all[each(0..Position.all.size)]
  rows: List<Str> = [if position == :empty { ".BH" } else { "CBH" }]

  // Either way the commands' initials are tried, as excluded samples or as no sample at all.
  var plan = with_setup(
    if Int(position) % 2 == 0 { with_26_samples(rows) } else { plan_of(8, rows) },
    setup => setup.set_excluded(0, setup.sample_ids().filter(id => id >= 3 and id != 7)),
  )
  match position {
    :pinned => plan.set_pinned(slot_at(0, 0, 0), true)
    :beside_a_pin => plan.set_pinned(slot_at(0, 0, 2), true)
    :away => plan = with_away(plan, 0, 0)
    :served => plan = with_served(plan, 0)
    :filled | :empty => {}
  }

  tab = open_with(plan)
  for at, letter in ["a", "shift+b", "c", "d", "h", "m", "p", "s", "u", "ç"] {
    tab.focus(place(0, 0, 0))
    closed = outcome_of(tab, [letter])

    // The menu has nothing highlighted, or its first item, or its last.
    if at % 3 == 1 { tab.press_in(place(0, 0, 0), "enter") } else { tab.click(place(0, 0, 0)) }
    if at % 3 == 2 { tab.press("end") }
    expect outcome_of(tab, [letter, "enter"]) == closed
  }
}

test "in a position's menu the last letter counts, unless the letters spell a sample's name" {
  set_time_limit(120s)
  tab = open_with(with_setup(plan_of(6, ["AB"]), it => it.rename_sample(0, "Rose de mai")))
  cases: List<(Text, Text)> = [
    ("de", "EB"), ("mc", "CB"), ("dm", "AB"), ("oud", "AB"), ("xoud", "AB"), ("rose de mai", "AB"),
    ("pin ", "AB"),
  ]
  for (typed, order) in cases {
    tab.click(place(0, 0, 0))
    for char in typed.chars {
      tab.press(if char == ' ' { "space" } else { "{char}" })
    }

    expect outcome_of(tab, ["enter"]) == Outcome { orders: [order] }
  }

  tab.click(place(0, 0, 0))
  expect outcome_of(tab, ["d", "space"]) == Outcome { orders: ["DB"] }
}
