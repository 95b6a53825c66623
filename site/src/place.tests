import test_tabs { BoundingBox, BrowserTab, css, role, wait }
import ./helpers { plan_of, rows_of, slot_at, two_days, with_away, with_served, with_setup }
import ./page_helpers {
  carry, choose, choose_file, figures_on, key_on, open_two_days, open_with, orders_on, place,
  saved_plan, saved_text, switch_balancing, toasts_on, totals_on,
}
import ./plan { Plan }

with test_tabs

const mark = "Mark David away from session 2"
const mark_all = "Mark David away from every session that isn't served"
const unmark = "Unmark David as away from session 2"

// The orders that are flagged, as their first positions are named.
fn away_on(tab: BrowserTab) -> List<Text> {
  var names = List<Text>()
  for panelist in 0..4 {
    for session in 0..3 {
      flagged = css("td:has(.away-badge) #place-{panelist}-{session}-0")
      if tab.count(flagged) == 1 { names.push(tab.name_of(flagged)) }
    }
  }

  names
}

fn set_sessions(tab: BrowserTab, count: Int) {
  tab.click("Study")
  tab.type("Sessions", "{count}")
  tab.click("Orders")
}

fn expect_filling(tab: BrowserTab, count: Int) {
  tab.click("Fill the gaps")
  wait(3s)
  expect tab.is_visible("Filled {count} positions.")
}

test "marking takes out even a pinned serving, in one step, and the codes are never drawn again" {
  set_time_limit(120s)
  tab = open_two_days()
  switch_balancing(tab)
  for item in ["Pin in place", mark] { choose(tab, place(3, 1, 0), item) }
  expect tab.is_visible("2 servings were taken out of the orders.")
  expect tab.is_visible("14 of 14 positions filled") and tab.is_disabled("Fill the gaps")
  expect totals_on(tab) == ["4", "3", "4", "3"] and figures_on(tab)[5] == "9"
  expect away_on(tab) == ["David, session 2, 1st: empty, away"]
  expect tab.texts(css(".badge")) == ["away"]

  tab.click("Undo")
  expect tab.name_of(place(3, 1, 0)) == "David, session 2, 1st: Iris, pinned"
  expect key_on(tab).servings_of("David")[2..] == ["115 Iris", "116 Musk"]
  tab.click("Redo")
  tab.reload()
  choose(tab, place(3, 1, 0), unmark)
  expect orders_on(tab)[7] == ".." and tab.is_visible("14 of 16 positions filled")
  expect_filling(tab, 2)
  expect key_on(tab)
    .servings_of("David")
    .all(it => not it.starts_with("115") and not it.starts_with("116"))
}

test "nothing can be typed, dragged, swapped or chosen for someone who's away, and trying says so" {
  set_time_limit(120s)
  tab = open_with(with_away(two_days(), 3, 1))
  (saved, target) = (saved_text(tab), place(3, 1, 0))
  match each("type", "drag", "rack", "swap", "choose") {
    "type" => tab.press_in(target, "b")
    "drag" => {
      carry(tab, place(2, 1, 1), target)
      expect tab.count(css(".barred")) == 2
      tab.pointer_up()
    }
    "rack" => {
      carry(tab, css(".rack .vial", showing: "Iris"), target)
      tab.pointer_up()
    }
    "swap" => for it in [place(2, 1, 1), "Swap with another position", target] { tab.click(it) }
    else => {
      tab.click(target)
      expect tab.texts(role(:menuitem)) == [unmark, mark_all]
    }
  }

  expect tab.is_visible("David is away from session 2.") and saved_text(tab) == saved
}

test "someone who's away gets no sheet and no row in the spreadsheet, and the key lists them" {
  set_time_limit(120s)
  tab = open_with(with_away(two_days(), 3, 1))
  tab.click("Sheets")
  expect tab.texts(css(".sheet header strong")) == ["P01", "P02", "P03", "P04", "P01", "P02", "P03"]
  expect tab.count(css(".alert")) == 0
  tab.click("Key")
  expect tab.texts(css(".key:has(.away-list) :is(h2, .away-list)"))
    == ["Two days: key to session 2", "Away: P04 David"]
  expect tab.texts(css(".trays tr:has(.away-badge) td")) == ["P04 David away", "–", "–"]
  tab.click("Download CSV")
  csv = tab.downloads()[0].text()
  expect csv.lines().size == 15 and csv.lines()[0].ends_with("letter,sample,heavy,absent")
}

test "someone who has left is away from all that isn't served, through serving, reopening and a file" {
  set_time_limit(120s)
  tab = open_two_days()
  set_sessions(tab, 3)
  for control in ["Session 1", "Mark as served"] { tab.click(control) }
  choose(tab, place(3, 1, 0), mark_all)
  expect tab.is_visible("2 servings were taken out of the orders.")
  away: List<Text> = ["David, session 2, 1st: empty, away", "David, session 3, 1st: empty, away"]
  expect away_on(tab) == away
  tab.click("Undo")
  expect away_on(tab) == [] and orders_on(tab)[9..] == ["CA", "BD", ".."]
  tab.click("Redo")
  expect_filling(tab, 6)
  expect key_on(tab).servings_of("David") == ["113 Oud", "114 Rose", "–", "–", "–", "–"]

  for control in ["Session 2", "Mark as served", place(3, 1, 0)] { tab.click(control) }
  expect tab.is_visible("David is away from session 2.") and tab.count(role(:menuitem)) == 0
  tab.press("escape")
  for control in ["Session 2", "Reopen", "Save to file"] { tab.click(control) }
  expect away_on(tab) == away

  (text, saved) = (tab.downloads()[0].text(), saved_text(tab))
  for button in ["New", "Blank study", "Replace"] { tab.click(button) }
  choose_file(tab, text)
  expect away_on(tab) == away and saved_text(tab) == saved

  serving = `[{"panelist":3,"session":2,"position":0},{"sample":1,"code":1000,"is_pinned":false}],`
  choose_file(tab, text.replace(`"servings":[`, `"servings":[` + serving))
  expect tab.is_visible("That file isn't a valid study, so nothing was changed.")
}

test "a session or a panelist that's added has no marks from the one that was removed" {
  set_time_limit(120s)
  tab = open_two_days()
  choose(tab, place(3, 1, 0), mark)
  for count in [1, 2] { set_sessions(tab, count) }
  expect away_on(tab) == []
  expect_filling(tab, 8)

  choose(tab, place(3, 1, 0), mark)
  for control in ["Study", "Remove panelist David"] { tab.click(control) }
  tab.type("New panelists", "Zoé")
  for control in ["Add panelists", "Orders"] { tab.click(control) }
  expect away_on(tab) == []
  expect_filling(tab, 4)
}

test "someone with no servings can be marked, and unmarking is a step to undo" {
  set_time_limit(120s)
  tab = open_with(plan_of(2, [". .", ". .", ". .", ". ."]))
  choose(tab, place(3, 1, 0), mark_all)
  expect tab.is_visible("0 servings were taken out of the orders.")
  expect tab.is_visible("0 of 6 positions filled")
  tab.click(place(3, 1, 0))
  expect tab.texts(role(:menuitem)) == [unmark]
  tab.click(unmark)
  expect tab.is_visible("0 of 7 positions filled") and tab.is_focused(place(3, 1, 0))
  tab.click("Undo")
  expect tab.is_visible("0 of 6 positions filled")
}

fn with_26_samples(rows: [Str]) -> Plan {
  with_setup(plan_of(8, rows), setup => {
    for number in 9..=26 { setup.add_sample("Accord {number}") }
  })
}

// Scrolling goes by whole pixels, so a box may stick out by part of one.
fn is_within(inner: BoundingBox, outer: BoundingBox) -> Bool {
  inner.y > outer.y - 1.0 and inner.y + inner.height < outer.y + outer.height + 1.0
}

fn expect_actions_in_view(tab: BrowserTab, name: Str) {
  actions = css(".place-menu [role=menuitem]:not(.choice)")
  expect tab.texts(actions) == [
    "Swap with another position",
    "Pin in place",
    "Clear",
    "Hand this order to a stand-in",
    "Mark {name} away from session 1",
    "Mark {name} away from every session that isn't served",
  ]

  menu = tab.bounding_box(css(".place-menu"))
  expect is_within(menu, BoundingBox { x: 0.0, y: 0.0, width: 1280.0, height: 800.0 })
  expect tab.bounding_boxes(actions).all(box => is_within(box, menu))
  samples = tab.bounding_box(css(".choices"))
  expect is_within(samples, menu) and samples.height > 90.0
  expect not tab.bounding_boxes(actions).any(box => box.overlaps(samples))
}

test "with 26 samples, a menu's other choices are in view, and every sample can still be chosen" {
  set_time_limit(240s)
  tab = open_with(with_26_samples([".... ....", ".... ....", ".... ....", ".... ...."]))
  tab.resize(1280, 800)
  expect_filling(tab, 32)
  (target, first) = (place(1, 0, 0), orders_on(tab)[2].first_bytes(1))
  tab.press_in(target, "enter")
  expect_actions_in_view(tab, "Bruno")
  offered = tab.texts(css(".choice .letter"))
  expect (offered + [first]).sorted().join("") == "ABCDEFGHIJKLMNOPQRSTUVWXYZ"

  // The keys still start at the best fit, and bring each sample into view.
  for sample in offered {
    expect tab.texts(css(".choice:focus .letter")) == [sample]
    expect is_within(tab.bounding_box(css(".choice:focus")), tab.bounding_box(css(".choices")))
    tab.press("down")
  }

  expect tab.is_focused("Swap with another position")
  tab.press("escape")
  for sample in offered {
    tab.click(target)
    tab.click(css(".choice .letter", text: sample))
    expect tab.texts(css("#place-1-0-0 .letter")) == [sample]
  }
}

test "they're in view from any row, even with a long name and many exclusions" {
  set_time_limit(120s)
  name = "Marie-Christine de la Tour d'Auvergne"
  tab = open_with(with_setup(with_26_samples(["A", "A", "A", "A", "A", "A", "A", "A"]), setup => {
    for id in 0..8 {
      setup.rename_panelist(id, "{name} {id}")
      setup.set_excluded(id, setup.sample_ids()[6..])
    }
  }))

  tab.resize(1280, 800)
  for id in 0..8 {
    tab.click(place(id, 0, 0))
    expect_actions_in_view(tab, "{name} {id}")
    tab.press("escape")
  }
}

// All that a command or a sample could change, apart from the codes, which are random.
data Outcome {
  orders: List<Text>,
  pinned: List<Slot> = [],
  away_marks: Int = 0,
  is_absent: Bool = false,
  // Swaps and handovers that have been begun.
  waiting: Int = 0,
  said: List<Text> = [],
}

// Returns what the keys led to, and then takes that back.
fn outcome_of(tab: BrowserTab, keys: [Str]) -> Outcome {
  for key in keys { tab.press(key) }
  plan = saved_plan(tab)
  outcome = Outcome {
    orders: rows_of(plan),
    pinned: plan.setup.slots().filter(slot => plan.is_pinned(slot)),
    away_marks: plan.away.size,
    is_absent: plan.is_absent(0, 0),
    waiting: tab.count(css(".targeted, dialog[open]")),
    said: toasts_on(tab),
  }

  if tab.count(css(".place-menu")) > 0 { tab.press("escape") }
  if tab.is_enabled("Undo") { tab.press("ctrl+z") }
  for _ in outcome.said { tab.click("Dismiss") }
  outcome
}

type Position = filled | empty | pinned | beside_a_pin | away | served

test "in any position's menu, a letter and Enter do just what that letter does with it closed" {
  set_time_limit(240s)
  position = Position.all[each(0..Position.all.size)]
  rows: List<Str> = [if position == :empty { ".BH" } else { "CBH" }]

  // Either way the commands' initials are tried, as excluded samples or as no sample at all.
  var plan = with_setup(
    if Int(position) % 2 == 0 { with_26_samples(rows) } else { plan_of(8, rows) },
    setup => setup.set_excluded(0, setup.sample_ids().filter(id => id >= 3 and id != 7)),
  )
  match position {
    :pinned => plan.set_pinned(slot_at(0, 0, 0), true)
    :beside_a_pin => plan.set_pinned(slot_at(0, 0, 2), true)
    :away => plan = with_away(plan, 0, 0)
    :served => plan = with_served(plan, 0)
    :filled | :empty => {}
  }

  tab = open_with(plan)
  for at, letter in ["a", "shift+b", "c", "d", "h", "m", "p", "s", "u", "ç"] {
    tab.focus(place(0, 0, 0))
    closed = outcome_of(tab, [letter])

    // The menu has nothing highlighted, or its first item, or its last.
    if at % 3 == 1 { tab.press_in(place(0, 0, 0), "enter") } else { tab.click(place(0, 0, 0)) }
    if at % 3 == 2 { tab.press("end") }
    expect outcome_of(tab, [letter, "enter"]) == closed
  }
}

test "in a position's menu the last letter counts, unless the letters spell a sample's name" {
  set_time_limit(120s)
  tab = open_with(with_setup(plan_of(6, ["AB"]), it => it.rename_sample(0, "Rose de mai")))
  cases: List<(Text, Text)> = [
    ("de", "EB"), ("mc", "CB"), ("dm", "AB"), ("oud", "AB"), ("xoud", "AB"), ("rose de mai", "AB"),
    ("pin ", "AB"),
  ]
  for (typed, order) in cases {
    tab.click(place(0, 0, 0))
    for char in typed.chars {
      tab.press(if char == ' ' { "space" } else { "{char}" })
    }

    expect outcome_of(tab, ["enter"]) == Outcome { orders: [order] }
  }

  tab.click(place(0, 0, 0))
  expect outcome_of(tab, ["d", "space"]) == Outcome { orders: ["DB"] }
}
