import test_tabs { BrowserTab, css, open_tab, role }
import ./helpers { two_days_with_reserve, with_away, with_setup }
import ./page_helpers {
  choose, figures_on, key_on, open_with, orders_on, place, saved_text, totals_on,
}

with test_tabs

const offer = "Hand this order to a stand-in"
const reprint = "That session's sheets and key need printing again."

fn hand_over(tab: BrowserTab, position: Str, stand_in: Str) {
  choose(tab, position, offer)
  tab.click(stand_in)
}

fn listed_on(tab: BrowserTab) -> List<Text> { tab.texts(css("dialog li")) }

fn is_offered(tab: BrowserTab, position: Str) -> Bool {
  tab.click(position)
  expect tab.count(css(".place-menu")) == 1
  is_there = tab.is_visible(offer)
  tab.press("escape")
  is_there
}

test "a stand-in takes the tray, the counts and the papers follow, and it can be handed back" {
  set_time_limit(120s)
  tab = open_with(two_days_with_reserve())
  var trays = key_on(tab).rows()
  choose(tab, place(3, 1, 1), offer)
  expect tab.is_visible(role(:dialog, "Who takes David's order in session 2?"))
  expect listed_on(tab) == ["P05 Elsa"]
  tab.click("P05 Elsa")
  expect tab.is_visible("Elsa took David's order in session 2. {reprint}")
  expect tab.count(role(:dialog)) == 0 and tab.is_visible("16 of 18 positions filled")
  expect totals_on(tab) == ["4", "4", "4", "4"]
  for (people, pair) in [
    (3, "Rose and Iris"), (4, "Rose and Oud"), (3, "Rose and Musk"),
    (3, "Iris and Oud"), (4, "Iris and Musk"), (3, "Oud and Musk"),
  ] {
    expect tab.is_visible("{people} people smell both {pair}.")
  }

  tab.click("Sheets")
  tab.type("Sessions to print", "Session 2")
  expect tab.texts(css(".sheet header strong")) == ["P01", "P02", "P03", "P05"]
  tab.type("Sessions to print", "All sessions")
  tab.click("Key")
  expect tab.texts(css(".key:has(.away-list) :is(h2, .away-list)"))
    == ["Two days: key to session 2", "Away: P04 David"]
  key = key_on(tab)
  expect key.editions == ["520937", "116203"] and key.rows()[..8] == trays[..8]
  expect key.rows()[3] == "P04 David, 113 Oud, 114 Rose"
  expect key.rows()[8..] == ["P04 David away, –, –", "P05 Elsa, 115 Iris, 116 Musk"]

  choose(tab, place(4, 1, 0), offer)
  expect listed_on(tab) == ["P04 David"]
  tab.click("P04 David")
  trays[9] = "P05 Elsa away, –, –"
  back = key_on(tab)
  expect back.editions == ["520937", "631645"] and back.rows() == trays
}

test "a pin goes with its serving, and a handover is one step to undo and outlasts a reload" {
  set_time_limit(120s)
  tab = open_with(two_days_with_reserve())
  choose(tab, place(3, 1, 0), "Pin in place")
  hand_over(tab, place(3, 1, 0), "P05 Elsa")
  expect tab.name_of(place(4, 1, 0)) == "Elsa, session 2, 1st: Iris, pinned"
  expect tab.count(css(".away-badge")) == 1
  tab.click("Undo")
  expect tab.name_of(place(3, 1, 0)) == "David, session 2, 1st: Iris, pinned"
  expect tab.count(css(".away-badge")) == 0
  expect key_on(tab).rows()[8..] == ["P04 David, 115 Iris, 116 Musk", "P05 Elsa, –, –"]
  tab.click("Redo")
  tab.reload()
  expect tab.name_of(place(4, 1, 0)) == "Elsa, session 2, 1st: Iris, pinned"
  expect key_on(tab).rows()[8..] == ["P04 David away, –, –", "P05 Elsa, 115 Iris, 116 Musk"]
}

test "the keyboard can call in a reserve, who stays away from the other session" {
  set_time_limit(120s)
  tab = open_with(two_days_with_reserve())
  choose(tab, place(4, 0, 0), "Mark Elsa away from every session that isn't served")
  for key in ["up", "up", "up", "enter", "end", "up", "up", "enter"] { tab.press(key) }
  expect tab.is_focused("P05 Elsa")
  tab.press("enter")
  expect tab.is_focused(place(1, 0, 0)) and tab.is_visible("16 of 16 positions filled")
  key = key_on(tab)
  expect key.editions == ["783045", "631645"]
  expect [1, 4, 6, 9].map(at => key.rows()[at]) == [
    "P02 Bruno away, –, –",
    "P05 Elsa, 105 Iris, 106 Rose",
    "P02 Bruno, 107 Musk, 108 Oud",
    "P05 Elsa away, –, –",
  ]
}

test "an order can be handed over from its gap, which stays a gap" {
  set_time_limit(120s)
  tab = open_with(two_days_with_reserve())
  choose(tab, place(2, 0, 0), "Clear")
  hand_over(tab, place(2, 0, 0), "P05 Elsa")
  expect tab.is_visible("15 of 18 positions filled")
  expect key_on(tab).rows()[4] == "P05 Elsa, –, 110 Oud"
}

test "a handover may raise Repeats" {
  set_time_limit(120s)
  tab = open_with(two_days_with_reserve())
  hand_over(tab, place(0, 0, 0), "P05 Elsa")
  hand_over(tab, place(2, 1, 0), "P05 Elsa")
  expect figures_on(tab) == ["0", "0", "0", "0", "1"]
  trays = key_on(tab).rows()
  expect trays[4] == "P05 Elsa, 101 Rose, 102 Iris" and trays[9] == "P05 Elsa, 111 Musk, 112 Iris"
}

test "canceling changes nothing, nobody may be free, and empty or served orders aren't offered" {
  set_time_limit(120s)
  tab = open_with(two_days_with_reserve())
  expect is_offered(tab, place(0, 0, 0))
  expect not is_offered(tab, place(4, 0, 0)) and not is_offered(tab, place(4, 1, 1))
  choose(tab, place(0, 1, 0), offer)
  if each(false, true) { tab.press("escape") } else { tab.click("Cancel") }
  expect tab.count(role(:dialog)) == 0 and tab.is_disabled("Undo")
  expect tab.is_focused(place(0, 1, 0))

  tab.press_in(place(4, 1, 0), "a")
  choose(tab, place(0, 1, 0), offer)
  expect tab.is_visible("Nobody is free to stand in, since everyone has a serving in that session.")
  expect listed_on(tab) == []
  tab.click("Cancel")

  choose(tab, "Session 1", "Mark as served")
  for panelist in 0..5 {
    for position in 0..2 { expect not is_offered(tab, place(panelist, 0, position)) }
  }
}

test "a stand-in who excludes a sample is listed but refused, and another can then be picked" {
  set_time_limit(120s)
  tab = open_with(with_setup(with_away(two_days_with_reserve(), 0, 1), setup => {
    setup.set_excluded(4, [3])
    setup.add_panelist("Agnès")
  }))

  saved = saved_text(tab)
  choose(tab, place(3, 1, 0), offer)
  expect listed_on(tab) == ["P01 Anne", "P05 Elsa", "P06 Agnès"]
  tab.click("P05 Elsa")
  expect tab.is_visible("Musk is excluded for Elsa.") and saved_text(tab) == saved
  for key in ["tab", "enter"] { tab.press(key) }
  expect orders_on(tab)[6..] == ["CA", "..", "..", "..", "..", "BD"]
}

test "a handover is refused if another tab has served the session or emptied the order meanwhile" {
  set_time_limit(120s)
  one = open_with(two_days_with_reserve())
  other = open_tab("/")
  choose(one, place(3, 1, 0), offer)
  reason = if each(false, true) {
    choose(other, "Session 2", "Mark as served")
    "Session 2 has been served. To make that change, reopen it first."
  } else {
    choose(other, place(3, 1, 0), "Mark David away from session 2")
    "David has no serving in session 2 to hand over."
  }

  saved = saved_text(other)
  one.click("P05 Elsa")
  expect one.is_visible(reason) and saved_text(one) == saved
}
