import test_tabs { BrowserTab, css, open_tab, wait }
import ./helpers { plan_of, slot_at, with_setup }
import ./page_helpers { carry, open_with, orders_on, place, saved_text, toasts_on }

with test_tabs

test "dragging a serving onto another swaps them, and one from the rack fills a place" {
  tab = open_with(plan_of(4, ["AB", "C."]))
  carry(tab, place(0, 0, 1), place(1, 0, 0))
  tab.pointer_up()
  carry(tab, css(".rack .vial", showing: "Neroli"), place(1, 0, 1))
  tab.pointer_up()
  expect orders_on(tab) == ["AC", "BD"]
  expect tab.count(css(".carried, .place-menu, .dimmed")) == 0
}

test "a drag marks those who exclude its sample, and can't be dropped on them" {
  tab = open_with(with_setup(plan_of(3, ["AB", "CA"]), it => it.set_excluded(1, [1])))
  carry(tab, place(0, 0, 1), place(1, 0, 0))
  expect tab.texts(css(".barred")) == ["C Oud", "A Rose"]
  tab.pointer_up()
  expect tab.is_visible("Iris is excluded for Bruno.")
  expect orders_on(tab) == ["AB", "CA"]
}

test "a drag does nothing if it's escaped, or ends off the board or where it began" {
  tab = open_with(plan_of(3, ["AB"]))
  carry(tab, place(0, 0, 0), place(0, 0, 1))
  expect tab.texts(css(".carried")) == ["A Rose"]
  tab.press("escape")
  tab.pointer_up()
  for end in [css("h1"), place(0, 0, 0)] {
    carry(tab, place(0, 0, 0), end)
    tab.pointer_up()
  }

  expect tab.is_disabled("Undo") and tab.count(css(".carried, .place-menu")) == 0
}

test "a finger lifts a serving by resting on it" {
  tab = open_with(plan_of(3, ["AB"]))
  tab.finger_down(place(0, 0, 0), 10.0, 10.0)
  wait(1s)
  tab.finger_move(place(0, 0, 1), 10.0, 10.0)
  tab.finger_up()
  expect orders_on(tab) == ["BA"]
}

test "a click on a sample in the rack shows where it's served" {
  tab = open_with(plan_of(3, ["AB", "CA"]))
  tab.click(css(".vial", showing: "Rose"))
  expect tab.texts(css(".place:not(.dimmed)")) == ["A Rose", "A Rose"]
}

fn swap_by_keys(tab: BrowserTab, from: Str, to: Str) {
  tab.press_in(from, "enter")
  tab.press_in("Swap with another position", "enter")
  tab.press_in(to, "enter")
}

test "the keyboard can swap two panelists' servings, with their codes" {
  tab = open_with(plan_of(4, ["AB", "CD"]))
  swap_by_keys(tab, place(0, 0, 1), place(1, 0, 0))
  expect orders_on(tab) == ["AC", "BD"]
  tab.click("Sheets")
  expect tab.texts(css(".blotter")) == ["101", "103", "102", "104"]
}

test "a swap that would give someone a sample twice is refused, and leaves nothing to undo" {
  set_time_limit(120s)
  tab = open_tab("/")
  swap_by_keys(tab, place(0, 0, 0), place(2, 0, 2))
  expect toasts_on(tab) == ["Camille already smells Néroli in that session."]
  expect orders_on(tab)[0] == "BAF" and orders_on(tab)[4] == "BAH" and tab.is_disabled("Undo")
}

// The targets are in the same order, another session and another panelist's orders. Among them are
// a gap, a pin, an exclusion and a sample that's there already.
test "wherever a serving is taken, the keyboard does just what a drag does" {
  set_time_limit(120s)
  var plan = with_setup(plan_of(4, ["AB C.", "CD BA", "BC DC"]), it => it.set_excluded(2, [0]))
  plan.set_pinned(slot_at(1, 0, 1), true)
  tab = open_with(plan)
  start = saved_text(tab)
  var outcomes = Set<Text>()
  for slot in plan.setup.slots()[..9] {
    (from, to) = (place(0, 0, 0), place(slot.panelist, slot.session, slot.position))
    carry(tab, from, to)
    tab.pointer_up()
    dragged = saved_text(tab)
    tab.store(:unsent, "study", start)
    swap_by_keys(tab, from, to)
    expect saved_text(tab) == dragged
    outcomes.add(dragged)
    tab.store(:unsent, "study", start)
  }

  expect outcomes.size == 6
}
