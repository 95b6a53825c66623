import json
import ./helpers { oud_trial, plan_of, rows_of, slot_at, with_served, with_setup }

test "nothing in a served session can be placed, swapped, cleared, pinned or unpinned" {
  var plan = plan_of(3, ["AB. CA."])
  plan.set_pinned(slot_at(0, 0, 1), true)
  plan.mark_served(0)
  before = copy plan
  for position in 0..3 {
    slot = slot_at(0, 0, position)
    expect plan.put(slot, 2, 500) fails :served(0)
    expect plan.swap(slot, slot_at(0, 1, 2)) fails :served(0)
    expect plan.swap(slot_at(0, 1, 0), slot) fails :served(0)
    plan.set_pinned(slot, position == 0)
  }

  expect plan == before and plan.empty_slots() == [slot_at(0, 1, 2)]
  plan.clear(plan.setup.slots())
  expect rows_of(plan) == ["AB. ..."]
}

test "a session with no serving can't be marked" {
  expect with_served(plan_of(2, [". A"]), 0).served.is_empty()
}

test "an exclusion spares a served session until it's reopened" {
  var plan = with_setup(with_served(oud_trial(), 0), it => it.set_excluded(0, [0]))
  expect rows_of(plan) == ["AB C.", "BC AB", "CA BC"]
  expect plan.put(slot_at(0, 1, 1), 0, 500) fails :excluded(_, 0)
  expect plan.excluded_in(0) == 1 and plan.excluded_in(1) == 0
  plan.reopen(0)
  expect rows_of(plan) == [".B C.", "BC AB", "CA BC"] and plan.retired == Set.of([101, 104])
}

test "the setup can lose only what a served session doesn't need" {
  plan = with_served(plan_of(4, ["AD AB CD", "CD .. AB"]), 1)
  expect with_setup(plan, it => it.remove_sample(1)) fails :served(1)
  expect with_setup(plan, it => it.remove_panelist(0)) fails :served(1)
  expect with_setup(plan, it => it.sessions = 1) fails :served(1)
  expect with_setup(plan, it => it.positions = each(1, 3)) fails :served(1)
  expect rows_of(with_setup(plan, it => it.remove_sample(3))) == ["A. AB C.", "C. .. AB"]
  expect rows_of(with_setup(plan, it => it.remove_panelist(1))) == ["AD AB CD"]
  expect rows_of(with_setup(plan, it => it.sessions = 2)) == ["AD AB", "CD .."]
  expect rows_of(with_setup(plan, it => it.add_panelist("Zoé")))[2] == ".. .. .."
}

test "a saved plan isn't read if it marks an empty session, or has an excluded serving elsewhere" {
  plan = with_setup(with_served(plan_of(2, ["A B ."]), 0), it => it.set_excluded(0, [0]))
  text = json.encode(plan)
  expect json.try_decode<Plan>(text) == plan
  expect json.try_decode<Plan>(text.replace(`"served":[[0,`, `"served":[[1,`)) is none

  unexcluded = text.replace(`"excluded":[0]`, `"excluded":[]`)
  for (session, is_read) in [(1, true), (2, false), (3, false), (-1, false)] {
    moved = unexcluded.replace(`"served":[[0,`, "\"served\":[[{session},")
    expect (json.try_decode<Plan>(moved) is not none) == is_read
  }
}

test "only someone with a serving in a served session can be absent, until it's reopened" {
  var plan = with_served(plan_of(2, ["A B", ". A"]), 0)
  for slot in plan.setup.slots() { plan.set_absent(slot.panelist, slot.session, true) }
  expect plan.setup.slots().filter(slot => not plan.is_counted(slot)) == [slot_at(0, 0, 0)]

  text = json.encode(plan)
  expect json.try_decode<Plan>(text) == plan
  expect json.try_decode<Plan>(text.replace(`"absent":[0]`, `"absent":[1]`)) is none

  plan.reopen(0)
  plan.mark_served(0)
  expect not plan.is_absent(0, 0)
}
