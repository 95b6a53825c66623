import json
import ./helpers { plan_of, rows_of, slot_at, two_days, with_away, with_served, with_setup }

test "marking takes out that order, pins and all, and its codes stay retired once it's unmarked" {
  var plan = two_days()
  plan.set_pinned(slot_at(3, 1, 0), true)
  plan.set_away(3, 1, true)
  expect rows_of(plan) == ["AB CD", "BA DC", "AC DB", "CA .."] and plan.empty_slots().is_empty()
  plan.set_away(3, 1, false)
  expect plan.empty_slots() == [slot_at(3, 1, 0), slot_at(3, 1, 1)]
  expect plan.retired == Set.of([115, 116])
}

test "nothing can be placed or swapped into the order of someone who's away, served or not" {
  var plan = with_away(two_days(), 3, 1)
  if each(false, true) { plan.mark_served(1) }
  (before, slot) = (copy plan, slot_at(3, 1, 0))
  expect plan.put(slot, 1, 500) fails :away(_)
  expect plan.swap(slot_at(2, 0, 0), slot) fails :away(_)
  expect plan.swap(slot, slot_at(2, 0, 0)) fails :away(_)
  expect plan == before
}

test "a served session's marks can't be changed, and are there when it's reopened" {
  before = with_served(with_away(two_days(), 3, 1), 1)
  var plan = copy before
  plan.set_away(3, 1, false)
  plan.set_away(2, 1, true)
  plan.set_absent(3, 1, true)
  expect plan == before
  plan.reopen(1)
  expect plan == with_away(two_days(), 3, 1)
}

test "a mark goes with its panelist or its session, and a new one doesn't inherit it" {
  plan = with_away(with_away(two_days(), 3, 1), 0, 0)
  regrown = with_setup(with_setup(plan, it => it.sessions = 1), it => it.sessions = 2)
  replaced = with_setup(with_setup(plan, it => it.remove_panelist(3)), it => it.add_panelist("Zoé"))
  for changed in [regrown, replaced] {
    expect changed.away.keys() == [Away { panelist: 0, session: 0 }]
  }
}

test "someone who was away from a served session can still leave the panel" {
  plan = with_setup(with_served(with_away(two_days(), 3, 1), 1), it => it.remove_panelist(3))
  expect plan.away.is_empty() and rows_of(plan) == ["AB CD", "BA DC", "AC DB"]
}

test "a saved plan isn't read if a mark has a serving, or names a panelist or a session it lacks" {
  plan = with_away(plan_of(2, ["A B", ". A"]), 1, 0)
  text = json.encode(plan)
  expect json.try_decode<Plan>(text) == plan
  for (panelist, session) in [(0, 0), (1, 1), (2, 0), (60, 0), (-1, 0), (1, 2), (1, -1)] {
    marks = "\"away\":[\{\"panelist\":{panelist},\"session\":{session}}]"
    expect json.try_decode<Plan>(text.replace(`"away":[{"panelist":1,"session":0}]`, marks)) is none
  }
}
