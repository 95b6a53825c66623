import ./answer_key { edition }
import ./helpers {
  random_plan, rows_of, slot_at, two_days_with_reserve, with_away, with_served, with_setup,
}

fn editions(plan: Plan) -> List<Int> { [edition(plan, 0), edition(plan, 1)] }

test "an order goes to a stand-in with its codes and pins, and can be handed back" {
  var plan = two_days_with_reserve()
  plan.set_pinned(slot_at(3, 1, 0), true)
  before = copy plan
  expect plan.stand_ins(1).map(it => it.name) == ["Elsa"]
  plan.hand_over(3, 4, 1)
  expect rows_of(plan) == ["AB CD", "BA DC", "AC DB", "CA ..", ".. BD"]
  expect plan.servings[slot_at(4, 1, 0)] == Serving { sample: 1, code: 115, is_pinned: true }
  expect plan.servings[slot_at(4, 1, 1)] == Serving { sample: 3, code: 116 }
  expect plan.away.keys() == [Away { panelist: 3, session: 1 }] and plan.retired.is_empty()
  expect editions(plan) == [520937, 116203]

  expect plan.stand_ins(1).map(it => it.name) == ["David"]
  plan.hand_over(4, 3, 1)
  expect plan == with_away(before, 4, 1) and editions(plan) == [520937, 631645]
}

test "a stand-in who excludes even the last sample gets none of the order, and stays away" {
  before = with_setup(with_away(two_days_with_reserve(), 4, 1), it => it.set_excluded(4, [3]))
  var plan = copy before
  expect plan.hand_over(3, 4, 1) fails :excluded(Slot { panelist: 4, .. }, 3)
  expect plan == before
  plan.hand_over(3, 4, 0)
  expect rows_of(plan)[3..] == [".. BD", "CA .."]
}

test "a handover needs an open session, an order, and a stand-in who's on the panel and free" {
  var plan = with_served(two_days_with_reserve(), 0)
  plan.clear([slot_at(0, 1, 0), slot_at(1, 1, 1)])
  before = copy plan
  expect plan.hand_over(3, 4, 0) fails :served(0)
  expect plan.hand_over(4, 3, 1) fails :no_order(4, 1)
  expect plan.hand_over(3, 4, 2) fails :no_order(3, 2)
  expect plan.hand_over(3, 3, 1) fails :not_free(3, 1)
  expect plan.hand_over(3, 5, 1) fails :missing

  // Each one's serving would fit in the other's gap.
  expect plan.hand_over(0, 1, 1) fails :not_free(1, 1)
  expect plan == before
}

test "in any plan, a handover is whole or changes nothing, and leaves other sessions' editions" (
  seed: u16,
) {
  set_time_limit(120s)
  before = random_plan(seed)
  for from in before.setup.panelists {
    for to in before.setup.panelists {
      session = seed % before.setup.sessions
      tray = before.setup.order_slots(from.id, session).map(slot => copy before.servings.get(slot))
      is_allowed = before.can_hand_over(from.id, session)
        and before.stand_ins(session).has(to)
        and tray.all(it => not (it is some(serving) and to.excluded.has(serving.sample)))
      var plan = copy before
      plan.hand_over(from.id, to.id, session) catch _ {
        expect not is_allowed and plan == before
        continue
      }

      expect is_allowed and plan.servings.size == before.servings.size
      expect plan.setup.order_slots(to.id, session).map(it => copy plan.servings.get(it)) == tray
      for other in 0..plan.setup.sessions {
        expect (edition(plan, other) == edition(before, other)) == (other != session)
      }
    }
  }
}
