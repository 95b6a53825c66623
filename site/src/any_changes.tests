// What has to last through any run of edits and searches. A new kind of edit belongs in `Change`.
import random { Rng }
import ./answer_key { edition }
import ./helpers { random_plan, with_setup }
import ./plan { Plan }
import ./search { searched_briefly }
import ./sheets { session_sheets }

type Change =
  | put
  | swap
  | clear
  | exclude
  | shrink
  | remove_sample
  | add_sample
  | fill
  | even_out
  | mark_served
  | reopen
  | absence
  | away
  | hand_over
  | set_sessions
  | switch_balancing
  | pin
  | change_pauses
  | add_panelist
  | remove_panelist

// Hand-drawn codes come from a narrow range, so that one which has been used soon comes up again.
fn changed(plan: Plan, change: Change, edit rng: Rng) -> Plan {
  var next = copy plan
  (slots, ids) = (plan.setup.slots(), plan.setup.sample_ids())
  slot = rng.choice(slots) else return next
  sample = rng.choice(ids) else return next
  match change {
    :put => next.put(slot, sample, rng.between(100, 130)) catch _ {}
    :swap => next.swap(slot, rng.choice(slots) else slot) catch _ {}
    :clear => next.clear(slots.filter(it => it.shares_order(slot)))
    :exclude => next = with_setup(plan, it => it.set_excluded(slot.panelist, [sample]))
    :shrink => next = with_setup(plan, it => it.positions = slot.position + 1) catch :served(_) {
      plan
    }
    :remove_sample => next = with_setup(plan, it => it.remove_sample(sample)) catch :served(_) {
      plan
    }
    :add_sample => next = with_setup(
      plan,
      it => it.add_sample("No. {rng.below(1_000_000_000)}"),
    ) catch :full {
      plan
    }
    :mark_served => next.mark_served(slot.session)
    :reopen => next.reopen(slot.session)
    :absence => next.set_absent(slot.panelist, slot.session, rng.chance(0.7))
    :away => next.set_away(slot.panelist, slot.session, rng.chance(0.7))
    :hand_over => if rng.choice(plan.stand_ins(slot.session)) is some(stand_in) {
      next.hand_over(slot.panelist, stand_in.id, slot.session) catch _ {}
    }
    :set_sessions => next = with_setup(
      plan,
      it => it.sessions = rng.between(1, 3),
    ) catch :served(_) {
      plan
    }
    :switch_balancing => next = with_setup(plan, it => it.balances_sessions = rng.chance(0.5))
    :pin => next.set_pinned(slot, rng.chance(0.5))
    :change_pauses => next = with_setup(plan, setup => {
      setup.set_heavy(sample, rng.chance(0.5))
      (setup.pause_minutes, setup.pauses_after_all) = (rng.between(1, 30), rng.chance(0.3))
    })
    :add_panelist => next = with_setup(
      plan,
      it => it.add_panelist("No. {rng.below(1_000_000_000)}"),
    ) catch :full {
      plan
    }
    :remove_panelist => next = with_setup(
      plan,
      it => it.remove_panelist(slot.panelist),
    ) catch :served(_) {
      plan
    }
    :fill => next = searched_briefly(plan, :fill)
    :even_out => next = searched_briefly(plan, :even_out)
  }

  next
}

test "through any run of changes, a code stands for one scent" (seed: u16, changes: List<Change>) {
  set_time_limit(120s)
  var plan = random_plan(seed), rng = random.new(seed), labels = Map<Int, Text>()
  for change in [Change.swap] + changes {
    plan = changed(plan, change, edit rng)
    for _, serving in plan.servings {
      name = plan.setup.sample_name(serving.sample)
      expect labels.get_or_insert(serving.code, name) == name
    }
  }
}

test "through any run of changes, a session's sheets and edition last as long as it's served" (
  seed: u16,
  changes: List<Change>,
) {
  set_time_limit(120s)
  var plan = random_plan(seed), rng = random.new(seed)
  for change in [Change.mark_served] + changes {
    next = changed(plan, change, edit rng)
    for session, _ in next.served {
      expect session_sheets(next, session) == session_sheets(plan, session)
      expect edition(next, session) == edition(plan, session)
    }

    expect change == :reopen or plan.served.all((session, _) => next.is_served(session))
    plan = next
  }
}

test "through any run of changes, nobody who's away has a sheet, and a served session keeps its marks" (
  seed: u16,
  changes: List<Change>,
) {
  set_time_limit(120s)
  var plan = random_plan(seed), rng = random.new(seed)
  for change in [Change.away] + changes {
    next = changed(plan, change, edit rng)
    for session in 0..next.setup.sessions {
      expect session_sheets(next, session).all(sheet => not next.is_away(sheet.panelist, session))
      if change is :away | :hand_over and not plan.is_served(session) { continue }
      for it in next.setup.panelists {
        expect next.is_away(it.id, session) == plan.is_away(it.id, session)
      }
    }

    plan = next
  }
}
