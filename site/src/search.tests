import random
import ./answer_key { edition }
import ./balance { weigh }
import ./counts { count }
import ./helpers { balanced_by_session, plan_of, random_plan, rows_of, two_days, with_setup }
import ./plan { Code }
import ./sheets { session_sheets }

fn searched(plan: Plan, goal: Goal, seed: Int = 1) -> Plan {
  var search = Search(plan, goal, seed)
  while not search.is_done() { search.run_round() }
  search.finish()
}

// One round is enough to show what a search may touch.
fn searched_briefly(plan: Plan, goal: Goal) -> Plan {
  var search = Search(plan, goal, 1)
  if not search.is_done() { search.run_round() }
  search.finish()
}

fn codes_in(plan: Plan, sample: SampleId) -> List<Code> {
  plan.servings.values().filter(it => it.sample == sample).map(it => it.code)
}

fn imbalance_of(plan: Plan) -> Int { weigh(plan, count(plan)).imbalance() }

test "it finds the perfect design for seven people who each smell three of seven samples" {
  plan = searched(plan_of(7, ["..."; 7]), :fill)
  expect plan.servings.size == 21 and imbalance_of(plan) == 0
}

test "it turns a cyclic square into a Williams square, and each code keeps its sample" {
  before = plan_of(4, ["ABCD", "BCDA", "CDAB", "DABC"])
  after = searched(before, :even_out)
  expect imbalance_of(after) == 0
  expect after.servings.values().sorted_by(it => it.code)
    == before.servings.values().sorted_by(it => it.code)
}

// How often each sample comes at each position of each session.
fn positions_by_session(plan: Plan) -> List<List<Int>> {
  List
    .filled_by(plan.setup.sessions, session => count(plan, scope: session).positions)
    .flat_map(tally => {
      plan.setup.sample_ids()
        .map(id => List.filled_by(plan.setup.positions, at => tally.at(id, at)))
    })
}

test "evening out two days puts each sample once in each position of each" {
  plan = searched(balanced_by_session(two_days()), :even_out, seed: each(0..10))
  expect imbalance_of(plan) == 0 and positions_by_session(plan).all(row => row == [1, 1])
}

test "filling a study of 12 samples, 24 people and 3 sessions of 4 makes each session nearly even" {
  set_time_limit(120s)
  empty = with_setup(balanced_by_session(plan_of(8, [".... .... ...."])), setup => {
    for number in 8..12 { setup.add_sample("Sample {number}") }
    for number in 1..24 { setup.add_panelist("Panelist {number}") }
  })

  plan = searched(empty, :fill)
  for row in positions_by_session(plan) {
    expect 7 <= row.sum() <= 9 and row.all(it => 1 <= it <= 3)
  }

  expect weigh(plan, count(plan)).repeats == 0 and imbalance_of(plan) <= 20
}

test "a gap stays if the panelist has nothing left to smell" {
  plan = with_setup(plan_of(3, ["A.."]), it => it.set_excluded(0, [1]))
  expect rows_of(searched(plan, :fill)) == ["AC."]
}

test "filling leaves every serving alone, and fills all that can be filled" (seed: u16) {
  set_time_limit(120s)
  before = random_plan(seed)
  var after = searched_briefly(before, :fill)
  expect before.servings.all((slot, serving) => after.servings.get(slot) == serving)
  for slot in after.empty_slots() {
    for sample in before.setup.sample_ids() { expect after.put(slot, sample, 500) fails _ }
  }
}

test "evening out keeps the pins and the gaps, and never makes things worse" (seed: u16) {
  set_time_limit(120s)
  before = random_plan(seed)
  after = searched_briefly(before, :even_out)
  expect before.servings.all((slot, it) => not it.is_pinned or after.servings.get(slot) == it)
  expect after.empty_slots() == before.empty_slots()
  expect after == before or imbalance_of(after) < imbalance_of(before)
  expect weigh(after, count(after)).repeats <= weigh(before, count(before)).repeats
}

test "the largest study can be filled" {
  set_time_limit(120s)
  empty = with_setup(plan_of(1, ["........"]), setup => {
    setup.sessions = 6
    for number in 1..26 { setup.add_sample("Sample {number}") }
    for number in 1..60 { setup.add_panelist("Panelist {number}") }
  })

  plan = searched_briefly(empty, :fill)
  expect Set.of(plan.servings.map((_, serving) => serving.code)).size == 2880
}

// Everyone starts with A, and most of the short codes are taken, so a careless draw would hit one.
test "evening out never gives a sample a code that another had" {
  set_time_limit(120s)
  var before = with_setup(plan_of(8, [". . . . . ."]), setup => {
    for number in 1..60 { setup.add_panelist("Panelist {number}") }
  })

  for slot in before.setup.slots() { before.put(slot, 0, 100) }
  after = searched_briefly(before, :even_out)
  old_codes = Set.of(before.servings.map((_, serving) => serving.code))
  replacements = after.servings.values().filter(serving => serving.sample != 0)
  expect replacements.size > 300
  expect replacements.count(serving => old_codes.has(serving.code)) == 0
}

test "a search ends with the orders that it scored, and needs no more new blotters than it must" (
  seed: u16,
) {
  set_time_limit(120s)
  before = random_plan(seed)
  var search = Search(before, each(Goal.fill, Goal.even_out), seed)
  if not search.is_done() { search.run_round() }
  after = search.finish()
  expect imbalance_of(after) == search.best_imbalance
  for sample in before.setup.sample_ids() {
    (had, has) = (codes_in(before, sample), codes_in(after, sample))
    expect has.count(code => had.has(code)) == min(had.size, has.size)
  }
}

type Change =
  | put
  | swap
  | clear
  | exclude
  | shrink
  | remove_sample
  | add_sample
  | fill
  | even_out
  | mark_served
  | reopen
  | absence
  | away
  | hand_over
  | set_sessions
  | switch_balancing
  | pin
  | change_pauses
  | add_panelist
  | remove_panelist

// Hand-drawn codes come from a narrow range, so that one which has been used soon comes up again.
fn changed(plan: Plan, change: Change, edit rng: Rng) -> Plan {
  var next = copy plan
  (slots, ids) = (plan.setup.slots(), plan.setup.sample_ids())
  slot = rng.choice(slots) else return next
  sample = rng.choice(ids) else return next
  match change {
    :put => next.put(slot, sample, rng.between(100, 130)) catch _ {}
    :swap => next.swap(slot, rng.choice(slots) else slot) catch _ {}
    :clear => next.clear(slots.filter(it => it.shares_order(slot)))
    :exclude => next = with_setup(plan, it => it.set_excluded(slot.panelist, [sample]))
    :shrink => next = with_setup(plan, it => it.positions = slot.position + 1) catch :served(_) {
      plan
    }
    :remove_sample => next = with_setup(plan, it => it.remove_sample(sample)) catch :served(_) {
      plan
    }
    :add_sample => next = with_setup(
      plan,
      it => it.add_sample("No. {rng.below(1_000_000_000)}"),
    ) catch :full {
      plan
    }
    :mark_served => next.mark_served(slot.session)
    :reopen => next.reopen(slot.session)
    :absence => next.set_absent(slot.panelist, slot.session, rng.chance(0.7))
    :away => next.set_away(slot.panelist, slot.session, rng.chance(0.7))
    :hand_over => if rng.choice(plan.stand_ins(slot.session)) is some(stand_in) {
      next.hand_over(slot.panelist, stand_in.id, slot.session) catch _ {}
    }
    :set_sessions => next = with_setup(
      plan,
      it => it.sessions = rng.between(1, 3),
    ) catch :served(_) {
      plan
    }
    :switch_balancing => next = with_setup(plan, it => it.balances_sessions = rng.chance(0.5))
    :pin => next.set_pinned(slot, rng.chance(0.5))
    :change_pauses => next = with_setup(plan, setup => {
      setup.set_heavy(sample, rng.chance(0.5))
      (setup.pause_minutes, setup.pauses_after_all) = (rng.between(1, 30), rng.chance(0.3))
    })
    :add_panelist => next = with_setup(
      plan,
      it => it.add_panelist("No. {rng.below(1_000_000_000)}"),
    ) catch :full {
      plan
    }
    :remove_panelist => next = with_setup(
      plan,
      it => it.remove_panelist(slot.panelist),
    ) catch :served(_) {
      plan
    }
    :fill => next = searched_briefly(plan, :fill)
    :even_out => next = searched_briefly(plan, :even_out)
  }

  next
}

test "through any run of changes, a code stands for one scent" (seed: u16, changes: List<Change>) {
  set_time_limit(120s)
  var plan = random_plan(seed), rng = random.new(seed), labels = Map<Int, Text>()
  for change in [Change.swap] + changes {
    plan = changed(plan, change, edit rng)
    for _, serving in plan.servings {
      name = plan.setup.sample_name(serving.sample)
      expect labels.get_or_insert(serving.code, name) == name
    }
  }
}

test "through any run of changes, a session's sheets and edition last as long as it's served" (
  seed: u16,
  changes: List<Change>,
) {
  set_time_limit(120s)
  var plan = random_plan(seed), rng = random.new(seed)
  for change in [Change.mark_served] + changes {
    next = changed(plan, change, edit rng)
    for session, _ in next.served {
      expect session_sheets(next, session) == session_sheets(plan, session)
      expect edition(next, session) == edition(plan, session)
    }

    expect change == :reopen or plan.served.all((session, _) => next.is_served(session))
    plan = next
  }
}

test "through any run of changes, nobody who's away has a sheet, and a served session keeps its marks" (
  seed: u16,
  changes: List<Change>,
) {
  set_time_limit(120s)
  var plan = random_plan(seed), rng = random.new(seed)
  for change in [Change.away] + changes {
    next = changed(plan, change, edit rng)
    for session in 0..next.setup.sessions {
      expect session_sheets(next, session).all(sheet => not next.is_away(sheet.panelist, session))
      if change is :away | :hand_over and not plan.is_served(session) { continue }
      for it in next.setup.panelists {
        expect next.is_away(it.id, session) == plan.is_away(it.id, session)
      }
    }

    plan = next
  }
}
