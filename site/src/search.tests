import ./balance { weigh }
import ./counts { count }
import ./helpers { balanced_by_session, plan_of, random_plan, rows_of, two_days, with_setup }
import ./plan { Code }

fn searched(plan: Plan, goal: Goal, seed: Int = 1) -> Plan {
  var search = Search(plan, goal, seed)
  while not search.is_done() { search.run_round() }
  search.finish()
}

// One round is enough to show what a search may touch.
pub fn searched_briefly(plan: Plan, goal: Goal) -> Plan {
  var search = Search(plan, goal, 1)
  if not search.is_done() { search.run_round() }
  search.finish()
}

fn codes_in(plan: Plan, sample: SampleId) -> List<Code> {
  plan.servings.values().filter(it => it.sample == sample).map(it => it.code)
}

fn imbalance_of(plan: Plan) -> Int { weigh(plan, count(plan)).imbalance() }

test "it finds the perfect design for seven people who each smell three of seven samples" {
  plan = searched(plan_of(7, ["..."; 7]), :fill)
  expect plan.servings.size == 21 and imbalance_of(plan) == 0
}

test "it turns a cyclic square into a Williams square, and each code keeps its sample" {
  before = plan_of(4, ["ABCD", "BCDA", "CDAB", "DABC"])
  after = searched(before, :even_out)
  expect imbalance_of(after) == 0
  expect after.servings.values().sorted_by(it => it.code)
    == before.servings.values().sorted_by(it => it.code)
}

// How often each sample comes at each position of each session.
fn positions_by_session(plan: Plan) -> List<List<Int>> {
  List
    .filled_by(plan.setup.sessions, session => count(plan, scope: session).positions)
    .flat_map(tally => {
      plan.setup.sample_ids()
        .map(id => List.filled_by(plan.setup.positions, at => tally.at(id, at)))
    })
}

test "evening out two days puts each sample once in each position of each" {
  plan = searched(balanced_by_session(two_days()), :even_out, seed: each(0..10))
  expect imbalance_of(plan) == 0 and positions_by_session(plan).all(row => row == [1, 1])
}

test "filling a study of 12 samples, 24 people and 3 sessions of 4 makes each session nearly even" {
  set_time_limit(120s)
  empty = with_setup(balanced_by_session(plan_of(8, [".... .... ...."])), setup => {
    for number in 8..12 { setup.add_sample("Sample {number}") }
    for number in 1..24 { setup.add_panelist("Panelist {number}") }
  })

  plan = searched(empty, :fill)
  for row in positions_by_session(plan) {
    expect 7 <= row.sum() <= 9 and row.all(it => 1 <= it <= 3)
  }

  expect weigh(plan, count(plan)).repeats == 0 and imbalance_of(plan) <= 20
}

test "a gap stays if the panelist has nothing left to smell" {
  plan = with_setup(plan_of(3, ["A.."]), it => it.set_excluded(0, [1]))
  expect rows_of(searched(plan, :fill)) == ["AC."]
}

test "filling leaves every serving alone, and fills all that can be filled" (seed: u16) {
  set_time_limit(120s)
  before = random_plan(seed)
  var after = searched_briefly(before, :fill)
  expect before.servings.all((slot, serving) => after.servings.get(slot) == serving)
  for slot in after.empty_slots() {
    for sample in before.setup.sample_ids() { expect after.put(slot, sample, 500) fails _ }
  }
}

test "evening out keeps the pins and the gaps, and never makes things worse" (seed: u16) {
  set_time_limit(120s)
  before = random_plan(seed)
  after = searched_briefly(before, :even_out)
  expect before.servings.all((slot, it) => not it.is_pinned or after.servings.get(slot) == it)
  expect after.empty_slots() == before.empty_slots()
  expect after == before or imbalance_of(after) < imbalance_of(before)
  expect weigh(after, count(after)).repeats <= weigh(before, count(before)).repeats
}

test "the largest study can be filled" {
  set_time_limit(120s)
  empty = with_setup(plan_of(1, ["........"]), setup => {
    setup.sessions = 6
    for number in 1..26 { setup.add_sample("Sample {number}") }
    for number in 1..60 { setup.add_panelist("Panelist {number}") }
  })

  plan = searched_briefly(empty, :fill)
  expect Set.of(plan.servings.map((_, serving) => serving.code)).size == 2880
}

// Everyone starts with A, and most of the short codes are taken, so a careless draw would hit one.
test "evening out never gives a sample a code that another had" {
  set_time_limit(120s)
  var before = with_setup(plan_of(8, [". . . . . ."]), setup => {
    for number in 1..60 { setup.add_panelist("Panelist {number}") }
  })

  for slot in before.setup.slots() { before.put(slot, 0, 100) }
  after = searched_briefly(before, :even_out)
  old_codes = Set.of(before.servings.map((_, serving) => serving.code))
  replacements = after.servings.values().filter(serving => serving.sample != 0)
  expect replacements.size > 300
  expect replacements.count(serving => old_codes.has(serving.code)) == 0
}

test "a search ends with the orders that it scored, and needs no more new blotters than it must" (
  seed: u16,
) {
  set_time_limit(120s)
  before = random_plan(seed)
  var search = Search(before, each(Goal.fill, Goal.even_out), seed)
  if not search.is_done() { search.run_round() }
  after = search.finish()
  expect imbalance_of(after) == search.best_imbalance
  for sample in before.setup.sample_ids() {
    (had, has) = (codes_in(before, sample), codes_in(after, sample))
    expect has.count(code => had.has(code)) == min(had.size, has.size)
  }
}
