import ./counts { count }
import ./helpers {
  balanced_by_session, plan_of, random_plan, rows_of, two_days, with_served, with_setup,
}
import ./plan { Plan }
import ./setup { letter }

fn figures(plan: Plan) -> List<Int> {
  Measure.all.map(measure => weigh(plan, count(plan)).of(measure))
}

expect unevenness([]) == 0
expect unevenness([2, 1, 2]) == 0
expect unevenness([2, 0]) == 1
expect unevenness([4, 0, 0, 0, 0]) == 6
expect fair_share([3, 3]) == FairShare { low: 3, high: 3 }
expect [0, 1, 2, 3].map(it => fair_share([3, 0]).standing(it)) == [:under, :fair, :fair, :over]

test "a Williams square, the textbook's balanced design, is even by every measure" {
  expect figures(plan_of(4, ["ABDC", "BCAD", "CDBA", "DACB"])) == [0, 0, 0, 0, 0, 0]
}

test "a cyclic Latin square is even in its positions, but not in its successions" {
  // Four successions come three times each, at a cost of 1, and so do the eight that never come.
  expect figures(plan_of(4, ["ABCD", "BCDA", "CDAB", "DABC"])) == [0, 0, 0, 12, 0, 0]
}

test "the same order for everyone is uneven all round" {
  expect figures(plan_of(3, ["AB", "AB", "AB", "AB"])) == [5, 10, 5, 6, 0, 0]
}

test "a repeat costs nothing if the panelist may smell nothing else" {
  plan = plan_of(2, ["A A"])
  expect figures(plan)[4] == 1
  expect figures(with_setup(plan, it => it.set_excluded(0, [1])))[4] == 0
}

test "a study that's even as a whole can be uneven on each day" {
  expect figures(two_days()) == [0, 0, 0, 0, 0, 0]
  plan = balanced_by_session(two_days())
  expect figures(plan) == [0, 0, 0, 0, 0, 12]
  expect figures(with_setup(plan, it => it.sessions = 1)) == [4, 2, 2, 0, 0, 0]
}

test "a served session is weighed without those who were absent" {
  var plan = with_served(balanced_by_session(two_days()), 0)
  expect figures(plan)[5] == 12
  plan.set_absent(1, 0, true)
  expect figures(plan)[5] == 9
}

// README.md's rule, one step at a time.
fn plain_cost(group: [Int]) -> Int {
  if group.is_empty() { return 0 }
  var cost = 0
  mean = group.sum() / group.size
  for number in group {
    for step in 1..=max(mean - number, number - mean - 1) { cost += step }
  }

  cost
}

// Works from the board's letters, and shares nothing with the code that counts and weighs.
fn plain_figures(plan: Plan) -> List<Int> {
  (rows, letters) =
    (rows_of(plan, shows_absent: false), plan.setup.samples.map(it => letter(it.id)))
  orders = rows.flat_map(row => row.split(' ').list().map(order => "{order}"))
  var pairs = List<Int>(), successions = List<Int>(), positions = 0, repeats = 0
  for one in letters {
    for other in letters {
      if one < other {
        pairs.push(rows.count(row => row.contains(one) and row.contains(other)))
      }

      if one != other {
        successions.push(orders.count(order => order.contains(one + other)))
      }
    }
  }

  for at in 0..plan.setup.positions {
    positions += plain_cost(letters.map(it => orders.count(order => order[at] == it[0])))
  }

  for row, panelist in plan.setup.panelists {
    allowed = letters.filter(it => not panelist.excluded.map(letter).has(it))
    repeats += plain_cost(allowed.map(it => rows[row].bytes.count(byte => byte == it[0])))
  }

  var sessions = 0
  for session in 0..plan.setup.sessions {
    if not plan.setup.balances_sessions or plan.setup.sessions == 1 { break }
    own = rows.map(row => "{row.split(' ').list()[session]}")
    sessions += plain_cost(letters.map(it => own.count(order => order.contains(it))))
    for at in 0..plan.setup.positions {
      sessions += plain_cost(letters.map(it => own.count(order => order[at] == it[0])))
    }
  }

  totals = plain_cost(letters.map(it => orders.count(order => order.contains(it))))
  [totals, positions, plain_cost(pairs), plain_cost(successions), repeats, sessions]
}

test "the figures, and their sum, are what the board's letters give" (seed: u16) {
  plan = random_plan(seed)
  expect figures(plan) == plain_figures(plan)
  expect weigh(plan, count(plan)).imbalance() == plain_figures(plan).sum()
}
