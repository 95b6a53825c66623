import ./counts { count }
import ./helpers { plan_of, with_setup }
import ./plan { Plan }

fn figures(plan: Plan) -> List<Int> {
  Measure.all.map(measure => weigh(plan.setup, count(plan)).of(measure))
}

expect unevenness([]) == 0
expect unevenness([2, 1, 2]) == 0
expect unevenness([2, 0]) == 1
expect unevenness([4, 0, 0, 0, 0]) == 6
expect fair_share([3, 3]) == FairShare { low: 3, high: 3 }
expect [0, 1, 2, 3].map(it => fair_share([3, 0]).standing(it)) == [:under, :fair, :fair, :over]

test "a Williams square, the textbook's balanced design, is even by every measure" {
  expect figures(plan_of(4, ["ABDC", "BCAD", "CDBA", "DACB"])) == [0, 0, 0, 0, 0]
}

test "a cyclic Latin square is even in its positions, but not in its successions" {
  // Four successions come three times each, at a cost of 1, and so do the eight that never come.
  expect figures(plan_of(4, ["ABCD", "BCDA", "CDAB", "DABC"])) == [0, 0, 0, 12, 0]
}

test "the same order for everyone is uneven all round" {
  expect figures(plan_of(3, ["AB", "AB", "AB", "AB"])) == [5, 10, 5, 6, 0]
}

test "a repeat costs nothing if the panelist may smell nothing else" {
  plan = plan_of(2, ["A A"])
  expect figures(plan)[4] == 1
  expect figures(with_setup(plan, it => it.set_excluded(0, [1])))[4] == 0
}
