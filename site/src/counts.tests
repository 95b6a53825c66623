import ./helpers { plan_of, random_plan, rows_of, with_served }

// Writes a table as a word of digits for each of the samples A, B and C.
fn digits(tally: Tally, columns: Int) -> List<Text> {
  List.filled_by(3, row => List.filled_by(columns, column => "{tally.at(row, column)}").join(""))
}

test "positions are counted over all sessions, and servings for each panelist" {
  counts = count(plan_of(3, ["AB AC", "BA .C"]))
  expect digits(counts.positions, 2) == ["21", "11", "02"]
  expect digits(counts.servings, 2) == ["21", "11", "11"]
}

test "a pair counts once for a person, across sessions, however often they smell it" {
  expect digits(count(plan_of(3, ["AB BA", "A. .C"])).pairs, 3) == ["211", "110", "101"]
}

test "a succession has a direction" {
  expect digits(count(plan_of(3, ["ABC", "CAB"])).successions, 3) == ["020", "001", "100"]
}

test "a succession doesn't cross to the next session, the next panelist or over a gap" {
  for plan in [plan_of(3, [".A B."]), plan_of(3, [".A", "B."]), plan_of(3, ["A.B"])] {
    expect digits(count(plan).successions, 3) == ["000", "000", "000"]
  }
}

test "an absent panelist's order isn't counted, though their other sessions are" {
  var plan = with_served(plan_of(3, ["AB CA", "BC BA"]), 0)
  plan.set_absent(1, 0, true)
  counts = count(plan)
  expect digits(counts.positions, 2) == ["12", "11", "10"]
  expect digits(counts.servings, 2) == ["21", "11", "10"]
  expect digits(counts.pairs, 3) == ["221", "221", "111"]
  expect digits(counts.successions, 3) == ["010", "100", "100"]
}

test "one session's counts have only its servings, and its pairs only what's smelled that day" {
  counts = count(plan_of(3, ["AB CA", "BC BA"]), scope: 1)
  expect digits(counts.positions, 2) == ["02", "10", "10"]
  expect digits(counts.servings, 2) == ["11", "01", "10"]
  expect digits(counts.pairs, 3) == ["211", "110", "101"]
  expect digits(counts.successions, 3) == ["000", "100", "100"]
}

test "one session's counts are those of a study that has only its orders" (seed: u16) {
  plan = random_plan(seed)
  rows = rows_of(plan, shows_absent: false)
  for session in 0..plan.setup.sessions {
    orders = rows.map(row => row.split(' ').list()[session])
    if orders.is_empty() { return }
    (counts, alone) = (count(plan, scope: session), count(plan_of(7, orders)))
    for row in 0..7 {
      for column in 0..7 {
        expect counts.positions.at(row, column) == alone.positions.at(row, column)
        expect counts.pairs.at(row, column) == alone.pairs.at(row, column)
        expect counts.successions.at(row, column) == alone.successions.at(row, column)
      }
    }
  }
}
