import ./helpers { plan_of, slot_at, with_setup }

expect draw_code(_ => 0) == 100 and draw_code(n => n - 1) == 999

test "a sample that replaces another doesn't get its code, even if that's the one drawn" {
  var plan = plan_of(3, ["AB"])
  plan.put(slot_at(0, 0, 0), 2, 101)
  expect plan.servings[slot_at(0, 0, 0)].code == 103
  plan.put(slot_at(0, 0, 0), 2, 500)
  expect plan.servings[slot_at(0, 0, 0)].code == 103
}

test "the code of a serving that was cleared doesn't go to another sample" {
  var plan = plan_of(3, ["AB"])
  plan.clear([slot_at(0, 0, 0)])
  plan.put(slot_at(0, 0, 0), 2, 101)
  expect plan.servings[slot_at(0, 0, 0)].code == 103
}

test "going back brings a serving's code back, and retires the one that replaced it" {
  before = plan_of(3, ["AB"])
  var plan = copy before
  plan.put(slot_at(0, 0, 0), 2, 500)
  expect plan.retired.keys() == [101]
  plan.go_back_to(before)
  expect plan.servings == before.servings and plan.retired.keys() == [500]
}

test "codes get a fourth digit only when all 900 shorter ones are taken" {
  set_time_limit(120s)
  var plan = with_setup(plan_of(8, ["........ ........"]), setup => {
    for number in 1..57 { setup.add_panelist("Panelist {number}") }
  })

  for slot in plan.setup.slots() { plan.put(slot, slot.position, 998) }
  codes = plan.servings.map((_, serving) => Int(serving.code))
  expect codes[..3] == [998, 999, 100]
  expect codes[..900].sorted() == List.filled_by(900, at => 100 + at)
  expect codes[900..] == List.filled_by(12, at => 9980 + at)
}

test "longer codes follow what was drawn, so they don't count up along a sheet" {
  var plan = plan_of(3, ["..."])
  for turn in 0..900 { plan.put(slot_at(0, 0, 0), turn % 2, 100 + turn) }
  plan.clear(plan.setup.slots())
  for position, drawn in [734, 218, 734] { plan.put(slot_at(0, 0, position), position, drawn) }
  expect plan.servings.map((_, serving) => Int(serving.code)) == [7340, 2180, 7341]
}
