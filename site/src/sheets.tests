import ./helpers { plan_of, with_served, with_setup }

test "a heavy scent is followed by a pause, even at the end of a session" {
  plan = with_setup(plan_of(3, ["BA. A.B"]), it => it.set_heavy(1, true))
  expect sheet_for(plan, 0, 0).lines.map(line => line.pause) == [3, none, none]
  expect sheet_for(plan, 0, 1).lines.map(line => line.pause) == [none, none, 3]
  expect sheet_for(plan, 0, 1).lines.map(line => line.code) == [104, none, 106]
}

test "every serving can have a pause, so that the heavy ones don't stand out" {
  plan = with_setup(plan_of(3, ["BA."]), it => it.pauses_after_all = true)
  expect sheet_for(plan, 0, 0).lines.map(line => line.pause) == [3, 3, none]
}

test "a served session keeps its pauses, and gets today's once it's reopened" {
  marked = with_served(with_setup(plan_of(2, ["AB AB"]), it => it.set_heavy(0, true)), 0)
  var plan = with_setup(marked, setup => {
    setup.set_heavy(0, false)
    setup.set_heavy(1, true)
    setup.pause_minutes = 7
  })

  expect sheet_for(plan, 0, 0).lines.map(line => line.pause) == [3, none]
  expect sheet_for(plan, 0, 1).lines.map(line => line.pause) == [none, 7]
  plan.reopen(0)
  expect sheet_for(plan, 0, 0).lines.map(line => line.pause) == [none, 7]
}

test "a served session keeps a pause after every serving, or the lack of one" {
  was_on = each(true, false)
  marked = with_served(with_setup(plan_of(2, ["AB"]), it => it.pauses_after_all = was_on), 0)
  plan = with_setup(marked, it => it.pauses_after_all = not was_on)
  expect sheet_for(plan, 0, 0).lines.all(line => (line.pause == 3) == was_on)
}

test "someone with nothing to smell in a session gets no sheet for it" {
  plan = plan_of(2, ["A .", "B A"])
  expect session_sheets(plan, 0).map(sheet => sheet.panelist) == [0, 1]
  expect session_sheets(plan, 1).map(sheet => sheet.panelist) == [1]
}
