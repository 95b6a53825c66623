import ./helpers { plan_of, random_plan, slot_at, with_setup }

test "a sample's codes are listed for one session" {
  plan = plan_of(3, ["AB CA", "BA AB"])
  expect codes_of(plan, 0, 0) == [101, 106]
  expect codes_of(plan, 2, 0).is_empty()
}

test "a session's edition changes with its orders and pauses, but not with another session" {
  before = plan_of(3, ["AB CA"])
  var swapped = copy before
  swapped.swap(slot_at(0, 1, 0), slot_at(0, 1, 1))
  swapped.set_pinned(slot_at(0, 0, 0), true)
  expect edition(swapped, 0) == edition(before, 0)
  expect edition(swapped, 1) != edition(before, 1)
  expect edition(with_setup(before, it => it.set_heavy(1, true)), 0) != edition(before, 0)
  expect edition(plan_of(3, ["AC CA"]), 0) != edition(before, 0)
}

test "the spreadsheet has a row for each serving" {
  plan = with_setup(plan_of(3, ["B. .C"]), setup => {
    setup.set_heavy(2, true)
    setup.rename_sample(1, "Iris, aged")
  })

  expect to_csv(plan).lines()[1..]
    == [`101,P01,Anne,1,1,B,"Iris, aged",no,no`, "104,P01,Anne,2,2,C,Oud,yes,no"]
}

test "the spreadsheet says where each code is served, and what it is" (seed: u16) {
  plan = random_plan(seed)
  var expected = List<Text>()
  for slot, serving in plan.servings {
    for panelist in plan.setup.panelists.filter(it => it.id == slot.panelist) {
      for sample in plan.setup.samples.filter(it => it.id == serving.sample) {
        who = "P0{panelist.id + 1},{panelist.name}"
        what =
          "{Char("ABCDEFG"[sample.id])},{sample.name},{if sample.is_heavy { "yes" } else { "no" }}"
        is_absent = plan.served.any((at, it) => at == slot.session and it.absent.has(panelist.id))
        where_served = "{who},{slot.session + 1},{slot.position + 1}"
        expected.push("{serving.code},{where_served},{what},{if is_absent { "yes" } else { "no" }}")
      }
    }
  }

  expect to_csv(plan)
    .starts_with("\u{feff}code,panelist,name,session,position,letter,sample,heavy,absent\r\n")
  expect to_csv(plan).lines()[1..].map(line => "{line}").sorted() == expected.sorted()
}

test "a name that looks like a formula isn't one in the spreadsheet" {
  plan = with_setup(plan_of(1, ["A"]), it => it.rename_sample(0, "=1+1"))
  expect to_csv(plan).lines()[1] == `"101","P01","Anne","1","1","A","'=1+1","no","no"`
}

// Paper that has been printed has to go on matching its key after the page is updated.
test "an edition is worked out as it was in the first version" {
  plan = with_setup(plan_of(3, ["AB CA", ".. ..", "C. .B"]), it => it.set_heavy(2, true))
  expect [edition(plan, 0), edition(plan, 1)] == [149459, 390093]
}
