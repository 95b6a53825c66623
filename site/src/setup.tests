test "a sample keeps its letter when another is removed, and a new one takes the free letter" {
  var setup = Setup {}
  for name in ["Rose", "Iris", "Oud"] { setup.add_sample(name) }
  setup.remove_sample(1)
  expect setup.sample_ids().map(letter) == ["A", "C"]
  setup.add_sample("  Neroli ")
  expect setup.samples.map(it => "{letter(it.id)} {it.name}") == ["A Rose", "B Neroli", "C Oud"]
}

test "a panelist keeps their number when another is removed" {
  var setup = Setup {}
  for name in ["Anne", "Bruno"] { setup.add_panelist(name) }
  setup.remove_panelist(0)
  expect setup.panelists.map(it => "{panelist_number(it.id)} {it.name}") == ["P02 Bruno"]
}

test "a study holds 26 samples and 60 panelists" {
  var setup = Setup {}
  for number in 0..26 { setup.add_sample("Sample {number}") }
  for number in 0..60 { setup.add_panelist("Panelist {number}") }
  expect setup.add_sample("One more") fails :full
  expect setup.add_panelist("One more") fails :full
}

test "a new sample doesn't inherit the exclusions of the one whose letter it takes" {
  var setup = Setup {}
  setup.add_sample("Oakmoss")
  setup.add_panelist("Anne")
  setup.set_excluded(0, [0])
  expect setup.excludes(0, 0)
  setup.remove_sample(0)
  setup.add_sample("Rose")
  expect not setup.excludes(0, 0)
}
