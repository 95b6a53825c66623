import random
import ./helpers { disguised }

test "a sample keeps its letter when another is removed, and a new one takes the free letter" {
  var setup = Setup {}
  for name in ["Rose", "Iris", "Oud"] { setup.add_sample(name) }
  setup.remove_sample(1)
  expect setup.sample_ids().map(letter) == ["A", "C"]
  setup.add_sample("  Neroli ")
  expect setup.samples.map(it => "{letter(it.id)} {it.name}") == ["A Rose", "B Neroli", "C Oud"]
}

test "a panelist keeps their number when another is removed" {
  var setup = Setup {}
  for name in ["Anne", "Bruno"] { setup.add_panelist(name) }
  setup.remove_panelist(0)
  expect setup.panelists.map(it => "{panelist_number(it.id)} {it.name}") == ["P02 Bruno"]
}

test "a name can't be blank, or the same as another's" {
  var setup = Setup {}
  for name in ["Néroli", "Iris"] { setup.add_sample(name) }
  expect setup.add_sample(" ") fails :blank
  expect setup.add_sample("NÉROLI") fails :taken
  expect setup.rename_sample(1, "néroli") fails :taken
  setup.rename_sample(0, "néroli")
  expect setup.sample_name(0) == "néroli"

  setup.add_panelist("Iris")
  expect setup.add_panelist("iris") fails :taken
  expect setup.rename_panelist(0, "") fails :blank
}

test "a study holds 26 samples and 60 panelists" {
  var setup = Setup {}
  for number in 0..26 { setup.add_sample("Sample {number}") }
  for number in 0..60 { setup.add_panelist("Panelist {number}") }
  expect setup.add_sample("One more") fails :full
  expect setup.add_panelist("One more") fails :full
}

test "a new sample doesn't inherit the exclusions of the one whose letter it takes" {
  var setup = Setup {}
  setup.add_sample("Oakmoss")
  setup.add_panelist("Anne")
  setup.set_excluded(0, [0])
  expect setup.excludes(0, 0)
  setup.remove_sample(0)
  setup.add_sample("Rose")
  expect not setup.excludes(0, 0)
}

type Entry = add_sample | rename_sample | add_panelist | rename_panelist

fn problem_with(take setup: Setup, entry: Entry, typed: Str) -> NameProblem? {
  {
    match entry {
      :add_sample => setup.add_sample(typed)
      :rename_sample => setup.rename_sample(1, typed)
      :add_panelist => setup.add_panelist(typed)
      :rename_panelist => setup.rename_panelist(1, typed)
    }
  } catch problem {
    return problem
  }

  none
}

test "however it's typed, a name is refused just if it reads as nothing or as another" (
  seed: u16,
  entry: Entry,
) {
  var rng = random.new(seed), setup = Setup {}
  for name in [disguised("Thé de mai", edit rng), "Iris"] {
    setup.add_sample(name)
    setup.add_panelist(name)
  }

  for (name, problem) in [
    ("", some(NameProblem.blank)),
    (" ", :blank),
    ("Thé de mai", :taken),
    ("THE\u{301} DE MAI", :taken),
    ("Thé demai", none),
    ("Thé de ma i", none),
    ("The de mai", none),
  ] {
    expect problem_with(setup, entry, disguised(name, edit rng)) == problem
  }
}

test "however it's typed, a whole name finds its sample, and no other text finds any" (seed: u16) {
  var rng = random.new(seed), setup = Setup {}
  for name in ["Thé de mai", "Thé"] { setup.add_sample(disguised(name, edit rng)) }
  for (name, sample) in [
    ("THE\u{301} DE MAI", some(0)),
    ("thé", 1),
    ("The", none),
    ("Thé de", none),
    (" ", none),
  ] {
    expect setup.sample_named(disguised(name, edit rng)) == sample
  }
}

test "in an older study, names that read alike each find their own sample, and a blank finds none" {
  names: List<Text> = ["Rose de mai", "Rose  de mai", "\u{200b}"]
  setup = Setup { samples: List.filled_by(3, id => Sample { id, name: names[id] }) }
  expect setup.is_sound()
  expect setup.sample_named("rose de mai") == 0 and setup.sample_named("rose  de mai") == 1
  expect setup.sample_named("") is none
}
