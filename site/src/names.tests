import random
import ./helpers { disguised }

test "a name can't be blank, or the same as another's" {
  var setup = Setup {}
  for name in ["Néroli", "Iris"] { setup.add_sample(name) }
  expect setup.add_sample(" ") fails :blank
  expect setup.add_sample("NÉROLI") fails :taken
  expect setup.rename_sample(1, "néroli") fails :taken
  setup.rename_sample(0, "néroli")
  expect setup.sample_name(0) == "néroli"

  setup.add_panelist("Iris")
  expect setup.add_panelist("iris") fails :taken
  expect setup.rename_panelist(0, "") fails :blank
}

type Entry = add_sample | rename_sample | add_panelist | rename_panelist

fn problem_with(take setup: Setup, entry: Entry, typed: Str) -> NameProblem? {
  {
    match entry {
      :add_sample => setup.add_sample(typed)
      :rename_sample => setup.rename_sample(1, typed)
      :add_panelist => setup.add_panelist(typed)
      :rename_panelist => setup.rename_panelist(1, typed)
    }
  } catch problem {
    return problem
  }

  none
}

test "however it's typed, a name is refused just if it reads as nothing or as another" (
  seed: u16,
  entry: Entry,
) {
  var rng = random.new(seed), setup = Setup {}
  for name in [disguised("Thé de mai", edit rng), "Iris"] {
    setup.add_sample(name)
    setup.add_panelist(name)
  }

  for (name, problem) in [
    ("", some(NameProblem.blank)),
    (" ", :blank),
    ("Thé de mai", :taken),
    ("THE\u{301} DE MAI", :taken),
    ("Thé demai", none),
    ("Thé de ma i", none),
    ("The de mai", none),
  ] {
    expect problem_with(setup, entry, disguised(name, edit rng)) == problem
  }
}

test "however it's typed, a whole name finds its sample, and no other text finds any" (seed: u16) {
  var rng = random.new(seed), setup = Setup {}
  for name in ["Thé de mai", "Thé"] { setup.add_sample(disguised(name, edit rng)) }
  for (name, sample) in [
    ("THE\u{301} DE MAI", some(0)),
    ("thé", 1),
    ("The", none),
    ("Thé de", none),
    (" ", none),
  ] {
    expect setup.sample_named(disguised(name, edit rng)) == sample
  }
}

test "in an older study, names that read alike each find their own sample, and a blank finds none" {
  names: List<Text> = ["Rose de mai", "Rose  de mai", "\u{200b}"]
  setup = Setup { samples: List.filled_by(3, id => Sample { id, name: names[id] }) }
  expect setup.is_sound()
  expect setup.sample_named("rose de mai") == 0 and setup.sample_named("rose  de mai") == 1
  expect setup.sample_named("") is none
}
