// When a name is blank, and when two are the same. There are two rules:
//
// - The one for a name *as saved* decides whether a study can be read. It can't be made stricter,
//   or studies that were saved under it would no longer open.
// - The one for a name *as typed* is stricter, and decides which new names are accepted and which
//   sample a typed name stands for. It also ignores what's invisible, and how words are spaced.
part of setup

pub type NameProblem = blank | taken | full

fn is_blank_as_saved(name: Str) -> Bool { unicode.trim(name).is_empty() }

// Whether none is blank, and no two differ only in case or in the spaces around them.
fn are_clear_as_saved(names: [Text]) -> Bool {
  claim result
    == ((every name in names { not is_blank_as_saved(name) })
      and names.all_distinct(name => unicode.name_key(name)))

  keys = names.map(name => unicode.name_key(name))
  for later in 1..keys.size {
    if keys[..later].has(keys[later]) { return false }
  }

  not names.any(name => is_blank_as_saved(name))
}

// Leaves out what's invisible, and puts one space between the words.
fn squeezed(text: Str) -> Text {
  var visible = ""
  for char in text.chars {
    if not unicode.is_default_ignorable(char) { visible.push_char(char) }
  }

  unicode.words(visible).join(" ")
}

// Two typed names are the same if this is. The key is taken again because squeezing can bring an
// accent next to its letter.
fn key_as_typed(name: Str) -> Text { unicode.name_key(squeezed(unicode.name_key(name))) }

pub fn is_blank_as_typed(name: Str) -> Bool { key_as_typed(name).is_empty() }

// The name to keep for what was typed. It has to pass both rules, since it will be saved.
fn checked_name(typed: Str, others: [Text]) -> Text {
  claim if succeeds {
    not is_blank_as_saved(result) and not key_as_typed(result).is_empty()
  }

  claim if succeeds {
    every other in others { unicode.name_key(other) != unicode.name_key(result) }
  }

  claim if succeeds {
    every other in others { key_as_typed(other) != key_as_typed(result) }
  }

  name = unicode.trim(typed)
  if is_blank_as_saved(name) or is_blank_as_typed(name) { fail NameProblem.blank }
  if others.any(other => key_as_typed(other) == key_as_typed(name)) { fail NameProblem.taken }
  name
}

// The sample whose whole name was typed. Of two that read alike, it prefers one that's spelled so.
pub fn Setup.sample_named(self, typed: Str) -> SampleId? {
  spec alike = @samples.filter(it => key_as_typed(it.name) == key_as_typed(typed))
  claim (result is none) == (is_blank_as_typed(typed) or alike.is_empty())
  claim if result is some(id) {
    any it in alike { it.id == id }
  }

  // A sample's own name never stands for another, even in an older study.
  claim if is_readable(self) and result is some(id) {
    every it in @samples { it.name != typed or it.id == id }
  }

  if is_blank_as_typed(typed) { return none }
  spelled = @samples.first_where(it => unicode.name_key(it.name) == unicode.name_key(typed))
  if spelled is some(sample) { return sample.id }
  @samples.first_where(it => key_as_typed(it.name) == key_as_typed(typed))?.id
}
