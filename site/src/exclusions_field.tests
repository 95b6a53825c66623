import random
import test_tabs { BrowserTab, css, open_tab, role }
import ./helpers { disguised, oud_trial, plan_of, with_setup }
import ./page_helpers { key_on, open_with, saved_plan, toasts_on }
import ./setup { SampleId }

with test_tabs

fn open_example() -> BrowserTab {
  tab = open_tab("/")
  tab.click("Study")
  tab
}

fn field(name: Str) -> Text { "Excluded for {name}" }

// All that the person's field shows: its chips, and then any text.
fn shown_for(tab: BrowserTab, name: Str) -> List<Text> {
  chips = tab.texts(css(".multi-select:has([aria-label='{field(name)}']) .chip"))
  (chips.map(chip => chip.replace(" ×", "")) + [tab.value(field(name))]).filter(it => it != "")
}

fn nothing_excluded(typed: Str, name: Str) -> Text {
  "“{typed}” isn't a sample's whole name, so nothing was excluded for {name}."
}

fn suggestions_on(tab: BrowserTab) -> List<Text> {
  tab.click("Orders")
  names = List.filled_by(
    tab.count(css(".suggestions li")),
    at => tab.name_of(css(".suggestions li:nth-child({at + 1}) button")),
  )
  expect not names.is_empty()
  names
}

test "leaving the field with a whole name in it excludes that sample, as one step" {
  set_time_limit(120s)
  tab = open_example()
  tab.type(field("Inès"), "lavande")
  tab.press("tab")
  tab.type(field("Amélie"), "Oud")
  tab.click("Orders")
  expect toasts_on(tab) == ["1 serving was taken out of the orders."]
  expect not suggestions_on(tab).any(it => it.contains("Inès") and it.contains("Lavande"))
  key = key_on(tab)
  expect key.servings_of("Amélie")[3..] == ["642 Rose de mai", "840 Lavande", "–"]
  expect key.editions == ["687618", "620301"]

  tab.click("Undo")
  expect key_on(tab).servings_of("Amélie")[5] == "786 Oud"
  tab.click("Study")
  expect shown_for(tab, "Inès") == ["Lavande"] and shown_for(tab, "Amélie") == []
  tab.click("Redo")
  tab.reload()
  tab.click("Study")
  expect shown_for(tab, "Inès") == ["Lavande"] and shown_for(tab, "Amélie") == ["Oud"]
}

test "any other text is cleared, and the page says that it excluded nothing" {
  tab = open_example()
  tab.type(field("Inès"), "Lav")
  tab.press("tab")
  expect tab.is_visible(nothing_excluded("Lav", "Inès"))
  expect tab.is_focused("Remove panelist Inès")
  tab.type(field("Amélie"), "Jasmin")
  tab.click(css("h1"))
  expect tab.is_visible(nothing_excluded("Jasmin", "Amélie"))
  for name in ["Inès", "Amélie"] {
    expect shown_for(tab, name) == []
    expect tab.attribute(field(name), "placeholder") == "No exclusions"
  }

  tab.type(field("Éloïse"), "Oud")
  tab.press("tab")
  expect shown_for(tab, "Éloïse") == ["Vétiver", "Oud"] and tab.is_disabled("Undo")
  expect toasts_on(tab).size == 2
  tab.type(field("Inès"), "Lav")
  tab.press("enter")
  expect shown_for(tab, "Inès") == ["Lavande"]
}

test "a chip can be removed while there's text, which is settled once the field is left" {
  tab = open_example()
  tab.type(field("Éloïse"), "Lavande")
  tab.click("Remove: Oud")
  expect tab.is_focused(field("Éloïse")) and tab.value(field("Éloïse")) == "Lavande"
  expect excluded_for(tab, "Éloïse") == ["Vétiver"]
  tab.press("tab")
  expect shown_for(tab, "Éloïse") == excluded_for(tab, "Éloïse") == ["Lavande", "Vétiver"]
  tab.press_in(field("Éloïse"), "backspace")
  expect excluded_for(tab, "Éloïse") == ["Lavande"]
}

test "a whole name comes first, and Enter excludes that sample alone, however often" {
  set_time_limit(120s)
  tab = open_example()
  tab.type("New samples", "Rose")
  tab.press("enter")
  for first in ["Rose", "Rose (already excluded)"] {
    tab.type(field("Camille"), "Rose")
    expect tab.texts(css("[role=option]")) == [first, "Rose de mai"]
    tab.press("enter")
    expect shown_for(tab, "Camille") == ["Rose"]
  }

  tab.type(field("Gaëlle"), "Rose")
  tab.click(role(:option, "Rose de mai"))
  tab.press("tab")
  expect shown_for(tab, "Gaëlle") == ["Rose de mai"]
  expect not suggestions_on(tab).any(it => it.contains("Camille") and it.ends_with("with Rose"))
  tab.click("Key")
  expect not tab.has_text(css(".key"), "938")
  tab.click("Undo")
  expect tab.has_text(css(".key"), "938 Rose de mai")
  tab.click("Undo")
  tab.click("Study")
  expect shown_for(tab, "Camille") == []
}

// The names of the samples that the saved study has as excluded for the person.
fn excluded_for(tab: BrowserTab, name: Str) -> List<Text> {
  setup = saved_plan(tab).setup
  person = setup.panelists.first_where(it => it.name == name) else panic("nobody has that name")
  setup.samples.filter(it => person.excluded.has(it.id)).map(it => it.name)
}

type Exit =
  | tab_key
  | back_tab
  | closed_list
  | elsewhere
  | another_field
  | another_screen
  | reload
  | new_tab

// Returns the tab that then shows the Study screen.
fn leave_by(tab: BrowserTab, exit: Exit) -> BrowserTab {
  match exit {
    :tab_key => tab.press("tab")
    :back_tab => tab.press("shift+tab")
    :closed_list => for key in ["escape", "tab"] { tab.press(key) }
    :elsewhere => tab.click(css("h1"))
    :another_field => tab.focus(field("Chloé"))
    :another_screen => for screen in ["Key", "Study"] { tab.click(screen) }
    :reload => {
      tab.reload()
      tab.click("Study")
    }
    :new_tab => {
      tab.close()
      next = open_tab("/")
      next.click("Study")
      return next
    }
  }

  tab
}

test "whatever was typed, and however it's left, a field shows just what's excluded" {
  set_time_limit(240s)
  exit = Exit.all[each(0..Exit.all.size)]
  var rng = random.new(Int(exit)), tab = open_with(oud_trial())
  tab.click("Study")

  // Each text has the sample that it names, or "" if it names none.
  var texts: List<(Text, Text)> = [
    (disguised("ROSE de mai", edit rng), "Rose de mai"),
    (disguised("iris", edit rng), "Iris"),
    ("Oud", "Oud"),
    ("oud ", "Oud"),
    ("Rose", ""),
    ("Irís", ""),
    ("Iris, Oud", ""),
    (disguised(" ", edit rng), ""),
  ]
  rng.shuffle(edit texts)
  var named = Set<(Text, Text)>()
  for (typed, sample) in texts {
    name = ["Anne", "Bruno"][rng.below(2)]
    named.add((name, sample))
    tab.paste(field(name), typed)
    tab = leave_by(tab, exit)
    for person in ["Anne", "Bruno"] {
      wanted = oud_trial().setup.samples.map(it => it.name).filter(it => named.has((person, it)))
      expect shown_for(tab, person) == excluded_for(tab, person) == wanted
    }
  }
}

// Each is part of another, or differs from it only by an accent.
const tangled_names = ["Rose", "Rosé", "Rose de mai", "Primrose", "mai"]

test "whatever else is listed or excluded, Enter on a whole name adds that sample and no other" {
  set_time_limit(240s)
  var rng = random.new(each(0..4)), names = tangled_names.map(it => "{it}")
  rng.shuffle(edit names)
  tab = open_with(with_setup(plan_of(5, ["."]), setup => {
    for id, name in names { setup.rename_sample(id, name) }
  }))

  tab.click("Study")
  var typed_names = names + names, named = Set<Text>()
  rng.shuffle(edit typed_names)
  for name in typed_names {
    named.add(name)
    tab.paste(field("Anne"), if rng.chance(0.5) { name } else { disguised(name, edit rng) })
    if rng.chance(0.3) { tab.press("escape") }
    tab.press("enter")
    expect shown_for(tab, "Anne") == excluded_for(tab, "Anne") == names.filter(it => named.has(it))
    expect tab.is_focused(field("Anne"))
  }
}

test "the arrows move on from a whole name, whether or not it's excluded already" {
  excluded = each<List<SampleId>>([], [1])
  tab = open_with(with_setup(oud_trial(), setup => {
    setup.rename_sample(1, "Rose")
    setup.set_excluded(0, excluded)
  }))

  tab.click("Study")
  tab.type(field("Anne"), "Rose")
  for key in ["down", "enter", "tab"] { tab.press(key) }
  expect excluded_for(tab, "Anne") == ["Rose de mai"] + excluded.map(_ => Text("Rose"))
}
