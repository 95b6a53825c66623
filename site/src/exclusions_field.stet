// A panelist's "Must not smell" field. Once it's left, it shows just what's excluded.
import text_search
import widgets/combobox { MultiSelect, Option }
import widgets/toasts
import ./setup { Panelist, SampleId, Setup, is_blank_as_typed }
import ./setup_edits { set_excluded }
import ./study
import ./wording { nothing_excluded_text }

fn option_for(setup: Setup, id: SampleId) -> Option {
  Option { value: "{id}", label: setup.sample_name(id) }
}

// A MultiSelect leaves out the options that are chosen, so this one stands for the same sample
// under another value. Picking it excludes that sample again, which changes nothing.
fn repeat_option_for(setup: Setup, id: SampleId) -> Option {
  Option { value: "{id} again", label: "{setup.sample_name(id)} (already excluded)" }
}

fn sample_of(option: Option) -> SampleId {
  (id, _) = option.value.cut(' ')
  id.to_int() else panic("every option's value begins with a sample's id")
}

// Enter picks the first, so a sample whose whole name was typed comes first.
fn options_for(setup: Setup, panelist: Panelist, typed: Str) -> List<Option> {
  named = setup.sample_named(typed)
  others = setup.samples
    .filter(it => it.id != named and text_search.contains(it.name, typed))
    .map(it => option_for(setup, it.id))
  id = named else return others
  first = if panelist.excluded.has(id) {
    repeat_option_for(setup, id)
  } else {
    option_for(setup, id)
  }

  [first] + others
}

pub view ExclusionsField(panelist: Panelist) {
  var typed = ""

  // A MultiSelect keeps its own text, so the way to clear that is to draw a new one.
  var times_cleared = 0
  live excluded = study.setup.sample_ids().filter(id => panelist.excluded.has(id))
  live named = study.setup.sample_named(@typed)
  live field_id: HtmlName = "excluded-{panelist.id}"

  fn exclude_just(wanted: [SampleId]) {
    ids = study.setup.sample_ids().filter(id => wanted.has(id))
    if ids != @excluded { set_excluded(panelist.id, ids) }
  }

  // Text that stayed in the field would read as an exclusion.
  fn settle_text() {
    if @typed.is_empty() { return }
    if @named is some(sample) {
      exclude_just(@excluded + [sample])
    } else if not is_blank_as_typed(@typed) {
      toasts.show(nothing_excluded_text(@typed.trim(), panelist.name), kind: :warning)
    }

    @typed = ""
    @times_cleared += 1
  }

  // An open list has taken the key by now, and emptied the field. This is for one that was closed.
  fn enter() {
    if @named is none { return }
    settle_text()
    Window.focus("{@field_id}")
  }

  // A press on a chip keeps the focus in the text, or the chip would be replaced before its click.
  <div on.mousedown={if not @typed.is_empty() { event.prevent_default() }}>
    <MultiSelect
      key={@times_cleared}
      id={@field_id}
      aria-label="Excluded for {panelist.name}"
      placeholder={if panelist.excluded.is_empty() { "No exclusions" } else { "" }}
      chosen={@excluded.map(id => option_for(study.setup, id))}
      options={options_for(study.setup, panelist, @typed)}
      on.search={@typed = value}
      on.change={exclude_just(value.map(sample_of))}
      on.mousedown={event.stop_propagation()}
      on.keydown.enter={enter()}
      on.blur={settle_text()}
    />
  </div>
}
