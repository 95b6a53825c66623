// The lists of samples and of panelists.
import icons { Icon }
import storage
import text_search
import extra/data_table { actions_column, column }
import widgets/combobox { MultiSelect, Option }
import widgets/toasts
import ./parts { Letter, all_rows }
import ./setup { Panelist, Sample, SampleId, Setup, letter, panelist_number, reads_as_blank }
import ./setup_edits { Rejected, add_each, change, problem_text, rename, set_excluded }
import ./study
import ./wording { nothing_excluded_text }

pub view SampleRoster() {
  live columns = [
    column("name", "Name", sortable: false),
    column("is_heavy", "Heavy", sortable: false),
    actions_column("Remove"),
  ]
  live table = data_table.table(study.setup.samples, it => "{it.id}", @columns, all_rows)

  <section class="tile roster">
    <header>
      <h2>{study.setup.samples.size.with_noun("sample", "samples")}</h2>
      <p>"A heavy scent is followed by a pause."</p>
    </header>
    <data_table.Table table={@table} label="Samples" empty="No samples yet." cards={false}>
      view cell(sample, field) { <SampleCell sample={sample} field={field}/> }
    </data_table.Table>
    <AddForm roster={:samples}/>
  </section>
}

view SampleCell(sample: Sample, field: Str) {
  match field {
    "name" => <div class="named">
      <Letter sample={sample.id}/>
      <input
        aria-label="Name of sample {letter(sample.id)}"
        value={sample.name}
        on.change={rename(value, it => it.rename_sample(sample.id, value))}
      />
    </div>
    "is_heavy" => <input
      type="checkbox"
      role="switch"
      aria-label="{sample.name} is heavy"
      checked={sample.is_heavy}
      on.change={change(it => it.set_heavy(sample.id, checked))}
    />
    else => <RemoveButton
      what="sample {sample.name}"
      on.click={change(it => it.remove_sample(sample.id))}
    />
  }
}

pub view PanelRoster() {
  live columns = [
    column("name", "Name", sortable: false),
    column("exclusions", "Must not smell", cell_class: "wrap", has_data: false),
    actions_column("Remove"),
  ]
  live table = data_table.table(study.setup.panelists, it => "{it.id}", @columns, all_rows)

  <section class="tile roster">
    <header>
      <h2>{study.setup.panelists.size.with_noun("panelist", "panelists")}</h2>
      <p>"An excluded sample is never suggested or newly placed for that person."</p>
    </header>
    <data_table.Table table={@table} label="Panel" empty="No panelists yet.">
      view cell(panelist, field) { <PanelistCell panelist={panelist} field={field}/> }
    </data_table.Table>
    <AddForm roster={:panelists}/>
  </section>
}

view PanelistCell(panelist: Panelist, field: Str) {
  match field {
    "name" => <div class="named">
      <small class="muted">{panelist_number(panelist.id)}</small>
      <input
        aria-label="Name of {panelist_number(panelist.id)}"
        value={panelist.name}
        on.change={rename(value, it => it.rename_panelist(panelist.id, value))}
      />
    </div>
    "exclusions" => <Exclusions panelist={panelist}/>
    else => <RemoveButton
      what="panelist {panelist.name}"
      on.click={change(it => it.remove_panelist(panelist.id))}
    />
  }
}

fn option_for(setup: Setup, id: SampleId) -> Option {
  Option { value: "{id}", label: setup.sample_name(id) }
}

// Enter picks the first, so a sample whose whole name was typed comes first. A MultiSelect leaves
// out what's chosen, so if it's excluded already, an option that's no sample's keeps its place.
fn options_for(setup: Setup, panelist: Panelist, typed: Str) -> List<Option> {
  named = setup.sample_named(typed)
  others = setup.samples
    .filter(it => it.id != named and text_search.contains(it.name, typed))
    .map(it => option_for(setup, it.id))
  id = named else return others
  if not panelist.excluded.has(id) { return [option_for(setup, id)] + others }
  [Option { value: "none", label: "{setup.sample_name(id)} (already excluded)" }] + others
}

view Exclusions(panelist: Panelist) {
  var typed = ""

  // A MultiSelect keeps its own text, so the way to clear that is to draw a new one.
  var times_cleared = 0
  live excluded = study.setup.sample_ids().filter(id => panelist.excluded.has(id))
  live chosen = @excluded.map(id => option_for(study.setup, id))
  live named = study.setup.sample_named(@typed)
  live field_id: HtmlName = "excluded-{panelist.id}"

  fn exclude(wanted: [Option]) {
    ids = study.setup.sample_ids().filter(id => wanted.any(option => option.value == "{id}"))
    if ids != @excluded { set_excluded(panelist.id, ids) }
  }

  // Text that stayed in the field would read as an exclusion.
  fn settle_text() {
    if @typed.is_empty() { return }
    if @named is some(sample) {
      exclude(@chosen + [option_for(study.setup, sample)])
    } else if not reads_as_blank(@typed) {
      toasts.show(nothing_excluded_text(@typed.trim(), panelist.name), kind: :warning)
    }

    @typed = ""
    @times_cleared += 1
  }

  // An open list has taken the key by now, and emptied the field. This is for one that was closed.
  fn enter() {
    if @named is none { return }
    settle_text()
    Window.focus("{@field_id}")
  }

  // A press on a chip keeps the focus in the text, or the chip would be replaced before its click.
  <div on.mousedown={if not @typed.is_empty() { event.prevent_default() }}>
    <MultiSelect
      key={@times_cleared}
      id={@field_id}
      aria-label="Excluded for {panelist.name}"
      placeholder={if panelist.excluded.is_empty() { "No exclusions" } else { "" }}
      chosen={@chosen}
      options={options_for(study.setup, panelist, @typed)}
      on.search={@typed = value}
      on.change={exclude(value)}
      on.mousedown={event.stop_propagation()}
      on.keydown.enter={enter()}
      on.blur={settle_text()}
    />
  </div>
}

view RemoveButton(what: Str, ...button) {
  <button class="ghost icon small" aria-label="Remove {what}" ...>
    <Icon name={icons.trash_2}/>
  </button>
}

type Roster = samples | panelists

view AddForm(roster: Roster) {
  live typed = storage.slot("new {roster.name}", "", area: :unsent)
  var rejected = List<Rejected>()

  // Names that were turned down stay in the field, to be corrected.
  fn add() {
    @rejected = match roster {
      :samples => add_each(@typed.value, (setup, name) => setup.add_sample(name))
      :panelists => add_each(@typed.value, (setup, name) => setup.add_panelist(name))
    }

    @typed.set(@rejected.map(it => it.name).join("\n"))
  }

  <form class="add-form" on.submit={add()}>
    <textarea
      rows="1"
      aria-label="New {roster.name}"
      placeholder="Type a name, or paste one per line"
      value={@typed.value}
      on.input={
        @typed.set(value)
        @rejected = []
      }
      on.keydown.enter.prevent={add()}
    ></textarea>
    <button aria-label="Add {roster.name}" disabled={@typed.value.is_blank()}>"Add"</button>
    if @rejected.first() is some(first) {
      <p class="danger" role="alert">{problem_text(first.problem, first.name)}</p>
    }
  </form>
}
