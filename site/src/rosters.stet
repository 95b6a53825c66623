// The lists of samples and of panelists.
import icons { Icon }
import storage
import extra/data_table { actions_column, column }
import ./exclusions_field { ExclusionsField }
import ./parts { Letter, all_rows }
import ./setup { Panelist, Sample, letter, panelist_number }
import ./setup_edits { Rejected, add_each, change_setup, rename }
import ./study
import ./wording { name_problem_text }

pub view SampleRoster() {
  live columns = [
    column("name", "Name", sortable: false),
    column("is_heavy", "Heavy", sortable: false),
    actions_column("Remove"),
  ]
  live table = data_table.table(study.setup.samples, it => "{it.id}", @columns, all_rows)

  <section class="tile roster">
    <header>
      <h2>{study.setup.samples.size.with_noun("sample", "samples")}</h2>
      <p>"A heavy scent is followed by a pause."</p>
    </header>
    <data_table.Table table={@table} label="Samples" empty="No samples yet." cards={false}>
      view cell(sample, field) { <SampleCell sample={sample} field={field}/> }
    </data_table.Table>
    <AddForm roster={:samples}/>
  </section>
}

view SampleCell(sample: Sample, field: Str) {
  match field {
    "name" => <div class="named">
      <Letter sample={sample.id}/>
      <input
        aria-label="Name of sample {letter(sample.id)}"
        value={sample.name}
        on.change={rename(value, it => it.rename_sample(sample.id, value))}
      />
    </div>
    "is_heavy" => <input
      type="checkbox"
      role="switch"
      aria-label="{sample.name} is heavy"
      checked={sample.is_heavy}
      on.change={change_setup(it => it.set_heavy(sample.id, checked))}
    />
    else => <RemoveButton
      what="sample {sample.name}"
      on.click={change_setup(it => it.remove_sample(sample.id))}
    />
  }
}

pub view PanelRoster() {
  live columns = [
    column("name", "Name", sortable: false),
    column("exclusions", "Must not smell", cell_class: "wrap", has_data: false),
    actions_column("Remove"),
  ]
  live table = data_table.table(study.setup.panelists, it => "{it.id}", @columns, all_rows)

  <section class="tile roster">
    <header>
      <h2>{study.setup.panelists.size.with_noun("panelist", "panelists")}</h2>
      <p>"An excluded sample is never suggested or newly placed for that person."</p>
    </header>
    <data_table.Table table={@table} label="Panel" empty="No panelists yet.">
      view cell(panelist, field) { <PanelistCell panelist={panelist} field={field}/> }
    </data_table.Table>
    <AddForm roster={:panelists}/>
  </section>
}

view PanelistCell(panelist: Panelist, field: Str) {
  match field {
    "name" => <div class="named">
      <small class="muted">{panelist_number(panelist.id)}</small>
      <input
        aria-label="Name of {panelist_number(panelist.id)}"
        value={panelist.name}
        on.change={rename(value, it => it.rename_panelist(panelist.id, value))}
      />
    </div>
    "exclusions" => <ExclusionsField panelist={panelist}/>
    else => <RemoveButton
      what="panelist {panelist.name}"
      on.click={change_setup(it => it.remove_panelist(panelist.id))}
    />
  }
}

view RemoveButton(what: Str, ...button) {
  <button class="ghost icon small" aria-label="Remove {what}" ...>
    <Icon name={icons.trash_2}/>
  </button>
}

type Roster = samples | panelists

view AddForm(roster: Roster) {
  live typed = storage.slot("new {roster.name}", "", area: :unsent)
  var rejected = List<Rejected>()

  // Names that were turned down stay in the field, to be corrected.
  fn add() {
    @rejected = match roster {
      :samples => add_each(@typed.value, (setup, name) => setup.add_sample(name))
      :panelists => add_each(@typed.value, (setup, name) => setup.add_panelist(name))
    }

    @typed.set(@rejected.map(it => it.name).join("\n"))
  }

  <form class="add-form" on.submit={add()}>
    <textarea
      rows="1"
      aria-label="New {roster.name}"
      placeholder="Type a name, or paste one per line"
      value={@typed.value}
      on.input={
        @typed.set(value)
        @rejected = []
      }
      on.keydown.enter.prevent={add()}
    ></textarea>
    <button aria-label="Add {roster.name}" disabled={@typed.value.is_blank()}>"Add"</button>
    if @rejected.first() is some(first) {
      <p class="danger" role="alert">{name_problem_text(first.problem, first.name)}</p>
    }
  </form>
}
