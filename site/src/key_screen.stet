// The screen that prints the researcher's key.
import browser
import icons { Icon }
import extra/data_table { column }
import ./answer_key { codes_of, edition, to_csv }
import ./parts { AbsentBadge, AwayBadge, ExcludedBadge, Letter, PauseMark, ServedBadge, all_rows }
import ./printing { PrintScreen }
import ./setup { Slot, panelist_number }
import ./sheets { edition_text }
import ./study
import ./wording { ordinal }

// About as many as fit a column of blotters. A longer word gets a row, so as not to be split.
const column_capitals = 20

pub view KeyScreen() {
  <PrintScreen title="Key" summary="For you alone: which scent is behind each code.">
    view controls() {
      <button
        data-tip="Every serving of every session, for a spreadsheet"
        disabled={study.plan.servings.is_empty()}
        on.click={Files.download(File([to_csv(study.plan)], "{study.title} key.csv"))}
      >
        <Icon name={icons.download}/>"Download CSV"
      </button>
      <button class="primary" disabled={printing.sessions.is_empty()} on.click={Window.print()}>
        <Icon name={icons.printer}/>"Print the key"
      </button>
    }
    for session in printing.sessions { <SessionKey session={session}/> }
  </PrintScreen>
}

view SessionKey(session: Int) {
  live unsmelled = Set.of(
    study.plan.servings.filter((slot, _) => not study.plan.is_counted(slot)).map((_, it) => it.code)
  )
  live away = study.setup.panelists
    .filter(it => study.plan.is_away(it.id, session))
    .map(it => "{panelist_number(it.id)} {it.name}")

  <article class="key paper light">
    <header>
      <hgroup>
        <h2>"{study.title}: key to session {session + 1}"</h2>
        <p>
          "Use it only with sheets marked "
          <b class="stamp">"Edition {edition_text(edition(study.plan, session))}"</b>
        </p>
      </hgroup>
      if study.plan.is_served(session) { <ServedBadge/> }
      <strong>"Not for panelists"</strong>
    </header>
    if not @away.is_empty() { <p class="away-list"><b>"Away: "</b>{@away.join(", ")}</p> }
    <h3>"Blotters to label"</h3>
    <dl class="blotters">
      for sample in study.setup.samples {
        codes = codes_of(study.plan, sample.id, session)
        if codes.is_empty() { continue }
        <div
          class.long-name={sample.name.words().list().any(it => it.char_count() > column_capitals)}
        >
          <dt><Letter sample={sample.id}/>{sample.name}</dt>
          <dd>
            {
              codes
                .map(code => if @unsmelled.has(code) { "{code}\u{202f}(absent)" } else { "{code}" })
                .join(" ")
            }
          </dd>
        </div>
      }
    </dl>
    <h3>"Trays to lay out"</h3>
    <Trays session={session}/>
  </article>
}

view Trays(session: Int) {
  live columns = [column("name", "Panelist", sortable: false, cell_class: "wrap")] + List.filled_by(
    study.setup.positions,
    at => column("{at}", ordinal(at), cell_class: "wrap", has_data: false),
  )
  live table = data_table.table(study.setup.panelists, it => "{it.id}", @columns, all_rows)

  // A phone has room for three positions side by side. With more, each tray is a list there.
  <data_table.Table
    table={@table}
    label="Trays for session {session + 1}"
    class="trays"
    cards={study.setup.positions > 3}
  >
    view cell(panelist, field) {
      if field.to_int() is some(position) {
        <Decoded slot={Slot { panelist: panelist.id, session, position }}/>
      } else {
        <b>{panelist_number(panelist.id)}</b>" {panelist.name} "
        if study.plan.is_absent(panelist.id, session) { <AbsentBadge/> }
        if study.plan.is_away(panelist.id, session) { <AwayBadge/> }
      }
    }
  </data_table.Table>
}

view Decoded(slot: Slot) {
  if study.plan.servings.get(slot) is some(serving) {
    <b>"{serving.code}"</b>" {study.setup.sample_name(serving.sample)} "
    if study.plan.pause_after(slot.session, serving.sample) is not none { <PauseMark/> }
    if study.plan.is_excluded(slot) { " " <ExcludedBadge>"excluded"</ExcludedBadge> }
  } else {
    "–"
  }
}
