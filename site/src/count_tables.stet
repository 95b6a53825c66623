// The three live tables.
import extra/data_table
import extra/data_table/cells as grid
import ./analysis
import ./balance { FairShare }
import ./cells { Cell }
import ./parts { Letter, SessionPicker, all_rows }
import ./setup { SampleId, letter, max_samples }
import ./study
import ./wording { cell_text, ordinal, scope_text, share_text, signed }

table Kind    | title: Str    | hint: Str {
  positions   | "Positions"   | "Times served 1st, 2nd and so on"
  pairs       | "Pairs"       | "People who smell both"
  successions | "Successions" | "Row first, and the column right after"
}

pub view ScopePicker() {
  <label class="scope-picker">
    "Tables show"
    <SessionPicker
      sessions={study.setup.sessions}
      chosen={analysis.scope}
      on.pick={analysis.set_scope(value)}
    />
  </label>
}

pub view CountTables() {
  <CountTable kind={:positions} share={analysis.shares.positions_overall()}/>
  <CountTable kind={:pairs} share={analysis.shares.pairs}/>
  <CountTable kind={:successions} share={analysis.shares.successions}/>
}

// A column's field is the number of its position or its sample, or else "all".
fn columns_of(kind: Kind, positions: Size, samples: [SampleId]) -> List<data_table.Column> {
  headings: List<(Text, Text)> = if kind == :positions {
    List.filled_by(positions, at => ("{at}", ordinal(at))) + [("all", "All")]
  } else {
    samples.map(id => ("{id}", letter(id)))
  }

  [data_table.column("name", "Sample", sortable: false)]
    + headings.map(((field, label)) => data_table.column(field, label, has_data: false))
}

fn cell_at(kind: Kind, row: SampleId, field: Str) -> Cell? {
  column = field.to_int() else return Cell.total(row)
  if kind != :positions and column == row { return none }
  match kind {
    :positions => Cell.position(row, column)
    :pairs => Cell.pair(row, column)
    :successions => Cell.succession(row, column)
  }
}

view CountTable(kind: Kind, share: FairShare) {
  live columns = columns_of(kind, study.setup.positions, study.setup.sample_ids())
  live table = data_table.table(study.setup.samples, row => "{row.id}", @columns, all_rows)

  // A table is one stop for the Tab key, and the arrows move among its counts.
  var last_focused = grid.Cell { line: 0, column: 0 }
  live corner = grid.Cell { line: study.setup.samples.size - 1, column: @columns.size - 2 }
  live cursor = grid.Cell {
    line: min(@last_focused.line, @corner.line),
    column: min(@last_focused.column, @corner.column),
  }

  fn press(event: KeyEvent) {
    if event.alt { return }
    move = grid.move_for(event.key, event.ctrl or event.meta, false) else return
    next = @cursor.after(move, @corner, max_samples)
    Window.focus_match(".of-{kind.name} .count", next.line * (@corner.column + 1) + next.column)
    event.prevent_default()
  }

  <section class="tile counts of-{kind.name}">
    <header>
      <h2>{kind.title}</h2>
      <span class="share">"even at {share_text(share)}"</span>
      <p class="scope" class.narrowed={analysis.scope is not none}>{scope_text(analysis.scope)}</p>
      <p>{kind.hint}</p>
    </header>
    <data_table.Table table={@table} label={kind.title} class="heat" cards={false}>
      view header(index, column) {
        <th scope="col">
          if kind != :positions and column.field.to_int() is some(id) {
            <Letter sample={id}/>
          } else {
            <span class.sr-only={index == 0}>{column.label}</span>
          }
        </th>
      }
      view cell(row, field) {
        if field == "name" {
          <span class="row-name" title={row.name}>
            <Letter sample={row.id}/>
            if kind == :positions { <span>{row.name}</span> }
          </span>
        } else {
          here = grid.Cell {
            line: study.setup.sample_ids().find(row.id) else return,
            column: @columns[1..].find_where(column => column.field == field) else return,
          }
          tabindex = if here == @cursor { 0 } else { -1 }
          <div on.focusin={@last_focused = here} on.keydown={press(event)}>
            if cell_at(kind, row.id, field) is some(counted) {
              <Count cell={counted} tabindex={tabindex}/>
            } else {
              <span class="count itself" tabindex={tabindex}>"·"</span>
            }
          </div>
        }
      }
    </data_table.Table>
  </section>
}

view Count(cell: Cell, tabindex: Int) {
  live count = cell.count(study.setup, analysis.counts)
  live standing = analysis.shares.of(cell).standing(@count)
  live change = analysis.preview_counts.map(it => cell.count(study.setup, it) - @count) else 0

  <button
    class="count plain is-{@standing.name}"
    tabindex={tabindex}
    aria-label={cell_text(study.setup, analysis.scope, cell, @count)}
    aria-pressed={analysis.kept_cell == cell}
    on.pointerenter={analysis.point_at(cell)}
    on.pointerleave={analysis.point_at(none)}
    on.focus={analysis.point_at(cell)}
    on.blur={analysis.point_at(none)}
    on.click={analysis.toggle_kept(cell)}
  >
    "{@count}"
    if @change != 0 { <small class="change">{signed(@change)}</small> }
  </button>
}
