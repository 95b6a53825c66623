// The grid of orders, with a row for each panelist and a column for each session.
import fields
import icons { Icon }
import extra/data_table
import widgets/menus
import ./editing
import ./parts { all_rows }
import ./place { Place }
import ./wording { ordinal }
import ./setup { PanelistId, SampleId, letter, panelist_number }
import ./study

data Row { id: PanelistId, name: Text, excluded: List<SampleId> }
Row is fields.Fields

pub view Board() {
  live rows =
    study.setup.panelists.map(it => Row { id: it.id, name: it.name, excluded: it.excluded })
  live columns = [data_table.column("name", "Panelist", sortable: false)] + List.filled_by(
    study.setup.sessions,
    session => data_table.column("{session}", "Session {session + 1}", has_data: false),
  )
  live table = data_table.table(@rows, row => "{row.id}", @columns, all_rows)

  <data_table.Table table={@table} label="Orders" class="board pin-first" cards={false}>
    view header(index, column) {
      <th scope="col">
        if index == 0 { {column.label} } else { <SessionHeading session={index - 1}/> }
      </th>
    }
    view cell(row, field) {
      if field.to_int() is some(session) {
        <div class="order">
          for slot in study.setup.order_slots(row.id, session) key slot.position {
            <Place slot={slot}/>
          }
        </div>
      } else {
        <Who row={row}/>
      }
    }
  </data_table.Table>
}

view SessionHeading(session: Int) {
  live slots = study.setup.slots().filter(slot => slot.session == session)

  fn clear() {
    chosen = copy @slots
    study.change(plan => plan.clear(chosen))
  }

  <menus.Menu class="session-name ghost small">
    view label() { "Session {session + 1}" <Icon name={icons.chevron_down}/> }
    <menus.MenuItem on.click={editing.set_pinned(@slots, true)}>
      <Icon name={icons.pin}/>"Pin the whole session"
    </menus.MenuItem>
    <menus.MenuItem on.click={editing.set_pinned(@slots, false)}>
      <Icon name={icons.pin_off}/>"Unpin the whole session"
    </menus.MenuItem>
    <menus.MenuItem on.click={clear()}>
      <Icon name={icons.eraser}/>"Clear all that isn't pinned"
    </menus.MenuItem>
  </menus.Menu>
  <div class="order">
    for position in 0..study.setup.positions { <small>{ordinal(position)}</small> }
  </div>
}

view Who(row: Row) {
  <div class="who">
    <small>{panelist_number(row.id)}</small>
    <span>{row.name}</span>
    if not row.excluded.is_empty() {
      <small class="excludes">"no {row.excluded.map(letter).join(" ")}"</small>
    }
  </div>
}
