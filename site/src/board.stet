// The grid of orders, with a row for each panelist and a column for each session.
import extra/data_table
import ./parts { AbsentBadge, AwayBadge, ExcludedBadge, all_rows }
import ./place { Place }
import ./session_heading { SessionHeading }
import ./setup { Panelist, letter, panelist_number }
import ./study

pub view Board() {
  live columns = [data_table.column("name", "Panelist", sortable: false)] + List.filled_by(
    study.setup.sessions,
    session => data_table.column("{session}", "Session {session + 1}", has_data: false),
  )
  live table =
    data_table.table(study.setup.panelists, panelist => "{panelist.id}", @columns, all_rows)

  <data_table.Table table={@table} label="Orders" class="board pin-first" cards={false}>
    view header(index, column) {
      <th scope="col">
        if index == 0 { {column.label} } else { <SessionHeading session={index - 1}/> }
      </th>
    }
    view cell(panelist, field) {
      if field.to_int() is some(session) {
        slots = study.setup.order_slots(panelist.id, session)
        excluded = slots
          .filter(slot => study.plan.is_excluded(slot))
          .filter_map(slot => study.plan.sample_at(slot).map(letter))
        <div class="order">
          for slot in slots key slot.position { <Place slot={slot}/> }
        </div>
        if not excluded.is_empty() {
          <ExcludedBadge>"{excluded.join(" ")} excluded"</ExcludedBadge>
        }
        if study.plan.is_absent(panelist.id, session) { <AbsentBadge/> }
        if study.plan.is_away(panelist.id, session) { <AwayBadge/> }
      } else {
        <Who panelist={panelist}/>
      }
    }
  </data_table.Table>
}

view Who(panelist: Panelist) {
  <div class="who">
    <small>{panelist_number(panelist.id)}</small>
    <span>{panelist.name}</span>
    if not panelist.excluded.is_empty() {
      <small class="excludes">"no {panelist.excluded.map(letter).join(" ")}"</small>
    }
  </div>
}
