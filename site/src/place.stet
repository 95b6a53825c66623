// One position on the board.
import icons { Icon }
import ./analysis
import ./carrying
import ./cursor { place_id }
import ./parts { Letter, PauseMark, hue }
import ./place_menu { PlaceMenu }
import ./setup { Slot }
import ./stand_in_dialog { StandInDialog }
import ./study
import ./wording { slot_name }

pub view Place(slot: Slot) {
  var is_choosing = false
  var is_handing_over = false
  live sample = study.plan.sample_at(slot)
  live name = @sample.map(id => study.setup.sample_name(id)) else "empty"
  live is_pinned = study.plan.is_pinned(slot)
  live is_served = study.plan.is_served_at(slot)
  live is_absent = not study.plan.is_counted(slot)
  live is_away = study.plan.is_away_at(slot)
  live is_closed = study.plan.is_closed(slot)
  live is_excluded = study.plan.is_excluded(slot)
  live notes = [
    (@is_pinned, ", pinned"),
    (@is_served, ", served"),
    (@is_absent, ", absent"),
    (@is_away, ", away"),
    (@is_excluded, ", excluded"),
  ]
    .filter(it => it.0)
    .map(it => it.1)
    .join("")

  <button
    id={place_id(slot)}
    class="place plain"
    class.vacant={@sample is none}
    class.served={@is_served}
    class.absent={@is_absent}
    class.away={@is_away}
    class.excluded={@is_excluded}
    class.dimmed={analysis.lit_slots is some(lit) and not lit.has(slot)}
    class.barred={
      carrying.sample is some(carried)
        and (@is_closed or study.setup.excludes(slot.panelist, carried))
    }
    class.targeted={carrying.target == slot or cursor.held == slot}
    style.--hue={@sample.map(hue) else 0}
    title={@name}
    aria-label="{slot_name(study.setup, slot)}: {@name}{@notes}"
    aria-haspopup="menu"
    aria-expanded={@is_choosing}
    tabindex={if cursor.current == slot { 0 } else { -1 }}
    on.focus={cursor.note_focus(slot)}
    on.keydown={cursor.press(slot, event)}
    on.pointerdown={if study.plan.is_movable(slot) { carrying.begin(:board(slot), event) }}
    on.click={if cursor.held is none { @is_choosing = true } else { cursor.swap_held_with(slot) }}
  >
    if @sample is some(sample) {
      <Letter sample={sample}/>
      <span class="name">{@name}</span>
      if study.plan.is_heavy_in(slot.session, sample) { <PauseMark/> }
      if @is_pinned { <span class="pin"><Icon name={icons.pin}/></span> }
      if @is_excluded {
        <span class="excluded-mark"><Icon name={icons.ban}/></span>
      }
    } else if @is_closed {
      "–"
    } else {
      "+"
    }
  </button>
  if @is_choosing {
    <PlaceMenu slot={slot} on.hand_over={@is_handing_over = true} on.close={@is_choosing = false}/>
  } else if @is_handing_over {
    <StandInDialog from={slot.panelist} session={slot.session} on.close={@is_handing_over = false}/>
  }
}
