// The cursor that the keyboard moves over the board, and the serving that it holds for a swap.
import ./plan_edits
import ./screens
import ./setup { SampleId, Slot, letter }
import ./study

var last_focused: Slot? = none

// The board is one stop for the Tab key, and this is the slot that it stops at.
pub live current: Slot? = if @last_focused is some(slot) and study.setup.has_slot(slot) {
  slot
} else {
  copy study.setup.slots().first()
}

// The serving that's waiting for another position to be chosen, to swap with it.
pub var held: Slot? = none

pub fn hold(slot: Slot) { @held = slot }

pub fn swap_held_with(slot: Slot) {
  if @held.take() is some(from) { plan_edits.make_move(:swap(from, slot)) }
}

// After any other change, the slot might not have the serving that was chosen.
task let_go_on_change {
  restart on study.plan, screens.current

  @held = none
}

task let_go_on_escape {
  run while @held is not none

  await Window.wait_for_key("Escape")
  @held = none
}

pub fn note_focus(slot: Slot) { @last_focused = slot }

pub fn place_id(slot: Slot) -> HtmlName { "place-{slot.panelist}-{slot.session}-{slot.position}" }

// Moves the focus along the board in reading order, unless that would leave it.
fn step_from(slot: Slot, distance: Int) {
  slots = study.setup.slots()
  at = slots.find(slot) else return
  if slots.get(at + distance) is some(next) { Window.focus("{place_id(next)}") }
}

pub fn sample_for(key: Str) -> SampleId? {
  study.setup.sample_ids().first_where(id => letter(id) == key.upper_ascii())
}

pub fn press(slot: Slot, event: KeyEvent) {
  if event.ctrl or event.meta or event.alt { return }
  row = study.setup.sessions * study.setup.positions
  match event.key {
    "ArrowLeft" => step_from(slot, -1)
    "ArrowRight" => step_from(slot, 1)
    "ArrowUp" => step_from(slot, -row)
    "ArrowDown" => step_from(slot, row)
    "Delete" | "Backspace" => plan_edits.clear(slot)
    else => {
      sample = sample_for(event.key) else return
      if plan_edits.make_move(study.plan.move_to(slot, sample)) { step_from(slot, 1) }
    }
  }

  event.prevent_default()
}
