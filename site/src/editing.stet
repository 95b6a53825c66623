// Changes that are made by hand on the board, and the cursor that the keyboard moves over it.
import widgets/toasts
import ./plan { Move, first_code, last_short_code }
import ./screens
import ./setup { PanelistId, SampleId, Slot, letter }
import ./study
import ./wording { refusal_text, taken_out_text }

var last_focused: Slot? = none

// The board is one stop for the Tab key, and this is the slot that it stops at.
pub live cursor: Slot? = if @last_focused is some(slot) and study.setup.has_slot(slot) {
  slot
} else {
  copy study.setup.slots().first()
}

// The serving that's waiting for another position to be chosen, to swap with it.
pub var held: Slot? = none

pub fn hold(slot: Slot) { @held = slot }

pub fn swap_held_with(slot: Slot) {
  if @held.take() is some(from) { attempt(:swap(from, slot)) }
}

// After any other change, the slot might not have the serving that was chosen.
task let_go_on_change {
  restart on study.plan, screens.current

  @held = none
}

task let_go_on_escape {
  run while @held is not none

  await Window.wait_for_key("Escape")
  @held = none
}

pub fn note_focus(slot: Slot) { @last_focused = slot }

pub fn place_id(slot: Slot) -> HtmlName { "place-{slot.panelist}-{slot.session}-{slot.position}" }

// If the move is refused, this says why and returns false.
pub fn attempt(move: Move) -> ignorable Bool {
  code = first_code + Random.below(last_short_code - first_code + 1)
  study.change(plan => plan.make(move, code)) catch refusal {
    toasts.show(refusal_text(study.setup, refusal))
    return false
  }

  true
}

// Says what `attempt` would, and changes nothing.
pub fn say_if_refused(move: Move) {
  var trial = copy study.plan
  trial.make(move, first_code) catch refusal { toasts.show(refusal_text(study.setup, refusal)) }
}

pub fn clear(slot: Slot) {
  if study.plan.is_served_at(slot) {
    toasts.show(refusal_text(study.setup, :served(slot.session)))
  } else if study.plan.is_pinned(slot) {
    toasts.show(refusal_text(study.setup, :pinned))
  }

  study.change(plan => plan.clear([slot]))
}

pub fn set_pinned(slots: [Slot], is_pinned: Bool) {
  study.change(plan => {
    for slot in slots { plan.set_pinned(slot, is_pinned) }
  })
}

// However many sessions there are, this is one step to undo.
pub fn mark_away(panelist: PanelistId, sessions: [Int]) {
  before = study.plan.servings.size
  study.change(plan => {
    for session in sessions { plan.set_away(panelist, session, true) }
  })

  toasts.show(taken_out_text(before - study.plan.servings.size))
}

// Moves the focus along the board in reading order, unless that would leave it.
fn step_from(slot: Slot, distance: Int) {
  slots = study.setup.slots()
  at = slots.find(slot) else return
  if slots.get(at + distance) is some(next) { Window.focus("{place_id(next)}") }
}

pub fn sample_for(key: Str) -> SampleId? {
  study.setup.sample_ids().first_where(id => letter(id) == key.upper_ascii())
}

pub fn press(slot: Slot, event: KeyEvent) {
  if event.ctrl or event.meta or event.alt { return }
  row = study.setup.sessions * study.setup.positions
  match event.key {
    "ArrowLeft" => step_from(slot, -1)
    "ArrowRight" => step_from(slot, 1)
    "ArrowUp" => step_from(slot, -row)
    "ArrowDown" => step_from(slot, row)
    "Delete" | "Backspace" => clear(slot)
    else => {
      sample = sample_for(event.key) else return
      if attempt(study.plan.move_to(slot, sample)) { step_from(slot, 1) }
    }
  }

  event.prevent_default()
}
