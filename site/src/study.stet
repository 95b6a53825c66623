// The open study, which is saved in the browser, and the steps that can be undone.
import json
import storage
import extra/undo
import ./example
import ./plan { Plan }

var history = undo.History<Plan>.new(max_steps: 200)

// Earlier versions kept the study in :local. That one is open until the first change is saved.
var earlier_text = Storage.get(:local, "study")
var opens_earlier = Storage.get(:unsent, "study") is none

live earlier = if @earlier_text is some(text) { json.try_decode<Plan>(text) } else { none }
pub live is_earlier_unreadable = @earlier_text is not none and @earlier is none

// Undoing past another tab's change would erase it.
live saved = storage.slot(
  "study",
  if @opens_earlier and @earlier is some(kept) { kept } else { example.plan() },
  area: :unsent,
  on.outside_change: @history.clear(),
)

pub live plan = @saved.value
pub live setup = @plan.setup
pub live title = if @setup.title.is_blank() { "Untitled study" } else { @setup.title }

pub live is_unreadable = @saved.is_unreadable or (@saved.found is none and @is_earlier_unreadable)

pub live can_undo = @history.can_undo()
pub live can_redo = @history.can_redo()

// Every change comes through here, and is one step to undo.
pub fn replace_plan(next: Plan) {
  if next == @plan { return }
  @history.record(@plan)
  @saved.set(next)
}

// The slot would skip a save that doesn't change the plan. This is false if there's no room.
pub fn save_over_unreadable() -> Bool { Storage.set(:unsent, "study", json.encode(@plan)) }

pub fn undo_step() {
  var version = copy @plan
  if @history.undo(edit version) { go_back_to(version) }
}

pub fn redo_step() {
  var version = copy @plan
  if @history.redo(edit version) { go_back_to(version) }
}

fn go_back_to(version: Plan) {
  var next = copy @plan
  next.go_back_to(version)
  @saved.set(next)
}
