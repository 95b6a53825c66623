// The open study, which is saved in the browser, and the steps that can be undone.
import storage
import extra/undo
import ./example
import ./plan { Plan }

var history = undo.History<Plan>.new(max_steps: 200)

// Undoing past another tab's change would erase it.
live saved = storage.slot("study", example.plan(), on.outside_change: @history.clear())

pub live plan = @saved.value
pub live setup = @plan.setup
pub live title = if @setup.title.is_blank() { "Untitled study" } else { @setup.title }
pub live is_unreadable = @saved.is_unreadable
pub live can_undo = @history.can_undo()
pub live can_redo = @history.can_redo()

// Every change comes through here, and is one step to undo.
pub fn replace_plan(next: Plan) {
  if next == @plan { return }
  @history.record(@plan)
  @saved.set(next)
}

pub fn change<E>(make_change: fn(edit Plan) fails E) fails E {
  var next = copy @plan
  make_change(edit next)
  replace_plan(next)
}

pub fn undo_step() {
  var version = copy @plan
  if @history.undo(edit version) { go_back_to(version) }
}

pub fn redo_step() {
  var version = copy @plan
  if @history.redo(edit version) { go_back_to(version) }
}

fn go_back_to(version: Plan) {
  var next = copy @plan
  next.go_back_to(version)
  @saved.set(next)
}
