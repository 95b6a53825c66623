// The open study, which is saved in the browser, and the steps that can be undone.
import json
import page { StorageArea }
import storage
import extra/undo
import ./example
import ./plan { Plan }

// Where the study is stored. Earlier versions used the same key in another area.
pub const storage_key = "study"
const area = StorageArea.unsent
const earlier_area = StorageArea.local

var history = undo.History<Plan>.new(max_steps: 200)

// A study that an earlier version kept is open until the first change is saved.
var earlier_text = Storage.get(earlier_area, storage_key)
var opens_earlier = Storage.get(area, storage_key) is none

live earlier = if @earlier_text is some(text) { json.try_decode<Plan>(text) } else { none }
live is_earlier_unreadable = @earlier_text is not none and @earlier is none

// Undoing past another tab's change would erase it.
live saved = storage.slot(
  storage_key,
  if @opens_earlier and @earlier is some(kept) { kept } else { example.plan() },
  area: area,
  on.outside_change: @history.clear(),
)

pub live plan = @saved.value
pub live setup = @plan.setup
pub live title = if @setup.title.is_blank() { "Untitled study" } else { @setup.title }

pub live is_unreadable = @saved.is_unreadable or (@saved.found is none and @is_earlier_unreadable)

pub live can_undo = @history.can_undo()
pub live can_redo = @history.can_redo()

// Every change comes through here, and is one step to undo.
pub fn replace_plan(next: Plan) {
  if next == @plan { return }
  @history.record(@plan)
  @saved.set(next)
}

pub fn undo_step() {
  var version = copy @plan
  if @history.undo(edit version) { go_back_to(version) }
}

pub fn redo_step() {
  var version = copy @plan
  if @history.redo(edit version) { go_back_to(version) }
}

fn go_back_to(version: Plan) {
  var next = copy @plan
  next.go_back_to(version)
  @saved.set(next)
}

data Kept { area: StorageArea, name: Text, text: Text }

// Before a slot saves over a text that it can't read, it copies that to "study.unread", then to
// "study.unread.2", and so on.
fn find_unreadable() -> List<Kept> {
  var found = List<Kept>()
  for (searched, is_slot_unreadable) in [
    (area, @is_unreadable),
    (earlier_area, @is_earlier_unreadable),
  ] {
    for name in Storage.keys(searched) {
      is_copy = name.starts_with("{storage_key}.unread")
      if not (is_copy or (name == storage_key and is_slot_unreadable)) { continue }
      found.push(Kept { area: searched, name, text: Storage.get(searched, name) else continue })
    }
  }

  found
}

// They're sorted, so that a text keeps its place when it moves to another key.
pub fn unreadable_texts() -> List<Text> {
  Set.of(find_unreadable().map(it => it.text)).keys().sorted()
}

pub fn discard_unreadable(text: Str) {
  for kept in find_unreadable().filter(it => it.text == text) {
    // If the slot were left empty, a reload could open a study that an earlier version kept.
    if kept.area == area and kept.name == storage_key and save_over_unreadable() { continue }
    _ = Storage.set(kept.area, kept.name, none)
  }
}

// The slot would skip a save that doesn't change the plan. This is false if there's no room.
fn save_over_unreadable() -> Bool { Storage.set(area, storage_key, json.encode(@plan)) }
