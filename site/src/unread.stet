// Saved studies that can't be read, whose text is offered as a download until it's discarded.
import browser
import icons { Icon }
import page { StorageArea }
import storage
import widgets/dialog
import ./example
import ./study

data Kept { area: StorageArea, name: Text, text: Text }

// Before a slot saves over a text that it can't read, it copies that to "study.unread", then to
// "study.unread.2", and so on. Earlier versions had their slot in :local.
fn find_kept() -> List<Kept> {
  var found = List<Kept>()
  for (area, is_unreadable) in [
    (StorageArea.unsent, study.is_unreadable),
    (StorageArea.local, study.is_earlier_unreadable),
  ] {
    for name in Storage.keys(area) {
      if not (name.starts_with("study.unread") or (name == "study" and is_unreadable)) { continue }
      found.push(Kept { area, name, text: Storage.get(area, name) else continue })
    }
  }

  found
}

var texts = List<Text>()

// They're sorted, so that a text keeps its number when it moves to another key.
fn look_again() {
  @texts = Set.of(find_kept().map(it => it.text)).keys().sorted()
}

action discard(text: Text) {
  skip if running

  detail = "Its text can't be brought back, unless you've downloaded it."
  if not await dialog.confirm(
    "Discard the unreadable study?",
    detail,
    accept: "Discard",
    is_destructive: true,
  ) {
    return
  }

  for kept in find_kept().filter(it => it.text == text) {
    // If the slot were left empty, a reload could open a study that an earlier version kept.
    if kept.area == :unsent and kept.name == "study" and study.save_over_unreadable() { continue }
    _ = Storage.set(kept.area, kept.name, none)
  }

  look_again()
}

pub view UnreadStudies() {
  live other_tabs = storage.watch("study", on.outside_change: look_again())

  task look {
    restart on study.is_unreadable

    look_again()
  }

  if @texts.is_empty() { return }
  <div class="alert warning unread" role="alert">
    <p>
      if study.is_unreadable and study.plan == example.plan() {
        "The study saved in this browser couldn't be read, so this is the example."
      } else {
        "A study that was saved in this browser couldn't be read."
      }
    </p>
    for at, text in @texts key at {
      name = if @texts.size == 1 { "unreadable study" } else { "unreadable study {at + 1}" }
      <div class="row">
        <button class="small" on.click={Files.download(File([text], "{name}.txt"))}>
          <Icon name={icons.download}/>"Download {name}"
        </button>
        <button class="small ghost" aria-label="Discard {name}" on.click={discard(text)}>
          "Discard"
        </button>
      </div>
    }
  </div>
}
