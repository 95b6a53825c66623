// Saved studies that can't be read, whose text is offered as a download until it's discarded.
import browser
import icons { Icon }
import storage
import widgets/dialog
import ./example
import ./study

var texts = List<Text>()

fn look_again() { @texts = study.unreadable_texts() }

action discard(text: Text) {
  skip if running

  detail = "Its text can't be brought back, unless you've downloaded it."
  if not await dialog.confirm(
    "Discard the unreadable study?",
    detail,
    accept: "Discard",
    is_destructive: true,
  ) {
    return
  }

  study.discard_unreadable(text)
  look_again()
}

pub view UnreadStudies() {
  // Nothing reads this, but the watch lasts only while it's declared. Without it, this tab would go
  // on offering a text that another tab has discarded.
  live other_tabs = storage.watch(study.storage_key, on.outside_change: look_again())

  task look {
    restart on study.is_unreadable

    look_again()
  }

  if @texts.is_empty() { return }
  <div class="alert warning unread" role="alert">
    <p>
      if study.is_unreadable and study.plan == example.plan() {
        "The study saved in this browser couldn't be read, so this is the example."
      } else {
        "A study that was saved in this browser couldn't be read."
      }
    </p>
    for at, text in @texts key at {
      name = if @texts.size == 1 { "unreadable study" } else { "unreadable study {at + 1}" }
      <div class="row">
        <button class="small" on.click={Files.download(File([text], "{name}.txt"))}>
          <Icon name={icons.download}/>"Download {name}"
        </button>
        <button class="small ghost" aria-label="Discard {name}" on.click={discard(text)}>
          "Discard"
        </button>
      </div>
    }
  </div>
}
