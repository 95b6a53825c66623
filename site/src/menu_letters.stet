// Typing in a position's menu, where a letter only ever means its sample. The widget would find any
// item by its first letters, commands too.
import browser
import text_search { fold }
import ./cursor
import ./plan_edits
import ./setup { Slot }
import ./study

// Whether a key is typing, which the menu doesn't get to hear. It does hear keys such as Enter and
// the arrows. It hears a space too, which picks the highlighted item, unless that may be the space
// in a name that's being typed out.
fn is_typing(key: Str, typed: Str, names: [Text]) -> Bool {
  if key == " " { ends_with_a_word(typed, names) } else { key.char_count() == 1 }
}

fn ends_with_a_word(typed: Str, names: [Text]) -> Bool {
  names.any(name => name.words().list().any(word => typed.ends_with(word)))
}

// A name of one character can't be told from a letter.
fn ends_with_a_name(typed: Str, names: [Text]) -> Bool {
  names.any(name => name.char_count() > 1 and typed.ends_with(name))
}

pub helper menu_letters(slot: Slot) {
  var typed = ""
  live names = study.setup.samples.map(it => fold(it.name))

  // `inner` is anything in the menu. This has to hear each key before the widget does.
  pub fn listen_around(inner: Element) {
    menu = inner.closest("[role=menu]") else panic("it's drawn in the menu")
    menu.on_keydown(event => press(menu, event), capture: true)
  }

  fn press(menu: Element, event: KeyboardEvent) {
    is_shortcut = event.ctrl_key or event.meta_key or event.alt_key
    if is_shortcut or not is_typing(event.key, @typed, @names) { return }
    event.prevent_default()
    event.stop_propagation()
    @typed += fold(event.key)

    // The old highlight goes, so Enter picks nothing unless this key highlights a sample. The last
    // letter of a name doesn't, or "Oud" and Enter would place D.
    menu.focus()
    if not ends_with_a_name(@typed, @names) { highlight(menu, event.key) }
  }

  fn highlight(menu: Element, key: Str) {
    sample = cursor.sample_for(key) else return
    if menu.query_selector("[data-sample='{sample}']") is some(item) {
      item.focus()
    } else {
      plan_edits.say_if_refused(study.plan.move_to(slot, sample))
    }
  }
}
