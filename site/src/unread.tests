import json
import random
import test_tabs { BrowserTab, TabStorageArea, css, open_tab, wait }
import ./helpers { plan_of }
import ./page_helpers { choose_file, open_holding, open_with, orders_on, place }

with test_tabs

// The text of each download that's on offer.
fn offered(tab: BrowserTab) -> List<Text> {
  tab.texts(css(".unread button", showing: "Download")).map(button => {
    tab.click(button)
    tab.downloads().last()?.text() else panic("nothing was downloaded")
  })
}

fn discard_on(tab: BrowserTab, name: Str, answer: Str = "Discard") {
  tab.click("Discard {name}")
  tab.click(css("dialog button", text: answer))
}

test "the page says so if what the browser kept can't be read" {
  tab = open_tab("/")
  tab.store(:unsent, "study", "[")
  tab.reload()
  expect tab.has_text(css(".alert"), "couldn't be read")
}

test "if what an earlier version kept can't be read, the page says so and leaves it there" {
  tab = open_holding(:local, "study", "[")
  expect tab.has_text(css(".alert"), "couldn't be read, so this is the example")
  tab.press_in(place(0, 0, 0), "delete")
  expect not tab.has_text(css(".alert"), "this is the example")
    and tab.stored(:local, "study") == "["
}

test "a study with two samples of one name is neither opened from a file nor from the browser" {
  unclear = json.encode(plan_of(3, ["AB"])).replace("Iris", "rose")
  tab = open_with(plan_of(3, ["CA"]))
  choose_file(tab, unclear)
  expect tab.is_visible("That file isn't a valid study, so nothing was changed.")
  expect orders_on(tab) == ["CA"]

  tab.store(:unsent, "study", unclear)
  tab.reload()
  expect tab.has_text(css(".alert"), "couldn't be read")
  tab.press_in(place(0, 0, 0), "delete")
  expect tab.stored(:unsent, "study.unread") == unclear
}

test "an unreadable study is offered through edits and reloads, until it's discarded" {
  set_time_limit(120s)
  tab = open_holding(:unsent, "study", "[broken")
  expect tab.texts(css("h1")) == ["Spring raw materials"] and offered(tab) == ["[broken"]
  tab.click("Even out")
  wait(3s)
  expect tab.is_visible("The imbalance went from 17 to 0.") and offered(tab) == ["[broken"]
  tab.reload()
  discard_on(tab, "unreadable study", answer: "Cancel")
  expect offered(tab) == ["[broken"]
  discard_on(tab, "unreadable study")
  expect tab.count(css(".alert")) == 0
  tab.reload()
  expect tab.count(css(".alert")) == 0 and tab.texts(css(".imbalance")) == ["0"]
}

test "wherever any version left it, the exact text is offered, and discarding leaves no copy" {
  set_time_limit(120s)
  text = "\u{feff} \{\"Néroli\":\r\n"
  tab = open_holding(
    each(TabStorageArea.unsent, TabStorageArea.local),
    each("study", "study.unread"),
    text,
  )
  if each(false, true) {
    tab.press_in(place(0, 0, 0), "delete")
    tab.reload()
  }

  tab.click("Download unreadable study")
  expect tab.downloads()[0].body == text.bytes
  discard_on(tab, "unreadable study")
  expect tab.count(css(".alert")) == 0
  tab.reload()
  expect tab.count(css(".alert")) == 0
  expect tab.stored_keys(:local) == [] and tab.stored_keys(:unsent).all(name => name == "study")
}

test "a second unreadable study doesn't displace the first, and each is discarded by itself" {
  set_time_limit(120s)
  tab = open_holding(:unsent, "study", "[one")
  tab.press_in(place(0, 0, 0), "delete")
  tab.store(:unsent, "study", "[two")
  expect offered(tab) == ["[one", "[two"]
  tab.press_in(place(0, 0, 1), "delete")
  tab.reload()
  expect offered(tab) == ["[one", "[two"]
  discard_on(tab, "unreadable study 1")
  expect offered(tab) == ["[two"]
}

test "discarding in one tab ends the offer in another, and brings no older study back" {
  set_time_limit(120s)
  one = open_holding(:local, "study", json.encode(plan_of(3, ["AB"])))
  one.store(:unsent, "study", "[broken")
  one.reload()
  other = open_tab("/")
  expect offered(other) == ["[broken"]
  discard_on(one, "unreadable study")
  expect other.count(css(".alert")) == 0
  one.reload()
  expect one.texts(css("h1")) == ["Spring raw materials"]
}

test "discarding a copy ends the offer in another tab too, though the study itself is unchanged" {
  set_time_limit(120s)
  one = open_holding(:unsent, "study.unread", "[broken")
  other = open_tab("/")
  expect offered(other) == ["[broken"]
  discard_on(one, "unreadable study")
  expect other.count(css(".alert")) == 0
}

test "while the browser's storage is full, the text is still offered, and can be discarded" {
  tab = open_holding(:unsent, "study", "[broken")
  tab.set_storage_full(true)
  tab.press_in(place(0, 0, 0), "delete")
  tab.reload()
  expect offered(tab) == ["[broken"]
  discard_on(tab, "unreadable study")
  tab.reload()
  expect offered(tab) == []
}

test "the offer isn't printed, and fits a phone" {
  tab = open_holding(:unsent, "study", "[broken")
  tab.resize(390, 800)
  tab.click("Sheets")
  expect tab.is_visible("Download unreadable study") and not tab.overflows_horizontally(css("html"))
  tab.set_printing(true)
  expect not tab.is_visible("Download unreadable study")
}

const not_read = "A study that was saved in this browser couldn't be read."
const so_the_example = "The study saved in this browser couldn't be read, so this is the example."

test "junk from another tab leaves her study on screen, and doesn't have it called the example" {
  tab = open_tab("/")
  tab.click("Study")
  tab.type("Title", "Two days")
  tab.click("Orders")
  tab.store(:unsent, "study", "junk")
  expect tab.texts(css("h1, .unread p")) == [not_read, "Two days"] and offered(tab) == ["junk"]
  expect open_tab("/").texts(css("h1, .unread p")) == [so_the_example, "Spring raw materials"]
}

type Origin = nothing_saved | saved | kept_by_earlier_version
type Event = junk_arrives | change | change_with_no_room | reload

test "whatever has happened, the warning speaks of the example only while that's on the board" {
  set_time_limit(240s)
  hers = json.encode(plan_of(3, ["ABC ABC"]))
  tab = match Origin.all[each(0..Origin.all.size)] {
    :nothing_saved => open_tab("/")
    :saved => open_holding(:unsent, "study", hers)
    :kept_by_earlier_version => open_holding(:local, "study", hers)
  }

  var rng = random.new(each(0..2)), events = Event.all.map(it => it)
  rng.shuffle(edit events)
  for at, event in [Event.junk_arrives] + events {
    match event {
      :junk_arrives => tab.store(:unsent, "study", "junk {at}")
      :change | :change_with_no_room => {
        tab.set_storage_full(event == :change_with_no_room)
        tab.press_in(place(0, at / 3, at % 3), "delete")
        tab.set_storage_full(false)
      }
      :reload => tab.reload()
    }

    is_junk_saved = tab.stored(:unsent, "study") is some(text) and text.starts_with("junk")
    is_example = tab.is_visible("72 of 72 positions filled")
    expect tab.texts(css(".unread p"))
      == [if is_example and is_junk_saved { so_the_example } else { not_read }]
  }
}
