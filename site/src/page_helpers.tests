import json
import test_tabs { BrowserTab, TabStorageArea, css, open_blank_tab, open_tab, wait }
import ./helpers { two_days_text }
import ./plan { Plan }

pub fn open_with(plan: Plan) -> BrowserTab { open_saved(json.encode(plan)) }

pub fn open_two_days() -> BrowserTab { open_saved(two_days_text()) }

fn open_saved(text: Str) -> BrowserTab {
  tab = open_blank_tab()
  tab.visit("/")
  tab.store(:unsent, "study", text)
  tab
}

// Opens the page in a browser that has this text in its storage.
pub fn open_holding(area: TabStorageArea, name: Str, text: Str) -> BrowserTab {
  tab = open_tab("/")
  tab.store(area, name, text, is_heard: false)
  tab.reload()
  tab
}

pub fn saved_text(tab: BrowserTab) -> Text {
  tab.stored(:unsent, "study") else panic("nothing is saved")
}

pub fn saved_plan(tab: BrowserTab) -> Plan {
  json.try_decode<Plan>(saved_text(tab)) else panic("it can't be read")
}

// Each order on the board, in reading order, with a dot for an empty position.
pub fn orders_on(tab: BrowserTab) -> List<Text> {
  places = tab.texts(css(".board .place"))
    .map(text => if text == "+" or text == "–" { "." } else { text.first_bytes(1) })
  positions = places.size / tab.count(css(".board td .order"))
  List.filled_by(
    places.size / positions,
    at => places[at * positions..(at + 1) * positions].join(""),
  )
}

pub fn totals_on(tab: BrowserTab) -> List<Text> { tab.texts(css(".of-positions td:last-child")) }

pub fn figures_on(tab: BrowserTab) -> List<Text> { tab.texts(css(".balance .figure")) }

pub fn toasts_on(tab: BrowserTab) -> List<Text> { tab.texts(css(".toast > span")) }

// A row of the key, such as "P04 David" with "115 Iris" and "–".
pub data Tray { who: Text, servings: List<Text> }

// The trays are those of the first session that has a key, and then those of the next.
pub data Key { editions: List<Text>, trays: List<Tray> }

// Reads the Key screen, and goes back to the orders.
pub fn key_on(tab: BrowserTab) -> Key {
  tab.click("Key")
  (people, cells) = (tab.texts(css(".trays td:first-child")), tab.texts(css(".trays td + td")))
  positions = cells.size / people.size
  trays = List.filled_by(people.size, row => Tray {
    who: people[row],
    servings: cells[row * positions..(row + 1) * positions],
  })

  editions = tab.texts(css(".key .stamp")).map(it => it.replace("Edition ", ""))
  tab.click("Orders")
  Key { editions, trays }
}

pub fn Key.rows(self) -> List<Text> { @trays.map(it => "{it.who}, {it.servings.join(", ")}") }

pub fn Key.servings(self) -> List<Text> { @trays.flat_map(it => it.servings) }

pub fn Key.servings_of(self, name: Str) -> List<Text> {
  @trays.filter(it => it.who.contains(name)).flat_map(it => it.servings)
}

// Opens the menu of a position or of a session's heading, and picks an item.
pub fn choose(tab: BrowserTab, menu: Str, item: Str) {
  tab.click(menu)
  tab.click(item)
}

pub fn switch_balancing(tab: BrowserTab) {
  for control in ["Study", "Balance each session", "Orders"] { tab.click(control) }
}

pub fn place(panelist: Int, session: Int, position: Int) -> Text {
  css("#place-{panelist}-{session}-{position}")
}

pub fn choose_file(tab: BrowserTab, text: Str) {
  tab.add_file("study.json", "application/json", text.bytes)
  tab.type(css("input[type=file]"), "study.json")
}

pub fn carry(tab: BrowserTab, from: Str, to: Str) {
  tab.point_at(from, 10.0, 10.0)
  tab.pointer_down()
  tab.point_at(from, 30.0, 12.0)
  tab.point_at(to, 12.0, 12.0)
}

pub fn expect_filling(tab: BrowserTab, count: Int) {
  tab.click("Fill the gaps")
  wait(3s)
  expect tab.is_visible("Filled {count} positions.")
}

pub fn served_on(tab: BrowserTab) -> List<Text> {
  tab.texts(css("th:has(.served-badge) .session-name"))
}
