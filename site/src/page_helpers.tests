import json
import test_tabs { BrowserTab, css, open_blank_tab }
import ./helpers { two_days_text }
import ./plan { Plan }

pub fn open_with(plan: Plan) -> BrowserTab { open_saved(json.encode(plan)) }

pub fn open_two_days() -> BrowserTab { open_saved(two_days_text()) }

fn open_saved(text: Str) -> BrowserTab {
  tab = open_blank_tab()
  tab.visit("/")
  tab.store(:unsent, "study", text)
  tab
}

// Each order on the board, in reading order, with a dot for an empty position.
pub fn orders_on(tab: BrowserTab) -> List<Text> {
  places = tab.texts(css(".board .place"))
    .map(text => if text == "+" or text == "–" { "." } else { text.first_bytes(1) })
  positions = places.size / tab.count(css(".board td .order"))
  List.filled_by(
    places.size / positions,
    at => places[at * positions..(at + 1) * positions].join(""),
  )
}

pub fn totals_on(tab: BrowserTab) -> List<Text> { tab.texts(css(".of-positions td:last-child")) }

pub fn figures_on(tab: BrowserTab) -> List<Text> { tab.texts(css(".balance .figure")) }

pub fn toasts_on(tab: BrowserTab) -> List<Text> { tab.texts(css(".toast > span")) }

pub fn switch_balancing(tab: BrowserTab) {
  for control in ["Study", "Balance each session", "Orders"] { tab.click(control) }
}

pub fn place(panelist: Int, session: Int, position: Int) -> Text {
  css("#place-{panelist}-{session}-{position}")
}

pub fn choose_file(tab: BrowserTab, text: Str) {
  tab.add_file("study.json", "application/json", text.bytes)
  tab.type(css("input[type=file]"), "study.json")
}

pub fn carry(tab: BrowserTab, from: Str, to: Str) {
  tab.point_at(from, 10.0, 10.0)
  tab.pointer_down()
  tab.point_at(from, 30.0, 12.0)
  tab.point_at(to, 12.0, 12.0)
}
