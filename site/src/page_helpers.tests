import json
import test_tabs { BrowserTab, css, open_blank_tab }
import ./plan { Plan }

pub fn open_with(plan: Plan) -> BrowserTab {
  tab = open_blank_tab()
  tab.visit("/")
  tab.store(:unsent, "study", json.encode(plan))
  tab
}

// Each order on the board, in reading order, with a dot for an empty position.
pub fn orders_on(tab: BrowserTab) -> List<Text> {
  places =
    tab.texts(css(".board .place")).map(text => if text == "+" { "." } else { text.first_bytes(1) })
  positions = places.size / tab.count(css(".board td .order"))
  List.filled_by(
    places.size / positions,
    at => places[at * positions..(at + 1) * positions].join(""),
  )
}

pub fn place(panelist: Int, session: Int, position: Int) -> Text {
  css("#place-{panelist}-{session}-{position}")
}
