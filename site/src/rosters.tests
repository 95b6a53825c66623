import test_tabs { BrowserTab, css, open_tab, role }
import ./page_helpers { toasts_on }

with test_tabs

fn open_example() -> BrowserTab {
  tab = open_tab("/")
  tab.click("Study")
  tab
}

fn field(name: Str) -> Text { "Excluded for {name}" }

// All that the person's field shows: its chips, and then any text.
fn shown_for(tab: BrowserTab, name: Str) -> List<Text> {
  chips = tab.texts(css(".multi-select:has([aria-label='{field(name)}']) .chip"))
  (chips.map(chip => chip.replace(" ×", "")) + [tab.value(field(name))]).filter(it => it != "")
}

fn nothing_excluded(typed: Str, name: Str) -> Text {
  "“{typed}” isn't a sample's whole name, so nothing was excluded for {name}."
}

// Amélie's tray in session 2.
fn amelies_tray(tab: BrowserTab) -> List<Text> {
  tab.click("Key")
  tab.texts(css(".trays tbody tr:first-child td + td"))[3..]
}

fn suggestions_on(tab: BrowserTab) -> List<Text> {
  tab.click("Orders")
  names = List.filled_by(
    tab.count(css(".suggestions li")),
    at => tab.name_of(css(".suggestions li:nth-child({at + 1}) button")),
  )
  expect not names.is_empty()
  names
}

test "leaving the field with a whole name in it excludes that sample, as one step" {
  set_time_limit(120s)
  tab = open_example()
  tab.type(field("Inès"), "lavande")
  tab.press("tab")
  tab.type(field("Amélie"), "Oud")
  tab.click("Orders")
  expect toasts_on(tab) == ["1 serving was taken out of the orders."]
  expect not suggestions_on(tab).any(it => it.contains("Inès") and it.contains("Lavande"))
  expect amelies_tray(tab) == ["642 Rose de mai", "840 Lavande", "–"]
  expect tab.texts(css(".stamp")) == ["Edition 687618", "Edition 620301"]

  tab.click("Undo")
  expect amelies_tray(tab)[2] == "786 Oud"
  tab.click("Study")
  expect shown_for(tab, "Inès") == ["Lavande"] and shown_for(tab, "Amélie") == []
  tab.click("Redo")
  tab.reload()
  tab.click("Study")
  expect shown_for(tab, "Inès") == ["Lavande"] and shown_for(tab, "Amélie") == ["Oud"]
}

test "any other text is cleared, and the page says that it excluded nothing" {
  tab = open_example()
  tab.type(field("Inès"), "Lav")
  tab.press("tab")
  expect tab.is_visible(nothing_excluded("Lav", "Inès"))
  expect tab.is_focused("Remove panelist Inès")
  tab.type(field("Amélie"), "Jasmin")
  tab.click(css("h1"))
  expect tab.is_visible(nothing_excluded("Jasmin", "Amélie"))
  for name in ["Inès", "Amélie"] {
    expect shown_for(tab, name) == []
    expect tab.attribute(field(name), "placeholder") == "No exclusions"
  }

  tab.type(field("Éloïse"), "Oud")
  tab.press("tab")
  expect shown_for(tab, "Éloïse") == ["Vétiver", "Oud"] and tab.is_disabled("Undo")
  expect toasts_on(tab).size == 2
  tab.type(field("Inès"), "Lav")
  tab.press("enter")
  expect shown_for(tab, "Inès") == ["Lavande"]
}
