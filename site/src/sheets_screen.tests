import json
import test_tabs { BrowserTab, css }
import ./helpers { oud_trial, plan_of, with_setup }
import ./page_helpers { open_with, place }
import ./plan { Plan }

with test_tabs

fn open_sheets() -> BrowserTab {
  tab = open_with(with_setup(plan_of(3, ["AB CA", "BC .B"]), setup => {
    setup.set_heavy(2, true)
    setup.pause_minutes = 5
  }))

  tab.click("Sheets")
  tab
}

test "each sheet has its panelist's codes in order, with a pause after a heavy scent" {
  tab = open_sheets()
  expect tab.texts(css(".sheet header strong")) == ["P01", "P02", "P01", "P02"]
  expect tab.texts(css(".sheet header p")) == ["Session 1", "Session 1", "Session 2", "Session 2"]
  expect tab.texts(css(".sheet ol")) == [
    "1 101 2 102",
    "1 105 2 106 Pause for 5 min",
    "1 103 Pause for 5 min 2 104",
    "1 Nothing to smell: rest for this turn. 2 108",
  ]
  expect tab.is_visible("1 position is still empty.") and tab.is_enabled("Print 4 sheets")
}

test "one session can be printed alone, in French, with pauses throughout" {
  tab = open_sheets()
  tab.type("Sessions to print", "Session 1")
  tab.type("Language of the sheets", "Français")
  tab.click("Pause after every serving, so that heavy scents don't stand out")
  expect tab.texts(css(".blotter")) == ["101", "102", "105", "106"]
  expect tab.count(css(".pause", text: "Pause de 5 min")) == 4
  expect tab.count(css(".alert")) == 0 and tab.is_enabled("Print 2 sheets")
}

test "no scent's name is printed, even from a title, a panelist's name or a toast" {
  tab = open_with(with_setup(plan_of(3, ["AB"]), setup => {
    setup.title = "Iris against Rose"
    setup.rename_panelist(0, "Anne (no Oud)")
    setup.set_excluded(0, [2])
  }))

  tab.press_in(place(0, 0, 0), "c")
  tab.click("Sheets")
  expect tab.screen().contains("Oud is excluded")
  tab.set_printing(true)
  printed = tab.screen()
  expect printed.contains("102") and not printed.contains("Print")
  for name in ["Rose", "Iris", "Oud"] {
    expect not printed.contains(name) and not tab.title().contains(name)
  }
}

test "the sheets are printed, and not the question that's open over them" {
  tab = open_with(oud_trial())
  for button in ["Sheets", "New", "Blank study"] { tab.click(button) }
  expect tab.is_visible("Replace “Oud trial”?")
  tab.set_printing(true)
  printed = tab.screen()
  expect not printed.contains("Replace") and not printed.contains("Oud")
  expect tab.texts(css(".sheet header strong")) == ["P01", "P02", "P03", "P01", "P02", "P03"]
}

fn printed_for(tab: BrowserTab, plan: Plan) -> Text {
  tab.store(:unsent, "study", json.encode(plan))
  tab.set_printing(true)
  "{tab.title()} {tab.screen()}"
}

test "what's printed is the same whatever the scents, the panel and the study are called" {
  plan = with_setup(plan_of(3, ["AB CA", "BC .B"]), setup => {
    setup.set_heavy(2, true)
    setup.language = each(Language.english, Language.french)
  })

  renamed = with_setup(plan, setup => {
    setup.title = "Woods"
    for id, name in ["Santal", "Gaïac", "Bois de rose"] { setup.rename_sample(id, name) }
    for id, name in ["Zoé", "Yves"] { setup.rename_panelist(id, name) }
  })

  tab = open_sheets()
  before = printed_for(tab, plan)
  expect before.contains("108") and printed_for(tab, renamed) == before

  tab.set_printing(false)
  tab.click("Key")
  expect tab.screen().contains("Gaïac")
}

test "an empty plan has nothing to print" {
  tab = open_with(plan_of(3, [".."]))
  tab.click("Sheets")
  expect tab.is_disabled("Print 0 sheets")
  tab.click("Go to the orders")
  expect tab.is_visible("0 of 2 positions filled")
}
