import test_tabs { css, open_tab }
import ./helpers { plan_of, with_setup }
import ./page_helpers { key_on, open_with, orders_on, place, toasts_on }

with test_tabs

test "a first visit shows the example" {
  tab = open_tab("/")
  expect tab.texts(css("h1")) == ["Spring raw materials"]
  expect tab.is_visible("72 of 72 positions filled")
}

test "README.md's example runs as it's shown" {
  set_time_limit(120s)
  tab = open_tab("/")
  tab.click("Study")
  tab.type("Excluded for Amélie", "Oud")
  tab.press("enter")
  expect toasts_on(tab) == ["1 serving was taken out of the orders."]

  for control in ["Orders", css(".place", text: "+")] { tab.click(control) }
  tab.click(css(".choice:first-of-type", showing: "Iris pallida"))
  expect tab.texts(css(".imbalance")) == ["23"]
  expect tab.texts(css(".suggestions li"))[0] == "A Inès S2 · 3rd E Lavande instead −6 Replace"
  tab.click(css(".suggestions li:first-child button"))
  expect tab.texts(css(".imbalance")) == ["17"]

  tab.click("Sheets")
  expect tab.is_enabled("Print 24 sheets") and tab.texts(css(".sheet header strong"))[0] == "P01"
  expect tab.texts(css(".blotter"))[..3] == ["859", "267", "818"]
  expect tab.texts(css(".edition"))[0] == "Edition 687618"

  tab.click("Key")
  expect tab.is_enabled("Print the key")
  key = key_on(tab)
  expect key.editions[0] == "687618"
  expect key.rows()[0] == "P01 Amélie, 859 Néroli, 267 Bergamote, 818 Vétiver"
}

test "the board shows each order, each exclusion and each heavy scent" {
  tab = open_with(with_setup(plan_of(4, ["AB C.", "CA DB"]), setup => {
    setup.set_excluded(0, [3])
    setup.set_heavy(2, true)
  }))

  expect orders_on(tab) == ["AB", "C.", "CA", "DB"]
  expect tab.texts(css(".who")) == ["P01 Anne no D", "P02 Bruno"]
  expect tab.texts(css(".board .place:has(.pause-mark)")) == ["C Oud", "C Oud"]
  expect tab.is_visible("7 of 8 positions filled")
}

test "every screen fits a phone" {
  tab = open_tab("/")
  tab.resize(390, 800)
  for screen in ["Study", "Orders", "Sheets", "Key"] {
    tab.click(screen)
    expect not tab.overflows_horizontally(css("html"))
  }
}

test "clicking and typing at random never breaks the page" {
  set_time_limit(120s)
  tab = open_with(plan_of(4, ["AB C.", "CA .."]))
  tab.click(each("Study", "Orders"))
  tab.run_random_steps(60)
}

// A browser that's killed can lose a minute of what's saved in any area but :unsent.
test "whatever is done, nothing is saved where a crash would lose it" {
  set_time_limit(120s)
  tab = open_tab("/")
  tab.press_in(place(0, 0, 0), "delete")
  tab.click(each("Study", "Sheets"))
  tab.run_random_steps(15)
  expect tab.stored_keys(:local) + tab.stored_keys(:session) == []
  expect tab.stored_keys(:unsent).has("study")
}

test "on every screen, the keyboard can reach whatever has a tooltip" {
  tab = open_tab("/")
  for screen in ["Study", "Orders", "Sheets", "Key"] {
    tab.click(screen)
    expect tab.count(css("[data-tip]")) > 0
    expect tab.texts(css("[data-tip]:not(button:not([tabindex]), [tabindex='0'])")) == []
  }
}
