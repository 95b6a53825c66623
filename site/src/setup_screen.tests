import test_tabs { BrowserTab, css, open_tab, role }
import ./helpers { oud_trial, plan_of }
import ./page_helpers { open_with, orders_on }
import ./plan { Plan }
import ./setup { Setup }

with test_tabs

fn open_setup() -> BrowserTab {
  tab = open_with(plan_of(3, ["AB CA", "BC AB"]))
  tab.click("Study")
  tab
}

test "a study is built from nothing, by typing and by pasting" {
  tab = open_with(Plan(Setup {}))
  tab.click("Set up the study")
  tab.type("Title", "Greens")
  tab.paste("New samples", "Galbanum\r\n\r\n2,6-nonadienal\r\n")
  tab.click("Add samples")
  tab.type("New panelists", "Anne")
  tab.press("enter")
  expect tab.texts(css("h2")) == ["2 samples", "1 panelist"]
  tab.click("Orders")
  expect tab.texts(css("h1, .vial")) == ["Greens", "A Galbanum", "B 2,6-nonadienal"]
  expect orders_on(tab) == ["..."]
}

test "a name that's taken stays in the field, and the others are added" {
  tab = open_setup()
  tab.paste("New samples", "rose\nMusk")
  tab.click("Add samples")
  expect tab.is_visible("“rose” is already on the list.") and tab.is_visible("4 samples")
  expect tab.value("New samples") == "rose"
}

test "names that don't fit stay in the field, a taken name isn't given, and one Undo takes all back" {
  set_time_limit(120s)
  tab = open_tab("/")
  tab.click("Study")
  tab.paste("New samples", List.filled_by(20, at => "Accord {at + 1}").join("\n"))
  tab.click("Add samples")
  expect tab.is_visible("26 samples") and tab.value("New samples") == "Accord 19\nAccord 20"
  expect tab.is_visible("The list is full, so there's no room for “Accord 19”.")

  tab.type("Name of sample B", "oud")
  tab.press("enter")
  expect tab.is_visible("“oud” is already on the list.")
  expect tab.value("Name of sample B") == "Néroli"
  tab.click("Undo")
  expect tab.is_visible("8 samples") and tab.is_disabled("Undo")
}

test "a name that only looks like another is taken, and one that can't be seen is blank" {
  tab = open_with(oud_trial())
  tab.click("Study")
  for name in ["Rose  de mai", "Rose\u{a0}de mai"] {
    tab.type("New samples", name)
    tab.click("Add samples")
    expect tab.has_text(css(".add-form [role=alert]"), "is already on the list.")
    expect tab.is_visible("3 samples")
  }

  tab.type("Name of sample B", "\u{200b}")
  tab.press("enter")
  expect tab.is_visible("A name can't be blank.") and tab.value("Name of sample B") == "Iris"
  tab.type("New samples", "Rose demai")
  tab.click("Add samples")
  expect tab.is_visible("4 samples")
}

test "a rename is kept, unless it's blank" {
  tab = open_setup()
  tab.type("Name of sample A", " ")
  tab.press("enter")
  expect tab.is_visible("A name can't be blank.") and tab.value("Name of sample A") == "Rose"
  tab.type("Name of sample B", "Orris")
  tab.type("Name of P02", "Basile")
  tab.click("Orders")
  expect tab.texts(css(".vial, .who")) == ["A Rose", "B Orris", "C Oud", "P01 Anne", "P02 Basile"]
}

test "a new exclusion takes that sample out of that panelist's orders, until it's undone" {
  tab = open_setup()
  tab.type("Excluded for Anne", "ros")
  tab.click(role(:option, "Rose"))
  expect tab.is_visible("2 servings were taken out of the orders.")
  tab.click("Orders")
  expect orders_on(tab) == [".B", "C.", "BC", "AB"]
  tab.click("Undo")
  expect orders_on(tab) == ["AB", "CA", "BC", "AB"]
}

test "resizing and removing keep the servings that still fit" {
  tab = open_setup()
  tab.type("Sessions", "1")
  tab.type("Positions per session", "3")
  tab.click("Remove sample Iris")
  tab.click("Remove panelist Anne")
  tab.click("Oud is heavy")
  tab.click("Orders")
  expect orders_on(tab) == [".C."]
  expect tab.texts(css(".who, .place:has(.pause-mark)")) == ["P02 Bruno", "C Oud"]
}

test "a scent that's marked heavy gets the chosen pause on the sheets" {
  tab = open_setup()
  tab.click("Oud is heavy")
  tab.type("Minutes of pause", "10")
  tab.click("Sheets")
  expect tab.texts(css(".sheet li:has(.pause)"))
    == ["2 106 Pause for 10 min", "1 103 Pause for 10 min"]
}

test "a title that's still being typed outlasts a reload" {
  tab = open_setup()
  tab.type("Title", "Greens")
  tab.reload()
  expect tab.texts(css("h1")) == ["Greens"]
}

test "names that haven't been added yet are still there after a look at the orders" {
  tab = open_setup()
  tab.paste("New samples", "Musk\nAmber")
  for screen in ["Orders", "Study"] { tab.click(screen) }
  expect tab.value("New samples") == "Musk\nAmber"
}

type Exit = another_screen | reload | new_tab

test "no field loses what was typed in it, however the screen is left" {
  set_time_limit(120s)
  var tab = open_setup()
  exit = each(Exit.another_screen, Exit.reload, Exit.new_tab)

  // The exclusions' fields turn their text into chips, so they're in exclusions_field.tests.
  for field in ["Title", "Name of sample A", "Name of P01", "New samples", "New panelists"] {
    tab.type(field, "Santal")
    match exit {
      :another_screen => tab.click("Orders")
      :reload => tab.reload()
      :new_tab => {
        tab.close()
        tab = open_tab("/")
      }
    }

    tab.click("Study")
    expect tab.value(field) == "Santal"
  }
}
