import test_tabs { css, open_tab }
import ./page_helpers { key_on, place, toasts_on }

with test_tabs

test "the session to print comes back with Undo, though the one that the tables showed doesn't" {
  set_time_limit(120s)
  tab = open_tab("/")
  tab.type("Tables show", "Session 2")
  tab.click("Sheets")
  tab.type("Sessions to print", "Session 2")
  expect key_on(tab).editions == ["959368"]

  tab.click("Study")
  tab.type("Sessions", "1")
  expect toasts_on(tab) == ["36 servings were taken out of the orders."]
  expect key_on(tab).editions == ["687618"]

  tab.click("Undo")
  expect key_on(tab).editions == ["959368"]
  expect tab.texts(css(".counts .scope")) == ["All sessions"; 3]
}

test "a gap is a rest on a French sheet, and a study with no title is Untitled on its key and files" {
  set_time_limit(120s)
  tab = open_tab("/")
  tab.press_in(place(0, 0, 1), "delete")
  tab.click("Study")
  tab.type("Title", "")
  tab.click("Sheets")
  tab.type("Language of the sheets", "Français")
  expect tab.texts(css(".sheet ol"))[0] == "1 859 2 Rien à sentir : passez ce tour. 3 818"

  for control in ["Key", "Download CSV", "Save to file"] { tab.click(control) }
  expect tab.texts(css(".key h2"))[0] == "Untitled study: key to session 1"
  expect tab.downloads().map(it => it.name) == ["Untitled study key.csv", "Untitled study.json"]
}
