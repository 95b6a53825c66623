import test_tabs { css, open_tab }
import ./helpers { plan_of, random_plan, rows_of, with_setup }
import ./page_helpers { open_with, place }

with test_tabs

test "the key lists the codes by sample and by tray, and is never drawn with the sheets" {
  tab = open_with(with_setup(plan_of(3, ["AB CA", "BC .A"]), it => it.set_heavy(2, true)))
  tab.click("Key")
  expect tab.texts(css(".blotters div"))
    == ["A Rose 101", "B Iris 102 105", "C Oud 106", "A Rose 104 108", "C Oud 103"]
  expect tab.texts(css(".trays td")).join(", ")
    == "P01 Anne, 101 Rose, 102 Iris, P02 Bruno, 105 Iris, 106 Oud, "
      + "P01 Anne, 103 Oud, 104 Rose, P02 Bruno, –, 108 Rose"
  expect tab.texts(css(".trays td:has(.pause-mark)")) == ["106 Oud", "103 Oud"]
  expect tab.texts(css(".key h2")) == ["Trial: key to session 1", "Trial: key to session 2"]
  expect tab.count(css(".sheet")) == 0
}

test "after a swap, the sheets and the key agree on the codes and on a new edition" {
  tab = open_with(plan_of(3, ["AB CA"]))
  tab.click("Key")
  before = tab.texts(css(".stamp"))
  tab.click("Orders")
  tab.press_in(place(0, 1, 0), "a")
  tab.click("Key")
  after = tab.texts(css(".stamp"))
  expect after[0] == before[0] and after[1] != before[1]
  expect tab.texts(css(".trays td"))[4..] == ["104 Rose", "103 Oud"]
  tab.click("Sheets")
  expect tab.texts(css(".edition")) == after
  expect tab.texts(css(".blotter")) == ["101", "102", "104", "103"]
}

test "looking up each sheet's codes in the key gives back the orders" {
  plan = random_plan(each(0, 1, 2, 3))
  tab = open_with(plan)
  tab.click("Key")
  entries = tab.texts(css(".blotters div")).map(entry => entry.words().list().map(it => "{it}"))
  tab.click("Sheets")
  decoded = tab.texts(css(".sheet li")).map(line => {
    code = line.words().list()[1]
    letters = entries.filter(entry => entry.has(code)).map(entry => entry[0])
    if code == "Nothing" { "." } else { letters.join("") }
  })

  var planned = List<Text>()
  for session in 0..plan.setup.sessions {
    for row in rows_of(plan) { planned.push(row.split(' ').list()[session]) }
  }

  expect decoded.join("") == planned.filter(order => order.replace(".", "") != "").join("")
  expect decoded.count(letter => letter != ".") == plan.servings.size > 0
}

test "the key downloads as a spreadsheet" {
  tab = open_with(plan_of(3, ["CA"]))
  tab.click("Key")
  tab.click("Download CSV")
  file = tab.downloads()[0]
  expect file.name == "Trial key.csv"
  expect file.text().lines()[1..]
    == ["101,P01,Anne,1,1,C,Oud,no,no", "102,P01,Anne,1,2,A,Rose,no,no"]
}

test "a long name with nowhere to break stays within its column, above its own codes" {
  set_time_limit(120s)
  tab = open_tab("/")
  stem = each("HYDROXYCITRONELLAL_DPG", "HYDROXYCITRONELLAL_LOT27_DPG")
  tab.click("Study")
  for (letter, ending) in [("B", "50"), ("C", "100"), ("F", "10")] {
    tab.type("Name of sample {letter}", "{stem}_{ending}")
  }

  tab.click("Key")
  entries = tab.texts(css(".blotters div"))
  expect entries[2] == "C {stem}_100 103 148 339 557 938"
  expect entries[5] == "F {stem}_10 392 397 818 933 947"

  // The first two are the widths of A4 and of Letter, within Chromium's margins.
  for (width, is_printing) in [(717, true), (739, true), (1280, false), (390, false)] {
    tab.resize(width, 800)
    tab.set_printing(is_printing)
    for at in 1..=8 {
      expect not tab.overflows_horizontally(css(".key:first-of-type .blotters > :nth-child({at})"))
    }
  }
}
