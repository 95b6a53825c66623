// Servings that an exclusion leaves in a served session.
import random
import test_tabs { BrowserTab, css, open_tab, role, wait }
import ./helpers { plan_of, random_plan, with_setup }
import ./page_helpers { figures_on, key_on, open_with, orders_on, place, toasts_on }
import ./setup { Slot }

with test_tabs

// The sheets, the editions and the spreadsheet.
fn paper_of(tab: BrowserTab) -> List<Text> {
  tab.click("Sheets")
  sheets = tab.texts(css(".sheet"))
  for control in ["Key", "Download CSV"] { tab.click(control) }
  sheets + tab.texts(css(".stamp")) + [tab.downloads().last()?.text() else panic("there's none")]
}

test "a serving that an exclusion leaves in a served session is named, and flagged while it lasts" {
  set_time_limit(120s)
  tab = open_tab("/")
  for control in ["Session 2", "Mark as served"] { tab.click(control) }
  (figures, paper) = (figures_on(tab), paper_of(tab))
  tab.click("Study")
  tab.type("Excluded for Amélie", "Oud")
  tab.press("enter")
  expect toasts_on(tab) == ["Amélie still has Oud in served session 2. It's flagged as excluded."]

  for _ in 0..2 {
    tab.click("Orders")
    expect tab.name_of(place(0, 1, 2)) == "Amélie, session 2, 3rd: Oud, served, excluded"
    expect tab.texts(css(".board td:has(.excluded-badge)"))
      == ["C Rose de mai E Lavande H Oud H excluded"]
    expect figures_on(tab) == figures and paper_of(tab) == paper
    expect tab.texts(css(".trays td:has(.excluded-badge)")) == ["786 Oud excluded"]
    expect tab.texts(css(".trays td")).has("784 Oud")
    tab.reload()
  }

  tab.click("Study")
  tab.press_in("Excluded for Amélie", "backspace")
  expect key_on(tab).servings_of("Amélie")[5] == "786 Oud"
  expect tab.count(css(".excluded-badge, .place.excluded")) == 0
}

test "each exclusion that a served session outlasts gets a message, and they share one badge" {
  set_time_limit(120s)
  tab = open_tab("/")
  for control in ["Session 2", "Mark as served", "Study"] { tab.click(control) }
  for sample in ["Oud", "Rose de mai"] {
    tab.type("Excluded for Amélie", sample)
    tab.press("enter")
    expect toasts_on(tab)
      == ["Amélie still has {sample} in served session 2. It's flagged as excluded."]
    tab.click("Dismiss")
  }

  tab.type("Excluded for Amélie", "Tubéreuse")
  tab.press("enter")
  expect toasts_on(tab) == []
  tab.click("Orders")
  expect tab.texts(css(".excludes"))[0] == "no C G H"
  expect tab.texts(css(".board .excluded-badge")) == ["C H excluded"]

  for control in ["Session 2", "Reopen"] { tab.click(control) }
  expect tab.has_text(role(:dialog), "2 servings are now excluded")
  tab.click("Reopen")
  expect orders_on(tab)[1] == ".E."
}

fn kept(text: Str) -> Text { "{text}. It's flagged as excluded." }

test "a new exclusion names each served session that keeps the sample for that person, and no other" {
  set_time_limit(120s)
  var plan = plan_of(3, ["AB CA BC AC AB", "CB AB AC BC CB"])
  for session in 0..4 { plan.mark_served(session) }
  tab = open_with(with_setup(plan, it => it.add_sample("Musk")))
  tab.click("Study")
  taken_out = "1 serving was taken out of the orders."
  cases: List<(Str, Str, List<Text>)> = [
    ("Anne", "Rose", [kept("Anne still has Rose in served sessions 1, 2 and 4"), taken_out]),
    ("Anne", "Iris", [kept("Anne still has Iris in served sessions 1 and 3"), taken_out]),
    ("Bruno", "Rose", [kept("Bruno still has Rose in served sessions 2 and 3")]),
    ("Anne", "Musk", []),
  ]
  for (name, sample, said) in cases {
    tab.type("Excluded for {name}", sample)
    tab.press("tab")
    expect toasts_on(tab) == said
    wait(30s)
  }
}

test "the board and the trays flag just the servings that are excluded, on screen and on paper" {
  set_time_limit(240s)
  seed = each(1, 2, 4, 5, 7)
  var rng = random.new(seed), plan = random_plan(seed)
  for session in 0..plan.setup.sessions { plan.mark_served(session) }

  // One person excludes everything, so that there's something to flag.
  fussy = plan.servings.keys()[0].panelist
  plan = with_setup(plan, setup => {
    for id in 0..6 {
      setup.set_excluded(id, setup.sample_ids().filter(_ => id == fussy or rng.chance(0.4)))
    }
  })

  var wanted = List<Slot>()
  for person in plan.setup.panelists {
    for slot, serving in plan.servings {
      if slot.panelist == person.id and person.excluded.has(serving.sample) { wanted.push(slot) }
    }
  }

  expect not wanted.is_empty()
  tab = open_with(plan)
  for is_printing in [false, true] {
    tab.click("Orders")
    tab.set_printing(is_printing)
    for slot in plan.setup.slots() {
      target = "#place-{slot.panelist}-{slot.session}-{slot.position}"
      expect tab.is_visible(css("{target} .excluded-mark")) == wanted.has(slot)
      expect tab.name_of(css(target)).ends_with(", excluded") == wanted.has(slot)
    }

    tab.set_printing(false)
    tab.click("Key")
    tab.set_printing(is_printing)
    flagged = tab.texts(css(".trays td")).filter(it => it.ends_with(" excluded"))
    expect flagged.map(it => "{it.first_bytes(3)}").sorted()
      == wanted.map(slot => "{plan.servings[slot].code}").sorted()
  }
}
