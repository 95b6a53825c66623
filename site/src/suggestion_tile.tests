import test_tabs { css }
import ./helpers { plan_of, with_setup }
import ./page_helpers { open_with, orders_on }

with test_tabs

const mending_swap = "Swap Iris (Chloé, 2nd) with Neroli (Chloé, 3rd)"

test "a suggested swap gains just what it says" {
  tab = open_with(plan_of(4, ["ABDC", "BCAD", "CBDA", "DACB"]))
  expect tab.texts(css(".imbalance")) == ["5"]
  expect tab.texts(css(".suggestions li"))[0] == "B Chloé 2nd D Chloé 3rd −5 Swap"
  tab.click(mending_swap)
  expect orders_on(tab) == ["ABDC", "BCAD", "CDBA", "DACB"]
  expect tab.texts(css(".imbalance")) == ["0"]
  expect tab.is_visible("These orders are as even as they can be.")
  expect tab.count(css(".dimmed")) == 0
}

test "pointing at a swap shows its servings, and the counts that it would change" {
  tab = open_with(plan_of(4, ["ABDC", "BCAD", "CBDA", "DACB"]))
  tab.hover(mending_swap)
  expect tab.texts(css(".place:not(.dimmed)")) == ["B Iris", "D Neroli"]
  expect tab.texts(css(".of-positions .change")) == ["−1", "+1", "+1", "−1"]
  expect tab.texts(css(".of-successions .is-over .change")) == ["−1", "−1", "−1"]
  expect tab.count(css(".of-pairs .change")) == 0
  tab.hover(css("h1"))
  expect tab.count(css(".change")) == 0
}

test "a sample that's short is suggested only for someone who may smell it" {
  tab = open_with(with_setup(plan_of(2, ["A", "A", "A", "A"]), setup => {
    for panelist in [0, 2, 3] { setup.set_excluded(panelist, [1]) }
  }))

  expect tab.texts(css(".suggestions li")) == ["A Bruno 1st B Iris instead −6 Replace"]
  tab.click("Replace Rose (Bruno, 1st) with Iris")
  expect orders_on(tab) == ["A", "B", "A", "A"]
  expect tab.has_text(css(".verdict"), "No single swap was found")
}

test "a suggestion names its session when there are several" {
  tab = open_with(with_setup(plan_of(2, ["A .", ". A"]), it => it.set_excluded(0, [1])))
  expect tab.texts(css(".suggestions li")) == ["A Bruno S2 · 1st B Iris instead −2 Replace"]
}

test "the suggestions are the whole study's, but a preview changes just the session that's shown" {
  tab = open_with(with_setup(plan_of(2, ["A .", ". A"]), it => it.set_excluded(0, [1])))
  for (shown, changes) in [("Session 1", ""), ("Session 2", "−1 −1 +1 +1")] {
    tab.type("Tables show", shown)
    expect tab.texts(css(".suggestions li")) == ["A Bruno S2 · 1st B Iris instead −2 Replace"]
    tab.hover("Replace Rose (Bruno, session 2, 1st) with Iris")
    expect tab.texts(css(".change")).join(" ") == changes
    tab.hover(css("h1"))
  }
}
