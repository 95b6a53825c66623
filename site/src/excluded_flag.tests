// Servings that an exclusion leaves in a served session.
import test_tabs { css, open_tab, role }
import ./page_helpers { orders_on, toasts_on }

with test_tabs

test "each exclusion that a served session outlasts gets a message, and they share one badge" {
  set_time_limit(120s)
  tab = open_tab("/")
  for control in ["Session 2", "Mark as served", "Study"] { tab.click(control) }
  for sample in ["Oud", "Rose de mai"] {
    tab.type("Excluded for Amélie", sample)
    tab.press("enter")
    expect toasts_on(tab)
      == ["Amélie still has {sample} in served session 2. It's flagged as excluded."]
    tab.click("Dismiss")
  }

  tab.type("Excluded for Amélie", "Tubéreuse")
  tab.press("enter")
  expect toasts_on(tab) == []
  tab.click("Orders")
  expect tab.texts(css(".excludes"))[0] == "no C G H"
  expect tab.texts(css(".board .excluded-badge")) == ["C H excluded"]

  for control in ["Session 2", "Reopen"] { tab.click(control) }
  expect tab.has_text(role(:dialog), "2 servings are now excluded")
  tab.click("Reopen")
  expect orders_on(tab)[1] == ".E."
}
