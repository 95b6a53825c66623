import json
import ./helpers { plan_of, random_plan, rows_of, slot_at, with_setup }

test "an excluded sample is refused, whether it's put or swapped in" {
  var plan = with_setup(plan_of(3, ["AB", "CA"]), it => it.set_excluded(0, [2]))
  expect plan.put(slot_at(0, 0, 0), 2, 500) fails :excluded(_, 2)
  expect plan.swap(slot_at(0, 0, 1), slot_at(1, 0, 0)) fails :excluded(_, 2)
  expect plan.swap(slot_at(1, 0, 0), slot_at(0, 0, 1)) fails :excluded(_, 2)
  expect rows_of(plan) == ["AB", "CA"]
}

test "a sample may come back in another session, but not in the same one" {
  var plan = plan_of(3, ["AB C."])
  expect plan.put(slot_at(0, 1, 1), 2, 500) fails :repeated(_, 2)
  plan.put(slot_at(0, 1, 1), 0, 500)
  expect plan.swap(slot_at(0, 0, 1), slot_at(0, 1, 1)) fails :repeated(_, 0)
  expect rows_of(plan) == ["AB CA"]
}

test "bringing in a sample that the order already has swaps it, with its code" {
  var plan = plan_of(3, ["AB."])
  plan.make(plan.move_to(slot_at(0, 0, 2), 0), 500)
  expect rows_of(plan) == [".BA"]
  expect plan.servings[slot_at(0, 0, 2)].code == 101
}

test "a pinned serving stays, until its sample is excluded" {
  var plan = plan_of(3, ["AB"])
  plan.set_pinned(slot_at(0, 0, 0), true)
  expect plan.put(slot_at(0, 0, 0), 2, 500) fails :pinned
  expect plan.swap(slot_at(0, 0, 1), slot_at(0, 0, 0)) fails :pinned
  plan.clear(plan.setup.slots())
  expect rows_of(plan) == ["A."]
  expect rows_of(with_setup(plan, it => it.set_excluded(0, [0]))) == [".."]
}

test "a smaller study keeps the servings that still fit" {
  plan = plan_of(4, ["ABC DAB", "BCD ABC"])
  expect rows_of(with_setup(plan, it => it.positions = 2)) == ["AB DA", "BC AB"]
  expect rows_of(with_setup(plan, it => it.sessions = 1)) == ["ABC", "BCD"]
  expect rows_of(with_setup(plan, it => it.remove_sample(1))) == ["A.C DA.", ".CD A.C"]
  expect with_setup(plan, it => it.remove_panelist(0)).servings.size == 6
}

test "a saved plan reads back" (seed: u16) {
  plan = random_plan(seed)
  expect json.try_decode<Plan>(json.encode(plan)) == plan
}

test "a saved plan that breaks a rule isn't read" {
  text = json.encode(plan_of(3, ["AB"]))
  expect json.try_decode<Plan>(text) is not none
  for (good, bad) in [
    (`"code":102`, `"code":101`),
    (`"sample":1`, `"sample":0`),
    (`"sample":1`, `"sample":7`),
    (`"position":1`, `"position":2`),
    (`"excluded":[]`, `"excluded":[1]`),
    (`"id":2`, `"id":1`),
    (`"retired":[]`, `"retired":[101]`),
    (`"position":1`, `"position":0`),
  ] {
    expect json.try_decode<Plan>(text.replace(good, bad)) is none
  }
}

test "a saved plan isn't read if it has a blank name, a name twice or a stray exclusion" {
  plan = with_setup(plan_of(3, ["AB", "BA"]), it => it.rename_sample(0, "Néroli"))
  text = json.encode(plan)
  for (good, other, is_read) in [
    ("Oud", "Neroli", true),
    ("Oud", "Néroli", false),
    ("Oud", " NÉROLI ", false),
    ("Oud", "Ne\u{301}roli", false),
    ("Oud", "", false),
    ("Oud", " \u{a0}", false),
    ("Bruno", "Oud", true),
    ("Bruno", "anne", false),
    ("Bruno", " ", false),
    (`"excluded":[]`, `"excluded":[2]`, true),
    (`"excluded":[]`, `"excluded":[2,3]`, false),
  ] {
    expect (json.try_decode<Plan>(text.replace(good, other)) is not none) == is_read
  }
}

test "a study that the first version saved is still read" {
  text = `{"setup":{"title":"Trial","samples":[{"id":0,"name":"Rose","is_heavy":false},`
    + `{"id":2,"name":"Oud","is_heavy":true}],"panelists":[{"id":1,"name":"Anne","excluded":[0]}],`
    + `"sessions":1,"positions":2,"pause_minutes":5,"pauses_after_all":false,"language":"french"},`
    + `"servings":[[{"panelist":1,"session":0,"position":1},`
    + `{"sample":2,"code":417,"is_pinned":true}]]}`
  plan = json.decode<Plan>(text)
  expect rows_of(plan) == [".C"]
  expect json.encode(plan)
    == text
      .replace(`"french"`, `"french","balances_sessions":false`)
      .replace(`]]}`, `]],"retired":[],"served":[],"away":[]}`)
}
