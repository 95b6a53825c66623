import ./helpers { random_plan }

test "the servings that a cell lights add up to its count" (seed: u16) {
  plan = random_plan(seed)
  scope = each<Scope>(none, 0, 1, 2)
  (setup, counts) = (plan.setup, count(plan, scope: scope))
  for one in setup.sample_ids() {
    alone = [Cell.total(one)] + List.filled_by(setup.positions, at => Cell.position(one, at))
    for cell in alone {
      expect Set.of(cell.slots(plan, scope)).size == cell.count(setup, counts)
      expect cell.slots(plan, scope).all(slot => plan.sample_at(slot) == one)
    }

    for other in setup.sample_ids().filter(it => it != one) {
      (pair, succession) = (Cell.pair(one, other), Cell.succession(one, other))
      expect Set.of(pair.slots(plan, scope).map(slot => slot.panelist)).size
        == pair.count(setup, counts)
      expect Set.of(succession.slots(plan, scope)).size == 2 * succession.count(setup, counts)
      lit = pair.slots(plan, scope) + succession.slots(plan, scope)
      expect lit.all(slot => plan.sample_at(slot) == one or plan.sample_at(slot) == other)
      expect scope is none or lit.all(slot => slot.session == scope)
    }
  }
}
