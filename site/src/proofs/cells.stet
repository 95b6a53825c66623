part of cells

// Used both ways round, this says that plans with the same samples in the same slots count the
// same.
pub proof fn codes_dont_count(a: Plan, b: Plan, scope: Scope, cell: Cell) {
  require identical(a.setup.panelists, b.setup.panelists) and identical(a.served, b.served)
  require every slot: Slot { a.sample_at(slot) == b.sample_at(slot) }
  claim exact_count(a, scope, cell) <= exact_count(b, scope, cell)

  match cell {
    :total(sample) => no_more(a, b, (slot, it) => is_in_scope(a, scope, slot) and it == sample)
    :position(sample, position) => no_more(
      a,
      b,
      (slot, it) => is_in_scope(a, scope, slot) and it == sample and slot.position == position,
    )
    :succession(first, second) => {
      no_more(
        a,
        b,
        (slot, it) => is_in_scope(a, scope, slot) and it == first and is_followed(a, slot, second),
      )
      prove every slot, _ in b.servings {
        a.servings.has(slot) and is_followed(a, slot, second) == is_followed(b, slot, second)
      }
    }
    :pair(one, other) => {
      prove every it in a.setup.panelists {
        if smells(a, scope, it.id, one) { smells(b, scope, it.id, one) }
      }

      prove every it in a.setup.panelists {
        if smells(a, scope, it.id, other) { smells(b, scope, it.id, other) }
      }
    }
  }
}

proof fn no_more(a: Plan, b: Plan, f: fn(Slot, SampleId) -> Bool) {
  require every slot: Slot { a.sample_at(slot) == b.sample_at(slot) }
  claim a.servings.count((slot, it) => f(slot, it.sample))
    <= b.servings.count((slot, it) => f(slot, it.sample))

  own = a.servings.entry_list().filter(it => f(it.key, it.value.sample))
  others = b.servings.entry_list().filter(it => f(it.key, it.value.sample))
  keys = others.map(it => it.key)
  prove own.all_distinct(it => it.key)
  prove every it in own { keys.has(it.key) } by {
    prove b.servings.has(it.key)

    prove any other in others { other.key == it.key }
  }

  pigeonhole(own, it => it.key, keys)
}

// Whether a serving adds one to a cell that isn't a pair's.
spec fn adds_to(plan: Plan, scope: Scope, cell: Cell, it: MapEntry<Slot, Serving>) -> Bool {
  is_in_scope(plan, scope, it.key) and match cell {
    :total(sample) => it.value.sample == sample
    :position(sample, position) => it.value.sample == sample and it.key.position == position
    :succession(first, second) => it.value.sample == first and is_followed(plan, it.key, second)
    :pair(_, _) => false
  }
}

proof fn each_is_in_one_session(plan: Plan, entries: [MapEntry<Slot, Serving>], cell: Cell) {
  require every it in entries { 0 <= it.key.session < plan.setup.sessions }
  claim range_list(0, plan.setup.sessions)
      .sum(session => entries.count(it => adds_to(plan, session, cell, it)))
    == entries.count(it => adds_to(plan, none, cell, it))

  last = entries.last() else return
  rest = entries[..entries.size - 1]
  each_is_in_one_session(plan, rest, cell)
  sum_differs_at(
    range_list(0, plan.setup.sessions),
    last.key.session,
    session => entries.count(it => adds_to(plan, session, cell, it)),
    session => rest.count(it => adds_to(plan, session, cell, it)),
  )
}
