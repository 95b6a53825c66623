part of cells

// Used both ways round, this says that plans with the same samples in the same slots count the
// same.
pub proof fn codes_dont_count(a: Plan, b: Plan, scope: Scope, cell: Cell) {
  require identical(a.setup.panelists, b.setup.panelists) and identical(a.served, b.served)
  require every slot: Slot { a.sample_at(slot) == b.sample_at(slot) }
  claim exact_count(a, scope, cell) <= exact_count(b, scope, cell)

  match cell {
    :total(sample) => no_more(a, b, (slot, it) => is_in_scope(a, scope, slot) and it == sample)
    :position(sample, position) => no_more(
      a,
      b,
      (slot, it) => is_in_scope(a, scope, slot) and it == sample and slot.position == position,
    )
    :succession(first, second) => {
      no_more(
        a,
        b,
        (slot, it) => is_in_scope(a, scope, slot) and it == first and is_followed(a, slot, second),
      )
      prove every slot, _ in b.servings {
        a.servings.has(slot) and is_followed(a, slot, second) == is_followed(b, slot, second)
      }
    }
    :pair(one, other) => {
      prove every it in a.setup.panelists {
        if smells(a, scope, it.id, one) { smells(b, scope, it.id, one) }
      }

      prove every it in a.setup.panelists {
        if smells(a, scope, it.id, other) { smells(b, scope, it.id, other) }
      }
    }
  }
}

proof fn no_more(a: Plan, b: Plan, f: fn(Slot, SampleId) -> Bool) {
  require every slot: Slot { a.sample_at(slot) == b.sample_at(slot) }
  claim a.servings.count((slot, it) => f(slot, it.sample))
    <= b.servings.count((slot, it) => f(slot, it.sample))

  own = a.servings.entry_list().filter(it => f(it.key, it.value.sample))
  others = b.servings.entry_list().filter(it => f(it.key, it.value.sample))
  keys = others.map(it => it.key)
  prove own.all_distinct(it => it.key)
  prove every it in own { keys.has(it.key) } by {
    prove b.servings.has(it.key)

    prove any other in others { other.key == it.key }
  }

  pigeonhole(own, it => it.key, keys)
}
