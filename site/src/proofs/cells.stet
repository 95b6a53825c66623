part of cells

// Used both ways round, this says that plans with the same samples in the same slots count the
// same.
pub proof fn codes_dont_count(a: Plan, b: Plan, cell: Cell) {
  require identical(a.setup.panelists, b.setup.panelists)
  require every slot: Slot { a.sample_at(slot) == b.sample_at(slot) }
  claim exact_count(a, cell) <= exact_count(b, cell)

  match cell {
    :total(sample) => no_more(a, b, (slot, it) => it == sample)
    :position(sample, position) =>
      no_more(a, b, (slot, it) => it == sample and slot.position == position)
    :succession(first, second) => {
      no_more(a, b, (slot, it) => it == first and is_followed(a, slot, second))
      prove every slot, _ in b.servings {
        a.servings.has(slot) and is_followed(a, slot, second) == is_followed(b, slot, second)
      }
    }
    :pair(one, other) => {
      prove every it in a.setup.panelists {
        if smells(a, it.id, one) { smells(b, it.id, one) }
      } by {
        smells_too(a, b, it.id, one)
      }

      prove every it in a.setup.panelists {
        if smells(a, it.id, other) { smells(b, it.id, other) }
      } by {
        smells_too(a, b, it.id, other)
      }
    }
  }
}

proof fn smells_too(a: Plan, b: Plan, panelist: Int, sample: Int) {
  require every slot: Slot { a.sample_at(slot) == b.sample_at(slot) }
  claim if smells(a, panelist, sample) { smells(b, panelist, sample) }

  prove every slot, it in a.servings {
    a.sample_at(slot) == it.sample and b.servings.has(slot) and b.servings[slot].sample == it.sample
  }
}

proof fn no_more(a: Plan, b: Plan, f: fn(Slot, SampleId) -> Bool) {
  require every slot: Slot { a.sample_at(slot) == b.sample_at(slot) }
  claim a.servings.count((slot, it) => f(slot, it.sample))
    <= b.servings.count((slot, it) => f(slot, it.sample))

  own = a.servings.entry_list().filter(it => f(it.key, it.value.sample))
  others = b.servings.entry_list().filter(it => f(it.key, it.value.sample))
  keys = others.map(it => it.key)
  prove own.all_distinct(it => it.key)
  prove every it in own { keys.has(it.key) } by {
    prove a.sample_at(it.key) == it.value.sample
    prove b.servings.has(it.key)
    prove any other in b.servings.entry_list() {
      other.key == it.key and other.value.sample == it.value.sample
    }

    prove any other in others { other.key == it.key }
  }

  pigeonhole(own, it => it.key, keys)
}
