// Changing many slots at once, as a search does.
part of plan

// As far as they go, the codes that a sample had stay with that sample. Any that are left over are
// retired.
pub fn Plan.rearrange(edit self, changes: Map<Slot, SampleId?>, edit rng: Rng) {
  claim @setup == old @setup
  claim every slot: Slot {
    changes.has(slot) or @servings.get(slot) == (old @servings).get(slot)
  }

  start = copy self
  @servings.retain(
    (slot, serving) => serving.is_pinned or start.is_served_at(slot) or not changes.has(slot)
  )
  var spare = start.servings.filter((slot, _) => not @servings.has(slot)).values()
  var taken = start.used_codes()
  for slot, wanted in changes {
    invariant @setup == start.setup and keeps_labels(start, self) and keeps_retired(start, self)
    invariant identical(@served, start.served) and keeps_served(start, self)
    invariant identical(@away, start.away)
    invariant every other: Slot {
      changes.has(other) or @servings.get(other) == start.servings.get(other)
    }

    invariant every _, serving in start.servings { taken.has(serving.code) }
    invariant every _, serving in @servings { taken.has(serving.code) }
    invariant every code in @retired { taken.has(code) }
    invariant spare.all_distinct(blotter => blotter.code)
    invariant every blotter in spare { not @retired.has(blotter.code) }
    invariant every blotter in spare {
      taken.has(blotter.code)
        and (every _, it in @servings { it.code != blotter.code })
        and (every _, it in start.servings {
          it.code != blotter.code or it.sample == blotter.sample
        })
    }

    sample = wanted else continue
    code = if spare.find_where(blotter => blotter.sample == sample) is some(found) {
      spare.swap_remove(found).code
    } else {
      free_code(taken, draw_code(n => rng.below(n)))
    }

    // The code is free, so `put` takes it as it is, and no other sample has had it.
    prove not is_used(self, code)
    prove every _, it in start.servings { it.code != code or it.sample == sample }
    prove every blotter in spare { blotter.code != code }
    spec before = self

    taken.add(code)
    @put(slot, sample, code) catch _ { panic("the search broke one of the plan's rules") }

    // So that's the only code that can be new.
    prove every at, it in @servings {
      before.servings.get(at) == it or (it.code == code and it.sample == sample)
    }
  }

  @retire(start.codes_on_board())
}
