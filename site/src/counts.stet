// The numbers in the live tables. Each is defined once as a `spec fn`, in the brief's words, and
// the code that counts a whole table at once is proved to agree with it. None counts the
// servings of someone who was absent.
import ./plan { Plan, Serving }
import ./setup { Panelist, PanelistId, SampleId, Slot }

// The one session that's counted, or none for all of them.
pub type Scope = Int?

pub fn is_in_scope(plan: Plan, scope: Scope, slot: Slot) -> Bool {
  spec was_there = not plan.is_absent(slot.panelist, slot.session)
  claim result == match scope {
    some(session) => was_there and slot.session == session
    none => was_there
  }

  (scope is none or scope == slot.session) and plan.is_counted(slot)
}

// How many servings a sample has.
pub spec fn times_in_all(plan: Plan, scope: Scope, sample: Int) -> Int {
  plan.servings.count(
    (slot, serving) => is_in_scope(plan, scope, slot) and serving.sample == sample
  )
}

// How many of them are at this position of an order.
pub spec fn times_at(plan: Plan, scope: Scope, sample: Int, position: Int) -> Int {
  plan.servings.count(
    (slot, serving) => is_in_scope(plan, scope, slot)
      and serving.sample == sample
      and slot.position == position
  )
}

// How many of them are this panelist's.
pub spec fn times_given(plan: Plan, scope: Scope, sample: Int, panelist: Int) -> Int {
  plan.servings.count(
    (slot, serving) => is_in_scope(plan, scope, slot)
      and serving.sample == sample
      and slot.panelist == panelist
  )
}

pub spec fn smells(plan: Plan, scope: Scope, panelist: Int, sample: Int) -> Bool {
  plan.servings.any(
    (slot, serving) => is_in_scope(plan, scope, slot)
      and slot.panelist == panelist
      and serving.sample == sample
  )
}

// How many panelists smell both samples, in whichever of their sessions are counted.
pub spec fn panelists_smelling(plan: Plan, scope: Scope, one: Int, other: Int) -> Int {
  plan.setup.panelists.count(
    it => smells(plan, scope, it.id, one) and smells(plan, scope, it.id, other)
  )
}

// Whether `second` is at the position just after this slot, for the same panelist and in the same
// session.
pub spec fn is_followed(plan: Plan, slot: Slot, second: Int) -> Bool {
  claim if plan.servings.has(slot) {
    result == (plan.sample_at(slot.next()) is some(it) and it == second)
  }

  plan.servings.any((later, next) => {
    next.sample == second
      and later.panelist == slot.panelist
      and later.session == slot.session
      and later.position == slot.position + 1
  })
}

// How many times `second` comes right after `first`.
pub spec fn times_followed(plan: Plan, scope: Scope, first: Int, second: Int) -> Int {
  plan.servings.count(
    (slot, serving) => is_in_scope(plan, scope, slot)
      and serving.sample == first
      and is_followed(plan, slot, second)
  )
}

// Every serving belongs to just one of the panel, so their counts add up to the sample's total.
pub proof fn panelists_add_up(plan: Plan, scope: Scope, sample: Int) {
  claim plan.setup.panelists.sum(it => times_given(plan, scope, sample, it.id))
    == times_in_all(plan, scope, sample)

  each_counts_once(
    plan.servings.entry_list(),
    plan.setup.panelists,
    (slot, serving) => is_in_scope(plan, scope, slot) and serving.sample == sample,
  )
}

proof fn each_counts_once(
  entries: [MapEntry<Slot, Serving>],
  panel: [Panelist],
  is_wanted: fn(Slot, Serving) -> Bool,
) {
  require panel.all_distinct(it => it.id)
  require every entry in entries { panel.any(it => it.id == entry.key.panelist) }
  claim panel.sum(
    it => entries.count(entry => is_wanted(entry.key, entry.value) and entry.key.panelist == it.id)
  ) == entries.count(entry => is_wanted(entry.key, entry.value))

  last = entries.last() else return
  rest = entries[..entries.size - 1]
  each_counts_once(rest, panel, is_wanted)
  if panel.find_where(it => it.id == last.key.panelist) is some(at) {
    sum_differs_at(
      panel,
      at,
      it => entries.count(
        entry => is_wanted(entry.key, entry.value) and entry.key.panelist == it.id
      ),
      it => rest.count(entry => is_wanted(entry.key, entry.value) and entry.key.panelist == it.id),
    )
  }
}

// A table of counts.
pub type Tally { cells: Map<(Int, Int), Int> = Map() }

pub fn Tally.at(self, row: Int, column: Int) -> Int { @cells.get((row, column)) else 0 }

fn Tally.add(edit self, row: Int, column: Int) { @cells[(row, column)] = @at(row, column) + 1 }

// Every table has a row for each sample. The columns of `servings` are panelists.
pub data Counts { positions: Tally, servings: Tally, pairs: Tally, successions: Tally }

pub fn count(plan: Plan, scope: Scope = none) -> Counts {
  claim every sample: Int, position: Int {
    result.positions.at(sample, position) == times_at(plan, scope, sample, position)
  }

  claim every sample: Int, panelist: Int {
    result.servings.at(sample, panelist) == times_given(plan, scope, sample, panelist)
  }

  claim every one: Int, other: Int {
    result.pairs.at(one, other) == panelists_smelling(plan, scope, one, other)
  }

  claim every first: Int, second: Int {
    result.successions.at(first, second) == times_followed(plan, scope, first, second)
  }

  Counts {
    positions: tally_positions(plan, scope),
    servings: tally_panelists(plan, scope),
    pairs: tally_pairs(plan, scope),
    successions: tally_successions(plan, scope),
  }
}

// Each table is proved by itself, since the search for all four at once is near the prover's limit.
pub fn tally_positions(plan: Plan, scope: Scope) -> Tally {
  claim every sample: Int, position: Int {
    result.at(sample, position) == times_at(plan, scope, sample, position)
  }

  tally_servings(plan, scope, :position)
}

fn tally_panelists(plan: Plan, scope: Scope) -> Tally {
  claim every sample: Int, panelist: Int {
    result.at(sample, panelist) == times_given(plan, scope, sample, panelist)
  }

  tally_servings(plan, scope, :panelist)
}

fn tally_successions(plan: Plan, scope: Scope) -> Tally {
  claim every first: Int, second: Int {
    result.at(first, second) == times_followed(plan, scope, first, second)
  }

  tally_servings(plan, scope, :next_sample)
}

// What a table's columns stand for.
type Heading = position | panelist | next_sample

fn column_of(plan: Plan, scope: Scope, slot: Slot, heading: Heading) -> Int? {
  if not is_in_scope(plan, scope, slot) { return none }
  match heading {
    :position => slot.position
    :panelist => Int(slot.panelist)
    :next_sample => Int(try plan.sample_at(slot.next()))
  }
}

fn tally_servings(plan: Plan, scope: Scope, heading: Heading) -> Tally {
  claim every row: Int, column: Int {
    result.at(row, column) == plan.servings.count((slot, serving) => {
      serving.sample == row and column_of(plan, scope, slot, heading) == column
    })
  }

  var tally = Tally {}
  entries = plan.servings.entry_list()
  for done, entry in entries {
    invariant every row: Int, column: Int {
      tally.at(row, column) == entries[..done].count(it => {
        it.value.sample == row and column_of(plan, scope, it.key, heading) == column
      })
    }

    if column_of(plan, scope, entry.key, heading) is some(column) {
      tally.add(entry.value.sample, column)
    }
  }

  tally
}

fn smelled_by(plan: Plan, scope: Scope, panelist: PanelistId) -> Set<Int> {
  claim every sample: Int { result.has(sample) == smells(plan, scope, panelist, sample) }

  own = plan.servings.entry_list()
    .filter(entry => entry.key.panelist == panelist and is_in_scope(plan, scope, entry.key))
  Set.of(own.map(entry => Int(entry.value.sample)))
}

fn Tally.add_to_row(edit self, row: Int, columns: Set<Int>) {
  claim every one: Int, other: Int {
    @at(one, other) == old @at(one, other) + Int(one == row and columns.has(other))
  }

  for column in columns {
    invariant every one: Int, other: Int {
      @at(one, other)
        == old @at(one, other) + Int(one == row and columns.has(other) and not _rest.has(other))
    }

    @add(row, column)
  }
}

fn Tally.add_pairs(edit self, smelled: Set<Int>) {
  claim every one: Int, other: Int {
    @at(one, other) == old @at(one, other) + Int(smelled.has(one) and smelled.has(other))
  }

  for row in smelled {
    invariant every one: Int, other: Int {
      @at(one, other)
        == old @at(one, other) + Int(smelled.has(one) and smelled.has(other) and not _rest.has(one))
    }

    @add_to_row(row, smelled)
  }
}

fn tally_pairs(plan: Plan, scope: Scope) -> Tally {
  claim every one: Int, other: Int {
    result.at(one, other) == panelists_smelling(plan, scope, one, other)
  }

  var tally = Tally {}
  for done, panelist in plan.setup.panelists {
    invariant every one: Int, other: Int {
      tally.at(one, other) == plan.setup.panelists[..done].count(it => {
        smells(plan, scope, it.id, one) and smells(plan, scope, it.id, other)
      })
    }

    tally.add_pairs(smelled_by(plan, scope, panelist.id))
  }

  tally
}
