// The cells of the live tables: what each counts, how it stands, and the servings behind it.
import ./balance { FairShare, fair_share }
import ./counts {
  Counts, Scope, count, is_followed, is_in_scope, panelists_smelling, smells, times_at,
  times_followed, times_in_all,
}
import ./plan { Plan, Serving }
import ./setup { SampleId, Setup, Slot }

part proofs/cells

pub type Cell =
  | total(sample: SampleId)
  | position(sample: SampleId, position: Int)
  | pair(one: SampleId, other: SampleId)
  | succession(first: SampleId, second: SampleId)

pub fn Cell.count(self, setup: Setup, counts: Counts) -> Int {
  match self {
    :total(sample) => balance.total_of(setup, counts, sample)
    :position(sample, position) => counts.positions.at(sample, position)
    :pair(one, other) => counts.pairs.at(one, other)
    :succession(first, second) => counts.successions.at(first, second)
  }
}

// What a cell stands for, in the brief's words.
pub spec fn exact_count(plan: Plan, scope: Scope, cell: Cell) -> Int {
  match cell {
    :total(sample) => times_in_all(plan, scope, sample)
    :position(sample, position) => times_at(plan, scope, sample, position)
    :pair(one, other) => panelists_smelling(plan, scope, one, other)
    :succession(first, second) => times_followed(plan, scope, first, second)
  }
}

pub proof fn cells_are_exact(plan: Plan, scope: Scope, cell: Cell) {
  claim cell.count(plan.setup, count(plan, scope: scope)) == exact_count(plan, scope, cell)

  if cell is :total(sample) { balance.totals_are_exact(plan, scope, sample) }
}

// A pair doesn't add up, since its samples may be smelled in different sessions, or in several.
pub proof fn sessions_add_up(plan: Plan, cell: Cell) {
  require cell is not :pair(_, _)
  claim range_list(0, plan.setup.sessions).sum(session => exact_count(plan, session, cell))
    == exact_count(plan, none, cell)

  entries = plan.servings.entry_list()
  each_is_in_one_session(plan, entries, cell)
  prove every scope: Scope {
    exact_count(plan, scope, cell) == entries.count(it => adds_to(plan, scope, cell, it))
  }

  sum_same(
    range_list(0, plan.setup.sessions),
    session => exact_count(plan, session, cell),
    session => entries.count(it => adds_to(plan, session, cell, it)),
  )
}

pub data Shares {
  totals: FairShare,
  positions: List<FairShare>,
  pairs: FairShare,
  successions: FairShare,
}

pub fn Shares.new(setup: Setup, counts: Counts) -> Shares {
  Shares {
    totals: fair_share(balance.total_counts(setup, counts)),
    positions: List.filled_by(
      setup.positions,
      at => fair_share(balance.position_counts(setup, counts, at)),
    ),
    pairs: fair_share(balance.pair_counts(setup, counts)),
    successions: fair_share(balance.succession_counts(setup, counts)),
  }
}

pub fn Shares.of(self, cell: Cell) -> FairShare {
  match cell {
    :total(_) => @totals
    :position(_, position) => @positions[position]
    :pair(_, _) => @pairs
    :succession(_, _) => @successions
  }
}

// While there are gaps, one position can have a larger share than another.
pub fn Shares.positions_overall(self) -> FairShare {
  FairShare {
    low: @positions.map(share => share.low).min() else 0,
    high: @positions.map(share => share.high).max() else 0,
  }
}

// The slots whose servings make up this cell's count.
pub fn Cell.slots(self, plan: Plan, scope: Scope) -> List<Slot> {
  match self {
    :total(sample) => slots_of(plan, scope, sample)
    :position(sample, position) =>
      slots_of(plan, scope, sample).filter(slot => slot.position == position)
    :pair(one, other) => {
      (ones, others) = (slots_of(plan, scope, one), slots_of(plan, scope, other))
      sharing_a_panelist(ones, others) + sharing_a_panelist(others, ones)
    }
    :succession(first, second) => {
      starts = slots_of(plan, scope, first).filter(slot => plan.sample_at(slot.next()) == second)
      starts + starts.map(slot => slot.next())
    }
  }
}

fn slots_of(plan: Plan, scope: Scope, sample: SampleId) -> List<Slot> {
  plan.servings
    .filter((slot, serving) => serving.sample == sample and is_in_scope(plan, scope, slot))
    .keys()
}

fn sharing_a_panelist(slots: [Slot], others: [Slot]) -> List<Slot> {
  slots.filter(slot => others.any(other => other.panelist == slot.panelist))
}
