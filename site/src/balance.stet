// How far a plan's counts are from even.
import ./counts { Counts, Scope, count, panelists_add_up, tally_positions, times_in_all }
import ./plan { Plan }
import ./setup { Panelist, SampleId, Setup }

pub table Measure | label: Str    | meaning: Str {
  totals          | "Totals"      | "Every sample is served equally often."
  positions       | "Positions"   | "Every sample comes first, second and so on equally often."
  pairs           | "Pairs"       | "Every two samples are smelled by equally many people."
  successions     | "Successions" | "Every sample follows every other equally often."
  repeats         | "Repeats"     | "Each person gets all the samples they may smell equally often."
  sessions        | "Sessions"    | "Each session serves every sample equally often, in all and at each position."
}

// The unevenness of each measure. Zero is as even as whole numbers can be.
pub data Balance {
  totals: Int,
  positions: Int,
  pairs: Int,
  successions: Int,
  repeats: Int,
  sessions: Int,
}

pub fn Balance.of(self, measure: Measure) -> Int {
  match measure {
    :totals => @totals
    :positions => @positions
    :pairs => @pairs
    :successions => @successions
    :repeats => @repeats
    :sessions => @sessions
  }
}

pub fn Balance.imbalance(self) -> Int {
  @totals + @positions + @pairs + @successions + @repeats + @sessions
}

// What each count would be if their total were shared out evenly.
pub data FairShare { low: Int, high: Int }

pub type Standing = under | fair | over

pub fn fair_share(counts: [Int]) -> FairShare {
  claim result.low * counts.size <= counts.sum() <= result.high * counts.size
  claim result.low <= result.high <= result.low + 1

  if counts.is_empty() { return FairShare { low: 0, high: 0 } }
  total = counts.sum()
  FairShare { low: total.floor_div(counts.size), high: total.ceil_div(counts.size) }
}

pub fn FairShare.standing(self, count: Int) -> Standing {
  if count < @low { :under } else if count > @high { :over } else { :fair }
}

// A count costs nothing at `low` or `low + 1`, and then 1, 3, 6 and so on as it strays.
fn cost(count: Int, low: Int) -> Int {
  claim result >= 0
  claim (result == 0) == (low <= count <= low + 1)

  (count - low) * (count - low - 1) / 2
}

pub fn unevenness(counts: [Int]) -> Int {
  claim result >= 0

  // Counts are called even only if no two of them are more than one apart.
  claim if result == 0 {
    every one in counts {
      every other in counts { one <= other + 1 }
    }
  }

  // And if none are, they're always called even.
  claim result == 0 or any one in counts {
    any other in counts { one > other + 1 }
  }

  low = fair_share(counts).low
  counts.sum(count => cost(count, low))
}

// Each of the next five gives a group of counts that ought to be equal.

pub fn total_counts(setup: Setup, counts: Counts) -> List<Int> {
  setup.sample_ids().map(sample => total_of(setup, counts, sample))
}

pub fn position_counts(setup: Setup, counts: Counts, position: Int) -> List<Int> {
  setup.sample_ids().map(sample => counts.positions.at(sample, position))
}

pub fn pair_counts(setup: Setup, counts: Counts) -> List<Int> {
  ids = setup.sample_ids()
  ids.flat_map(one => ids.filter(other => other > one).map(other => counts.pairs.at(one, other)))
}

pub fn succession_counts(setup: Setup, counts: Counts) -> List<Int> {
  ids = setup.sample_ids()
  ids.flat_map(first => {
    ids.filter(second => second != first).map(second => counts.successions.at(first, second))
  })
}

fn own_counts(setup: Setup, counts: Counts, panelist: Panelist) -> List<Int> {
  allowed = setup.sample_ids().filter(sample => not panelist.excluded.has(sample))
  allowed.map(sample => counts.servings.at(sample, panelist.id))
}

pub fn total_of(setup: Setup, counts: Counts, sample: SampleId) -> Int {
  setup.panelists.sum(panelist => counts.servings.at(sample, panelist.id))
}

pub proof fn totals_are_exact(plan: Plan, scope: Scope, sample: SampleId) {
  claim total_of(plan.setup, count(plan, scope: scope), sample) == times_in_all(plan, scope, sample)

  panelists_add_up(plan, scope, sample)
}

// The samples' totals in one session are a group, and so are their counts at each of its positions.
fn session_unevenness(plan: Plan, session: Int) -> Int {
  claim result >= 0

  tally = tally_positions(plan, session)
  (ids, positions) = (plan.setup.sample_ids(), plan.setup.positions)
  totals = ids.map(id => List.filled_by(positions, at => tally.at(id, at)).sum())
  by_position = List.filled_by(positions, at => ids.map(id => tally.at(id, at)))
  unevenness(totals) + by_position.sum(column => unevenness(column))
}

// `counts` are the plan's, for all sessions.
pub fn weigh(plan: Plan, counts: Counts) -> Balance {
  claim every measure: Measure { 0 <= result.of(measure) <= result.imbalance() }
  claim if not plan.setup.balances_sessions or plan.setup.sessions == 1 { result.sessions == 0 }

  setup = plan.setup
  by_position = List.filled_by(setup.positions, at => position_counts(setup, counts, at))
  Balance {
    totals: unevenness(total_counts(setup, counts)),
    positions: by_position.sum(column => unevenness(column)),
    pairs: unevenness(pair_counts(setup, counts)),
    successions: unevenness(succession_counts(setup, counts)),
    repeats: setup.panelists.sum(panelist => unevenness(own_counts(setup, counts, panelist))),
    sessions: if setup.weighs_sessions() {
      List.filled_by(setup.sessions, session => session_unevenness(plan, session)).sum()
    } else {
      0
    },
  }
}
