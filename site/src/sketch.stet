// A scratch copy of a plan, on which a move can be tried without counting everything again. It only
// proposes. Nothing that it finds reaches the page until the plan's own rules have passed it.
import random { Rng }
import ./plan { Move, Plan }
import ./setup { SampleId, Slot, max_samples }

// Counts that ought to be equal, with the running sums that give their unevenness. Only `in_use`
// of them belong to the group, and the rest are left out of the sums.
type Group { counts: List<Int>, in_use: Int, total: Int = 0, squares: Int = 0 }

fn Group.new(room: Size, in_use: Int) -> Group { Group { counts: List.filled(room, 0), in_use } }

fn Group.bump(edit self, at: Int, step: Int) {
  @squares += step * (2 * @counts[at] + step)
  @counts[at] += step
  @total += step
}

// The count mustn't be bumped after this.
fn Group.leave_out(edit self, at: Int) {
  @squares -= @counts[at] * @counts[at]
  @total -= @counts[at]
}

// This is the sum in balance.unevenness, multiplied out.
fn Group.unevenness(self) -> Int {
  if @in_use == 0 { return 0 }
  low = @total / @in_use
  (@squares - (2 * low + 1) * @total + @in_use * low * (low + 1)) / 2
}

// Bumps a count, and returns the change in the group's unevenness.
fn Group.weigh_bump(edit self, at: Int, step: Int) -> Int {
  before = @unevenness()
  @bump(at, step)
  @unevenness() - before
}

type SessionGroups { totals: Group, positions: List<Group> }

// A move whose slots are given by their places in `Sketch.slots`.
pub type Step = set(at: Int, sample: SampleId?) | swap(from: Int, to: Int)

pub data Score { imbalance: Int, repeats: Int }

pub type Sketch {
  pub readonly slots: List<Slot>,
  pub readonly samples: List<SampleId>,
  // The sample in each of `slots`.
  pub readonly placed: List<SampleId?>,
  allowed: List<List<SampleId>>,
  slots_per_panelist: Int,
  totals: Group,
  positions: List<Group>,
  pairs: Group,
  successions: Group,
  by_panelist: List<Group>,
  repeats: Int = 0,
  // There are none unless the sessions are weighed.
  by_session: List<SessionGroups>,
  sessions_unevenness: Int = 0,
}

pub fn Sketch.new(plan: Plan) -> Sketch {
  setup = plan.setup
  (slots, samples) = (setup.slots(), setup.sample_ids())
  allowed = setup.panelists.map(panelist => samples.filter(id => not panelist.excluded.has(id)))
  ordered_pairs = samples.size * (samples.size - 1)
  by_sample = Group(max_samples, samples.size)
  empty = SessionGroups { totals: by_sample, positions: List.filled(setup.positions, by_sample) }
  var sketch = Sketch {
    slots,
    samples,
    placed: List<SampleId?>.filled(slots.size, none),
    allowed,
    slots_per_panelist: setup.sessions * setup.positions,
    totals: empty.totals,
    positions: empty.positions,
    pairs: Group(max_samples * max_samples, ordered_pairs / 2),
    successions: Group(max_samples * max_samples, ordered_pairs),
    by_panelist: allowed.map(own => Group(max_samples, own.size)),
    by_session: if setup.weighs_sessions() { List.filled(setup.sessions, empty) } else { [] },
  }

  for at, slot in slots {
    if plan.is_counted(slot) { sketch.set(at, plan.sample_at(slot)) }
  }

  // A served session may have a sample that was excluded later, which Repeats doesn't look at.
  for row, panelist in setup.panelists {
    for id in samples.filter(it => panelist.excluded.has(it)) {
      sketch.by_panelist[row].leave_out(id)
    }
  }

  sketch.repeats = sketch.by_panelist.sum(own => own.unevenness())
  sketch
}

pub fn Sketch.score(self) -> Score {
  positions = @positions.sum(group => group.unevenness())
  tables = @totals.unevenness() + positions + @pairs.unevenness() + @successions.unevenness()
  Score { imbalance: tables + @repeats + @sessions_unevenness, repeats: @repeats }
}

pub fn Sketch.allowed_at(self, at: Int) -> [SampleId] { @allowed[at / @slots_per_panelist] }

pub fn Sketch.permits(self, step: Step) -> Bool {
  match step {
    :set(at, sample) => sample != @placed[at] and @fits(at, sample, at)
    :swap(from, to) => @placed[from] != @placed[to]
      and @fits(to, @placed[from], from)
      and @fits(from, @placed[to], to)
  }
}

fn Sketch.fits(self, at: Int, arriving: SampleId?, leaving: Int) -> Bool {
  sample = arriving else return true
  start = at - @slots[at].position
  for other in start..start + @positions.size {
    if other != at and other != leaving and @placed[other] == sample { return false }
  }

  @allowed_at(at).has(sample)
}

// Returns the step that undoes this one.
pub fn Sketch.make(edit self, step: Step) -> ignorable Step {
  match step {
    :set(at, sample) => :set(at, @set(at, sample))
    :swap(from, to) => {
      going = @set(from, none)
      coming = @set(to, going)
      @set(from, coming)
      step
    }
  }
}

// What the score would be. The sketch is left as it was.
pub fn Sketch.score_after(edit self, step: Step) -> Score {
  undo = @make(step)
  score = @score()
  @make(undo)
  score
}

pub fn Sketch.move_for(self, step: Step) -> Move? {
  match step {
    :set(at, sample) => Move.put(@slots[at], try sample)
    :swap(from, to) => Move.swap(@slots[from], @slots[to])
  }
}

pub fn Sketch.step_for(self, move: Move) -> Step {
  match move {
    :put(slot, sample) => :set(@place_of(slot), sample)
    :swap(from, to) => :swap(@place_of(from), @place_of(to))
  }
}

fn Sketch.place_of(self, slot: Slot) -> Int { @slots.find(slot) else panic("no such slot") }

pub fn Sketch.places_where(self, is_wanted: fn(Slot) -> Bool) -> List<Int> {
  List.filled_by(@slots.size, at => Int(at)).filter(at => is_wanted(@slots[at]))
}

// A step among `places`, which may not be permitted. A third of them are swaps between neighbors,
// which usually belong to one panelist and so leave the pairs alone.
pub fn Sketch.random_step(self, places: [Int], edit rng: Rng) -> Step {
  pick = rng.below(places.size)
  match rng.below(3) {
    0 => :set(places[pick], rng.choice(@samples))
    1 => :swap(places[pick], places[rng.below(places.size)])
    else => :swap(places[pick], places[(pick + rng.between(1, @positions.size)) % places.size])
  }
}

// Returns what was there before.
fn Sketch.set(edit self, at: Int, sample: SampleId?) -> ignorable SampleId? {
  before = replace(edit @placed[at], sample)
  if before is some(leaving) { @count(at, leaving, -1) }
  if sample is some(arriving) { @count(at, arriving, 1) }
  before
}

// Adds one serving to every count that it's part of, or takes it off them if `step` is -1.
fn Sketch.count(edit self, at: Int, sample: SampleId, step: Int) {
  position = @slots[at].position
  @totals.bump(sample, step)
  @positions[position].bump(sample, step)
  if position > 0 and @placed[at - 1] is some(previous) {
    @successions.bump(cell(previous, sample), step)
  }

  if position + 1 < @positions.size and @placed[at + 1] is some(next) {
    @successions.bump(cell(sample, next), step)
  }

  if edit @by_session.get(@slots[at].session) is some(own) {
    @sessions_unevenness += own.totals.weigh_bump(sample, step)
    @sessions_unevenness += own.positions[position].weigh_bump(sample, step)
  }

  @count_for_panelist(at / @slots_per_panelist, sample, step)
}

fn Sketch.count_for_panelist(edit self, row: Int, sample: SampleId, step: Int) {
  edit own = @by_panelist[row]
  was_smelled = own.counts[sample] > 0
  @repeats += own.weigh_bump(sample, step)

  if was_smelled == (own.counts[sample] > 0) { return }
  for other in @samples {
    if other != sample and own.counts[other] > 0 {
      @pairs.bump(cell(min(sample, other), max(sample, other)), step)
    }
  }
}

fn cell(row: Int, column: Int) -> Int { row * max_samples + column }
