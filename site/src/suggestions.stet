// Moves that would even a plan out. A sketch finds them, and each is then made on a copy of the
// real plan and counted in full before it's offered.
import random
import ./balance { Balance, weigh }
import ./cells { Cell, codes_dont_count, exact_count }
import ./counts { Counts, Scope, count }
import ./plan { Code, Move, Plan, first_code, sample_after }
import ./setup { SampleId, Slot }
import ./sketch { Sketch, Step }

const most_suggested = 3

// Suggestions follow every edit, so a plan with more moves than this has only a sample tried.
const most_tried = 12_000

// `counts` and `balance` are what the plan would have after the move.
pub data Suggestion { move: Move, counts: Counts, balance: Balance }

spec fn excludes_arrival(plan: Plan, from: Slot, to: Slot) -> Bool {
  plan.sample_at(from) is some(sample) and plan.setup.excludes(to.panelist, sample)
}

// Whether the move would bring someone a sample that they exclude.
spec fn brings_excluded(plan: Plan, move: Move) -> Bool {
  match move {
    :put(slot, sample) => plan.setup.excludes(slot.panelist, sample)
    :swap(from, to) => excludes_arrival(plan, from, to) or excludes_arrival(plan, to, from)
  }
}

spec fn touches(move: Move, is_such: fn(Slot) -> Bool) -> Bool {
  match move {
    :put(slot, _) => is_such(slot)
    :swap(from, to) => is_such(from) or is_such(to)
  }
}

spec fn is_off_limits(plan: Plan, slot: Slot) -> Bool {
  plan.is_pinned(slot) or plan.is_served_at(slot) or plan.is_away_at(slot)
}

// Whether the plan accepts the move, and then has just the counts and the balance that were
// promised.
spec fn keeps_promise(plan: Plan, it: Suggestion) -> Bool {
  after = moved(plan, it.move, first_code) else return false
  identical(it.counts, count(after)) and it.balance == weigh(after, it.counts)
}

// The best few moves, of which no two touch the same slot. `now` is the plan's balance.
pub fn suggest(plan: Plan, now: Balance) -> List<Suggestion> {
  claim every it in result { not brings_excluded(plan, it.move) }
  claim every it in result { not touches(it.move, slot => is_off_limits(plan, slot)) }
  claim every it in result { keeps_promise(plan, it) }
  claim every it in result { it.balance.imbalance() < now.imbalance() }
  claim every it in result { it.balance.repeats <= now.repeats }

  var found = List<Suggestion>(), touched = List<Slot>()
  for move in promising_moves(plan) {
    if found.size == most_suggested { break }
    if move.slots().any(slot => touched.has(slot)) { continue }
    suggestion = rehearse(plan, move) else continue
    if suggestion.balance.imbalance() >= now.imbalance() { continue }
    if suggestion.balance.repeats > now.repeats { continue }
    found.push(suggestion)
    touched.append(move.slots())
  }

  found
}

fn rehearse(plan: Plan, move: Move) -> Suggestion? {
  claim if result is some(it) { not brings_excluded(plan, it.move) }
  claim if result is some(it) { not touches(it.move, slot => is_off_limits(plan, slot)) }
  claim if result is some(it) { keeps_promise(plan, it) }

  after = try moved(plan, move, first_code)
  counts = count(after)
  Suggestion { move, counts, balance: weigh(after, counts) }
}

// What one session's tables would show after the move, unless that's refused.
pub fn counts_after(plan: Plan, move: Move, session: Int) -> Counts? {
  count(try moved(plan, move, first_code), scope: session)
}

// The plan with the move made, unless that's refused.
fn moved(plan: Plan, move: Move, wanted_code: Code) -> Plan? {
  claim if result is some(after) {
    after.setup == plan.setup
      and identical(after.served, plan.served)
      and every slot: Slot { after.sample_at(slot) == sample_after(plan, move, slot) }
  }

  var after = copy plan
  after.make(move, wanted_code) catch _ { return none }
  after
}

// A rehearsal uses one code, and the page draws another when the move is made.
pub proof fn any_code_will_do(plan: Plan, move: Move, drawn: Code, scope: Scope, cell: Cell) {
  claim (moved(plan, move, drawn) is none) == (moved(plan, move, first_code) is none)
  claim if moved(plan, move, drawn) is some(made)
      and moved(plan, move, first_code) is some(rehearsed) {
    exact_count(made, scope, cell) == exact_count(rehearsed, scope, cell)
  }

  made = moved(plan, move, drawn) else return
  rehearsed = moved(plan, move, first_code) else return
  codes_dont_count(made, rehearsed, scope, cell)
  codes_dont_count(rehearsed, made, scope, cell)
}

// The moves that lower the imbalance without adding a repeat, best first. A swap wins a tie with a
// replacement, since it needs no new blotter.
fn promising_moves(plan: Plan) -> List<Move> {
  var sketch = Sketch(plan), better = List<(Int, Step)>()
  now = sketch.score()
  for step in steps_to_try(sketch, sketch.places_where(slot => plan.is_movable(slot))) {
    if not sketch.permits(step) { continue }
    score = sketch.score_after(step)
    if score.imbalance < now.imbalance and score.repeats <= now.repeats {
      better.push((score.imbalance, step))
    }
  }

  better.sort_by(((imbalance, step)) => (imbalance, step is :set(_, _)))
  better.filter_map(((_, step)) => sketch.move_for(step))
}

fn steps_to_try(sketch: Sketch, places: [Int]) -> List<Step> {
  if places.size * (places.size / 2 + sketch.samples.size) > most_tried {
    // The seed is fixed so that a plan always gets the same suggestions.
    var rng = random.new(1)
    return List.filled_by(most_tried, _ => sketch.random_step(places, edit rng))
  }

  var steps = List<Step>()
  for done, at in places {
    for other in places[done + 1..] { steps.push(:swap(at, other)) }
    for sample in sketch.samples { steps.push(:set(at, sample)) }
  }

  steps
}

// A sample that could go in a slot, and by how much that would change the imbalance.
pub data Choice { key sample: SampleId, change: Int, adds_repeat: Bool, is_swap: Bool }

spec fn is_open_to(plan: Plan, slot: Slot, sample: SampleId) -> Bool {
  plan.setup.allows(slot, sample)
    and not plan.is_closed(slot)
    and plan.sample_at(slot) != sample
    and not touches(plan.move_to(slot, sample), it => plan.is_pinned(it))
}

// What else could go in one slot, best first.
pub fn choices(plan: Plan, slot: Slot) -> List<Choice> {
  claim every choice in result { not plan.setup.excludes(slot.panelist, choice.sample) }

  claim every choice in result { is_open_to(plan, slot, choice.sample) }
  claim every it in plan.setup.samples {
    if is_open_to(plan, slot, it.id) {
      any choice in result { choice.sample == it.id }
    }
  }

  if plan.is_closed(slot) { return [] }
  var sketch = Sketch(plan), found = List<Choice>()
  now = sketch.score()
  ids = plan.setup.sample_ids()
  for done, sample in ids {
    invariant every choice in found { is_open_to(plan, slot, choice.sample) }
    invariant every id in ids[..done] {
      if is_open_to(plan, slot, id) {
        any choice in found { choice.sample == id }
      }
    }

    if not plan.setup.allows(slot, sample) or plan.sample_at(slot) == sample { continue }
    move = plan.move_to(slot, sample)
    if move.slots().any(it => plan.is_pinned(it)) { continue }
    score = sketch.score_after(sketch.step_for(move))
    found.push(Choice {
      sample,
      change: score.imbalance - now.imbalance,
      adds_repeat: score.repeats > now.repeats,
      is_swap: move is :swap(_, _),
    })
  }

  // A swap with an empty slot would only move the gap, so it goes last.
  is_empty = not plan.servings.has(slot)
  found.sorted_by(choice => (is_empty and choice.is_swap, choice.adds_repeat, choice.change))
}
