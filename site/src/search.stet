// Looks for an even arrangement of many slots at once, by simulated annealing: it takes random
// steps, and grows less and less willing to take one that makes things worse.
import random { Rng }
import ./plan { Plan, keeps_codes, keeps_pins, keeps_served }
import ./setup { SampleId, Slot }
import ./sketch { Score, Sketch, Step }

// The page redraws between rounds.
pub const rounds = 100

const first_heat = 0.9
const last_heat = 0.08

// `fill` chooses samples for the empty slots alone, and `even_out` for the unpinned servings alone.
// Neither touches a served session, or the order of someone who's away.
pub type Goal = fill | even_out

pub type Search {
  pub readonly start: Plan,
  pub readonly goal: Goal,
  sketch: Sketch,
  places: List<Int>,
  rng: Rng,
  best: List<SampleId?>,
  pub readonly best_imbalance: Int,
  pub readonly rounds_done: Int = 0,
}

fn is_open(plan: Plan, goal: Goal, slot: Slot) -> Bool {
  match goal {
    :fill => not plan.servings.has(slot) and not plan.is_closed(slot)
    :even_out => plan.is_movable(slot)
  }
}

pub fn Search.new(plan: Plan, goal: Goal, seed: Int) -> Search {
  claim identical(result.start, plan) and result.goal == goal

  var sketch = Sketch(plan), rng = random.new(seed)
  places = sketch.places_where(slot => is_open(plan, goal, slot))
  if goal == :fill {
    for at in places { fill_one(edit sketch, at, edit rng) }
  }

  filled = places.filter(at => sketch.placed[at] is not none)
  (best, best_imbalance) = (copy sketch.placed, sketch.score().imbalance)
  Search { start: plan, goal, sketch, places: filled, rng, best, best_imbalance }
}

// The slot stays empty if its order already has every sample that the panelist may smell.
fn fill_one(edit sketch: Sketch, at: Int, edit rng: Rng) {
  var steps = sketch.samples.map(sample => Step.set(at, sample)).filter(it => sketch.permits(it))
  rng.shuffle(edit steps)
  scored = steps.map(step => (sketch.score_after(step), step))
  (_, best) = scored.min_by(((score, _)) => (score.repeats, score.imbalance)) else return
  sketch.make(best)
}

pub fn Search.is_done(self) -> Bool {
  @rounds_done == rounds or @best_imbalance == 0 or @places.is_empty()
}

pub fn Search.run_round(edit self) {
  claim identical(@start, old @start) and @goal == old @goal

  heat = first_heat + (last_heat - first_heat) * F64(@rounds_done) / F64(rounds)
  var now = @sketch.score()
  for _ in 0..min(100 * @places.size, 20_000) {
    now = @try_step(now, heat)
    if now.imbalance < @best_imbalance {
      (@best, @best_imbalance) = (@sketch.placed, now.imbalance)
    }
  }

  @rounds_done += 1
}

// Repeats are never traded for anything else. If they were, the pairs could be evened out just by
// having people smell fewer samples.
fn Search.try_step(edit self, now: Score, heat: F64) -> Score {
  step = @sketch.random_step(@places, edit @rng)
  if not @sketch.permits(step) { return now }
  undo = @sketch.make(step)
  next = @sketch.score()
  odds = (F64(now.imbalance - next.imbalance) / heat).exp()
  if next.repeats <= now.repeats and @rng.chance(odds) { return next }
  @sketch.make(undo)
  now
}

// The plan with the best arrangement so far. These claims hold whatever the sketch has come up
// with.
pub fn Search.finish(edit self) -> Plan {
  claim identical(@start, old @start) and @goal == old @goal
  claim result.setup == @start.setup
  claim keeps_pins(@start, result) and keeps_codes(@start, result)
  claim keeps_served(@start, result) and identical(result.away, @start.away)
  claim if @goal == :fill {
    every slot, serving in @start.servings { result.servings.get(slot) == serving }
  }

  claim if @goal == :even_out {
    every slot, _ in result.servings { @start.servings.has(slot) }
  }

  var changes = Map<Slot, SampleId?>()
  for at, slot in @sketch.slots {
    invariant every changed, _ in changes { is_open(@start, @goal, changed) }

    if is_open(@start, @goal, slot) and @best[at] != @start.sample_at(slot) {
      changes[slot] = @best[at]
    }
  }

  var plan = copy @start
  plan.rearrange(changes, edit @rng)
  plan
}
