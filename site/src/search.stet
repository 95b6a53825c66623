// Looks for an even arrangement of many slots at once, by simulated annealing: it takes random
// steps, and grows less and less willing to take one that makes things worse.
import random { Rng }
import ./plan { Code, Plan, Serving, first_code, last_short_code }
import ./setup { SampleId, Slot }
import ./sketch { Score, Sketch, Step }

// The page redraws between rounds.
pub const rounds = 100

const first_heat = 0.9
const last_heat = 0.08

// `fill` chooses samples for the empty slots alone, and `even_out` for the unpinned servings alone.
pub type Goal = fill | even_out

pub type Search {
  start: Plan,
  sketch: Sketch,
  places: List<Int>,
  rng: Rng,
  best: List<SampleId?>,
  pub readonly best_imbalance: Int,
  pub readonly rounds_done: Int = 0,
}

fn is_open(plan: Plan, goal: Goal, slot: Slot) -> Bool {
  match goal {
    :fill => not plan.servings.has(slot)
    :even_out => plan.is_movable(slot)
  }
}

pub fn Search.new(plan: Plan, goal: Goal, seed: Int) -> Search {
  var sketch = Sketch(plan), rng = random.new(seed)
  places = sketch.places_where(slot => is_open(plan, goal, slot))
  if goal == :fill {
    for at in places { fill_one(edit sketch, at, edit rng) }
  }

  filled = places.filter(at => sketch.served[at] is not none)
  (best, best_imbalance) = (copy sketch.served, sketch.score().imbalance)
  Search { start: plan, sketch, places: filled, rng, best, best_imbalance }
}

// The slot stays empty if its order already has every sample that the panelist may smell.
fn fill_one(edit sketch: Sketch, at: Int, edit rng: Rng) {
  var steps = sketch.samples.map(sample => Step.set(at, sample)).filter(it => sketch.permits(it))
  rng.shuffle(edit steps)
  scored = steps.map(step => (sketch.score_after(step), step))
  (_, best) = scored.min_by(((score, _)) => (score.repeats, score.imbalance)) else return
  sketch.make(best)
}

pub fn Search.is_done(self) -> Bool {
  @rounds_done == rounds or @best_imbalance == 0 or @places.is_empty()
}

pub fn Search.run_round(edit self) {
  heat = first_heat + (last_heat - first_heat) * F64(@rounds_done) / F64(rounds)
  var now = @sketch.score()
  for _ in 0..min(100 * @places.size, 20_000) {
    now = @try_step(now, heat)
    if now.imbalance < @best_imbalance {
      (@best, @best_imbalance) = (@sketch.served, now.imbalance)
    }
  }

  @rounds_done += 1
}

// Repeats are never traded for anything else. If they were, the pairs could be evened out just by
// having people smell fewer samples.
fn Search.try_step(edit self, now: Score, heat: F64) -> Score {
  step = @sketch.random_step(@places, edit @rng)
  if not @sketch.permits(step) { return now }
  undo = @sketch.make(step)
  next = @sketch.score()
  odds = (F64(now.imbalance - next.imbalance) / heat).exp()
  if next.repeats <= now.repeats and @rng.chance(odds) { return next }
  @sketch.make(undo)
  now
}

// The plan with the best arrangement so far. As far as they go, the codes that a sample had stay
// with that sample.
pub fn Search.finish(edit self) -> Plan {
  var plan = copy @start
  changed =
    @sketch.places_where(_ => true).filter(at => @best[at] != plan.sample_at(@sketch.slots[at]))
  slots = changed.map(at => @sketch.slots[at])
  var spare = slots.filter_map(slot => copy plan.servings.get(slot))
  plan.clear(slots)

  var uncoded = List<(Slot, SampleId)>()
  for at in changed {
    sample = @best[at] else continue
    if spare.find_where(serving => serving.sample == sample) is some(found) {
      serve(edit plan, @sketch.slots[at], sample, spare.swap_remove(found).code)
    } else {
      uncoded.push((@sketch.slots[at], sample))
    }
  }

  for (slot, sample) in uncoded {
    serve(edit plan, slot, sample, @rng.between(first_code, last_short_code))
  }

  plan
}

fn serve(edit plan: Plan, slot: Slot, sample: SampleId, code: Code) {
  plan.put(slot, sample, code) catch _ { panic("the search broke one of the plan's rules") }
}
