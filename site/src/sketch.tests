import ./balance { weigh }
import ./counts { count }
import ./helpers { random_plan }

fn smelled(plan: Plan) -> List<SampleId?> {
  plan.setup.slots().map(slot => if plan.is_counted(slot) { plan.sample_at(slot) } else { none })
}

test "a sketch permits what the plan does, and scores it as a full count would" (
  seed: u16,
  tries: List<(u8, u8, Bool)>,
) {
  var plan = random_plan(seed)
  var sketch = Sketch(plan)
  size = sketch.slots.size
  if size == 0 { return }
  for slot in sketch.slots { plan.set_pinned(slot, false) }

  for (one, other, is_swap) in tries {
    at = Int(one) % size
    step: Step = if is_swap { :swap(at, Int(other) % size) } else { :set(at, Int(other) % 8) }
    move = sketch.move_for(step) else panic("it has a sample")

    // A sketch is only given steps among the places that are open.
    if move.slots().any(slot => plan.is_closed(slot)) { continue }
    before = smelled(plan)
    plan.make(move, 500) catch _ {}
    after = smelled(plan)
    expect sketch.permits(step) == (after != before)

    if sketch.permits(step) { sketch.make(step) }
    balance = weigh(plan, count(plan))
    expect sketch.placed == after
    expect sketch.score() == Score { imbalance: balance.imbalance(), repeats: balance.repeats }
  }
}
