import ./helpers { plan_of, random_plan, slot_at, with_setup }

fn balance_of(plan: Plan) -> Balance { weigh(plan, count(plan)) }

fn moves_for(plan: Plan) -> List<Move> { suggest(plan, balance_of(plan)).map(it => it.move) }

test "the swap that spoiled a Williams square is the first one suggested" {
  plan = plan_of(4, ["ABDC", "BCAD", "CBDA", "DACB"])
  expect moves_for(plan)[0] == :swap(slot_at(2, 0, 1), slot_at(2, 0, 2))
  expect moves_for(plan_of(4, ["ABDC", "BCAD", "CDBA", "DACB"])).is_empty()
}

test "a sample that's short isn't suggested for those who exclude it" {
  plan = with_setup(plan_of(2, ["A", "A", "A"]), setup => {
    for panelist in [0, 2] { setup.set_excluded(panelist, [1]) }
  })

  expect moves_for(plan) == [:put(slot_at(1, 0, 0), 1)]
}

test "the first suggestion is as good as any move, when each is counted in full" (seed: u16) {
  set_time_limit(120s)
  plan = random_plan(seed)
  now = balance_of(plan)
  filled = plan.servings.keys()
  moves = filled.flat_map(slot => {
    filled.map(other => Move.swap(slot, other))
      + plan.setup.sample_ids().map(id => Move.put(slot, id))
  })

  better = moves
    .filter_map(move => rehearse(plan, move)?.balance)
    .filter(it => it.imbalance() < now.imbalance() and it.repeats <= now.repeats)

  offered = suggest(plan, now).map(it => it.balance.imbalance())
  expect offered.first() == better.map(it => it.imbalance()).min()
}

test "a gap's choices put the missing sample first, and leave out what's excluded" {
  plan = with_setup(plan_of(5, ["AB C."]), it => it.set_excluded(0, [4]))
  found = choices(plan, slot_at(0, 1, 1))
  expect found.map(it => (Int(it.sample), it.change, it.adds_repeat, it.is_swap))
    == [(3, 0, false, false), (0, 2, true, false), (1, 3, true, false), (2, 0, false, true)]
}

test "a pinned serving isn't suggested, even if moving it would help most" {
  var plan = plan_of(2, ["A", "A"])
  plan.set_pinned(slot_at(0, 0, 0), true)
  expect moves_for(plan) == [:put(slot_at(1, 0, 0), 1)]
  expect choices(plan, slot_at(0, 0, 0)).is_empty()
}

test "each choice says what a full count would, and the plan accepts it" (seed: u16) {
  set_time_limit(120s)
  plan = random_plan(seed)
  now = balance_of(plan)
  slot = plan.setup.slots().get(seed % max(plan.setup.slots().size, 1)) else return
  for choice in choices(plan, slot) {
    var after = copy plan
    after.make(plan.move_to(slot, choice.sample), 500)
    expect choice.change == balance_of(after).imbalance() - now.imbalance()
    expect choice.adds_repeat == (balance_of(after).repeats > now.repeats)
  }
}

test "a study that's too large to try every move still gets suggestions" {
  set_time_limit(120s)
  plan = plan_of(8, ["ABCD ABCD ABCD ABCD ABCD ABCD"; 8])
  expect moves_for(plan).size == 3
  expect Set.of(moves_for(plan).flat_map(move => move.slots())).size
    == moves_for(plan).sum(move => move.slots().size)
}
