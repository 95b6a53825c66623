// Who smells what, in which order and under which code. Only this file can change a plan, and
// everything in it has to keep the claims on `Plan`.
import json { Json }
import ./setup { SampleId, Setup, Slot }

// Codes have three digits, as is usual in sensory work, until those have all been taken.
pub const first_code = 100
pub const last_short_code = 999

pub type Code = Int where it >= first_code

pub data Serving { sample: SampleId, code: Code, is_pinned: Bool = false }

pub type Plan { pub readonly setup: Setup, pub readonly servings: Map<Slot, Serving> }
  where setup.has_rising_ids()
  // No name is blank or used twice, and only the study's own samples are excluded.
  claim @setup.is_sound()
  // Every serving is of one of the study's samples, in one of its slots.
  claim every slot, serving in @servings { @setup.allows(slot, serving.sample) }
  // Nobody is served a sample that they exclude.
  // allow(slow-guard): This and the next two are tested only as a plan is read, and it has at
  // most 2,880 slots.
  claim every slot, serving in @servings {
    every panelist in @setup.panelists {
      panelist.id != slot.panelist or not panelist.excluded.has(serving.sample)
    }
  }
  // No two servings share a code.
  // allow(slow-guard): As above.
  claim every slot, serving in @servings {
    every other_slot, other in @servings { slot == other_slot or serving.code != other.code }
  }
  // Nobody smells a sample twice in one session.
  // allow(slow-guard): As above.
  claim every slot, serving in @servings {
    every other_slot, other in @servings {
      slot == other_slot or serving.sample != other.sample or not slot.shares_order(other_slot)
    }
  }

pub Plan is Json

pub type Move = put(slot: Slot, sample: SampleId) | swap(from: Slot, to: Slot)

pub type Refusal =
  | excluded(slot: Slot, sample: SampleId)
  | repeated(slot: Slot, sample: SampleId)
  | pinned
  | missing

pub fn Move.slots(self) -> List<Slot> {
  match self {
    :put(slot, _) => [slot]
    :swap(from, to) => [from, to]
  }
}

// allow(slow-guard): There are only a few dozen ids to check.
pub fn Plan.new(setup: Setup) -> Plan {
  require setup.has_rising_ids() and setup.is_sound()

  Plan { setup, servings: Map() }
}

pub fn Plan.sample_at(self, slot: Slot) -> SampleId? {
  claim if @servings.has(slot) { result == @servings[slot].sample } else { result is none }

  @servings.get(slot)?.sample
}

pub fn Plan.is_pinned(self, slot: Slot) -> Bool {
  claim result == (@servings.get(slot) is some(serving) and serving.is_pinned)

  @servings.get(slot)?.is_pinned else false
}

pub fn Plan.is_movable(self, slot: Slot) -> Bool { @servings.has(slot) and not @is_pinned(slot) }

pub fn Plan.empty_slots(self) -> List<Slot> {
  @setup.slots().filter(slot => not @servings.has(slot))
}

// Finds the sample in the order that `slot` is part of.
pub fn Plan.find_in_order(self, slot: Slot, sample: SampleId) -> Slot? {
  claim if result is some(found) { found.shares_order(slot) and @sample_at(found) == sample }
  claim if result is none {
    every other, serving in @servings { serving.sample != sample or not other.shares_order(slot) }
  }

  for position in 0..@setup.positions {
    other = Slot { ..slot, position }
    if @sample_at(other) == sample { return other }
  }

  none
}

// Fails unless the sample may go in `slot`, once whatever is in `leaving` has left.
fn Plan.check_arrival(self, slot: Slot, sample: SampleId, leaving: Slot) {
  if @setup.excludes(slot.panelist, sample) { fail Refusal.excluded(slot, sample) }
  if not @setup.allows(slot, sample) { fail Refusal.missing }
  if @find_in_order(slot, sample) is some(found) and found != slot and found != leaving {
    fail Refusal.repeated(slot, sample)
  }
}

pub fn Plan.codes(self) -> Set<Int> {
  claim every _, serving in @servings { result.has(serving.code) }

  Set.of(@servings.map((_, serving) => Int(serving.code)))
}

// Returns `wanted` if it's free, and otherwise the next code that is.
pub fn free_code(taken: Set<Int>, wanted: Code) -> Code {
  claim not taken.has(result)
  claim taken.has(wanted) or result == wanted

  if not taken.has(wanted) { return wanted }
  for code in wanted..=last_short_code {
    if not taken.has(code) { return code }
  }

  var code = first_code
  while taken.has(code) { code += 1 }
  code
}

// Makes a new serving, in place of any that's there. The caller draws `wanted_code` at random.
pub fn Plan.put(edit self, slot: Slot, sample: SampleId, wanted_code: Code) {
  claim @setup == old @setup
  claim if fails { identical(self, old self) } else { @sample_at(slot) == sample }
  claim every other: Slot {
    other == slot or @servings.get(other) == (old @servings).get(other)
  }

  claim if old @is_pinned(slot) { fails }

  // A blotter may be labeled already. So the sample that's there keeps its code, and another never
  // gets that code, or any other that was in use.
  claim if old @sample_at(slot) == sample { identical(self, old self) }
  claim if succeeds and old @sample_at(slot) != sample {
    every _, before in old @servings { @servings[slot].code != before.code }
  }

  // Codes are random, as the caller drew them, and so say nothing about the sample.
  claim if succeeds and old @sample_at(slot) != sample {
    @servings[slot].code == wanted_code
      or any _, before in old @servings { before.code == wanted_code }
  }

  claim if succeeds { not @is_pinned(slot) }

  // Nothing is refused but what the rules forbid.
  claim if @setup.allows(slot, sample) and (old @find_in_order(slot, sample)) is none {
    succeeds or old @is_pinned(slot)
  }

  claim if old @sample_at(slot) == sample { succeeds or old @is_pinned(slot) }

  if @is_pinned(slot) { fail Refusal.pinned }
  if @sample_at(slot) == sample { return }
  @check_arrival(slot, sample, slot)
  is_taken = @servings.any((_, serving) => serving.code == wanted_code)
  code = if is_taken { free_code(@codes(), wanted_code) } else { wanted_code }
  @servings[slot] = Serving { sample, code }
}

// Whether the rules let whatever is in `from` go to `to`, once both slots have been emptied.
spec fn may_carry(plan: Plan, from: Slot, to: Slot) -> Bool {
  going = plan.servings.get(from) else return true
  not going.is_pinned
    and plan.setup.allows(to, going.sample)
    and every slot, other in plan.servings {
      slot == from or slot == to or other.sample != going.sample or not slot.shares_order(to)
    }
}

// A code goes with its serving, so a blotter that has been labeled is still right after a swap.
// Either slot may be empty.
pub fn Plan.swap(edit self, from: Slot, to: Slot) {
  claim @setup == old @setup
  claim if fails { identical(self, old self) }
  claim if succeeds { @servings.get(to) == (old @servings).get(from) }
  claim if succeeds { @servings.get(from) == (old @servings).get(to) }
  claim every other: Slot {
    other == from or other == to or @servings.get(other) == (old @servings).get(other)
  }

  claim if old @is_pinned(from) or old @is_pinned(to) { fails }

  // Nothing is refused but what the rules forbid.
  claim if may_carry(old self, from, to) and may_carry(old self, to, from) { succeeds }

  if @is_pinned(from) or @is_pinned(to) { fail Refusal.pinned }
  (going, coming) = (copy @servings.get(from), copy @servings.get(to))
  if going is some(serving) { @check_arrival(to, serving.sample, from) }
  if coming is some(serving) { @check_arrival(from, serving.sample, to) }

  if going is some(serving) { @servings[to] = serving } else { @servings.swap_remove(to) }
  if coming is some(serving) { @servings[from] = serving } else { @servings.swap_remove(from) }
}

// Whether every serving that was pinned is still in its slot, with its code and its pin.
pub spec fn keeps_pins(before: Plan, after: Plan) -> Bool {
  every slot, serving in before.servings {
    not serving.is_pinned or after.servings.get(slot) == serving
  }
}

// Whether every blotter that was labeled for `before` is still right, if its code is still in use.
pub spec fn keeps_labels(before: Plan, after: Plan) -> Bool {
  every _, labeled in before.servings {
    every _, serving in after.servings {
      serving.code != labeled.code or serving.sample == labeled.sample
    }
  }
}

// The sample that a slot is to have after a move.
pub spec fn sample_after(plan: Plan, move: Move, slot: Slot) -> SampleId? {
  match move {
    :put(to, sample) if slot == to => sample
    :swap(from, to) if slot == to => plan.sample_at(from)
    :swap(from, to) if slot == from => plan.sample_at(to)
    else => plan.sample_at(slot)
  }
}

pub fn Plan.make(edit self, move: Move, wanted_code: Code) {
  claim @setup == old @setup
  claim if fails { identical(self, old self) }
  claim if succeeds {
    every slot: Slot { @sample_at(slot) == sample_after(old self, move, slot) }
  }

  claim keeps_pins(old self, self) and keeps_labels(old self, self)

  match move {
    :put(slot, sample) => @put(slot, sample, wanted_code)
    :swap(from, to) => @swap(from, to)
  }
}

// The move that brings a sample to a slot. If the order has it already, the two trade places.
pub fn Plan.move_to(self, slot: Slot, sample: SampleId) -> Move {
  claim sample_after(self, result, slot) == sample
  claim every touched in result.slots() { touched.shares_order(slot) }

  if @find_in_order(slot, sample) is some(found) { :swap(found, slot) } else { :put(slot, sample) }
}

// Empties those of the slots that aren't pinned.
pub fn Plan.clear(edit self, slots: [Slot]) {
  claim @setup == old @setup
  claim every slot, serving in old @servings {
    @servings.get(slot)
      == if slots.has(slot) and not serving.is_pinned { none } else { some(serving) }
  }

  claim every slot, _ in @servings { (old @servings).has(slot) }

  chosen = Set.of(slots)
  @servings.retain((slot, serving) => serving.is_pinned or not chosen.has(slot))
}

// An empty slot can't be pinned.
pub fn Plan.set_pinned(edit self, slot: Slot, is_pinned: Bool) {
  claim @setup == old @setup
  claim @servings.get(slot) == (old @servings).get(slot).map(it => Serving { ..it, is_pinned })
  claim every other: Slot {
    other == slot or @servings.get(other) == (old @servings).get(other)
  }

  if edit @servings.get(slot) is some(serving) { serving.is_pinned = is_pinned }
}

// Takes out just the servings that the new setup rules out. An exclusion outranks a pin.
// allow(slow-guard): There are only a few dozen ids to check.
pub fn Plan.set_setup(edit self, setup: Setup) {
  require setup.has_rising_ids() and setup.is_sound()
  claim @setup == setup
  claim every slot, serving in old @servings {
    @servings.get(slot) == if setup.allows(slot, serving.sample) { some(serving) } else { none }
  }

  claim every slot, _ in @servings { (old @servings).has(slot) }

  @servings.retain((slot, serving) => setup.allows(slot, serving.sample))
  @setup = setup
}
