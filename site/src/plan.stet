// Who smells what, in which order and under which code. Only this file and its parts can change a
// plan, and everything in them has to keep the claims on `Plan`.
import json { Json }
import random { Rng }
import ./setup { Minutes, Panelist, PanelistId, SampleId, Setup, Slot }

part away
part codes
part handover
part rearranging
part served_sessions

pub data Serving { sample: SampleId, code: Code, is_pinned: Bool = false }

pub type Plan {
  pub readonly setup: Setup,
  pub readonly servings: Map<Slot, Serving>,
  // The codes of servings that are gone. They may be on paper, so they're never drawn again.
  pub readonly retired: Set<Int> = Set(),
  // The sessions that are marked as served.
  pub readonly served: Map<Int, Served> = Map(),
  pub readonly away: Set<Away> = Set(),
} where setup.has_rising_ids()
  // No name is blank or used twice, and only the study's own samples are excluded.
  claim @setup.is_sound()
  // Every serving is of one of the study's samples, in one of its slots.
  claim every slot, serving in @servings {
    @setup.has_slot(slot) and @setup.has_sample(serving.sample)
  }
  // A sample that someone excludes is in their orders only where it has been served already.
  // allow(slow-guard): This and the next two are tested only as a plan is read, and it has at
  // most 2,880 slots.
  claim every slot, serving in @servings {
    @served.has(slot.session) or every panelist in @setup.panelists {
      panelist.id != slot.panelist or not panelist.excluded.has(serving.sample)
    }
  }
  // No two servings share a code.
  // allow(slow-guard): As above.
  claim every slot, serving in @servings {
    every other_slot, other in @servings { slot == other_slot or serving.code != other.code }
  }
  // Nobody smells a sample twice in one session.
  // allow(slow-guard): As above.
  claim every slot, serving in @servings {
    every other_slot, other in @servings {
      slot == other_slot or serving.sample != other.sample or not slot.shares_order(other_slot)
    }
  }
  claim every _, serving in @servings { not @retired.has(serving.code) }
  // So a code stands for one sample for good, as `labels_last` shows.
  claim every pub method except [go_back_to] { keeps_codes(old self, self) }
  // allow(slow-guard): There are at most six sessions.
  claim every session, _ in @served {
    any slot, _ in @servings { slot.session == session }
  }
  // So nobody who's added later can inherit an absence.
  // allow(slow-guard): As above, of 60 panelists each.
  claim every session, record in @served {
    every panelist in record.absent {
      any slot, _ in @servings { slot.panelist == panelist and slot.session == session }
    }
  }
  // A served session stays as it was smelled, until it's reopened or its mark is undone.
  claim every pub method except [go_back_to, reopen] { keeps_served(old self, self) }
  claim every pub method except [go_back_to, reopen, set_absent] { keeps_absences(old self, self) }
  // Nobody has a serving in a session that they're away from.
  claim every slot, _ in @servings {
    not @away.has(Away { panelist: slot.panelist, session: slot.session })
  }
  // So no panelist or session that's added later can inherit a mark.
  claim every mark in @away { mark.fits(@setup) }
  claim every pub method except [go_back_to, hand_over, set_away, set_setup] {
    identical(@away, old @away)
  }

pub Plan is Json

pub type Move = put(slot: Slot, sample: SampleId) | swap(from: Slot, to: Slot)

pub type Refusal =
  | excluded(slot: Slot, sample: SampleId)
  | repeated(slot: Slot, sample: SampleId)
  | pinned
  | served(session: Int)
  | away(slot: Slot)
  | no_order(panelist: PanelistId, session: Int)
  | not_free(panelist: PanelistId, session: Int)
  | missing

pub fn Move.slots(self) -> List<Slot> {
  match self {
    :put(slot, _) => [slot]
    :swap(from, to) => [from, to]
  }
}

// allow(slow-guard): There are only a few dozen ids to check.
pub fn Plan.new(setup: Setup) -> Plan {
  require setup.has_rising_ids() and setup.is_sound()

  Plan { setup, servings: Map() }
}

pub fn Plan.sample_at(self, slot: Slot) -> SampleId? {
  claim if @servings.has(slot) { result == @servings[slot].sample } else { result is none }

  @servings.get(slot)?.sample
}

pub fn Plan.is_pinned(self, slot: Slot) -> Bool {
  claim result == (@servings.get(slot) is some(serving) and serving.is_pinned)

  @servings.get(slot)?.is_pinned else false
}

pub fn Plan.is_movable(self, slot: Slot) -> Bool {
  @servings.has(slot) and not @is_pinned(slot) and not @is_served_at(slot)
}

// Whether nothing can go in the slot, since its session is served or its panelist is away.
pub fn Plan.is_closed(self, slot: Slot) -> Bool {
  claim result
    == (@served.has(slot.session)
      or any it in @away { it.panelist == slot.panelist and it.session == slot.session })

  @is_served_at(slot) or @is_away_at(slot)
}

// Closed slots are left out, since those gaps are there to stay.
pub fn Plan.empty_slots(self) -> List<Slot> {
  claim every slot in result { not @is_away(slot.panelist, slot.session) }

  @setup.slots().filter(slot => not @servings.has(slot) and not @is_closed(slot))
}

// Finds the sample in the order that `slot` is part of.
pub fn Plan.find_in_order(self, slot: Slot, sample: SampleId) -> Slot? {
  claim if result is some(found) { found.shares_order(slot) and @sample_at(found) == sample }
  claim if result is none {
    every other, serving in @servings { serving.sample != sample or not other.shares_order(slot) }
  }

  for position in 0..@setup.positions {
    other = Slot { ..slot, position }
    if @sample_at(other) == sample { return other }
  }

  none
}

// Fails unless the sample may go in `slot`, once whatever is in `leaving` has left.
fn Plan.check_arrival(self, slot: Slot, sample: SampleId, leaving: Slot) {
  if @setup.excludes(slot.panelist, sample) { fail Refusal.excluded(slot, sample) }
  if not @setup.allows(slot, sample) { fail Refusal.missing }
  if @find_in_order(slot, sample) is some(found) and found != slot and found != leaving {
    fail Refusal.repeated(slot, sample)
  }
}

// Makes a new serving, in place of any that's there. The caller draws `wanted_code` at random.
pub fn Plan.put(edit self, slot: Slot, sample: SampleId, wanted_code: Code) {
  claim @setup == old @setup
  claim if fails { identical(self, old self) } else { @sample_at(slot) == sample }
  claim every other: Slot {
    other == slot or @servings.get(other) == (old @servings).get(other)
  }

  claim if old @is_pinned(slot) or @is_closed(slot) { fails }

  // A blotter may be labeled already. So the sample that's there keeps its code, and another never
  // gets that code, or any other that was in use.
  claim if old @sample_at(slot) == sample { identical(self, old self) }
  claim if succeeds and old @sample_at(slot) != sample {
    every _, before in old @servings { @servings[slot].code != before.code }
  }

  // Codes are random, as the caller drew them, and so say nothing about the sample.
  claim if succeeds and old @sample_at(slot) != sample {
    @servings[slot].code == wanted_code or is_used(old self, wanted_code)
  }

  claim if succeeds { not @is_pinned(slot) }
  claim every code in @retired {
    (old @retired).has(code) or (old @servings).get(slot) is some(it) and it.code == code
  }

  // Nothing is refused but what the rules forbid.
  claim if @setup.allows(slot, sample) and (old @find_in_order(slot, sample)) is none {
    succeeds or old @is_pinned(slot) or @is_closed(slot)
  }

  claim if old @sample_at(slot) == sample { succeeds or old @is_pinned(slot) or @is_closed(slot) }

  if @is_away_at(slot) { fail Refusal.away(slot) }
  if @is_served_at(slot) { fail Refusal.served(slot.session) }
  if @is_pinned(slot) { fail Refusal.pinned }
  if @sample_at(slot) == sample { return }
  @check_arrival(slot, sample, slot)
  is_taken = @retired.has(wanted_code) or @servings.any((_, it) => it.code == wanted_code)
  code = if is_taken { free_code(@used_codes(), wanted_code) } else { wanted_code }
  if @servings.get(slot) is some(replaced) { @retired.add(replaced.code) }
  @servings[slot] = Serving { sample, code }
}

// Whether the rules let whatever is in `from` go to `to`, once both slots have been emptied.
spec fn may_carry(plan: Plan, from: Slot, to: Slot) -> Bool {
  if plan.is_closed(from) { return false }
  going = plan.servings.get(from) else return true
  not going.is_pinned
    and plan.setup.allows(to, going.sample)
    and every slot, other in plan.servings {
      slot == from or slot == to or other.sample != going.sample or not slot.shares_order(to)
    }
}

// A code goes with its serving, so a blotter that has been labeled is still right after a swap.
// Either slot may be empty.
pub fn Plan.swap(edit self, from: Slot, to: Slot) {
  claim @setup == old @setup
  claim if fails { identical(self, old self) }
  claim if succeeds { @servings.get(to) == (old @servings).get(from) }
  claim if succeeds { @servings.get(from) == (old @servings).get(to) }
  claim every other: Slot {
    other == from or other == to or @servings.get(other) == (old @servings).get(other)
  }

  claim if old @is_pinned(from) or old @is_pinned(to) { fails }
  claim if @is_closed(from) or @is_closed(to) { fails }

  // Nothing is refused but what the rules forbid.
  claim if may_carry(old self, from, to) and may_carry(old self, to, from) { succeeds }

  if @is_away_at(from) { fail Refusal.away(from) }
  if @is_away_at(to) { fail Refusal.away(to) }
  if @is_served_at(from) { fail Refusal.served(from.session) }
  if @is_served_at(to) { fail Refusal.served(to.session) }
  if @is_pinned(from) or @is_pinned(to) { fail Refusal.pinned }
  (going, coming) = (copy @servings.get(from), copy @servings.get(to))
  if going is some(serving) { @check_arrival(to, serving.sample, from) }
  if coming is some(serving) { @check_arrival(from, serving.sample, to) }

  if going is some(serving) { @servings[to] = serving } else { @servings.swap_remove(to) }
  if coming is some(serving) { @servings[from] = serving } else { @servings.swap_remove(from) }
}

// Whether every serving that was pinned is still in its slot, with its code and its pin.
pub spec fn keeps_pins(before: Plan, after: Plan) -> Bool {
  every slot, serving in before.servings {
    not serving.is_pinned or after.servings.get(slot) == serving
  }
}

// The sample that a slot is to have after a move.
pub spec fn sample_after(plan: Plan, move: Move, slot: Slot) -> SampleId? {
  match move {
    :put(to, sample) if slot == to => sample
    :swap(from, to) if slot == to => plan.sample_at(from)
    :swap(from, to) if slot == from => plan.sample_at(to)
    else => plan.sample_at(slot)
  }
}

pub fn Plan.make(edit self, move: Move, wanted_code: Code) {
  claim @setup == old @setup
  claim if fails { identical(self, old self) }
  claim if succeeds {
    every slot: Slot { @sample_at(slot) == sample_after(old self, move, slot) }
  }

  claim keeps_pins(old self, self)

  // The page makes every move through here, so what `put` and `swap` promise has to hold here too.
  claim match move {
    :put(slot, sample) => if @setup.allows(slot, sample)
        and (old @find_in_order(slot, sample)) is none {
      succeeds or old @is_pinned(slot) or @is_closed(slot)
    }
    :swap(from, to) => if may_carry(old self, from, to) and may_carry(old self, to, from) {
      succeeds
        and @servings.get(to) == (old @servings).get(from)
        and @servings.get(from) == (old @servings).get(to)
    }
  }

  claim every other: Slot {
    move.slots().has(other) or @servings.get(other) == (old @servings).get(other)
  }

  match move {
    :put(slot, sample) => @put(slot, sample, wanted_code)
    :swap(from, to) => @swap(from, to)
  }
}

// The move that brings a sample to a slot. If the order has it already, the two trade places.
pub fn Plan.move_to(self, slot: Slot, sample: SampleId) -> Move {
  claim sample_after(self, result, slot) == sample
  claim every touched in result.slots() { touched.shares_order(slot) }

  if @find_in_order(slot, sample) is some(found) { :swap(found, slot) } else { :put(slot, sample) }
}

// Empties those of the slots that aren't pinned or served.
pub fn Plan.clear(edit self, slots: [Slot]) {
  claim @setup == old @setup
  claim every slot, serving in old @servings {
    @servings.get(slot)
      == if slots.has(slot) and not serving.is_pinned and not @is_served_at(slot) {
        none
      } else {
        some(serving)
      }
  }

  claim every slot, _ in @servings { (old @servings).has(slot) }

  (chosen, codes) = (Set.of(slots.filter(slot => not @is_served_at(slot))), @codes_on_board())
  @servings.retain((slot, serving) => serving.is_pinned or not chosen.has(slot))
  @retire(codes)
}

// An empty slot can't be pinned, and a served session's pins stay as they are.
pub fn Plan.set_pinned(edit self, slot: Slot, is_pinned: Bool) {
  claim @setup == old @setup
  claim if not @is_served_at(slot) {
    @servings.get(slot) == (old @servings).get(slot).map(it => Serving { ..it, is_pinned })
  }

  claim every other: Slot {
    other == slot or @servings.get(other) == (old @servings).get(other)
  }

  if @is_served_at(slot) { return }
  if edit @servings.get(slot) is some(serving) { serving.is_pinned = is_pinned }
}

// Takes out just the servings that the new setup rules out. An exclusion outranks a pin, but not
// a served session.
// allow(slow-guard): There are only a few dozen ids to check.
pub fn Plan.set_setup(edit self, setup: Setup) {
  require setup.has_rising_ids() and setup.is_sound()
  claim if fails { identical(self, old self) } else { @setup == setup }
  claim if succeeds {
    every slot, serving in old @servings {
      @servings.get(slot)
        == if @is_served_at(slot) or setup.allows(slot, serving.sample) {
          some(serving)
        } else {
          none
        }
    }
  }

  claim every slot, _ in @servings { (old @servings).has(slot) }

  // Switching Balance each session is never refused, and changes no serving or edition.
  claim if setup == Setup { ..old @setup, balances_sessions: setup.balances_sessions } {
    succeeds and every session: Int { keeps_session(old self, self, session) }
  }

  // A mark goes with its panelist or its session, and in no other way.
  claim every panelist: PanelistId, session: Int {
    @is_away(panelist, session)
      == (old @is_away(panelist, session)
        and session < @setup.sessions
        and any it in @setup.panelists { it.id == panelist })
  }

  // It's refused just if a served session would lose something, or get more or fewer positions.
  claim succeeds == every slot, serving in old @servings {
    if @is_served_at(slot) {
      setup.positions == old @setup.positions
        and slot.session < setup.sessions
        and setup.panelists.any(it => it.id == slot.panelist)
        and setup.samples.any(it => it.id == serving.sample)
    }
  }

  for session in 0..@setup.sessions {
    if @is_served(session) and @is_disturbed_by(setup, session) { fail Refusal.served(session) }
  }

  (served, codes) = (copy @served, @codes_on_board())
  @servings.retain(
    (slot, serving) => served.has(slot.session) or setup.allows(slot, serving.sample)
  )
  @away.retain(mark => mark.fits(setup))
  @setup = setup
  @retire(codes)
}

// For Undo and Redo. The other version's servings come back with their codes, and every other code
// that either has used is retired.
pub fn Plan.go_back_to(edit self, version: Plan) {
  claim @setup == version.setup and identical(@servings, version.servings)
  claim identical(@served, version.served) and identical(@away, version.away)
  claim forgets_no_code(old self, self) and keeps_retired(version, self)

  codes = @used_codes()
  self = version
  @retire(codes)
}
