// Sessions that have been served, which are kept as they were smelled.
part of plan

// The heavy marks and the pause settings are those that the study had when the session was marked.
pub data Served {
  heavy: List<SampleId>,
  pause_minutes: Minutes,
  pauses_after_all: Bool,
  absent: List<PanelistId> = [],
}

pub fn Plan.is_served(self, session: Int) -> Bool {
  // Many claims share this function with the code that they check, so this ties it to the field.
  claim result == @served.has(session)

  @served.has(session)
}

// Whether the slot is in a served session.
pub fn Plan.is_served_at(self, slot: Slot) -> Bool { @is_served(slot.session) }

pub fn Plan.has_serving_in(self, session: Int) -> Bool {
  @servings.any((slot, _) => slot.session == session)
}

pub fn Plan.has_order(self, panelist: PanelistId, session: Int) -> Bool {
  @servings.any((slot, _) => slot.panelist == panelist and slot.session == session)
}

pub fn Plan.is_absent(self, panelist: PanelistId, session: Int) -> Bool {
  @served.get(session) is some(record) and record.absent.has(panelist)
}

// Whether what's in this slot goes into the tables, as it does unless its panelist was absent.
pub fn Plan.is_counted(self, slot: Slot) -> Bool { not @is_absent(slot.panelist, slot.session) }

pub fn Plan.is_heavy_in(self, session: Int, sample: SampleId) -> Bool {
  if @served.get(session) is some(then) { then.heavy.has(sample) } else { @setup.is_heavy(sample) }
}

pub fn Plan.pause_after(self, session: Int, sample: SampleId) -> Minutes? {
  claim @is_served(session) or result == @setup.pause_after(sample)

  then = @served.get(session) else return @setup.pause_after(sample)
  if then.pauses_after_all or then.heavy.has(sample) { then.pause_minutes } else { none }
}

// Whether a session has just the servings that it had, with their codes, pins and pauses.
pub spec fn keeps_session(before: Plan, after: Plan, session: Int) -> Bool {
  keeps_pauses = every id: SampleId {
    after.pause_after(session, id) == before.pause_after(session, id)
  }

  keeps_pauses and after.setup.positions == before.setup.positions and every slot: Slot {
    slot.session != session or after.servings.get(slot) == before.servings.get(slot)
  }
}

pub spec fn keeps_served(before: Plan, after: Plan) -> Bool {
  every session, _ in before.served {
    after.is_served(session) and keeps_session(before, after, session)
  }
}

pub spec fn keeps_absences(before: Plan, after: Plan) -> Bool {
  every panelist: PanelistId, session: Int {
    after.is_absent(panelist, session) == before.is_absent(panelist, session)
  }
}

// A session with no serving can't be marked.
pub fn Plan.mark_served(edit self, session: Int) {
  claim identical(self, Plan { ..old self, served: @served })
  claim @is_served(session) == @has_serving_in(session)
  claim keeps_session(old self, self, session)
  claim every other: Int {
    other == session or @served.get(other) == (old @served).get(other)
  }

  if @is_served(session) or not @has_serving_in(session) { return }
  @served[session] = Served {
    heavy: @setup.sample_ids().filter(id => @setup.is_heavy(id)),
    pause_minutes: @setup.pause_minutes,
    pauses_after_all: @setup.pauses_after_all,
  }
}

// Only someone who has a serving in a served session can be absent from it.
pub fn Plan.set_absent(edit self, panelist: PanelistId, session: Int, is_absent: Bool) {
  claim identical(self, Plan { ..old self, served: @served })
  claim every other: Int { @is_served(other) == old @is_served(other) }
  claim @is_absent(panelist, session)
    == (is_absent and @is_served(session) and @has_order(panelist, session))
  claim every who: PanelistId, other: Int {
    (who == panelist and other == session) or @is_absent(who, other) == old @is_absent(who, other)
  }

  if not @has_order(panelist, session) or @is_absent(panelist, session) == is_absent { return }
  if edit @served.get(session) is some(record) {
    if is_absent {
      record.absent.push(panelist)
    } else {
      record.absent.retain(it => it != panelist)
    }
  }
}

// Whether the slot has a sample that its panelist has since excluded.
pub fn Plan.is_excluded(self, slot: Slot) -> Bool {
  claim result
    == (@servings.get(slot) is some(serving) and any panelist in @setup.panelists {
      panelist.id == slot.panelist and panelist.excluded.has(serving.sample)
    })

  // A serving that isn't flagged is safe to lay out, and only a served session has any that is.
  claim if @servings.get(slot) is some(serving) { result or @setup.allows(slot, serving.sample) }
  claim if result { @is_served_at(slot) }

  @sample_at(slot) is some(sample) and @setup.excludes(slot.panelist, sample)
}

// The served sessions in which the panelist has the sample, first to last.
pub fn Plan.served_with(self, panelist: PanelistId, sample: SampleId) -> List<Int> {
  claim every session: Int {
    result.has(session)
      == (@is_served(session) and any slot, it in @servings {
        slot.panelist == panelist and slot.session == session and it.sample == sample
      })
  }

  @served.keys()
    .filter(session => @find_in_order(Slot { panelist, session, position: 0 }, sample) is not none)
    .sorted()
}

// How many of a session's servings are of a sample that their panelist has since excluded.
pub fn Plan.excluded_in(self, session: Int) -> Int {
  @servings.count(
    (slot, it) => slot.session == session and @setup.excludes(slot.panelist, it.sample)
  )
}

pub fn Plan.reopen(edit self, session: Int) {
  claim @setup == old @setup and not @is_served(session)
  claim every other: Int {
    other == session or @served.get(other) == (old @served).get(other)
  }

  // It takes out the session's excluded servings, and no others.
  claim every slot, serving in old @servings {
    @servings.get(slot)
      == if slot.session == session and @setup.excludes(slot.panelist, serving.sample) {
        none
      } else {
        some(serving)
      }
  }

  claim every slot, _ in @servings { (old @servings).has(slot) }
  claim @servings.size == (old @servings).size - old @excluded_in(session)

  (setup, codes) = (copy @setup, @codes_on_board())
  proof counts_split(
    @servings.entry_list(),
    it => it.key.session == session and setup.excludes(it.key.panelist, it.value.sample),
  )
  @servings.retain(
    (slot, it) => not (slot.session == session and setup.excludes(slot.panelist, it.sample))
  )
  @served.swap_remove(session)
  @retire(codes)
}

proof fn counts_split(
  entries: [MapEntry<Slot, Serving>],
  goes: fn(MapEntry<Slot, Serving>) -> Bool,
) {
  claim entries.filter(it => not goes(it)).size == entries.size - entries.count(goes)

  if not entries.is_empty() { counts_split(entries[..entries.size - 1], goes) }
}

// Whether a session would lose a serving's place or sample, or its sheets would change in length.
fn Plan.is_disturbed_by(self, setup: Setup, session: Int) -> Bool {
  setup.positions != @setup.positions
    or @servings.any(
      (slot, it) => slot.session == session
        and not (setup.has_slot(slot) and setup.has_sample(it.sample))
    )
}
