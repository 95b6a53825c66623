// Handing someone's order to a stand-in, who smells the same tray.
part of plan

pub fn Plan.can_hand_over(self, panelist: PanelistId, session: Int) -> Bool {
  claim result == (not @is_served(session) and has_a_serving(self, panelist, session))

  not @is_served(session) and @has_order(panelist, session)
}

spec fn has_a_serving(plan: Plan, panelist: PanelistId, session: Int) -> Bool {
  any position in 0..plan.setup.positions {
    plan.servings.has(Slot { panelist, session, position })
  }
}

// Those who are away are among them, since that's how reserves are kept.
pub fn Plan.stand_ins(self, session: Int) -> List<Panelist> {
  claim every it in result { @setup.panelists.has(it) }
  claim every it in @setup.panelists { result.has(it) == not has_a_serving(self, it.id, session) }
  claim result.strictly_sorted((a, b) => a.id < b.id)

  @setup.panelists.filter(it => not @has_order(it.id, session))
}

// The servings keep their positions, codes and pins, and `from` is then away in place of `to`.
pub fn Plan.hand_over(edit self, from: PanelistId, to: PanelistId, session: Int) {
  claim if fails { identical(self, old self) }
  claim identical(self, Plan { ..old self, servings: @servings, away: @away })

  // The whole order moves, gaps and all.
  claim if succeeds {
    every position: Int {
      @servings.get(Slot { panelist: to, session, position })
          == (old @servings).get(Slot { panelist: from, session, position })
        and not @servings.has(Slot { panelist: from, session, position })
    }
  }

  claim if succeeds { @is_away(from, session) and not @is_away(to, session) }

  // Nobody else's order or mark changes, and nor does any other session.
  claim every slot: Slot {
    (slot.session == session and (slot.panelist == from or slot.panelist == to))
      or (@servings.get(slot) == (old @servings).get(slot)
        and @is_away_at(slot) == old @is_away_at(slot))
  }

  // So the other sessions' sheets and editions stay, as `kept_sessions_print_the_same` shows.
  claim every other: Int { other == session or keeps_session(old self, self, other) }

  // No labeled blotter is wasted, not even one of the stand-in's own.
  claim every slot, serving in old @servings {
    @servings.get(slot) == serving or @servings.get(Slot { ..slot, panelist: to }) == serving
  }

  // Nothing is refused but what the rules forbid, so pins and the imbalance don't come into it.
  spec is_free =
    (any it in old @setup.panelists { it.id == to }) and not has_a_serving(old self, to, session)
  spec may_smell_it = every slot, serving in old @servings {
    slot.panelist != from
      or slot.session != session
      or not (old @setup).excludes(to, serving.sample)
  }

  claim succeeds == (old @can_hand_over(from, session) and is_free and may_smell_it)

  if @is_served(session) { fail Refusal.served(session) }
  if not @has_order(from, session) { fail Refusal.no_order(from, session) }
  if @has_order(to, session) { fail Refusal.not_free(to, session) }
  for position in 0..@setup.positions {
    invariant every slot, serving in @servings {
      if slot.panelist == from and slot.session == session and slot.position < position {
        @setup.allows(Slot { ..slot, panelist: to }, serving.sample)
      }
    }

    sample = @sample_at(Slot { panelist: from, session, position }) else continue
    arrival = Slot { panelist: to, session, position }
    @check_arrival(arrival, sample, arrival)
  }

  for position in 0..@setup.positions {
    invariant identical(self, Plan { ..old self, servings: @servings })
    invariant every slot: Slot {
      is_done = slot.session == session and slot.position < position
      @servings.get(slot)
        == if is_done and slot.panelist == from {
          none
        } else if is_done and slot.panelist == to {
          (old @servings).get(Slot { ..slot, panelist: from })
        } else {
          (old @servings).get(slot)
        }
    }

    serving = @servings.swap_remove(Slot { panelist: from, session, position }) else continue
    @servings[Slot { panelist: to, session, position }] = serving
  }

  @away.swap_remove(Away { panelist: to, session })
  @away.add(Away { panelist: from, session })
}
