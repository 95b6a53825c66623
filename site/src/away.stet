// Who won't come to which session.
part of plan

pub data Away { panelist: PanelistId, session: Int }

// Whether the study has the panelist and the session that a mark names.
fn Away.fits(self, setup: Setup) -> Bool {
  0 <= @session < setup.sessions and setup.panelists.any(it => it.id == @panelist)
}

pub fn Plan.is_away(self, panelist: PanelistId, session: Int) -> Bool {
  @away.has(Away { panelist, session })
}

// Whether the slot is in the order of someone who's away.
pub fn Plan.is_away_at(self, slot: Slot) -> Bool { @is_away(slot.panelist, slot.session) }

// Marking takes out their servings there, even pinned ones. A served session stays as it is.
pub fn Plan.set_away(edit self, panelist: PanelistId, session: Int, is_away: Bool) {
  spec is_open = not old @is_served(session)
    and 0 <= session < old @setup.sessions
    and any it in old @setup.panelists { it.id == panelist }
  claim identical(@setup, old @setup) and identical(@served, old @served)
  claim if is_open { @is_away(panelist, session) == is_away } else { identical(self, old self) }
  claim every who: PanelistId, other: Int {
    (who == panelist and other == session) or @is_away(who, other) == old @is_away(who, other)
  }

  // It takes out no other serving, and adds none.
  claim every slot: Slot {
    @servings.get(slot) == if @is_away_at(slot) { none } else { (old @servings).get(slot) }
  }

  mark = Away { panelist, session }
  if @is_served(session) or not mark.fits(@setup) { return }
  if not is_away {
    @away.swap_remove(mark)
    return
  }

  codes = @codes_on_board()
  @servings.retain((slot, _) => slot.panelist != panelist or slot.session != session)
  @away.add(mark)
  @retire(codes)
}
