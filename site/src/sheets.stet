// What a panelist is handed. A sheet holds no text and no sample's id, and the view that draws one
// is given nothing else from the study. So no scent's name can reach it, even one that was typed
// into the study's title or a panelist's name.
import ./plan { Code, Plan }
import ./setup { Minutes, PanelistId, Slot }

// A line has no code if its position is empty.
pub data Line { code: Code?, pause: Minutes? }

pub data Sheet { panelist: PanelistId, session: Int, lines: List<Line> }

pub const editions = 1_000_000

// The number that ties a session's sheets to its key.
pub type Edition = Int where 0 <= it < editions

pub fn edition_text(edition: Edition) -> Text { edition.zero_pad(6) }

fn line_for(plan: Plan, slot: Slot) -> Line {
  serving = plan.servings.get(slot) else return Line { code: none, pause: none }
  Line { code: serving.code, pause: plan.pause_after(slot.session, serving.sample) }
}

pub fn sheet_for(plan: Plan, panelist: PanelistId, session: Int) -> Sheet {
  claim result.panelist == panelist and result.session == session
  claim result.lines.size == plan.setup.positions

  // Each line has the code of the serving at that position.
  claim every position, line in result.lines {
    line.code == plan.servings.get(Slot { panelist, session, position })?.code
  }

  // A heavy scent is never served without its pause. A served session keeps those that it had.
  claim plan.is_served(session) or every position, line in result.lines {
    every sample in plan.setup.samples {
      if sample.is_heavy and plan.sample_at(Slot { panelist, session, position }) == sample.id {
        line.pause == plan.setup.pause_minutes
      }
    }
  }

  // Every serving has one if that was asked for. Otherwise a light scent has none, and a gap never
  // does.
  claim every position, line in result.lines {
    line.pause == match plan.sample_at(Slot { panelist, session, position }) {
      some(sample) => plan.pause_after(session, sample)
      none => none
    }
  }

  lines = plan.setup.order_slots(panelist, session).map(slot => line_for(plan, slot))
  Sheet { panelist, session, lines }
}

// Whatever the samples are called, and whichever of them are placed, the same codes and pauses
// make the same sheet.
pub proof fn sheets_are_blind(one: Plan, other: Plan, panelist: PanelistId, session: Int) {
  require one.setup.positions == other.setup.positions
  require every slot: Slot {
    one.servings.get(slot)?.code == other.servings.get(slot)?.code
  }

  require every slot, serving in one.servings {
    other.sample_at(slot) is some(sample)
      and one.pause_after(slot.session, serving.sample) == other.pause_after(slot.session, sample)
  }

  claim sheet_for(one, panelist, session) == sheet_for(other, panelist, session)
}

// A session's sheets, for those panelists who have something to smell.
pub fn session_sheets(plan: Plan, session: Int) -> List<Sheet> {
  claim every sheet in result { sheet == sheet_for(plan, sheet.panelist, session) }

  // Everyone with a serving gets a sheet, nobody else does, and nobody gets two.
  claim every slot, _ in plan.servings {
    slot.session != session or any sheet in result { sheet.panelist == slot.panelist }
  }

  claim every sheet in result {
    any slot, _ in plan.servings { slot.panelist == sheet.panelist and slot.session == session }
  }

  claim every sheet in result { not plan.is_away(sheet.panelist, session) }
  claim result.strictly_sorted((a, b) => a.panelist < b.panelist)

  all = plan.setup.panelists.map(panelist => sheet_for(plan, panelist.id, session))
  all.filter(sheet => sheet.lines.any(line => line.code is not none))
}
