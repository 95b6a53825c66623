// The open study's counts, and the part of them that's being looked at.
import ./balance { weigh }
import ./cells { Cell, Shares }
import ./counts { Counts, Scope, count }
import ./plan { Move }
import ./study
import ./suggestions { counts_after, suggest }

live whole_counts = count(study.plan)
pub live balance = weigh(study.plan, @whole_counts)
pub live suggestions = suggest(study.plan, @balance)

// What the tables show. The imbalance and the suggestions don't follow it.
pub var scope: Scope = none
pub live counts = if @scope is none { @whole_counts } else { count(study.plan, scope: @scope) }
pub live shares = Shares(study.setup, @counts)

pub fn set_scope(scope: Scope) { @scope = scope }

// The choice is forgotten, so that it doesn't pass to a session that's added later.
task leave_lost_session {
  restart on study.setup.sessions

  if @scope is some(session) and session >= study.setup.sessions { @scope = none }
}

var considered: Move? = none
var pointed_cell: Cell? = none
pub var kept_cell: Cell? = none

pub live preview = copy @suggestions.first_where(suggestion => suggestion.move == @considered)

pub live preview_counts: Counts? = if @scope is some(session) and @preview is some(suggestion) {
  counts_after(study.plan, suggestion.move, session)
} else {
  copy @preview?.counts
}

pub live lit_cell = if @pointed_cell is none { @kept_cell } else { @pointed_cell }

// The board dims every slot but these.
pub live lit_slots = if @preview is some(suggestion) {
  some(Set.of(suggestion.move.slots()))
} else {
  @lit_cell.map(cell => Set.of(cell.slots(study.plan, @scope)))
}

pub fn consider(move: Move?) { @considered = move }

pub fn point_at(cell: Cell?) { @pointed_cell = cell }

pub fn toggle_kept(cell: Cell) {
  @kept_cell = if @kept_cell == cell { none } else { cell }
}

pub fn show_all() {
  (@considered, @pointed_cell, @kept_cell) = (none, none, none)
}
