// The open study's counts, and the part of them that's being looked at.
import ./balance { weigh }
import ./cells { Cell, Shares }
import ./counts { count }
import ./plan { Move }
import ./study
import ./suggestions { suggest }

pub live counts = count(study.plan)
pub live balance = weigh(study.setup, @counts)
pub live shares = Shares(study.setup, @counts)
pub live suggestions = suggest(study.plan, @balance)

var considered: Move? = none
var pointed_cell: Cell? = none
pub var kept_cell: Cell? = none

pub live preview = copy @suggestions.first_where(suggestion => suggestion.move == @considered)
pub live lit_cell = if @pointed_cell is none { @kept_cell } else { @pointed_cell }

// The board dims every slot but these.
pub live lit_slots = if @preview is some(suggestion) {
  some(Set.of(suggestion.move.slots()))
} else {
  @lit_cell.map(cell => Set.of(cell.slots(study.plan, none)))
}

pub fn consider(move: Move?) { @considered = move }

pub fn point_at(cell: Cell?) { @pointed_cell = cell }

pub fn toggle_kept(cell: Cell) {
  @kept_cell = if @kept_cell == cell { none } else { cell }
}

pub fn show_all() {
  (@considered, @pointed_cell, @kept_cell) = (none, none, none)
}
