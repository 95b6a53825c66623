// The open study's counts, and the part of them that's being looked at.
import ./balance { weigh }
import ./cells { Cell, Shares }
import ./counts { count }
import ./study

pub live counts = count(study.plan)
pub live balance = weigh(study.setup, @counts)
pub live shares = Shares(study.setup, @counts)

var pointed_cell: Cell? = none
pub var kept_cell: Cell? = none

// The board dims everything but the servings behind this cell.
pub live lit_cell = if @pointed_cell is none { @kept_cell } else { @pointed_cell }
pub live lit_slots = @lit_cell.map(cell => Set.of(cell.slots(study.plan)))

pub fn point_at(cell: Cell?) { @pointed_cell = cell }

pub fn toggle_kept(cell: Cell) {
  @kept_cell = if @kept_cell == cell { none } else { cell }
}

pub fn show_all() { (@pointed_cell, @kept_cell) = (none, none) }
