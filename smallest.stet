// Finds the filling with the smallest grand total.

import ./draft { Draft }
import ./grid { Cells, filling_fills_grid, with_totals }
import ./pushes { push }
import ./puzzle { Puzzle, Table, grand_sum }

// Returns a filling with the smallest grand total, of those that keep a balanced draft's held
// cells.
pub fn smallest_filling(edit draft: Draft, puzzle: ProofOnly<Puzzle>) -> Table {
  spec width = puzzle.width()
  proved require draft.is_balanced() and draft.grid.has_clues_of(puzzle)
  proved require not draft.is_held[puzzle.height()][width]
  claim identical(draft.grid, old draft.grid) and draft.is_held == old draft.is_held
  claim draft.is_balanced() and puzzle.is_filling(result)
  claim (old draft).agrees_with(with_totals(result, width))
  claim every other: Table {
    if puzzle.is_filling(other) and (old draft).keeps_held_cells(with_totals(other, width)) {
      grand_sum(result) <= grand_sum(other)
    }
  }

  lower_grand_total(edit draft)
  table = draft.filling(puzzle)
  prove every other: Table {
    if puzzle.is_filling(other) and (old draft).keeps_held_cells(with_totals(other, width)) {
      grand_sum(table) <= grand_sum(other)
    }
  } by {
    filling_fills_grid(draft.grid, puzzle, other)
    prove every cells: Cells {
      if cells == with_totals(other, width) { grand_sum(table) <= grand_sum(other) }
    }
  }

  table
}

// Makes a balanced draft's grand total as small as the clues and the held cells allow.
fn lower_grand_total(edit draft: Draft) {
  spec corner = (old draft).grid.corner()
  proved require draft.is_balanced() and not draft.is_held[corner.0][corner.1]
  claim identical(draft.grid, old draft.grid) and draft.is_held == old draft.is_held
  claim draft.is_balanced() and (old draft).agrees_with(draft.values)
  claim every table: Cells {
    if draft.grid.is_filling(table) and (old draft).agrees_with(table) {
      draft.values[corner.0][corner.1] <= table[corner.0][corner.1]
    }
  }

  (row, column) = draft.grid.corner()
  draft.hold(row, column)
  _ = push(edit draft, row, column, draft.grid.bounds[row][column].low)
  draft.release(row, column)
}
