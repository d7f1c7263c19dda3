// Finds whether a puzzle can be filled, and chooses the conflict to report if it can't.
//
// A puzzle may have many conflicts. The easiest to read come first:
// 1. All the rows against all the columns, if the rows' sum can't equal the columns' sum. This is
//    passed over if its sentence would have a negative limit.
// 2. The first line that conflicts with its own cells, with rows before columns.
// 3. The totals on the border of the region where balancing gets stuck. Any real conflict will do
//    here, and which one it is depends on the order in which chains are found.
// 4. The grand total against the lines that stop it, so it's only blamed if all else can be met.
//
// If one of the first three names a blank line, they're tried again with the blank lines' totals
// missing. A conflict that this finds is reported instead, unless it names a blank line too.
// Whichever is chosen, `Comparison.trim` has left out the lines that it can spare.

import ./balance { balance }
import ./clue { Clue }
import ./comparison {
  Comparison, Larger, all_lows_fit, column_lows_fit, lows_fit, overfull_border_has_gap,
  overfull_column_has_gap, overfull_row_has_gap, tight_border_bounds_grand_total,
}
import ./conflict {
  Conflict, conflict_in, limit_is_not_negative, nearest_table_explains, other_totals_are_ignored,
}
import ./draft { Draft }
import ./grid { Grid, Span, any_grand_total, grid_filling_fills_puzzle, without_totals }
import ./pushes { push }
import ./puzzle { Puzzle, Range }
import ./region { Region }

// Returns a draft that keeps to all of a puzzle's clues, and in which every line adds up to 0.
pub fn balanced_draft(puzzle: Puzzle) -> Draft fails Conflict {
  claim if succeeds { result.grid.has_clues_of(puzzle) }
  claim if succeeds { result.is_balanced() and result.holds_nothing() }
  claim if fails Conflict(conflict) { conflict.explains(puzzle) }

  var draft = meet_line_totals(puzzle) catch conflict { fail spare_blank_lines(conflict, puzzle) }
  (row, column) = draft.grid.corner()
  bounds = Span { low: puzzle.grand_clue.low(), high: puzzle.grand_clue.high() }
  nearest = min(max(draft.values[row][column], bounds.low), bounds.high)
  draft.hold(row, column)
  if push(edit draft, row, column, nearest) is some(region) {
    fail grand_total_conflict(puzzle, region, draft)
  }

  draft.release(row, column)
  draft.bound_grand_total(bounds)
  draft
}

// Returns a balanced draft that keeps to all of a puzzle's clues except the grand total's.
fn meet_line_totals(puzzle: Puzzle) -> Draft fails Conflict {
  claim if succeeds {
    result.grid.has_line_clues_of(puzzle)
      and result.grid.bounds[puzzle.height()][puzzle.width()] == any_grand_total
  }

  claim if succeeds { result.is_balanced() and result.holds_nothing() }
  claim if fails Conflict(conflict) { conflict.explains(puzzle) and conflict.grand_total is none }

  if obvious_conflict(puzzle) is some(conflict) { fail conflict }

  var draft = Draft.new(Grid.new(puzzle))
  region = balance(edit draft) else return draft
  border = Comparison.on_border(puzzle, region, draft.grid)
  proof overfull_border_has_gap(border, puzzle, region, draft.grid)
  conflict = conflict_in(puzzle, border) else never
  proof limit_is_not_negative(conflict, puzzle)
  fail conflict
}

// Replaces a conflict that names a blank line, if the other lines conflict by themselves.
fn spare_blank_lines(take conflict: Conflict, puzzle: Puzzle) -> Conflict {
  proved require conflict.explains(puzzle)
  claim result.explains(puzzle)

  if not conflict.names_blank_line(puzzle) { return conflict }
  loosened = puzzle.without_blank_totals()
  _ = meet_line_totals(loosened) catch other {
    // A missing total is still named if it would have to pass the largest Int.
    if not other.names_blank_line(puzzle) {
      proof other_totals_are_ignored(other, loosened, puzzle)
      return other
    }
  }

  conflict
}

// Looks for a conflict that needs no search: between the rows' sum and the columns' sum, or in one
// row or column.
fn obvious_conflict(puzzle: Puzzle) -> Conflict? {
  claim if result is none { all_lows_fit(puzzle) }
  claim if result is some(conflict) { conflict.explains(puzzle) and conflict.grand_total is none }

  // Both sides have every cell, so the cells needn't be read unless the sums differ.
  for larger in [Larger.rows, Larger.columns] {
    whole = Comparison.whole(puzzle, larger)
    if whole.excess(puzzle) <= 0 { continue }
    conflict = conflict_in(puzzle, whole) else continue

    // A limit is only negative if some line's own cells overfill it, which is found below.
    if conflict.states_negative_limit() { continue }
    return conflict
  }

  for line in 0..puzzle.line_count() {
    if conflict_in_line(puzzle, line) is some(conflict) { return conflict }
  }

  none
}

// Returns the conflict between a line's total and the bounds of its own cells, if there is one.
fn conflict_in_line(puzzle: Puzzle, line: Size) -> Conflict? {
  proved require line < puzzle.line_count()
  claim if result is none and line < puzzle.height() { lows_fit(puzzle, line) }
  claim if result is none and line >= puzzle.height() {
    column_lows_fit(puzzle, line - puzzle.height())
  }

  claim if result is some(conflict) { conflict.explains(puzzle) and conflict.grand_total is none }

  column = line - puzzle.height()
  way = try if column < 0 {
    misfit(puzzle.row_clues[line], puzzle.bounds[line])
  } else {
    misfit(puzzle.column_clues[column], puzzle.bounds.map(row => row[column]))
  }

  larger: Larger = if (column < 0) == (way is :too_large) { :rows } else { :columns }
  alone = Comparison {
    larger,
    has_line: List.filled_by(puzzle.line_count(), other => other == line),
  }

  proof if column < 0 and way is :too_small { overfull_row_has_gap(alone, puzzle, line) }
  proof if column >= 0 and way is :too_small { overfull_column_has_gap(alone, puzzle, column) }
  conflict = try conflict_in(puzzle, alone)
  proof limit_is_not_negative(conflict, puzzle)
  conflict
}

type Misfit = too_small | too_large

// Says how a total misses what a line of cells can add up to, if it does.
fn misfit(total: Clue, cells: [Range]) -> Misfit? {
  claim (result == :too_small) == (total.int_high() < cells.sum(bounds => bounds.low))

  var least: i128 = 0, most: i128 = 0
  for bounds in cells {
    least += bounds.low
    most += bounds.high
  }

  if total.int_high() < least { :too_small } else if total.low() > most { :too_large } else { none }
}

// Returns the conflict for a region that has stopped a draft's grand total short of its clue.
fn grand_total_conflict(puzzle: Puzzle, region: Region, draft: Draft) -> Conflict {
  spec height = puzzle.height()
  spec width = puzzle.width()
  proved require draft.is_balanced() and draft.grid.has_line_clues_of(puzzle)
  proved require region.is_tight_except(draft.grid, draft.values, height, width)
  proved require match region.weight(draft.grid, height, width) {
    -1 => draft.values[height][width] < puzzle.grand_clue.low()
    1 => draft.values[height][width] > puzzle.grand_clue.high()
    else => false
  }

  claim result.explains(puzzle)

  border = Comparison.on_border(puzzle, region, draft.grid)
  proof tight_border_bounds_grand_total(border, puzzle, region, draft.grid, draft.values)
  conflict = conflict_in(puzzle, border) else never

  spec nearest = without_totals(draft.values, height, width)
  proof grid_filling_fills_puzzle(draft.grid, puzzle, draft.values, nearest)
  proof nearest_table_explains(conflict, puzzle, nearest)
  conflict
}
