// Fills a table of whole numbers to match its row and column totals, and finds the tightest range
// for each cell and each total.

pub module

must only panic explicitly

import ./clue as clues
import ./conflict as conflicts
import ./diagnosis { balanced_draft }
import ./fillings as listing
import ./grid { Cells, Span, filling_fills_grid, is_span_of, with_totals }
import ./order { comes_before }
import ./pushes { push }
import ./puzzle as puzzles { grand_sum, sum_of }
import ./ranges { are_spans_of, spans_of }
import ./smallest { smallest_filling }
import ./totals as sums { are_in_order }

pub type Puzzle = puzzles.Puzzle
pub type Clue = clues.Clue
pub type Total = puzzles.Total
pub type Fault = clues.Fault
pub type InputError = puzzles.InputError
pub type Range = puzzles.Range
pub type SumRange = puzzles.SumRange
pub type TotalRanges = sums.TotalRanges
pub type ForcedTotal = sums.ForcedTotal
pub type Table = puzzles.Table
pub type Conflict = conflicts.Conflict
pub type GrandTotal = conflicts.GrandTotal
pub type Side = conflicts.Side
pub type Sum = puzzles.Sum
pub type Gap = conflicts.Gap
pub type Fillings = listing.Fillings

// Returns one table that keeps to all the clues, with the smallest grand total possible.
pub fn fill(puzzle: Puzzle) -> Table fails Conflict {
  claim terminates
  claim if fails Conflict(conflict) { conflict.explains(puzzle) }
  claim if succeeds { puzzle.is_smallest_filling(result) }

  var draft = balanced_draft(puzzle)
  smallest_filling(edit draft, proof_only(puzzle))
}

// A cell that its clue left open, but that has the same value in every filling.
pub data ForcedCell { row: Size, column: Size, value: Int }

pub data Solution {
  filling: Table,
  ranges: List<List<Range>>,  // Every cell has one, and a known cell's is just its value.
  forced: List<ForcedCell>,   // These are in reading order.
  totals: TotalRanges,
  forced_totals: List<ForcedTotal>,  // Rows come first, then columns, then the grand total.
}

// Returns one filling, the tightest range for each cell and total, and those that are forced.
pub fn solve(puzzle: Puzzle) -> Solution fails Conflict {
  claim terminates
  claim if fails Conflict(conflict) { conflict.explains(puzzle) }
  claim if succeeds { puzzle.is_smallest_filling(result.filling) }
  claim if succeeds {
    result.ranges.size == puzzle.height() and are_ranges_of(result.ranges, puzzle)
  }

  claim if succeeds { are_forced_cells(result.forced, puzzle, result.ranges) }
  claim if succeeds { are_in_reading_order(result.forced) }
  claim if succeeds {
    result.totals.are_tightest(puzzle) and result.totals.mark_the_unlimited(puzzle)
  }

  claim if succeeds {
    are_in_order(result.forced_totals) and every total: ForcedTotal {
      result.forced_totals.has(total) == result.totals.force(total, puzzle)
    }
  }

  var draft = balanced_draft(puzzle)
  filling = smallest_filling(edit draft, proof_only(puzzle))
  spans = spans_of(edit draft, proof_only(puzzle))
  ranges = cell_ranges(puzzle, spans)
  totals = TotalRanges.new(puzzle, spans)
  Solution {
    filling,
    forced: forced_cells(puzzle, ranges),
    ranges,
    forced_totals: totals.forced(puzzle),
    totals,
  }
}

// Reads the ranges of a puzzle's own cells from those of its grid.
fn cell_ranges(puzzle: Puzzle, spans: [List<Span>]) -> List<List<Range>> {
  proved require are_spans_of(spans, puzzle)
  claim result.size == puzzle.height() and are_ranges_of(result, puzzle)

  List.filled_by(puzzle.height(), row => {
    List.filled_by(puzzle.width(), column => cell_range(puzzle, row, column, spans[row][column]))
  })
}

fn cell_range(puzzle: Puzzle, row: Size, column: Size, span: Span) -> Range {
  proved require puzzle.has_cell(row, column) and is_span_of(puzzle, row, column, span)
  claim puzzle.is_range_of(row, column, result)
    and result.is_unlimited == puzzle.is_unlimited(row, column)

  Range { low: Int(span.low), high: Int(span.high), is_unlimited: puzzle.is_unlimited(row, column) }
}

pub spec fn are_ranges_of(ranges: [List<Range>], puzzle: Puzzle) -> Bool {
  every row, in_row in ranges {
    in_row.size == puzzle.width() and every column, range in in_row {
      puzzle.is_range_of(row, column, range)
        and range.is_unlimited == puzzle.is_unlimited(row, column)
    }
  }
}

// Says whether the cells are just those whose range has one value, though their bounds have more.
pub spec fn are_forced_cells(cells: [ForcedCell], puzzle: Puzzle, ranges: [List<Range>]) -> Bool {
  every cell: ForcedCell { cells.has(cell) == is_forced(cell, puzzle, ranges) }
}

pub spec fn is_forced(cell: ForcedCell, puzzle: Puzzle, ranges: [List<Range>]) -> Bool {
  puzzle.has_cell(cell.row, cell.column)
    and puzzle.bounds[cell.row][cell.column].low < puzzle.bounds[cell.row][cell.column].high
    and ranges.get(cell.row) is some(in_row)
    and in_row.get(cell.column) is some(range)
    and range.low == cell.value == range.high
}

// Says whether each cell comes strictly before all that follow it, so that none is listed twice.
pub spec fn are_in_reading_order(cells: [ForcedCell]) -> Bool {
  every at, later in cells {
    every earlier in cells[..at] {
      comes_before(earlier.row, earlier.column, later.row, later.column)
    }
  }
}

fn forced_cells(puzzle: Puzzle, ranges: [List<Range>]) -> List<ForcedCell> {
  proved require ranges.size == puzzle.height(),
    every in_row in ranges { in_row.size == puzzle.width() }
  claim are_forced_cells(result, puzzle, ranges) and are_in_reading_order(result)

  var forced = List<ForcedCell>()
  for row, in_row in ranges {
    for column, range in in_row {
      invariant every cell: ForcedCell {
        forced.has(cell)
          == ((cell.row < row or (cell.row == row and cell.column < column))
            and is_forced(cell, puzzle, ranges))
      }

      if range.is_single() and not puzzle.bounds[row][column].is_single() {
        forced.push(ForcedCell { row, column, value: range.low })
      }
    }
  }

  forced
}

// Returns a filling in which a cell has the given value, or none if that's outside the cell's
// range. No other such filling has a smaller grand total.
pub fn fill_with(puzzle: Puzzle, row: Size, column: Size, value: Int) -> Table? fails Conflict {
  require puzzle.has_cell(row, column)
  claim terminates
  claim if fails Conflict(conflict) { conflict.explains(puzzle) }
  claim if succeeds and result is some(table) {
    puzzle.is_filling(table) and table[row][column] == value and every other: Table {
      if puzzle.is_filling(other) and other[row][column] == value {
        grand_sum(table) <= grand_sum(other)
      }
    }
  }

  claim if succeeds and result is none {
    every table: Table {
      if puzzle.is_filling(table) { table[row][column] != value }
    }
  }

  var draft = balanced_draft(puzzle)
  if not puzzle.bounds[row][column].has(value) { return none }
  draft.hold(row, column)
  _ = push(edit draft, row, column, value)
  prove every table: Table {
    if puzzle.is_filling(table) and table[row][column] == value {
      draft.values[row][column] == value
    }
  } by {
    filling_fills_grid(draft.grid, puzzle, table)
    prove every cells: Cells {
      if cells == with_totals(table, puzzle.width()) { draft.values[row][column] == value }
    }
  }

  if draft.values[row][column] != value { return none }
  smallest_filling(edit draft, proof_only(puzzle))
}

// Returns an iterator over every filling, in dictionary order. There can be very many, and each is
// only worked out when it's asked for.
pub fn fillings(puzzle: Puzzle) -> Fillings fails Conflict {
  claim terminates
  claim if fails Conflict(conflict) { conflict.explains(puzzle) }
  claim if succeeds {
    every table: Table { result.is_to_come(table) == puzzle.is_filling(table) }
  }

  Fillings.new(balanced_draft(puzzle), proof_only(puzzle))
}

// A puzzle that has a filling never gets a conflict.
pub proof fn conflict_rules_out_fillings(puzzle: Puzzle, conflict: Conflict, table: Table) {
  require conflict.is_real(puzzle)
  claim not puzzle.is_filling(table)
}

// A cell that its clue left open is listed as forced just when every filling gives it that value.
pub proof fn forced_means_every_filling_agrees(puzzle: Puzzle, cell: ForcedCell) {
  require puzzle.has_cell(cell.row, cell.column)
  require puzzle.bounds[cell.row][cell.column].low < puzzle.bounds[cell.row][cell.column].high
  claim if solve(puzzle) returns solution {
    solution.forced.has(cell) == every table: Table {
      if puzzle.is_filling(table) { table[cell.row][cell.column] == cell.value }
    }
  }
}

// So is a total.
pub proof fn forced_total_means_every_filling_agrees(puzzle: Puzzle, forced: ForcedTotal) {
  require puzzle.clue_for(forced.total) is not none and not puzzle.is_given(forced.total)
  claim if solve(puzzle) returns solution {
    solution.forced_totals.has(forced) == every table: Table {
      if puzzle.is_filling(table) { sum_of(table, forced.total) == forced.value }
    }
  }
}

// If every clue is true of some table, each of that table's figures lies in its range.
pub proof fn true_table_lies_in_its_ranges(puzzle: Puzzle, table: Table, row: Size, column: Size) {
  require puzzle.is_filling(table)
  claim if solve(puzzle) returns solution {
    totals = solution.totals
    totals.grand.low <= sum_of(table, :grand) <= totals.grand.high
      and (if row < puzzle.height() {
        totals.rows[row].low <= sum_of(table, :row(row)) <= totals.rows[row].high
      })
      and (if column < puzzle.width() {
        totals.columns[column].low <= sum_of(table, :column(column)) <= totals.columns[column].high
      })
      and if puzzle.has_cell(row, column) { solution.ranges[row][column].has(table[row][column]) }
  }
}
