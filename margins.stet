// Fills a table of whole numbers to match its row and column totals, and finds the tightest range
// for each cell.

pub module

import ./balance { balanced_draft, push }
import ./conflict as conflicts
import ./fillings as listing
import ./puzzle as puzzles
import ./ranges { ranges_of }
import ./region

pub type Puzzle = puzzles.Puzzle
pub type Clue = puzzles.Clue
pub type InputError = puzzles.InputError
pub type Range = puzzles.Range
pub type Table = puzzles.Table
pub type Conflict = conflicts.Conflict
pub type Side = region.Side
pub type Fillings = listing.Fillings

// Returns one table that matches all the totals and clues.
pub fn fill(puzzle: Puzzle) -> Table fails Conflict {
  claim if fails Conflict(conflict) { conflict.is_real(puzzle) }
  claim if succeeds { puzzle.is_filling(result) }

  balanced_draft(puzzle).values
}

// A cell that its clue left open, but that has the same value in every filling.
pub data ForcedCell { row: Size, column: Size, value: Int }

pub data Solution {
  filling: Table,
  ranges: List<List<Range>>,  // Every cell has one, and a known cell's is just its value.
  forced: List<ForcedCell>,   // These are in reading order.
}

// Returns one filling, the tightest range for each cell, and the cells that are forced.
pub fn solve(puzzle: Puzzle) -> Solution fails Conflict {
  claim if fails Conflict(conflict) { conflict.is_real(puzzle) }
  claim if succeeds { puzzle.is_filling(result.filling) }

  var draft = balanced_draft(puzzle)
  filling = draft.values
  ranges = ranges_of(edit draft)
  Solution { filling, forced: forced_cells(puzzle, ranges), ranges }
}

fn forced_cells(puzzle: Puzzle, ranges: [List<Range>]) -> List<ForcedCell> {
  var forced = List<ForcedCell>()
  for row, in_row in ranges {
    for column, range in in_row {
      if range.is_single() and not puzzle.bounds[row][column].is_single() {
        forced.push(ForcedCell { row, column, value: range.low })
      }
    }
  }

  forced
}

// Returns a filling in which a cell has the given value, or none if that's outside the cell's
// range.
pub fn fill_with(puzzle: Puzzle, row: Size, column: Size, value: Int) -> Table? fails Conflict {
  require puzzle.has_cell(row, column)
  claim if fails Conflict(conflict) { conflict.is_real(puzzle) }
  claim if succeeds and result is some(table) {
    puzzle.is_filling(table) and table[row][column] == value
  }

  var draft = balanced_draft(puzzle)
  if not puzzle.bounds[row][column].has(value) { return none }
  draft.hold(row, column)
  push(edit draft, row, column, value)
  if draft.values[row][column] == value { draft.values } else { none }
}

// Returns an iterator over every filling, in dictionary order. There can be very many, and each is
// only worked out when it's asked for.
pub fn fillings(puzzle: Puzzle) -> Fillings fails Conflict {
  claim if fails Conflict(conflict) { conflict.is_real(puzzle) }
  claim if succeeds { identical(result.puzzle(), puzzle) }

  Fillings.new(balanced_draft(puzzle))
}

// A puzzle that has a filling never gets a conflict.
pub proof fn conflict_rules_out_fillings(puzzle: Puzzle, conflict: Conflict, table: Table) {
  require conflict.is_real(puzzle)
  claim not puzzle.is_filling(table)

  prove not conflict.is_met_by(puzzle, table)
}
