// Finds how far each cell can move.

import ./balance { push }
import ./draft { Draft }
import ./puzzle { Puzzle, Range }

pub spec fn are_ranges_of(ranges: [List<Range>], puzzle: Puzzle) -> Bool {
  every row, in_row in ranges {
    in_row.size == puzzle.width()
      and every column, range in in_row { puzzle.is_range_of(row, column, range) }
  }
}

// Returns the least and the greatest value that each cell has in any filling.
pub fn ranges_of(edit draft: Draft) -> List<List<Range>> {
  proved require draft.is_balanced() and draft.holds_nothing()
  spec puzzle = (old draft).puzzle
  claim result.size == puzzle.height() and are_ranges_of(result, puzzle)

  var ranges = List<List<Range>>()
  for row in 0..draft.puzzle.height() {
    invariant ranges.size == row and are_ranges_of(ranges, puzzle)

    var in_row = List<Range>()
    for column in 0..draft.puzzle.width() {
      invariant in_row.size == column

      in_row.push(range_of(edit draft, row, column))
    }

    ranges.push(in_row)
  }

  ranges
}

// Pushes a cell down and then up, as far as it goes. The next cell starts from the filling that
// this leaves, since any filling will do.
fn range_of(edit draft: Draft, row: Size, column: Size) -> Range {
  proved require draft.is_balanced()
    and draft.holds_nothing()
    and draft.puzzle.has_cell(row, column)
  claim draft.is_balanced() and draft.holds_nothing() and identical(draft.puzzle, old draft.puzzle)
  claim draft.puzzle.is_range_of(row, column, result)

  bounds = draft.puzzle.bounds[row][column]
  draft.hold(row, column)
  push(edit draft, row, column, bounds.low)
  low = draft.values[row][column]
  prove draft.puzzle.is_filling(draft.values)
  push(edit draft, row, column, bounds.high)
  prove draft.puzzle.is_filling(draft.values)
  draft.release(row, column)
  Range { low, high: draft.values[row][column] }
}
