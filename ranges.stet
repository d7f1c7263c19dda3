// Finds how far each cell can move.

import ./balance { push }
import ./draft { Draft }
import ./puzzle { Range }

// Returns the least and the greatest value that each cell has in any filling. The draft has to be
// balanced, with no cell held.
pub fn ranges_of(edit draft: Draft) -> List<List<Range>> {
  proved require draft.is_balanced()
  claim identical(draft.puzzle, old draft.puzzle)

  var ranges = List<List<Range>>()
  for row in 0..draft.puzzle.height() {
    invariant draft.is_balanced() and identical(draft.puzzle, old draft.puzzle)

    var in_row = List<Range>()
    for column in 0..draft.puzzle.width() {
      invariant draft.is_balanced() and identical(draft.puzzle, old draft.puzzle)

      in_row.push(range_of(edit draft, row, column))
    }

    ranges.push(in_row)
  }

  ranges
}

// Pushes a cell down and then up, as far as it goes. The next cell starts from the filling that
// this leaves, since any filling will do.
fn range_of(edit draft: Draft, row: Size, column: Size) -> Range {
  proved require draft.is_balanced() and draft.puzzle.has_cell(row, column)
  claim draft.is_balanced() and identical(draft.puzzle, old draft.puzzle)

  bounds = draft.puzzle.bounds[row][column]
  draft.hold(row, column)
  push(edit draft, row, column, bounds.low)
  low = draft.values[row][column]
  push(edit draft, row, column, bounds.high)
  draft.release(row, column)
  Range { low, high: draft.values[row][column] }
}
