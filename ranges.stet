// Finds how far each cell can move.

import ./balance { push }
import ./draft { Draft }
import ./groups { Groups }
import ./puzzle { Puzzle, Range }

pub spec fn are_ranges_of(ranges: [List<Range>], puzzle: Puzzle) -> Bool {
  every row, in_row in ranges {
    in_row.size == puzzle.width()
      and every column, range in in_row { puzzle.is_range_of(row, column, range) }
  }
}

// Returns the least and the greatest value that each cell has in any filling.
pub fn ranges_of(edit draft: Draft) -> List<List<Range>> {
  proved require draft.is_balanced() and draft.holds_nothing()
  spec puzzle = (old draft).puzzle
  claim result.size == puzzle.height() and are_ranges_of(result, puzzle)

  var ranges = List<List<Range>>(), groups = Groups.new(draft.puzzle)
  for row in 0..draft.puzzle.height() {
    invariant ranges.size == row and are_ranges_of(ranges, puzzle) and groups.is_true_of(puzzle)

    var in_row = List<Range>()
    for column in 0..draft.puzzle.width() {
      invariant in_row.size == column and groups.is_true_of(puzzle)

      in_row.push(range_of(edit draft, edit groups, row, column))
    }

    ranges.push(in_row)
  }

  ranges
}

// Pushes a cell down and then up, as far as it goes. The next cell starts from the filling that
// this leaves, since any filling will do.
fn range_of(edit draft: Draft, edit groups: Groups, row: Size, column: Size) -> Range {
  proved require draft.is_balanced()
    and draft.holds_nothing()
    and draft.puzzle.has_cell(row, column)
  proved require groups.is_true_of(draft.puzzle)
  claim draft.is_balanced() and draft.holds_nothing() and identical(draft.puzzle, old draft.puzzle)
  claim draft.puzzle.is_range_of(row, column, result) and groups.is_true_of(draft.puzzle)

  if groups.are_apart(row, draft.puzzle.height() + column) {
    prove draft.puzzle.is_filling(draft.values)
    return Range { low: draft.values[row][column], high: draft.values[row][column] }
  }

  bounds = draft.puzzle.bounds[row][column]
  draft.hold(row, column)
  if push(edit draft, row, column, bounds.low) is some(region) {
    groups.split(row, column, region, proof_only(draft))
  }

  low = draft.values[row][column]
  prove draft.puzzle.is_filling(draft.values)
  if push(edit draft, row, column, bounds.high) is some(region) {
    groups.split(row, column, region, proof_only(draft))
  }

  prove draft.puzzle.is_filling(draft.values)
  draft.release(row, column)
  Range { low, high: draft.values[row][column] }
}
