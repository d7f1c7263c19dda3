// Finds how far each cell can move.

import ./balance { push }
import ./draft { Draft }
import ./grid { Grid, Span, is_span_of, range_carries_over }
import ./groups { Groups }
import ./puzzle { Puzzle }

pub spec fn are_spans_of(spans: [List<Span>], puzzle: Puzzle) -> Bool {
  spans.size == puzzle.height() + 1
    and (every in_row in spans { in_row.size == puzzle.width() + 1 })
    and every row in 0..=puzzle.height() {
      every column in 0..=puzzle.width() { is_span_of(puzzle, row, column, spans[row][column]) }
    }
}

// Returns the least and the most that a puzzle's fillings put in each cell of its grid.
pub fn spans_of(edit draft: Draft, puzzle: ProofOnly<Puzzle>) -> List<List<Span>> {
  proved require draft.is_balanced() and draft.holds_nothing() and draft.grid.has_clues_of(puzzle)
  claim are_spans_of(result, puzzle)

  spec grid = draft.grid
  spans = ranges_of(edit draft)
  prove every row in 0..=puzzle.height() {
    every column in 0..=puzzle.width() { is_span_of(puzzle, row, column, spans[row][column]) }
  } by {
    range_carries_over(grid, puzzle, row, column, spans[row][column])
  }

  spans
}

spec fn are_ranges_of(ranges: [List<Span>], grid: Grid) -> Bool {
  every row, in_row in ranges {
    in_row.size == grid.width()
      and every column, range in in_row { grid.is_range_of(row, column, range) }
  }
}

// Returns the least and the greatest value that each cell has in any filling.
fn ranges_of(edit draft: Draft) -> List<List<Span>> {
  proved require draft.is_balanced() and draft.holds_nothing()
  spec grid = (old draft).grid
  claim result.size == grid.height() and are_ranges_of(result, grid)

  var ranges = List<List<Span>>(), groups = Groups.new(draft.grid)
  for row in 0..draft.grid.height() {
    invariant ranges.size == row and are_ranges_of(ranges, grid) and groups.is_true_of(grid)

    var in_row = List<Span>()
    for column in 0..draft.grid.width() {
      invariant in_row.size == column and groups.is_true_of(grid)

      in_row.push(range_of(edit draft, edit groups, row, column))
    }

    ranges.push(in_row)
  }

  ranges
}

// Pushes a cell down and then up, as far as it goes. The next cell starts from the filling that
// this leaves, since any filling will do. If the cell can't leave a bound, its group is split.
fn range_of(edit draft: Draft, edit groups: Groups, row: Size, column: Size) -> Span {
  proved require draft.is_balanced() and draft.holds_nothing() and draft.grid.has_cell(row, column)
  proved require groups.is_true_of(draft.grid)
  claim draft.is_balanced() and draft.holds_nothing() and identical(draft.grid, old draft.grid)
  claim draft.grid.is_range_of(row, column, result) and groups.is_true_of(draft.grid)

  if groups.are_apart(row, draft.grid.height() + column) {
    prove draft.grid.is_filling(draft.values)
    return Span { low: draft.values[row][column], high: draft.values[row][column] }
  }

  bounds = draft.grid.bounds[row][column]
  draft.hold(row, column)
  if push(edit draft, row, column, bounds.low) is some(region)
      and draft.values[row][column] == bounds.high {
    groups.split(row, column, region, proof_only(draft))
  }

  low = draft.values[row][column]
  prove draft.grid.is_filling(draft.values)
  if push(edit draft, row, column, bounds.high) is some(region)
      and draft.values[row][column] == bounds.low {
    groups.split(row, column, region, proof_only(draft))
  }

  prove draft.grid.is_filling(draft.values)
  draft.release(row, column)
  Span { low, high: draft.values[row][column] }
}
