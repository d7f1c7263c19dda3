// Finds how far each cell can move.

import ./balance { push }
import ./draft { Draft }
import ./grid { Amount, Cells, Grid, Span, is_span_of, range_carries_over }
import ./limits { Limits }
import ./puzzle { Puzzle }
import ./region { stopped_cell_is_widest }

pub spec fn are_spans_of(spans: [List<Span>], puzzle: Puzzle) -> Bool {
  spans.size == puzzle.height() + 1
    and (every in_row in spans { in_row.size == puzzle.width() + 1 })
    and every row in 0..=puzzle.height() {
      every column in 0..=puzzle.width() { is_span_of(puzzle, row, column, spans[row][column]) }
    }
}

// Returns the least and the most that a puzzle's fillings put in each cell of its grid.
pub fn spans_of(edit draft: Draft, puzzle: ProofOnly<Puzzle>) -> List<List<Span>> {
  proved require draft.is_balanced() and draft.holds_nothing() and draft.grid.has_clues_of(puzzle)
  claim are_spans_of(result, puzzle)

  spec grid = draft.grid
  spans = ranges_of(edit draft)
  prove every row in 0..=puzzle.height() {
    every column in 0..=puzzle.width() { is_span_of(puzzle, row, column, spans[row][column]) }
  } by {
    range_carries_over(grid, puzzle, row, column, spans[row][column])
  }

  spans
}

spec fn are_ranges_of(ranges: [List<Span>], grid: Grid) -> Bool {
  every row, in_row in ranges {
    in_row.size == grid.width()
      and every column, range in in_row { grid.is_range_of(row, column, range) }
  }
}

// Returns the least and the greatest value that each cell has in any filling.
fn ranges_of(edit draft: Draft) -> List<List<Span>> {
  proved require draft.is_balanced() and draft.holds_nothing()
  spec grid = (old draft).grid
  claim result.size == grid.height() and are_ranges_of(result, grid)

  var limits = Limits.new(draft), ranges = List<List<Span>>()
  for row in 0..draft.grid.height() {
    invariant ranges.size == row and are_ranges_of(ranges, grid) and limits.are_true_of(grid)

    var in_row = List<Span>()
    for column in 0..draft.grid.width() {
      invariant in_row.size == column and limits.are_true_of(grid)

      find_range(edit draft, edit limits, row, column)
      in_row.push(limits.spans[row][column])
    }

    ranges.push(in_row)
  }

  ranges
}

// Pushes a cell to each of its limits, which leaves them as its range. The next cell starts from
// the filling that this ends with, since any filling will do.
fn find_range(edit draft: Draft, edit limits: Limits, row: Size, column: Size) {
  spec grid = (old draft).grid
  proved require draft.is_balanced() and draft.holds_nothing() and draft.grid.has_cell(row, column)
  proved require limits.are_true_of(draft.grid)
  claim draft.is_balanced() and draft.holds_nothing() and identical(draft.grid, grid)
  claim limits.improve_on(old limits, grid)
    and grid.is_range_of(row, column, limits.spans[row][column])

  draft.hold(row, column)
  push_to_limit(edit draft, edit limits, row, column, :low)
  prove grid.is_filling(draft.values)
  push_to_limit(edit draft, edit limits, row, column, :high)
  prove grid.is_filling(draft.values)
  draft.release(row, column)
}

type End = low | high

fn End.of(self, span: Span) -> Amount {
  if self is :low { span.low } else { span.high }
}

// If the cell stops short, that narrows its limits, and those of the cells that stopped it.
fn push_to_limit(edit draft: Draft, edit limits: Limits, row: Size, column: Size, end: End) {
  spec grid = (old draft).grid
  proved require draft.is_balanced()
    and draft.grid.has_cell(row, column)
    and draft.holds_only(row, column)
  proved require limits.are_true_of(draft.grid)
  claim draft.is_balanced()
    and identical(draft.grid, grid)
    and identical(draft.is_held, old draft.is_held)
  claim limits.improve_on(old limits, grid)
  claim draft.values[row][column] == end.of(limits.spans[row][column])

  prove grid.is_filling(draft.values)
  span = limits.spans[row][column]
  stop = push(edit draft, row, column, end.of(span))
  prove grid.is_filling(draft.values)
  region = stop else return
  value = draft.values[row][column]
  (low, high) = if end is :low { (value, span.high) } else { (span.low, value) }
  prove every cells: Cells {
    if grid.is_filling(cells) { low <= cells[row][column] <= high }
  }

  limits.narrow(row, column, low, high, proof_only(draft))
  proof stopped_cell_is_widest(region, grid, draft.values, row, column, limits.spans[row][column])
  limits.narrow_border(region, limits.spans[row][column].width(), draft)
}
