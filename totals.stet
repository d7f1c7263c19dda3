// What a solution says about the totals: how far each can move, and which are forced.

import ./grid { Span, is_span_of }
import ./puzzle { Puzzle, Range, Sum, SumRange, Total }
import ./ranges { are_spans_of }

pub data TotalRanges { rows: List<Range>, columns: List<Range>, grand: SumRange }

pub spec fn TotalRanges.fit(self, puzzle: Puzzle) -> Bool {
  @rows.size == puzzle.height() and @columns.size == puzzle.width()
}

// Says whether each range is the tightest one that holds its total in every filling.
pub spec fn TotalRanges.are_tightest(self, puzzle: Puzzle) -> Bool {
  @fit(puzzle)
    and (every row, range in @rows { puzzle.are_ends_of(:row(row), range.low, range.high) })
    and (every column, range in @columns {
      puzzle.are_ends_of(:column(column), range.low, range.high)
    })
    and puzzle.are_ends_of(:grand, @grand.low, @grand.high)
}

// Says whether the ranges that are called unlimited are just those with an unlimited cell.
pub spec fn TotalRanges.mark_the_unlimited(self, puzzle: Puzzle) -> Bool {
  (height, width) = (puzzle.height(), puzzle.width())
  @fit(puzzle)
    and (every row in 0..height {
      @rows[row].is_unlimited == any column in 0..width { puzzle.is_unlimited(row, column) }
    })
    and (every column in 0..width {
      @columns[column].is_unlimited == any row in 0..height { puzzle.is_unlimited(row, column) }
    })
    and @grand.is_unlimited == any row in 0..height {
      any column in 0..width { puzzle.is_unlimited(row, column) }
    }
}

// Reads the totals' ranges from those of the cells in the puzzle's grid.
internal fn TotalRanges.new(puzzle: Puzzle, spans: [List<Span>]) -> TotalRanges {
  proved require are_spans_of(spans, puzzle)
  claim result.are_tightest(puzzle) and result.mark_the_unlimited(puzzle)

  (height, width) = (puzzle.height(), puzzle.width())
  rows = List.filled_by(height, row => row_range(puzzle, row, spans[row][width]))
  columns = List.filled_by(width, column => column_range(puzzle, column, spans[height][column]))
  grand =
    grand_range(proof_only(puzzle), spans[height][width], rows.any(range => range.is_unlimited))
  TotalRanges { rows, columns, grand }
}

fn row_range(puzzle: Puzzle, row: Size, span: Span) -> Range {
  proved require row < puzzle.height() and is_span_of(puzzle, row, puzzle.width(), span)
  claim puzzle.are_ends_of(:row(row), result.low, result.high)
  claim result.is_unlimited == any column in 0..puzzle.width() { puzzle.is_unlimited(row, column) }

  is_unlimited = any column in 0..puzzle.width() { puzzle.is_unlimited(row, column) }
  Range { low: Int(-span.high), high: Int(-span.low), is_unlimited }
}

fn column_range(puzzle: Puzzle, column: Size, span: Span) -> Range {
  proved require column < puzzle.width() and is_span_of(puzzle, puzzle.height(), column, span)
  claim puzzle.are_ends_of(:column(column), result.low, result.high)
  claim result.is_unlimited == any row in 0..puzzle.height() { puzzle.is_unlimited(row, column) }

  is_unlimited = any row in 0..puzzle.height() { puzzle.is_unlimited(row, column) }
  Range { low: Int(-span.high), high: Int(-span.low), is_unlimited }
}

fn grand_range(puzzle: ProofOnly<Puzzle>, span: Span, is_unlimited: Bool) -> SumRange {
  proved require is_span_of(puzzle, puzzle.height(), puzzle.width(), span)
  claim puzzle.are_ends_of(:grand, result.low, result.high) and result.is_unlimited == is_unlimited

  SumRange { low: span.low, high: span.high, is_unlimited }
}

// A total that its clue left open, but that has the same value in every filling.
pub data ForcedTotal { total: Total, value: Sum }

// Says whether a total's range has just that value, though its clue allows more.
pub spec fn TotalRanges.force(self, forced: ForcedTotal, puzzle: Puzzle) -> Bool {
  not puzzle.is_given(forced.total) and match forced.total {
    :row(row) => @rows.get(row) is some(range) and range.low == forced.value == range.high
    :column(column) =>
      @columns.get(column) is some(range) and range.low == forced.value == range.high
    :grand => @grand.low == forced.value == @grand.high
  }
}

// Says whether the rows come in order, then the columns and then the grand total, with none twice.
pub spec fn are_in_order(totals: [ForcedTotal]) -> Bool {
  every at, later in totals {
    every earlier in totals[..at] { precedes(earlier.total, later.total) }
  }
}

pub spec fn precedes(total: Total, other: Total) -> Bool {
  match (total, other) {
    (:row(a), :row(b)) | (:column(a), :column(b)) => a < b
    (:row(_), _) | (:column(_), :grand) => true
    else => false
  }
}

internal fn TotalRanges.forced(self, puzzle: Puzzle) -> List<ForcedTotal> {
  claim every total: ForcedTotal { result.has(total) == @force(total, puzzle) }
  claim are_in_order(result)

  var forced = List<ForcedTotal>()
  for row, range in @rows {
    // Each total comes after all those that are listed already.
    invariant are_in_order(forced) and every listed in forced { precedes(listed.total, :row(row)) }

    if range.is_single() and not puzzle.is_given(:row(row)) {
      forced.push(ForcedTotal { total: :row(row), value: range.low })
    }
  }

  for column, range in @columns {
    // The same goes for the columns.
    invariant are_in_order(forced)
      and every listed in forced { precedes(listed.total, :column(column)) }

    if range.is_single() and not puzzle.is_given(:column(column)) {
      forced.push(ForcedTotal { total: :column(column), value: range.low })
    }
  }

  if @grand.is_single() and not puzzle.is_given(:grand) {
    forced.push(ForcedTotal { total: :grand, value: @grand.low })
  }

  forced
}
