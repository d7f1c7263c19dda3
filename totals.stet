// What a solution says about the totals: how far each can move, and which are forced.

import ./grid { Span }
import ./puzzle { Puzzle, Range, Sum, SumRange, Total }

pub data TotalRanges { rows: List<Range>, columns: List<Range>, grand: SumRange }

pub spec fn TotalRanges.fit(self, puzzle: Puzzle) -> Bool {
  @rows.size == puzzle.height() and @columns.size == puzzle.width()
}

// Says whether each range is the tightest one that holds its total in every filling.
pub spec fn TotalRanges.are_tightest(self, puzzle: Puzzle) -> Bool {
  @fit(puzzle)
    and (every row, range in @rows { puzzle.are_ends_of(:row(row), range.low, range.high) })
    and (every column, range in @columns {
      puzzle.are_ends_of(:column(column), range.low, range.high)
    })
    and puzzle.are_ends_of(:grand, @grand.low, @grand.high)
}

// Says whether the ranges that are called unlimited are just those with an unlimited cell.
pub spec fn TotalRanges.mark_the_unlimited(self, puzzle: Puzzle) -> Bool {
  (height, width) = (puzzle.height(), puzzle.width())
  @fit(puzzle)
    and (every row in 0..height {
      @rows[row].is_unlimited == any column in 0..width { puzzle.is_unlimited(row, column) }
    })
    and (every column in 0..width {
      @columns[column].is_unlimited == any row in 0..height { puzzle.is_unlimited(row, column) }
    })
    and @grand.is_unlimited == any row in 0..height {
      any column in 0..width { puzzle.is_unlimited(row, column) }
    }
}

// Reads the totals' ranges from those of the cells in the puzzle's grid.
internal fn TotalRanges.new(puzzle: Puzzle, spans: [List<Span>]) -> TotalRanges {
  (height, width) = (puzzle.height(), puzzle.width())
  corner = spans[height][width]
  rows = List.filled_by(height, row => {
    negated(spans[row][width], any column in 0..width { puzzle.is_unlimited(row, column) })
  })

  columns = List.filled_by(width, column => {
    negated(spans[height][column], any row in 0..height { puzzle.is_unlimited(row, column) })
  })

  is_unlimited = rows.any(range => range.is_unlimited)
  TotalRanges {
    rows,
    columns,
    grand: SumRange { low: corner.low, high: corner.high, is_unlimited },
  }
}

fn negated(span: Span, is_unlimited: Bool) -> Range {
  Range { low: Int(-span.high), high: Int(-span.low), is_unlimited }
}

// A total that its clue left open, but that has the same value in every filling.
pub data ForcedTotal { total: Total, value: Sum }

// Says whether a total's range has just that value, though its clue allows more.
pub spec fn TotalRanges.force(self, forced: ForcedTotal, puzzle: Puzzle) -> Bool {
  not puzzle.is_given(forced.total) and match forced.total {
    :row(row) => @rows.get(row) is some(range) and range.low == forced.value == range.high
    :column(column) =>
      @columns.get(column) is some(range) and range.low == forced.value == range.high
    :grand => @grand.low == forced.value == @grand.high
  }
}

// Says whether the rows come in order, then the columns and then the grand total, with none twice.
pub spec fn are_in_order(totals: [ForcedTotal]) -> Bool {
  every at, later in totals {
    every earlier in totals[..at] { precedes(earlier.total, later.total) }
  }
}

pub spec fn precedes(total: Total, other: Total) -> Bool {
  match (total, other) {
    (:row(a), :row(b)) | (:column(a), :column(b)) => a < b
    (:row(_), _) | (:column(_), :grand) => true
    else => false
  }
}

internal fn TotalRanges.forced(self, puzzle: Puzzle) -> List<ForcedTotal> {
  claim every total: ForcedTotal { result.has(total) == @force(total, puzzle) }
  claim are_in_order(result)

  var forced = List<ForcedTotal>()
  for row, range in @rows {
    if range.is_single() and not puzzle.is_given(:row(row)) {
      forced.push(ForcedTotal { total: :row(row), value: range.low })
    }
  }

  for column, range in @columns {
    if range.is_single() and not puzzle.is_given(:column(column)) {
      forced.push(ForcedTotal { total: :column(column), value: range.low })
    }
  }

  if @grand.is_single() and not puzzle.is_given(:grand) {
    forced.push(ForcedTotal { total: :grand, value: @grand.low })
  }

  forced
}
