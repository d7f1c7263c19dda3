// Why a conflict's figures are right. They're worked out from a region's flags, but are claimed of
// the lists of rows and columns that the caller gets.

part of conflict

spec fn Conflict.is_made_from(self, region: Region, puzzle: Puzzle) -> Bool {
  lists_lines(@rows, region, 0, puzzle.height())
    and lists_lines(@columns, region, puzzle.height(), puzzle.width())
    and @too_large == region.side
    and @row_total == region.sum_from(0, puzzle.row_totals)
    and @column_total == region.sum_from(puzzle.height(), puzzle.column_totals)
    and @gap == region.excess(puzzle.row_totals, puzzle.column_totals) - region.total_limit(puzzle)
}

// Says whether the indexes are just those of the region's lines, among the `count` from `first` on.
spec fn lists_lines(indexes: [Size], region: Region, first: Int, count: Size) -> Bool {
  (every index in indexes { index < count })
    and every index in 0..count { indexes.has(index) == region.has(first + index) }
}

// A sum over some indexes equals a sum over all of them, in which the others count as 0.
proof fn sum_over_listed(
  indexes: [Size],
  count: Size,
  term: fn(Int) -> Int,
  padded: fn(Int) -> Int,
) {
  require is_increasing(indexes), every index in indexes { index < count }
  require every index in 0..count {
    padded(index) == if indexes.has(index) { term(index) } else { 0 }
  }

  decreases count
  claim indexes.sum(index => term(index)) == range_list(0, count).sum(padded)

  if count > 0 {
    if indexes.last() == count - 1 {
      sum_over_listed(indexes[..indexes.size - 1], count - 1, term, padded)
    } else {
      sum_over_listed(indexes, count - 1, term, padded)
    }
  }
}

proof fn total_is_exact(indexes: [Size], region: Region, first: Int, totals: [Int], count: Size) {
  require totals.size == count
    and is_increasing(indexes)
    and lists_lines(indexes, region, first, count)
  claim region.sum_from(first, totals) == indexes.sum(index => totals.get(index) else 0)

  sum_over_listed(
    indexes,
    count,
    index => totals.get(index) else 0,
    at => if region.has(first + at) { totals.get(at) else 0 } else { 0 },
  )
}

proof fn figures_are_exact(conflict: Conflict, region: Region, puzzle: Puzzle) {
  require conflict.is_made_from(region, puzzle)
  claim conflict.has_exact_totals(puzzle) and conflict.has_exact_gap(puzzle)

  total_is_exact(conflict.rows, region, 0, puzzle.row_totals, puzzle.height())
  total_is_exact(conflict.columns, region, puzzle.height(), puzzle.column_totals, puzzle.width())
  prove every row in 0..puzzle.height() {
    conflict.row_leeway(puzzle, row) == region.row_limit(puzzle, row)
  } by {
    sum_same(
      range_list(0, puzzle.width()),
      column => conflict.leeway(puzzle, row, column),
      column => region.limit(puzzle, row, column),
    )
  }
}

proof fn limit_holds(conflict: Conflict, region: Region, puzzle: Puzzle, table: Table) {
  require conflict.is_made_from(region, puzzle) and puzzle.allows(table)
  claim conflict.limit_holds_in(table)

  difference_is_limited(region, puzzle, table)
  sum_over_listed(
    conflict.rows,
    puzzle.height(),
    row => row_sum(table, row),
    row => region.row_part(table, row),
  )
  sum_over_listed(
    conflict.columns,
    puzzle.width(),
    column => column_sum(table, column),
    column => region.column_part(puzzle, table, column),
  )
}
