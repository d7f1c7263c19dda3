// Why a conflict's figures are right. They're worked out from a comparison's flags, but are claimed
// of the lists of rows and columns that the caller gets.

part of conflict

spec fn Conflict.is_made_from(self, comparison: Comparison, puzzle: Puzzle) -> Bool {
  lists_lines(@rows, comparison, 0, puzzle.height())
    and lists_lines(@columns, comparison, puzzle.height(), puzzle.width())
    and @are_too_large(:rows) == comparison.larger.has_rows
    and @are_too_large(:columns) == comparison.larger.has_columns
    and @grand_total == grand_total_in(comparison.larger, puzzle.grand_clue)
    and @row_total == comparison.row_ends(puzzle)
    and @column_total == comparison.column_ends(puzzle)
    and @gap == comparison.exact_gap(puzzle)
}

// Says whether every line that the conflict names is one of the comparison's.
internal spec fn Conflict.is_within(self, comparison: Comparison, puzzle: Puzzle) -> Bool {
  (every row in @rows { comparison.has(row) and row < puzzle.height() })
    and every column in @columns { comparison.has(puzzle.height() + column) }
}

// Says whether the indexes are just those of the compared lines, among the `count` from `first` on.
spec fn lists_lines(indexes: [Size], comparison: Comparison, first: Int, count: Size) -> Bool {
  (every index in indexes { index < count })
    and every index in 0..count { indexes.has(index) == comparison.has(first + index) }
}

proof fn totals_are_exact(conflict: Conflict, comparison: Comparison, puzzle: Puzzle) {
  require conflict.is_made_from(comparison, puzzle)
  require if comparison.larger is :lines { puzzle.grand_clue.has_upper_end() }
  claim conflict.has_exact_totals(puzzle)

  sum_over_listed(
    conflict.rows,
    puzzle.height(),
    row => end_at(puzzle.row_clues, row, conflict.are_too_large(:rows)),
    row => comparison.row_end(puzzle, row),
  )
  sum_over_listed(
    conflict.columns,
    puzzle.width(),
    column => end_at(puzzle.column_clues, column, conflict.are_too_large(:columns)),
    column => comparison.column_end(puzzle, column),
  )
}

proof fn gap_is_exact(conflict: Conflict, comparison: Comparison, puzzle: Puzzle) {
  require conflict.is_made_from(comparison, puzzle)
  claim conflict.has_exact_gap(puzzle)

  prove every row in 0..puzzle.height() {
    conflict.row_leeway(puzzle, row) == comparison.row_leeway(puzzle, row)
  } by {
    sum_same(
      range_list(0, puzzle.width()),
      column => conflict.leeway(puzzle, row, column),
      column => comparison.leeway(puzzle, row, column),
    )
  }

  sum_same(
    range_list(0, puzzle.height()),
    row => conflict.row_leeway(puzzle, row),
    row => comparison.row_leeway(puzzle, row),
  )
}

proof fn empty_lines_are_needed(conflict: Conflict, comparison: Comparison, puzzle: Puzzle) {
  require conflict.is_made_from(comparison, puzzle) and comparison.needs_empty_lines(puzzle)
  claim conflict.needs_empty_lines(puzzle) and conflict.spares_missing_totals(puzzle)

  prove every row in conflict.rows {
    comparison.larger.has_rows or conflict.room_in_row(puzzle, row) == comparison.room(puzzle, row)
  } by {
    if not comparison.larger.has_rows { row_has_same_room(conflict, comparison, puzzle, row) }
  }

  prove every column in conflict.columns {
    comparison.larger.has_columns
      or conflict.room_in_column(puzzle, column)
        == comparison.room(puzzle, puzzle.height() + column)
  } by {
    if not comparison.larger.has_columns {
      column_has_same_room(conflict, comparison, puzzle, column)
    }
  }
}

proof fn row_has_same_room(conflict: Conflict, comparison: Comparison, puzzle: Puzzle, row: Size) {
  require conflict.is_made_from(comparison, puzzle)
  require conflict.rows.has(row) and not comparison.larger.has_rows
  claim conflict.room_in_row(puzzle, row) == comparison.room(puzzle, row)

  sum_same(
    range_list(0, puzzle.width()),
    column => conflict.leeway_if(puzzle, row, column, false, true)
      - conflict.leeway(puzzle, row, column),
    column => comparison.room_at(puzzle, row, column),
  )
}

proof fn column_has_same_room(
  conflict: Conflict,
  comparison: Comparison,
  puzzle: Puzzle,
  column: Size,
) {
  require conflict.is_made_from(comparison, puzzle)
  require conflict.columns.has(column) and not comparison.larger.has_columns
  claim conflict.room_in_column(puzzle, column) == comparison.room(puzzle, puzzle.height() + column)

  sum_same(
    range_list(0, puzzle.height()),
    row => conflict.leeway_if(puzzle, row, column, true, false)
      - conflict.leeway(puzzle, row, column),
    row => comparison.room_at(puzzle, puzzle.height() + column, row),
  )
}

proof fn limit_holds(conflict: Conflict, comparison: Comparison, puzzle: Puzzle, table: Table) {
  require conflict.is_made_from(comparison, puzzle) and puzzle.allows(table)
  claim conflict.limit_holds_in(table)

  excess_is_within_leeway(comparison, puzzle, table)
  sum_over_listed(
    conflict.rows,
    puzzle.height(),
    row => row_sum(table, row),
    row => comparison.row_part(table, row),
  )
  sum_over_listed(
    conflict.columns,
    puzzle.width(),
    column => column_sum(table, column),
    column => comparison.column_part(puzzle, table, column),
  )
}

proof fn named_lines_keep_to_their_ends(conflict: Conflict, puzzle: Puzzle, table: Table) {
  require conflict.has_exact_totals(puzzle)
  require every row in conflict.rows { puzzle.meets_row(table, row) }
  require every column in conflict.columns { puzzle.meets_column(table, column) }

  spec in_rows = conflict.rows.sum(row => row_sum(table, row))
  spec in_columns = conflict.columns.sum(column => column_sum(table, column))
  claim if conflict.are_too_large(:rows) {
    in_rows >= conflict.row_total
  } else {
    in_rows <= conflict.row_total
  }

  claim if conflict.are_too_large(:columns) {
    in_columns >= conflict.column_total
  } else {
    in_columns <= conflict.column_total
  }
}

proof fn limit_rules_out(conflict: Conflict, puzzle: Puzzle, table: Table) {
  require conflict.has_exact_totals(puzzle) and conflict.limit_holds_in(table)
  claim not conflict.is_met_by(puzzle, table)

  if conflict.is_met_by(puzzle, table) { named_lines_keep_to_their_ends(conflict, puzzle, table) }
}

// A limit can only be negative if it supposes that an overfull line meets its total. Otherwise it
// holds of the table in which every cell is at its lower bound.
pub proof fn limit_is_not_negative(conflict: Conflict, puzzle: Puzzle) {
  require conflict.is_true_of(puzzle) and conflict.grand_total is none
  require conflict.rows.is_empty() or conflict.columns.is_empty() or all_lows_fit(puzzle)
  claim conflict.has_no_negative_limit()

  spec lows = puzzle.bounds.map(cells => cells.map(bounds => bounds.low))
  prove puzzle.allows(lows)
  prove conflict.limit_holds_in(lows)
  prove every row in 0..puzzle.height() {
    0 <= row_sum(lows, row) == puzzle.bounds[row].sum(bounds => bounds.low)
  }

  prove every column in 0..puzzle.width() {
    0 <= column_sum(lows, column) == puzzle.bounds.sum(cells => low_at(cells, column))
  }

  spec in_rows = conflict.rows.sum(row => row_sum(lows, row))
  spec in_columns = conflict.columns.sum(column => column_sum(lows, column))
  prove in_rows >= 0 and in_columns >= 0 and conflict.row_total >= 0 and conflict.column_total >= 0
  if conflict.too_large is :rows and not conflict.rows.is_empty() {
    prove every column in conflict.columns { column_lows_fit(puzzle, column) }
    prove in_columns <= conflict.column_total
  }

  if conflict.too_large is :columns and not conflict.columns.is_empty() {
    prove every row in conflict.rows { lows_fit(puzzle, row) }
    prove in_rows <= conflict.row_total
  }
}

// If a table meets the other clues and comes as near to the grand total's as a conflict's limit,
// then that's the nearest grand total possible.
pub proof fn nearest_table_explains(conflict: Conflict, puzzle: Puzzle, table: Table) {
  require conflict.is_true_of(puzzle) and puzzle.allows(table) and puzzle.meets_lines(table)
  require conflict.grand_total is some(total)
    and if total.is_too_large {
      grand_sum(table) >= total.limit(conflict.gap)
    } else {
      grand_sum(table) <= total.limit(conflict.gap)
    }

  claim conflict.explains(puzzle)

  named_lines_keep_to_their_ends(conflict, puzzle, table)
}

// A conflict between rows and columns is true whatever the totals that it doesn't name are.
pub proof fn other_totals_are_ignored(conflict: Conflict, puzzle: Puzzle, other: Puzzle) {
  require conflict.explains(puzzle) and conflict.grand_total is none
  require other.bounds == puzzle.bounds and other.width() == puzzle.width()
  require every row in conflict.rows { other.row_clues.get(row) == puzzle.row_clues.get(row) }
  require every column in conflict.columns {
    other.column_clues.get(column) == puzzle.column_clues.get(column)
  }

  claim conflict.explains(other)

  prove conflict.is_real(other)
  prove conflict.has_exact_totals(other)
  prove conflict.marks_exact_sums(other)
  prove every row in 0..puzzle.height() {
    conflict.row_leeway(other, row) == conflict.row_leeway(puzzle, row)
  }

  prove conflict.has_exact_gap(other)
  prove every row in conflict.rows {
    conflict.room_in_row(other, row) == conflict.room_in_row(puzzle, row)
  }

  prove every column in conflict.columns {
    conflict.room_in_column(other, column) == conflict.room_in_column(puzzle, column)
  }

  prove conflict.needs_empty_lines(other)
}
