// What it means for a conflict to be true of a puzzle. Only claims and proofs use this, and it's
// written apart from the code that works a conflict out.

part of conflict

// Says whether all that the conflict reports is true of the puzzle.
pub spec fn Conflict.explains(self, puzzle: Puzzle) -> Bool {
  @is_true_of(puzzle)
    and @has_no_negative_limit()
    and if @grand_total is some(total) {
      // The other clues can all be met, with a grand total that misses its own by just the gap.
      any table: Table {
        puzzle.allows(table) and puzzle.meets_lines(table) and grand_sum(table) == total.limit(@gap)
      }
    }
}

pub spec fn Conflict.is_true_of(self, puzzle: Puzzle) -> Bool {
  opaque
  @is_real(puzzle)
    and @has_exact_totals(puzzle)
    and @marks_exact_sums(puzzle)
    and @has_exact_gap(puzzle)
    and @spares_missing_totals(puzzle)
    and @needs_empty_lines(puzzle)
    and every table: Table {
      if puzzle.allows(table) { @limit_holds_in(table) }
    }
}

// Says whether every missing total that's named is too small, even as the largest Int.
pub spec fn Conflict.spares_missing_totals(self, puzzle: Puzzle) -> Bool {
  (if @are_too_large(:rows) {
    every row in @rows { puzzle.row_clues.get(row) != Clue.unknown }
  })
    and if @are_too_large(:columns) {
      every column in @columns { puzzle.column_clues.get(column) != Clue.unknown }
    }
}

// Says whether every line that's named and adds 0 to its sum is on the smaller side, and is needed
// there. Without it, its cells could make up the whole gap, or some of the grand total's.
pub spec fn Conflict.needs_empty_lines(self, puzzle: Puzzle) -> Bool {
  needed = if @grand_total is none { @gap } else { 1 }
  (every row in @rows {
    if end_at(puzzle.row_clues, row, @are_too_large(:rows)) == 0 {
      not @are_too_large(:rows) and @room_in_row(puzzle, row) >= needed
    }
  })
    and every column in @columns {
      if end_at(puzzle.column_clues, column, @are_too_large(:columns)) == 0 {
        not @are_too_large(:columns) and @room_in_column(puzzle, column) >= needed
      }
    }
}

// How much more leeway a row's cells would have if it weren't named.
pub spec fn Conflict.room_in_row(self, puzzle: Puzzle, row: Int) -> Int {
  range_list(0, puzzle.width()).sum(column => {
    @leeway_if(puzzle, row, column, false, true) - @leeway(puzzle, row, column)
  })
}

pub spec fn Conflict.room_in_column(self, puzzle: Puzzle, column: Int) -> Int {
  range_list(0, puzzle.height()).sum(row => {
    @leeway_if(puzzle, row, column, true, false) - @leeway(puzzle, row, column)
  })
}

// Says whether the conflict names lines of the puzzle, and no table within the bounds meets the
// totals that it names.
pub spec fn Conflict.is_real(self, puzzle: Puzzle) -> Bool {
  (every row in @rows { row < puzzle.height() })
    and (every column in @columns { column < puzzle.width() })
    and every table: Table { not @is_met_by(puzzle, table) }
}

pub spec fn Conflict.is_met_by(self, puzzle: Puzzle, table: Table) -> Bool {
  puzzle.allows(table)
    and (@grand_total is none or puzzle.grand_clue.allows(grand_sum(table)))
    and (every row in @rows { puzzle.meets_row(table, row) })
    and every column in @columns { puzzle.meets_column(table, column) }
}

pub spec fn Conflict.has_exact_totals(self, puzzle: Puzzle) -> Bool {
  @row_total == @rows.sum(row => end_at(puzzle.row_clues, row, @are_too_large(:rows)))
    and @column_total
      == @columns.sum(column => end_at(puzzle.column_clues, column, @are_too_large(:columns)))
    and (if @grand_total is some(total) {
      clue = puzzle.grand_clue
      total.sum == (if total.is_too_large { clue.low() } else { clue.high() })
        and (total.is_too_large or clue.has_upper_end())
        and total.is_exact == (clue.low() == clue.high())
    })
}

// Says whether the sums that are called exact are just those of exact totals.
pub spec fn Conflict.marks_exact_sums(self, puzzle: Puzzle) -> Bool {
  @are_rows_exact == (every row in @rows { is_exact_at(puzzle.row_clues, row) })
    and @are_columns_exact == every column in @columns { is_exact_at(puzzle.column_clues, column) }
}

pub spec fn end_at(clues: [Clue], at: Int, is_lower: Bool) -> Int {
  clue = clues.get(at) else return 0
  if is_lower { clue.low() } else { clue.int_high() }
}

pub spec fn is_exact_at(clues: [Clue], at: Int) -> Bool {
  end_at(clues, at, true) == end_at(clues, at, false)
}

// Says whether the gap is what's left of one side's excess, once each cell has done all that its
// bounds allow.
pub spec fn Conflict.has_exact_gap(self, puzzle: Puzzle) -> Bool {
  grand_total = @grand_total?.sum else 0
  @gap
    == @excess(@row_total, @column_total, grand_total)
      - range_list(0, puzzle.height()).sum(row => @row_leeway(puzzle, row))
}

// How far the side that's too large exceeds the other, given an amount for each sort of total.
pub spec fn Conflict.excess(self, in_rows: Int, in_columns: Int, in_all: Int) -> Int {
  if @grand_total is some(total) {
    if total.is_too_large { in_all - in_rows - in_columns } else { in_rows + in_columns - in_all }
  } else if @too_large is :rows {
    in_rows - in_columns
  } else {
    in_columns - in_rows
  }
}

pub spec fn Conflict.row_leeway(self, puzzle: Puzzle, row: Int) -> Int {
  range_list(0, puzzle.width()).sum(column => @leeway(puzzle, row, column))
}

// The most that a cell can add to the side that's too large, less what it adds to the other side.
pub spec fn Conflict.leeway(self, puzzle: Puzzle, row: Int, column: Int) -> Int {
  @leeway_if(puzzle, row, column, true, true)
}

// The same, if the cell's row or its column is left out of the conflict.
pub spec fn Conflict.leeway_if(
  self,
  puzzle: Puzzle,
  row: Int,
  column: Int,
  keeps_row: Bool,
  keeps_column: Bool,
) -> Int {
  if not (0 <= row < puzzle.height() and 0 <= column < puzzle.width()) { return 0 }
  bounds = puzzle.bounds[row][column]
  (has_row, has_column) = (keeps_row and @rows.has(row), keeps_column and @columns.has(column))
  count = @excess(if has_row { 1 } else { 0 }, if has_column { 1 } else { 0 }, 1)
  if count > 0 { bounds.high } else if count < 0 { -bounds.low } else { 0 }
}

// Says whether a table bears out the limit that the conflict's sentence states.
pub spec fn Conflict.limit_holds_in(self, table: Table) -> Bool {
  in_rows = @rows.sum(row => row_sum(table, row))
  in_columns = @columns.sum(column => column_sum(table, column))
  if @grand_total is some(total) {
    return if total.is_too_large {
      grand_sum(table) <= total.limit(@gap) or in_rows > @row_total or in_columns > @column_total
    } else {
      grand_sum(table) >= total.limit(@gap) or in_rows < @row_total or in_columns < @column_total
    }
  }

  match @limit() {
    :at_least(:rows, least) => in_rows >= least
    :at_least(:columns, least) => in_columns >= least
    :at_most(:rows, most) => in_rows <= most or in_columns > @column_total
    :at_most(:columns, most) => in_columns <= most or in_rows > @row_total
  }
}

// Says whether the sentence's limit, as in "hold at most 5", is 0 or more.
pub spec fn Conflict.has_no_negative_limit(self) -> Bool {
  if @grand_total is some(total) { return total.limit(@gap) >= 0 }
  match @limit() {
    :at_least(_, limit) | :at_most(_, limit) => limit >= 0
  }
}

// No table that meets the other clues has a grand total that's nearer to its own than the gap.
pub proof fn no_grand_total_is_nearer(conflict: Conflict, puzzle: Puzzle, table: Table) {
  require conflict.explains(puzzle) and conflict.grand_total is not none
  require puzzle.allows(table) and puzzle.meets_lines(table)
  claim every allowed: Sum {
    if puzzle.grand_clue.allows(allowed) {
      max(grand_sum(table) - allowed, allowed - grand_sum(table)) >= conflict.gap
    }
  }

  prove conflict.limit_holds_in(table)

  named_lines_keep_to_their_ends(conflict, puzzle, table)
}
