// What survives of a table: its totals, and what's known about each cell.

import ./clue { Clue, Fault }

// A table's cells, as a list of rows.
pub type Table = List<List<Int>>

// The whole numbers from low to high, with both ends included.
pub data Range { low: Int, high: Int } where 0 <= low <= high

pub fn Range.has(self, value: Int) -> Bool { @low <= value <= @high }

pub fn Range.is_single(self) -> Bool { @low == @high }

Range is Shown {
  fn text(self) -> Text {
    if @is_single() { "{@low}" } else { "{@low} to {@high}" }
  }
}

pub type InputError =
  | negative_row_total(Int)
  | negative_column_total(Int)
  | no_such_cell(Int, Int)
  | negative_clue(Int, Int)
  | reversed_bounds(Int, Int)
  | step_below_one(Int, Int)
  | not_a_multiple(Int, Int)

InputError is Shown {
  fn text(self) -> Text {
    match self {
      :negative_row_total(row) => "the total of row {row} is negative"
      :negative_column_total(column) => "the total of column {column} is negative"
      :no_such_cell(row, column) => "there's no cell at row {row}, column {column}"
      :negative_clue(row, column) => "the clue for row {row}, column {column} is negative"
      :reversed_bounds(row, column) => "the bounds for row {row}, column {column} are reversed"
      :step_below_one(row, column) => "the step for row {row}, column {column} is below 1"
      :not_a_multiple(row, column) =>
        "the figure for row {row}, column {column} isn't a multiple of its step"
    }
  }
}

fn cell_error(row: Int, column: Int, fault: Fault) -> InputError {
  match fault {
    :negative => :negative_clue(row, column)
    :reversed => :reversed_bounds(row, column)
    :step_below_one => :step_below_one(row, column)
    :not_a_multiple => :not_a_multiple(row, column)
  }
}

internal const largest = Int.max_value()

pub type Puzzle {
  pub readonly row_totals: List<Int>,
  pub readonly column_totals: List<Int>,
  pub readonly bounds: List<List<Range>>,
}
  claim every total in @row_totals { total >= 0 }
  claim every total in @column_totals { total >= 0 }
  claim @bounds.size == @row_totals.size
  claim every row in @bounds { row.size == @column_totals.size }

// Makes a puzzle in which every cell is unknown.
pub fn Puzzle.new(row_totals: [Int], column_totals: [Int]) -> Puzzle fails InputError {
  claim fails == (row_totals.any(total => total < 0) or column_totals.any(total => total < 0))
  claim if succeeds {
    result.row_totals == row_totals and result.column_totals == column_totals
  }

  claim if succeeds {
    every row in result.bounds {
      every bounds in row { bounds.low == 0 and bounds.high == Int.max_value() }
    }
  }

  claim if fails InputError(error) {
    match error {
      :negative_row_total(row) => row_totals.get(row) is some(total) and total < 0
      :negative_column_total(column) => column_totals.get(column) is some(total) and total < 0
      else => false
    }
  }

  if row_totals.find_where(total => total < 0) is some(row) { fail :negative_row_total(row) }
  if column_totals.find_where(total => total < 0) is some(column) {
    fail :negative_column_total(column)
  }

  unknown_row = List.filled(column_totals.size, Range { low: 0, high: largest })
  Puzzle { row_totals, column_totals, bounds: List.filled(row_totals.size, unknown_row) }
}

pub fn Puzzle.height(self) -> Size { @row_totals.size }

pub fn Puzzle.width(self) -> Size { @column_totals.size }

pub fn Puzzle.has_cell(self, row: Int, column: Int) -> Bool {
  0 <= row < @height() and 0 <= column < @width()
}

// Says what's known about a cell, in place of any earlier clue for it.
pub fn Puzzle.set(edit self, row: Int, column: Int, clue: Clue) fails InputError {
  claim succeeds == (@has_cell(row, column) and clue.is_valid())
  claim if fails { identical(self, old self) }
  claim @row_totals == old @row_totals and @column_totals == old @column_totals
  claim if succeeds {
    every value: Int { @bounds[row][column].has(value) == clue.allows(value) }
  }

  claim every r in 0..@height() {
    every c in 0..@width() {
      (r == row and c == column) or @bounds[r][c] == (old @bounds)[r][c]
    }
  }

  claim if fails InputError(error) {
    error
      == if not @has_cell(row, column) {
        :no_such_cell(row, column)
      } else if clue is :between(least, most) and 0 <= most < least {
        :reversed_bounds(row, column)
      } else if clue is :rounded(figure, step) and figure >= 0 {
        if step < 1 { :step_below_one(row, column) } else { :not_a_multiple(row, column) }
      } else {
        :negative_clue(row, column)
      }
  }

  if not @has_cell(row, column) { fail :no_such_cell(row, column) }
  if clue.fault() is some(fault) { fail cell_error(row, column, fault) }
  @bounds[row][column] = Range { low: Int(clue.low()), high: Int(min(clue.high(), largest)) }
}

// Says whether a table has the puzzle's shape, and keeps every cell within its bounds.
pub spec fn Puzzle.allows(self, table: Table) -> Bool {
  table.size == @height()
    and (every values in table { values.size == @width() })
    and every row in 0..@height() {
      every column in 0..@width() {
        @bounds[row][column].low <= table[row][column] <= @bounds[row][column].high
      }
    }
}

// Says whether a table is a valid answer to the puzzle.
pub spec fn Puzzle.is_filling(self, table: Table) -> Bool {
  @allows(table)
    and (every row in 0..@height() { row_sum(table, row) == @row_totals[row] })
    and every column in 0..@width() { column_sum(table, column) == @column_totals[column] }
}

pub spec fn cell_of(table: Table, row: Int, column: Int) -> Int {
  values = table.get(row) else return 0
  values.get(column) else 0
}

pub spec fn row_sum(table: Table, row: Int) -> Int {
  if 0 <= row < table.size { table[row].sum() } else { 0 }
}

pub spec fn column_sum(table: Table, column: Int) -> Int {
  table.sum(values => values.get(column) else 0)
}

// Says whether a range is the tightest one that holds a cell's value in every filling.
pub spec fn Puzzle.is_range_of(self, row: Int, column: Int, range: Range) -> Bool {
  0 <= row < @height()
    and 0 <= column < @width()
    and (every table: Table {
      if @is_filling(table) { range.low <= table[row][column] <= range.high }
    })
    and (any table: Table { @is_filling(table) and table[row][column] == range.low })
    and (any table: Table { @is_filling(table) and table[row][column] == range.high })
}
