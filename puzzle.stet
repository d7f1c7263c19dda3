// What survives of a table: what's known about each total and each cell.

part proofs/puzzle

import ./clue { Clue, Fault, ceiling, largest }

// A table's cells, as a list of rows.
pub type Table = List<List<Int>>

// A sum of Ints. It has room for 2^62 of them, which is more than fit in memory.
pub type Sum = i128 where -(1 << 125) <= it <= 1 << 125

// The whole numbers from low to high, with both ends included. A range is unlimited if no clue
// gives it an upper limit, and `high` is then just the most that the largest Int leaves room for.
pub data Range { low: Int, high: Int, is_unlimited: Bool = false } where 0 <= low <= high

pub fn Range.has(self, value: Int) -> Bool { @low <= value <= @high }

pub fn Range.is_single(self) -> Bool { @low == @high }

Range is Shown {
  fn text(self) -> Text {
    "{SumRange { low: @low, high: @high, is_unlimited: @is_unlimited }}"
  }
}

// The same for the grand total, whose ends may not fit in an Int.
pub data SumRange { low: Sum, high: Sum, is_unlimited: Bool = false } where 0 <= low <= high

pub fn SumRange.has(self, value: i128) -> Bool { @low <= value <= @high }

pub fn SumRange.is_single(self) -> Bool { @low == @high }

SumRange is Shown {
  fn text(self) -> Text {
    if @is_single() {
      "{@low}"
    } else if @is_unlimited {
      "{@low} or more"
    } else {
      "{@low} to {@high}"
    }
  }
}

// The grand total is the sum of all the cells.
pub type Total = row(Int) | column(Int) | grand

Total is Shown {
  fn text(self) -> Text {
    match self {
      :row(row) => "the total of row {row}"
      :column(column) => "the total of column {column}"
      :grand => "the grand total"
    }
  }
}

pub type InputError =
  | negative_row_total(Int)
  | negative_column_total(Int)
  | no_such_cell(Int, Int)
  | negative_clue(Int, Int)
  | reversed_bounds(Int, Int)
  | step_below_one(Int, Int)
  | not_a_multiple(Int, Int)
  | no_such_total(Total)
  | bad_total_clue(Total, Fault)

InputError is Shown {
  fn text(self) -> Text {
    match self {
      :negative_row_total(row) => "the total of row {row} is negative"
      :negative_column_total(column) => "the total of column {column} is negative"
      :no_such_cell(row, column) => "there's no cell at row {row}, column {column}"
      :negative_clue(row, column) => "the clue for row {row}, column {column} is negative"
      :reversed_bounds(row, column) => "the bounds for row {row}, column {column} are reversed"
      :step_below_one(row, column) => "the step for row {row}, column {column} is below 1"
      :not_a_multiple(row, column) =>
        "the figure for row {row}, column {column} isn't a multiple of its step"
      :no_such_total(total) => "{total} doesn't exist"
      :bad_total_clue(total, :negative) => "the clue for {total} is negative"
      :bad_total_clue(total, :reversed) => "the bounds for {total} are reversed"
      :bad_total_clue(total, :step_below_one) => "the step for {total} is below 1"
      :bad_total_clue(total, :not_a_multiple) =>
        "the figure for {total} isn't a multiple of its step"
    }
  }
}

fn cell_error(row: Int, column: Int, fault: Fault) -> InputError {
  match fault {
    :negative => :negative_clue(row, column)
    :reversed => :reversed_bounds(row, column)
    :step_below_one => :step_below_one(row, column)
    :not_a_multiple => :not_a_multiple(row, column)
  }
}

pub type Puzzle {
  pub readonly row_clues: List<Clue>,
  pub readonly column_clues: List<Clue>,

  // The least that each of those clues allows, which is the total itself if it's exact.
  pub readonly row_totals: List<Int>,
  pub readonly column_totals: List<Int>,

  pub readonly grand_clue: Clue,
  pub readonly bounds: List<List<Range>>,
  pub readonly has_upper_end: List<List<Bool>>,  // Whether each cell's own clue has one.
}
  claim are_lower_ends(@row_totals, @row_clues) and are_lower_ends(@column_totals, @column_clues)
  claim @bounds.size == @row_totals.size
  claim every row in @bounds { row.size == @column_totals.size }
  claim @has_upper_end.size == @row_totals.size
  claim every row in @has_upper_end { row.size == @column_totals.size }
  claim @grand_clue.is_valid()

pub spec fn are_lower_ends(totals: [Int], clues: [Clue]) -> Bool {
  totals.size == clues.size
    and every at, clue in clues { clue.is_valid() and clue.low() == totals[at] }
}

// Makes a puzzle in which every cell is unknown, and every total is missing.
pub fn Puzzle.of_size(height: Size, width: Size) -> Puzzle {
  claim result.height() == height and result.width() == width and result.has_only_line_clues()
  claim every clue in result.row_clues { clue is :unknown }
  claim every clue in result.column_clues { clue is :unknown }

  Puzzle {
    row_clues: List.filled(height, Clue.unknown),
    column_clues: List.filled(width, Clue.unknown),
    row_totals: List.filled(height, 0),
    column_totals: List.filled(width, 0),
    grand_clue: :unknown,
    bounds: List.filled(height, List.filled(width, Range { low: 0, high: largest })),
    has_upper_end: List.filled(height, List.filled(width, false)),
  }
}

// Says whether nothing is known, except perhaps about the rows' and the columns' totals.
pub spec fn Puzzle.has_only_line_clues(self) -> Bool {
  @grand_clue is :unknown
    and (every row in @has_upper_end { not row.has(true) })
    and every row in @bounds {
      every bounds in row { bounds.low == 0 and bounds.high == Int.max_value() }
    }
}

// Makes a puzzle with exact row and column totals, in which every cell is unknown.
pub fn Puzzle.new(row_totals: [Int], column_totals: [Int]) -> Puzzle fails InputError {
  claim fails == (row_totals.any(total => total < 0) or column_totals.any(total => total < 0))
  claim if succeeds {
    result.row_totals == row_totals and result.column_totals == column_totals
  }

  claim if succeeds {
    (every row, total in row_totals { result.row_clues[row] == :known(total) })
      and (every column, total in column_totals { result.column_clues[column] == :known(total) })
      and result.has_only_line_clues()
  }

  claim if fails InputError(error) {
    match error {
      :negative_row_total(row) => row_totals.get(row) is some(total) and total < 0
      :negative_column_total(column) => column_totals.get(column) is some(total) and total < 0
      else => false
    }
  }

  if row_totals.find_where(total => total < 0) is some(row) { fail :negative_row_total(row) }
  if column_totals.find_where(total => total < 0) is some(column) {
    fail :negative_column_total(column)
  }

  Puzzle {
    ..Puzzle.of_size(row_totals.size, column_totals.size),
    row_clues: row_totals.map(total => Clue.known(total)),
    column_clues: column_totals.map(total => Clue.known(total)),
    row_totals,
    column_totals,
  }
}

pub fn Puzzle.height(self) -> Size { @row_totals.size }

pub fn Puzzle.width(self) -> Size { @column_totals.size }

// A puzzle's lines are its rows and then its columns, so column 0 is line `height()`. Only
// comparisons use these numbers. The solver uses the grid's, which differ.
internal fn Puzzle.line_count(self) -> Size { @height() + @width() }

internal fn Puzzle.line_clue(self, line: Size) -> Clue? {
  if line < @height() { @row_clues.get(line) } else { @column_clues.get(line - @height()) }
}

internal fn Puzzle.is_missing(self, line: Size) -> Bool { @line_clue(line) is some(:unknown) }

// Returns the same puzzle with every blank line's total missing.
internal fn Puzzle.without_blank_totals(self) -> Puzzle {
  Puzzle {
    ..self,
    row_clues: @row_clues.map(clue => if clue.is_blank() { Clue.unknown } else { clue }),
    column_clues: @column_clues.map(clue => if clue.is_blank() { Clue.unknown } else { clue }),
  }
}

pub fn Puzzle.has_cell(self, row: Int, column: Int) -> Bool {
  0 <= row < @height() and 0 <= column < @width()
}

// Says what's known about a cell, in place of any earlier clue for it.
pub fn Puzzle.set(edit self, row: Int, column: Int, clue: Clue) fails InputError {
  claim succeeds == (@has_cell(row, column) and clue.is_valid())
  claim if fails { identical(self, old self) }
  claim @row_totals == old @row_totals and @column_totals == old @column_totals
  claim every total: Total { @clue_for(total) == (old self).clue_for(total) }
  claim if succeeds {
    every value: Int { @bounds[row][column].has(value) == clue.allows(value) }
  }

  claim if succeeds { @has_upper_end[row][column] == clue.has_upper_end() }
  claim every r in 0..@height() {
    every c in 0..@width() {
      (r == row and c == column)
        or (@bounds[r][c] == (old @bounds)[r][c]
          and @has_upper_end[r][c] == (old @has_upper_end)[r][c])
    }
  }

  claim if fails InputError(error) {
    error
      == if not @has_cell(row, column) {
        :no_such_cell(row, column)
      } else if clue is :between(least, most) and 0 <= most < least {
        :reversed_bounds(row, column)
      } else if clue is :rounded(figure, step) and figure >= 0 {
        if step < 1 { :step_below_one(row, column) } else { :not_a_multiple(row, column) }
      } else {
        :negative_clue(row, column)
      }
  }

  if not @has_cell(row, column) { fail :no_such_cell(row, column) }
  if clue.fault() is some(fault) { fail cell_error(row, column, fault) }
  @bounds[row][column] = Range { low: Int(clue.low()), high: Int(clue.int_high()) }
  @has_upper_end[row][column] = clue.has_upper_end()
}

// Says whether a cell gets no upper limit from its own clue, or from any of its totals'.
pub fn Puzzle.is_unlimited(self, row: Int, column: Int) -> Bool {
  @has_cell(row, column)
    and not @row_clues[row].has_upper_end()
    and not @column_clues[column].has_upper_end()
    and not @grand_clue.has_upper_end()
    and not @has_upper_end[row][column]
}

// Returns what's known about a total, or none if the table has no such total.
pub fn Puzzle.clue_for(self, total: Total) -> Clue? {
  match total {
    :row(row) => @row_clues.get(row)
    :column(column) => @column_clues.get(column)
    :grand => @grand_clue
  }
}

// Says whether a total's clue allows just one value.
pub fn Puzzle.is_given(self, total: Total) -> Bool {
  clue = @clue_for(total) else return false
  if total is :grand { clue.low() == clue.high() } else { clue.allows_one_int() }
}

// Says what's known about a total, in place of any earlier clue for it.
pub fn Puzzle.set_total(edit self, total: Total, clue: Clue) fails InputError {
  spec exists = (old self).clue_for(total) is not none
  claim succeeds == (exists and clue.is_valid())
  claim if fails { identical(self, old self) }
  claim if succeeds { @clue_for(total) == clue }
  claim every other: Total {
    other == total or @clue_for(other) == (old self).clue_for(other)
  }

  claim @bounds == old @bounds and @has_upper_end == old @has_upper_end
  claim if fails InputError(error) {
    match error {
      :no_such_total(named) => named == total and not exists
      :bad_total_clue(named, fault) => named == total and exists and clue.fault() == fault
      else => false
    }
  }

  if @clue_for(total) is none { fail :no_such_total(total) }
  if clue.fault() is some(fault) { fail :bad_total_clue(total, fault) }
  match total {
    :row(row) => {
      @row_clues[row] = clue
      @row_totals[row] = Int(clue.low())
    }
    :column(column) => {
      @column_clues[column] = clue
      @column_totals[column] = Int(clue.low())
    }
    :grand => @grand_clue = clue
  }
}

// Says whether a table has the puzzle's shape, and keeps every cell within its bounds.
pub spec fn Puzzle.allows(self, table: Table) -> Bool {
  table.size == @height()
    and (every values in table { values.size == @width() })
    and every row in 0..@height() {
      every column in 0..@width() {
        @bounds[row][column].low <= table[row][column] <= @bounds[row][column].high
      }
    }
}

// Says whether a table is a valid answer to the puzzle.
pub spec fn Puzzle.is_filling(self, table: Table) -> Bool {
  @allows(table) and @meets_lines(table) and @grand_clue.allows(grand_sum(table))
}

// Says whether a table keeps the total of each row and each column within its clue.
pub spec fn Puzzle.meets_lines(self, table: Table) -> Bool {
  (every row in 0..@height() { @meets_row(table, row) })
    and every column in 0..@width() { @meets_column(table, column) }
}

// Says whether a table is a filling, and no other has a smaller grand total.
pub spec fn Puzzle.is_smallest_filling(self, table: Table) -> Bool {
  @is_filling(table) and every other: Table {
    if @is_filling(other) { grand_sum(table) <= grand_sum(other) }
  }
}

pub spec fn Puzzle.meets_row(self, table: Table, row: Int) -> Bool {
  sum = row_sum(table, row)
  0 <= row < @height() and @row_clues[row].allows(sum) and sum <= Int.max_value()
}

pub spec fn Puzzle.meets_column(self, table: Table, column: Int) -> Bool {
  sum = column_sum(table, column)
  0 <= column < @width() and @column_clues[column].allows(sum) and sum <= Int.max_value()
}

pub spec fn cell_of(table: Table, row: Int, column: Int) -> Int {
  values = table.get(row) else return 0
  values.get(column) else 0
}

pub spec fn row_sum(table: Table, row: Int) -> Int {
  if 0 <= row < table.size { table[row].sum() } else { 0 }
}

pub spec fn column_sum(table: Table, column: Int) -> Int {
  table.sum(values => values.get(column) else 0)
}

pub spec fn grand_sum(table: Table) -> Int { table.sum(values => values.sum()) }

// Says whether a range is the tightest one that holds a cell's value in every filling.
pub spec fn Puzzle.is_range_of(self, row: Int, column: Int, range: Range) -> Bool {
  0 <= row < @height()
    and 0 <= column < @width()
    and (every table: Table {
      if @is_filling(table) { range.low <= table[row][column] <= range.high }
    })
    and (any table: Table { @is_filling(table) and table[row][column] == range.low })
    and (any table: Table { @is_filling(table) and table[row][column] == range.high })
}

pub spec fn sum_of(table: Table, total: Total) -> Int {
  match total {
    :row(row) => row_sum(table, row)
    :column(column) => column_sum(table, column)
    :grand => grand_sum(table)
  }
}

// Says whether two numbers are the least and the most that a total is in any filling.
pub spec fn Puzzle.are_ends_of(self, total: Total, low: Int, high: Int) -> Bool {
  (every table: Table {
    if @is_filling(table) { low <= sum_of(table, total) <= high }
  })
    and (any table: Table { @is_filling(table) and sum_of(table, total) == low })
    and (any table: Table { @is_filling(table) and sum_of(table, total) == high })
}
