// Draws and publishes large tables for the scripts.

import margins { Clue, Puzzle, Table }

pub fn rounded(value: Int, step: Int) -> Clue { :rounded((value + step / 2) / step * step, step) }

pub fn table_of(height: Size, width: Size, value_at: fn(Int, Int) -> Int) -> Table {
  List.filled_by(height, row => List.filled_by(width, column => value_at(row, column)))
}

pub fn row_sums(table: Table) -> List<Int> { table.map(values => values.sum()) }

pub fn column_sums(table: Table) -> List<Int> {
  List.filled_by(table[0].size, column => table.sum(values => values[column]))
}

// How a table's totals are published. The grand total is missing unless the case says otherwise.
pub type Totals =
  | exact
  | lines_rounded(Int)  // The rows' and the columns' are rounded to this step.
  | all_rounded(Int)    // So is the grand total.
  | some_missing        // Rows and columns 0, 4, 8 and so on have none, and the rest are exact.
  | only_grand

fn Totals.line_clue(self, line: Size, sum: Int) -> Clue {
  match self {
    :exact => :known(sum)
    :lines_rounded(step) | :all_rounded(step) => rounded(sum, step)
    :some_missing => if line % 4 == 0 { :unknown } else { :known(sum) }
    :only_grand => :unknown
  }
}

fn Totals.grand_clue(self, sum: Int) -> Clue {
  match self {
    :exact | :lines_rounded(_) | :some_missing => :unknown
    :all_rounded(step) => rounded(sum, step)
    :only_grand => :known(sum)
  }
}

// `clue_at` is given a cell's row, its column and its true value.
pub fn publish(table: Table, totals: Totals, clue_at: fn(Int, Int, Int) -> Clue) -> Puzzle {
  var puzzle = Puzzle.of_size(table.size, table[0].size)
  for row, values in table {
    puzzle.set_total(:row(row), totals.line_clue(row, values.sum()))
    for column, value in values { puzzle.set(row, column, clue_at(row, column, value)) }
  }

  for column, sum in column_sums(table) {
    puzzle.set_total(:column(column), totals.line_clue(column, sum))
  }

  puzzle.set_total(:grand, totals.grand_clue(row_sums(table).sum()))
  puzzle
}

// Which cells are hidden. A band or a triangle is stretched to suit the table's shape.
pub type Layout = nowhere | band | triangle | scattered | everywhere

pub fn Layout.hides(self, row: Int, column: Int, height: Size, width: Size) -> Bool {
  (along, across) = (row * min(height, width) / height, column * min(height, width) / width)
  match self {
    :nowhere => false
    :band => (along - across).abs() <= 1
    :triangle => across < along
    :scattered => (7919 * row * row + 104729 * column * column + row * column) % 101 < 30
    :everywhere => true
  }
}
