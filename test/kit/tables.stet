// Draws and publishes large tables for the scripts.

import margins { Clue, Puzzle, Table }
import random

pub fn rounded(value: Int, step: Int) -> Clue { :rounded((value + step / 2) / step * step, step) }

pub fn table_of(height: Size, width: Size, value_at: fn(Int, Int) -> Int) -> Table {
  List.filled_by(height, row => List.filled_by(width, column => value_at(row, column)))
}

pub fn row_sums(table: Table) -> List<Int> { table.map(values => values.sum()) }

pub fn column_sums(table: Table) -> List<Int> {
  List.filled_by(table[0].size, column => table.sum(values => values[column]))
}

// How a table's totals are published. The grand total is missing unless the case says otherwise.
pub type Totals =
  | exact
  | lines_rounded(Int)  // The rows' and the columns' are rounded to this step.
  | all_rounded(Int)    // So is the grand total.
  | some_missing        // Rows and columns 0, 4, 8 and so on have none, and the rest are exact.
  | only_grand

fn Totals.line_clue(self, line: Size, sum: Int) -> Clue {
  match self {
    :exact => :known(sum)
    :lines_rounded(step) | :all_rounded(step) => rounded(sum, step)
    :some_missing => if line % 4 == 0 { :unknown } else { :known(sum) }
    :only_grand => :unknown
  }
}

fn Totals.grand_clue(self, sum: Int) -> Clue {
  match self {
    :exact | :lines_rounded(_) | :some_missing => :unknown
    :all_rounded(step) => rounded(sum, step)
    :only_grand => :known(sum)
  }
}

// `clue_at` is given a cell's row, its column and its true value.
pub fn publish(table: Table, totals: Totals, clue_at: fn(Int, Int, Int) -> Clue) -> Puzzle {
  var puzzle = Puzzle.of_size(table.size, table[0].size)
  for row, values in table {
    puzzle.set_total(:row(row), totals.line_clue(row, values.sum()))
    for column, value in values { puzzle.set(row, column, clue_at(row, column, value)) }
  }

  for column, sum in column_sums(table) {
    puzzle.set_total(:column(column), totals.line_clue(column, sum))
  }

  puzzle.set_total(:grand, totals.grand_clue(row_sums(table).sum()))
  puzzle
}

// Returns a true table and its puzzle. `draw_cell` is given each row and column in reading order,
// and returns that cell's true value and its clue.
pub fn draw(
  height: Size,
  width: Size,
  totals: Totals,
  draw_cell: fn(Size, Size) -> (Int, Clue),
) -> (Table, Puzzle) {
  cells = List.filled_by(height, row => List.filled_by(width, column => draw_cell(row, column)))
  table = table_of(height, width, (row, column) => cells[row][column].0)
  (table, publish(table, totals, (row, column, _) => cells[row][column].1))
}

// The same, for cells of one kind. They're the same on every call.
pub fn draw_kind(kind: Kind, height: Size, width: Size, totals: Totals) -> (Table, Puzzle) {
  var rng = random.new(1)
  draw(height, width, totals, (row, column) => kind.draw_cell(edit rng, row, column, width))
}

// What a drawn table's cells hold, and what's published about them.
pub type Kind =
  | no_clues
  | small_counts
  | known
  | suppressed  // About ten cells in each row are unknown.
  | rounded_to_fives
  | between_hundreds
  | zero_or_one
  | any_scale
  | scaled_by_place
  | banded
  | tight_blocks  // The top right quarter of a square is unknown, but the totals force it to 0.

pub fn Kind.draw_cell(
  self,
  edit rng: random.Rng,
  row: Size,
  column: Size,
  width: Size,
) -> (Int, Clue) {
  value = Int(rng.below(1_000_000))
  match self {
    :no_clues => (value, :unknown)
    :small_counts => (value % 20, :unknown)
    :known => (value, :known(value))
    :suppressed => (value, if rng.below(width) < 10 { :unknown } else { :known(value) })
    :rounded_to_fives => (value, rounded(value, 5))
    :between_hundreds => (value, :between(value - value % 100, value - value % 100 + 99))
    :zero_or_one => cell_of_at_most(1, value)
    :any_scale => cell_of_at_most(1 << rng.below(20), value)
    :scaled_by_place => cell_of_at_most((row + 1) * (column + 1), value)
    :banded => if (row - column).abs() <= 2 { (value, :unknown) } else { (0, :known(0)) }
    :tight_blocks => match (row < width / 2, column < width / 2) {
      (true, true) | (false, false) => (value, :unknown)
      (true, false) => (0, :unknown)
      (false, true) => (0, :known(0))
    }
  }
}

fn cell_of_at_most(most: Int, drawn: Int) -> (Int, Clue) { (drawn % (most + 1), :at_most(most)) }

// Which cells are hidden. A band or a triangle is stretched to suit the table's shape.
pub type Layout = nowhere | band | triangle | scattered | everywhere

pub fn Layout.hides(self, row: Int, column: Int, height: Size, width: Size) -> Bool {
  (along, across) = (row * min(height, width) / height, column * min(height, width) / width)
  match self {
    :nowhere => false
    :band => (along - across).abs() <= 1
    :triangle => across < along
    :scattered => (7919 * row * row + 104729 * column * column + row * column) % 101 < 30
    :everywhere => true
  }
}
