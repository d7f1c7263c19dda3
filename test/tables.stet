// Helps the scripts to publish large tables, and to time and check the answers.

import margins { Clue, Puzzle, Table }

pub fn rounded(value: Int, step: Int) -> Clue { :rounded((value + step / 2) / step * step, step) }

pub fn table_of(height: Size, width: Size, value_at: fn(Int, Int) -> Int) -> Table {
  List.filled_by(height, row => List.filled_by(width, column => value_at(row, column)))
}

fn column_sums(table: Table) -> List<Int> {
  List.filled_by(table[0].size, column => table.sum(values => values[column]))
}

// With `some_missing`, the totals of rows and columns 0, 4, 8 and so on are, and the rest are
// exact.
pub type Totals = exact | in_fives | in_hundreds | some_missing | only_grand

fn Totals.clue(self, line: Size, sum: Int) -> Clue {
  match self {
    :exact => :known(sum)
    :in_fives => rounded(sum, 5)
    :in_hundreds => rounded(sum, 100)
    :some_missing => if line % 4 == 0 { :unknown } else { :known(sum) }
    :only_grand => :unknown
  }
}

// `clue_at` is given a cell's row, its column and its true value.
pub fn publish(table: Table, totals: Totals, clue_at: fn(Int, Int, Int) -> Clue) -> Puzzle {
  var puzzle = Puzzle.of_size(table.size, table[0].size)
  for row, values in table {
    puzzle.set_total(:row(row), totals.clue(row, values.sum()))
    for column, value in values { puzzle.set(row, column, clue_at(row, column, value)) }
  }

  for column, sum in column_sums(table) {
    puzzle.set_total(:column(column), totals.clue(column, sum))
  }

  if totals is :only_grand { puzzle.set_total(:grand, :known(column_sums(table).sum())) }
  puzzle
}

// Which cells are hidden. A band or a triangle is stretched to suit the table's shape.
pub type Layout = nowhere | band | triangle | scattered | everywhere

pub fn Layout.hides(self, row: Int, column: Int, height: Size, width: Size) -> Bool {
  (along, across) = (row * min(height, width) / height, column * min(height, width) / width)
  match self {
    :nowhere => false
    :band => (along - across).abs() <= 1
    :triangle => across < along
    :scattered => (7919 * row * row + 104729 * column * column + row * column) % 101 < 30
    :everywhere => true
  }
}

fn meets(total: Clue, sum: Int) -> Bool {
  match total {
    :unknown => true
    :rounded(_, step) => total == rounded(sum, step)
    else => total == :known(sum)
  }
}

pub fn is_filling(table: Table, puzzle: Puzzle) -> Bool {
  table.size == puzzle.height()
    and meets(puzzle.grand_clue, column_sums(table).sum())
    and (every column, sum in column_sums(table) { meets(puzzle.column_clues[column], sum) })
    and every row, values in table {
      meets(puzzle.row_clues[row], values.sum())
        and every column, bounds in puzzle.bounds[row] { bounds.has(values[column]) }
    }
}

pub data Failed { name: Text, why: Text }

// Fails unless `is_right` returns true within the 12 s that any of these tables may take.
pub fn check(name: Str, is_right: fn() -> Bool) fails Failed {
  start = Clock.monotonic()
  if not is_right() { fail Failed { name, why: "wrong answer" } }
  time = Clock.monotonic() - start
  Console.print("{name}: {time}")
  if time > 12s { fail Failed { name, why: "took {time}" } }
}
