// Some rows and columns taken together, and how far their totals can differ.
//
// The cells that they share count toward both the rows' sum and the columns' sum. So those sums
// differ by just what's in the rows' other cells, less what's in the columns' other cells, and the
// bounds limit both.

import ./puzzle { Puzzle }

pub type Side = rows | columns

// It has a flag for each row, and then one for each column. `side` says whose totals are to be
// weighed against the other's.
pub data Region { side: Side, has_line: List<Bool> }

// Returns the sum of the totals of the region's rows.
pub fn Region.row_total(self, puzzle: Puzzle) -> i128 {
  chosen_sum(puzzle.row_totals, @has_line[..puzzle.height()])
}

pub fn Region.column_total(self, puzzle: Puzzle) -> i128 {
  chosen_sum(puzzle.column_totals, @has_line[puzzle.height()..])
}

fn chosen_sum(totals: [Int], flags: [Bool]) -> i128 {
  var sum: i128 = 0
  for at, total in totals {
    if flags[at] { sum += total }
  }

  sum
}

// Returns the most by which the bounds let the sum on the region's side exceed the other's.
pub fn Region.allowance(self, puzzle: Puzzle) -> i128 {
  height = puzzle.height()
  var allowed: i128 = 0
  for row in 0..height {
    for column in 0..puzzle.width() {
      if @has_line[row] == @has_line[height + column] { continue }
      bounds = puzzle.bounds[row][column]
      if @has_line[row] == (@side is :rows) {
        allowed += bounds.high
      } else {
        allowed -= bounds.low
      }
    }
  }

  allowed
}
