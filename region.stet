// Some rows and columns taken together, and how far their totals can differ.
//
// The cells that they share count toward both the rows' sum and the columns' sum. So those sums
// differ by just what's in the rows' other cells, less what's in the columns' other cells, and the
// bounds limit both.

part proofs/region

import ./draft { surplus_of }
import ./puzzle { Puzzle, Table, cell_of, column_sum, row_sum }

pub type Side = rows | columns

internal fn Side.opposite(self) -> Side {
  if self is :rows { :columns } else { :rows }
}

// A sum of Ints. It has room for 2^62 of them, which is more than fit in memory.
pub type Sum = i128 where -(1 << 125) <= it <= 1 << 125

// It has a flag for each row, and then one for each column. `side` says whose totals are to be
// weighed against the other's.
pub data Region { side: Side, has_line: List<Bool> }

pub fn Region.whole(puzzle: Puzzle, side: Side) -> Region {
  Region { side, has_line: List.filled(puzzle.line_count(), true) }
}

pub spec fn Region.fits(self, puzzle: Puzzle) -> Bool { @has_line.size == puzzle.line_count() }

pub spec fn Region.has(self, line: Int) -> Bool { @has_line.get(line) else false }

// Says whether a table keeps to the bounds, and meets the totals of the region's lines.
pub spec fn Region.is_met_by(self, puzzle: Puzzle, table: Table) -> Bool {
  puzzle.allows(table)
    and (every row in 0..puzzle.height() {
      if @has(row) { row_sum(table, row) == puzzle.row_totals[row] }
    })
    and every column in 0..puzzle.width() {
      if @has(puzzle.height() + column) {
        column_sum(table, column) == puzzle.column_totals[column]
      }
    }
}

// Says whether the totals on the region's side are too large for the other side and the bounds.
pub spec fn Region.is_overfull(self, puzzle: Puzzle) -> Bool {
  @fits(puzzle) and @excess(puzzle.row_totals, puzzle.column_totals) > @total_limit(puzzle)
}

// How far the sum on the region's side exceeds the other, given a number for every line.
pub spec fn Region.excess(self, rows: [Int], columns: [Int]) -> Int {
  difference = @sum_from(0, rows) - @sum_from(rows.size, columns)
  if @side is :rows { difference } else { -difference }
}

// The sum of the numbers that belong to the region's lines, where the first number is `first`'s.
pub spec fn Region.sum_from(self, first: Int, numbers: [Int]) -> Int {
  range_list(0, numbers.size).sum(at => if @has(first + at) { numbers.get(at) else 0 } else { 0 })
}

// Whether a cell's value adds to the excess, takes from it or leaves it alone.
pub spec fn Region.weight(self, puzzle: Puzzle, row: Int, column: Int) -> Int {
  if @has(row) == @has(puzzle.height() + column) {
    0
  } else if @has(row) == (@side is :rows) {
    1
  } else {
    -1
  }
}

// The most that a cell can add to the excess.
pub spec fn Region.limit(self, puzzle: Puzzle, row: Int, column: Int) -> Int {
  if not (0 <= row < puzzle.height() and 0 <= column < puzzle.width()) { return 0 }
  weight = @weight(puzzle, row, column)
  bounds = puzzle.bounds[row][column]
  if weight == 0 { 0 } else if weight > 0 { bounds.high } else { -bounds.low }
}

pub spec fn Region.row_limit(self, puzzle: Puzzle, row: Int) -> Int {
  range_list(0, puzzle.width()).sum(column => @limit(puzzle, row, column))
}

pub spec fn Region.total_limit(self, puzzle: Puzzle) -> Int {
  range_list(0, puzzle.height()).sum(row => @row_limit(puzzle, row))
}

// Returns the sum of the totals that belong to the region's lines, where the first is `first`'s.
pub fn Region.add_up(self, first: Size, totals: [Int]) -> Sum {
  proved require first + totals.size <= @has_line.size
  claim result == @sum_from(first, totals)

  var sum: i128 = 0
  for at, total in totals {
    if @has_line[first + at] { sum += total }
  }

  sum
}

// Returns the most by which the bounds let the sum on the region's side exceed the other's.
pub fn Region.allowance(self, puzzle: Puzzle) -> Sum {
  proved require @fits(puzzle)
  claim result == @total_limit(puzzle)

  var allowed: Sum = 0
  for row in 0..puzzle.height() {
    allowed =
      Sum.of(allowed + @row_allowance(puzzle, row)) else panic("a table has at most 2^62 cells")
  }

  allowed
}

fn Region.row_allowance(self, puzzle: Puzzle, row: Size) -> Sum {
  proved require @fits(puzzle) and row < puzzle.height()
  claim result == @row_limit(puzzle, row)

  var allowed: i128 = 0
  for column, bounds in puzzle.bounds[row] {
    if @has_line[row] == @has_line[puzzle.height() + column] { continue }
    if @has_line[row] == (@side is :rows) { allowed += bounds.high } else { allowed -= bounds.low }
  }

  allowed
}
