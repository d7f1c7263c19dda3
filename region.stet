// Some of a grid's rows and columns taken together, and whether they can all add up to 0.
//
// The cells that they share count toward both the rows' sum and the columns' sum. So those sums
// differ by just what's in the rows' other cells, less what's in the columns' other cells, and the
// bounds limit both. Those other cells are the region's border.

part proofs/region

import ./draft { surplus_of }
import ./grid { Cells, Grid }
import ./puzzle { cell_of, column_sum, row_sum }

pub type Side = rows | columns

internal fn Side.opposite(self) -> Side {
  if self is :rows { :columns } else { :rows }
}

// A sum of Ints. It has room for 2^61 of them and a grand total, which is more than fit in memory.
pub type Sum = i128 where -(1 << 125) <= it <= 1 << 125

// It has a flag for each row, and then one for each column. Its excess is the sum of the lines on
// `side`, less the sum of the others.
pub data Region { side: Side, has_line: List<Bool> }

pub fn Region.whole(grid: Grid, side: Side) -> Region {
  Region { side, has_line: List.filled(grid.line_count(), true) }
}

pub spec fn Region.fits(self, grid: Grid) -> Bool { @has_line.size == grid.line_count() }

pub spec fn Region.has(self, line: Int) -> Bool { @has_line.get(line) else false }

// Says whether the bounds keep the region's excess below 0, which is what it is in every filling.
pub spec fn Region.is_overfull(self, grid: Grid) -> Bool { @fits(grid) and @total_limit(grid) < 0 }

// Whether a cell's value adds to the excess, takes from it or leaves it alone.
pub spec fn Region.weight(self, grid: Grid, row: Int, column: Int) -> Int {
  if @has(row) == @has(grid.height() + column) {
    0
  } else if @has(row) == (@side is :rows) {
    1
  } else {
    -1
  }
}

// The most that a cell can add to the excess.
pub spec fn Region.limit(self, grid: Grid, row: Int, column: Int) -> Int {
  if not (0 <= row < grid.height() and 0 <= column < grid.width()) { return 0 }
  weight = @weight(grid, row, column)
  bounds = grid.bounds[row][column]
  if weight == 0 { 0 } else if weight > 0 { bounds.high } else { -bounds.low }
}

pub spec fn Region.row_limit(self, grid: Grid, row: Int) -> Int {
  range_list(0, grid.width()).sum(column => @limit(grid, row, column))
}

pub spec fn Region.total_limit(self, grid: Grid) -> Int {
  range_list(0, grid.height()).sum(row => @row_limit(grid, row))
}

// Returns the greatest excess that the bounds allow.
pub fn Region.allowance(self, grid: Grid) -> Sum {
  proved require @fits(grid)
  claim result == @total_limit(grid)

  var allowed: Sum = 0
  for row in 0..grid.height() { allowed = add(allowed, @row_allowance(grid, row)) }

  allowed
}

fn Region.row_allowance(self, grid: Grid, row: Size) -> Sum {
  proved require @fits(grid) and row < grid.height()
  claim result == @row_limit(grid, row)

  var allowed: Sum = 0
  for column, bounds in grid.bounds[row] {
    if @has_line[row] == @has_line[grid.height() + column] { continue }
    allowed =
      add(allowed, if @has_line[row] == (@side is :rows) { bounds.high } else { -bounds.low })
  }

  allowed
}

fn add(a: Sum, b: Sum) -> Sum { Sum.of(a + b) else panic("a table has at most 2^61 cells") }
