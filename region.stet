// Some of a grid's rows and columns taken together, and whether they can all add up to 0.
//
// The cells that they share count toward both the rows' sum and the columns' sum. So those sums
// differ by just what's in the rows' other cells, less what's in the columns' other cells, and the
// bounds limit both. Those other cells are the region's border.

part proofs/region

import ./draft { surplus_of }
import ./grid { Cells, Grid, Span }
import ./proofs/sums { sum_has_term, sums_compare }
import ./puzzle { cell_of, column_sum, row_sum, row_sum_by_index }

// Which way amounts go across a region's border. A search from a line with a surplus follows them
// outward, and one from a line that's owed follows them inward.
pub type Direction = outward | inward

// It has a flag for each of the grid's lines. Its excess grows as amounts cross the border in its
// direction. If that's outward, the excess is the sum of its rows less the sum of its columns, and
// otherwise it's the reverse.
pub data Region { direction: Direction, has_line: List<Bool> }

pub fn Region.whole(grid: Grid, direction: Direction) -> Region {
  Region { direction, has_line: List.filled(grid.line_count(), true) }
}

pub spec fn Region.fits(self, grid: Grid) -> Bool { @has_line.size == grid.line_count() }

pub spec fn Region.has(self, line: Int) -> Bool { @has_line.get(line) else false }

// Says whether the bounds keep the region's excess below 0, which is what it is in every filling.
pub spec fn Region.is_overfull(self, grid: Grid) -> Bool {
  @fits(grid) and @max_total_share(grid) < 0
}

// Says whether no cell on the region's border has a range that's wider than `width`.
pub spec fn Region.is_narrow(self, grid: Grid, width: Int) -> Bool {
  every row in 0..grid.height() {
    every column in 0..grid.width() {
      if @has(row) != @has(grid.height() + column) { grid.varies_by_at_most(row, column, width) }
    }
  }
}

// Whether a cell's value adds to the excess, takes from it or leaves it alone.
pub spec fn Region.weight(self, grid: Grid, row: Int, column: Int) -> Int {
  if @has(row) == @has(grid.height() + column) {
    0
  } else if @has(row) == (@direction is :outward) {
    1
  } else {
    -1
  }
}

// The most that a cell can add to the excess.
pub spec fn Region.max_share(self, grid: Grid, row: Int, column: Int) -> Int {
  if not (0 <= row < grid.height() and 0 <= column < grid.width()) { return 0 }
  weight = @weight(grid, row, column)
  bounds = grid.bounds[row][column]
  if weight == 0 { 0 } else if weight > 0 { bounds.high } else { -bounds.low }
}

pub spec fn Region.max_row_share(self, grid: Grid, row: Int) -> Int {
  range_list(0, grid.width()).sum(column => @max_share(grid, row, column))
}

pub spec fn Region.max_total_share(self, grid: Grid) -> Int {
  range_list(0, grid.height()).sum(row => @max_row_share(grid, row))
}
