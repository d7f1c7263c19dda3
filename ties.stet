// Ties together the lines that cross at cells whose ranges are known to be wide.
//
// Only a region whose border is narrow can stop a cell short of its estimate, and no such border
// runs between tied lines. So if a cell's row and column are tied by cells that are at least as
// wide as its estimate, that estimate is its range, and it needn't be pushed.

part proofs/ties

import ./draft { surplus_of }
import ./grid { Cells, Grid, Span }
import ./puzzle { cell_of, column_sum, row_sum }
import ./region { Region, last_cell_makes_up, stopped_cell_is_widest }

// Each line's parent is an earlier line that it's tied to, or else itself. No cell that made a tie
// is narrower than `width`.
pub type Ties { parents: List<Size>, width: i128 }
  claim every line, parent in @parents { parent <= line }

pub spec fn Ties.are_true_of(self, grid: Grid) -> Bool {
  @parents.size == grid.line_count()
    and every line, parent in @parents { are_tied(grid, line, parent, @width) }
}

// Says whether every border between two lines has a cell whose range is at least that wide.
pub spec fn are_tied(grid: Grid, a: Int, b: Int, width: Int) -> Bool {
  every region: Region {
    if region.is_narrow(grid, width - 1) { region.has(a) == region.has(b) }
  }
}

pub fn Ties.new(grid: Grid) -> Ties {
  claim result.are_true_of(grid)

  Ties { parents: List.filled_by(grid.line_count(), line => Size(line)), width: i128.max_value() }
}

// Says whether two lines are known to be tied by cells of at least that width.
pub fn Ties.has(edit self, a: Size, b: Size, width: i128, grid: ProofOnly<Grid>) -> Bool {
  proved require @are_true_of(grid) and a < grid.line_count() and b < grid.line_count()
  claim @are_true_of(grid) and if result { are_tied(grid, a, b, width) }

  width <= @width and @first_tied_to(a, grid) == @first_tied_to(b, grid)
}

pub fn Ties.add(edit self, a: Size, b: Size, width: i128, grid: ProofOnly<Grid>) {
  proved require @are_true_of(grid) and a < grid.line_count() and b < grid.line_count()
  proved require are_tied(grid, a, b, width)
  claim @are_true_of(grid)

  first = @first_tied_to(a, grid)
  second = @first_tied_to(b, grid)
  @width = min(@width, width)
  @parents[max(first, second)] = min(first, second)
}

// Follows a line's parents to the end, and shortens that path for next time.
fn Ties.first_tied_to(edit self, line: Size, grid: ProofOnly<Grid>) -> Size {
  proved require @are_true_of(grid) and line < grid.line_count()
  claim @are_true_of(grid) and @width == old @width
  claim result <= line and are_tied(grid, line, result, @width)

  var at = line
  while @parents[at] != at {
    decreases at

    @parents[at] = @parents[@parents[at]]
    at = @parents[at]
  }

  at
}
