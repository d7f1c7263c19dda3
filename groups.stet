// Sorts the lines into groups, so that a cell can't move if its row and its column are in different
// ones. A single search can show that of many cells, and none of them then needs its own.

import ./draft { Draft }
import ./grid { Grid }
import ./region { Region, tight_border_is_fixed }

// A group is named after the cell whose search split it off.
pub type Group = original | split_at(Size, Size)

pub type Groups { pub readonly of_line: List<Group> }

pub spec fn Groups.is_true_of(self, grid: Grid) -> Bool {
  @of_line.size == grid.line_count() and every row in 0..grid.height() {
    every column in 0..grid.width() {
      if @of_line[row] != @of_line[grid.height() + column] { grid.is_fixed(row, column) }
    }
  }
}

pub fn Groups.new(grid: Grid) -> Groups {
  Groups { of_line: List.filled(grid.line_count(), Group.original) }
}

pub fn Groups.are_apart(self, a: Size, b: Size) -> Bool {
  proved require a < @of_line.size and b < @of_line.size

  @of_line[a] != @of_line[b]
}

// Divides a cell's group into the lines that are in a region and those that aren't.
pub fn Groups.split(edit self, row: Size, column: Size, region: Region, draft: ProofOnly<Draft>) {
  proved require @is_true_of(draft.grid) and row < @of_line.size
  proved require draft.is_balanced() and region.is_tight(draft.grid, draft.values)
  claim @is_true_of(draft.grid)

  spec grid = draft.grid
  prove every r in 0..grid.height() {
    every c in 0..grid.width() {
      if region.has(r) != region.has(grid.height() + c) { grid.is_fixed(r, c) }
    }
  } by {
    if region.has(r) != region.has(grid.height() + c) {
      tight_border_is_fixed(region, grid, draft.values, r, c)
    }
  }

  group = @of_line[row]
  for line, is_inside in region.has_line {
    if is_inside and @of_line[line] == group { @of_line[line] = :split_at(row, column) }
  }
}
