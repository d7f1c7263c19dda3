// Sorts the lines into groups, so that a cell can't move if its row and its column are in different
// ones. A single search can show that of many cells, and none of them then needs its own.

import ./draft { Draft }
import ./puzzle { Puzzle }
import ./region { Region, tight_border_is_fixed }

// A group is named after the cell whose search split it off.
pub type Group = original | split_at(Size, Size)

pub type Groups { pub readonly of_line: List<Group> }

pub spec fn Groups.is_true_of(self, puzzle: Puzzle) -> Bool {
  @of_line.size == puzzle.line_count() and every row in 0..puzzle.height() {
    every column in 0..puzzle.width() {
      if @of_line[row] != @of_line[puzzle.height() + column] { puzzle.is_fixed(row, column) }
    }
  }
}

pub fn Groups.new(puzzle: Puzzle) -> Groups {
  Groups { of_line: List.filled(puzzle.line_count(), Group.original) }
}

pub fn Groups.are_apart(self, a: Size, b: Size) -> Bool {
  proved require a < @of_line.size and b < @of_line.size

  @of_line[a] != @of_line[b]
}

// Divides a cell's group into the lines that are in a region and those that aren't.
pub fn Groups.split(edit self, row: Size, column: Size, region: Region, draft: ProofOnly<Draft>) {
  proved require @is_true_of(draft.puzzle) and row < @of_line.size
  proved require draft.is_balanced() and region.is_tight(draft.puzzle, draft.values)
  claim @is_true_of(draft.puzzle)

  spec puzzle = draft.puzzle
  prove puzzle.is_filling(draft.values)
  prove every r in 0..puzzle.height() {
    every c in 0..puzzle.width() {
      if region.has(r) != region.has(puzzle.height() + c) { puzzle.is_fixed(r, c) }
    }
  } by {
    if region.has(r) != region.has(puzzle.height() + c) {
      tight_border_is_fixed(region, puzzle, draft.values, r, c)
    }
  }

  group = @of_line[row]
  for line, is_inside in region.has_line {
    if is_inside and @of_line[line] == group { @of_line[line] = :split_at(row, column) }
  }
}
