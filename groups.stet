// Sorts the lines into groups, so that a cell can't move if its row and its column are in different
// ones. A single search can show that of many cells, and none of them then needs its own.

import ./draft { Draft }
import ./puzzle { Puzzle }
import ./region { Region, tight_border_is_fixed }

pub type Groups { pub readonly of_line: List<Int>, count: Int }

pub spec fn Groups.is_true_of(self, puzzle: Puzzle) -> Bool {
  @of_line.size == puzzle.line_count() and every row in 0..puzzle.height() {
    every column in 0..puzzle.width() {
      if @of_line[row] != @of_line[puzzle.height() + column] { puzzle.is_fixed(row, column) }
    }
  }
}

pub fn Groups.new(puzzle: Puzzle) -> Groups {
  Groups { of_line: List.filled(puzzle.line_count(), 0), count: 1 }
}

pub fn Groups.are_apart(self, a: Size, b: Size) -> Bool {
  proved require a < @of_line.size and b < @of_line.size

  @of_line[a] != @of_line[b]
}

// Divides a line's group into the lines that are in a region and those that aren't.
pub fn Groups.split(edit self, line: Size, region: Region, draft: ProofOnly<Draft>) {
  proved require @is_true_of(draft.puzzle) and line < @of_line.size
  proved require draft.is_balanced() and region.is_tight(draft.puzzle, draft.values)
  claim @is_true_of(draft.puzzle)

  spec puzzle = draft.puzzle
  prove puzzle.is_filling(draft.values)
  prove every row in 0..puzzle.height() {
    every column in 0..puzzle.width() {
      if region.has(row) != region.has(puzzle.height() + column) { puzzle.is_fixed(row, column) }
    }
  } by {
    if region.has(row) != region.has(puzzle.height() + column) {
      tight_border_is_fixed(region, puzzle, draft.values, row, column)
    }
  }

  group = @of_line[line]
  for other, is_inside in region.has_line {
    if is_inside and @of_line[other] == group { @of_line[other] = @count }
  }

  @count += 1
}
