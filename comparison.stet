// Some totals weighed against some others, and how far the cells let them differ.
//
// A cell that's in totals on both sides counts toward both. So the sides differ by just what's in
// the cells that only one of them has, and the bounds limit those.

import ./clue { Clue }
import ./grid { Grid }
import ./puzzle { Puzzle, Sum }
import ./region { Region }

// Which totals are suspected of being too large. Either rows are weighed against columns, or lines
// of both sorts are weighed against the grand total.
pub table Larger | has_rows: Bool | has_columns: Bool {
  rows           | true           | false
  columns        | false          | true
  lines          | true           | true
  grand_total    | false          | false
}

pub fn Larger.weighs_grand_total(self) -> Bool { self is :lines | :grand_total }

// It has a flag for each of the puzzle's rows, and then one for each column.
pub data Comparison { larger: Larger, has_line: List<Bool> }

pub fn Comparison.whole(puzzle: Puzzle, larger: Larger) -> Comparison {
  Comparison { larger, has_line: List.filled(puzzle.line_count(), true) }
}

// Compares the totals whose cells are on the border of a region of the puzzle's grid.
pub fn Comparison.on_border(puzzle: Puzzle, region: Region) -> Comparison {
  proved require region.has_line.size == puzzle.line_count() + 2

  has_last_row = region.has_line[puzzle.height()]
  has_last_column = region.has_line[puzzle.line_count() + 1]
  has_line = List.filled_by(puzzle.line_count(), line => {
    if line < puzzle.height() {
      region.has_line[line] != has_last_column
    } else {
      region.has_line[line + 1] != has_last_row
    }
  })

  is_outward = region.side is :rows
  larger: Larger = match (has_last_column != is_outward, has_last_row == is_outward) {
    (true, false) => :rows
    (false, true) => :columns
    (true, true) => :lines
    (false, false) => :grand_total
  }

  Comparison { larger, has_line }
}

pub spec fn Comparison.fits(self, puzzle: Puzzle) -> Bool { @has_line.size == puzzle.line_count() }

// Says whether a line's total belongs on the larger side.
pub fn Comparison.is_larger(self, puzzle: Puzzle, line: Int) -> Bool {
  if line < puzzle.height() { @larger.has_rows } else { @larger.has_columns }
}

// Returns the end of a line's clue that does the most to bring the two sides together.
pub fn nearest_end(clue: Clue, is_larger: Bool) -> i128 {
  if is_larger { clue.low() } else { clue.int_high() }
}

pub fn Comparison.row_total(self, puzzle: Puzzle) -> Sum {
  proved require @fits(puzzle)

  @add_up(0, puzzle.row_clues, @larger.has_rows)
}

pub fn Comparison.column_total(self, puzzle: Puzzle) -> Sum {
  proved require @fits(puzzle)

  @add_up(puzzle.height(), puzzle.column_clues, @larger.has_columns)
}

// Adds up the nearest ends of the clues that are compared, where the first clue is line `first`'s.
fn Comparison.add_up(self, first: Size, clues: [Clue], is_larger: Bool) -> Sum {
  proved require first + clues.size <= @has_line.size

  var sum: i128 = 0
  for at, clue in clues {
    if @has_line[first + at] { sum += nearest_end(clue, is_larger) }
  }

  sum
}

// Returns how far the larger side exceeds the other, beyond what the cells can make up. The totals
// conflict if that's more than 0.
pub fn Comparison.gap(self, puzzle: Puzzle) -> i128 {
  proved require @fits(puzzle)

  @excess(puzzle) - @allowance(puzzle)
}

// Returns the least by which the clues make the larger side exceed the other.
pub fn Comparison.excess(self, puzzle: Puzzle) -> Sum {
  proved require @fits(puzzle)

  grand_total = match @larger {
    :rows | :columns => i128(0)
    :lines => -puzzle.grand_clue.high()
    :grand_total => puzzle.grand_clue.low()
  }

  signed(@row_total(puzzle), @larger.has_rows)
    + signed(@column_total(puzzle), @larger.has_columns)
    + grand_total
}

fn signed(sum: Sum, is_larger: Bool) -> Sum {
  if is_larger { sum } else { -sum }
}

// Returns the most by which the bounds let the larger side exceed the other.
fn Comparison.allowance(self, puzzle: Puzzle) -> Sum {
  proved require @fits(puzzle)

  var allowed: Sum = 0
  for row in 0..puzzle.height() {
    allowed =
      Sum.of(allowed + @row_allowance(puzzle, row)) else panic("a table has at most 2^62 cells")
  }

  allowed
}

fn Comparison.row_allowance(self, puzzle: Puzzle, row: Size) -> Sum {
  proved require @fits(puzzle) and row < puzzle.height()

  var allowed: i128 = 0
  for column, bounds in puzzle.bounds[row] {
    weight = @larger.weight(@has_line[row], @has_line[puzzle.height() + column])
    if weight > 0 { allowed += bounds.high } else if weight < 0 { allowed -= bounds.low }
  }

  allowed
}

// Returns 1 if a cell counts once more on the larger side than on the other, -1 if it's once less,
// and otherwise 0.
fn Larger.weight(self, has_row: Bool, has_column: Bool) -> Int {
  match (self, has_row, has_column) {
    (:rows, true, false) | (:columns, false, true) => 1
    (:rows, false, true) | (:columns, true, false) => -1
    (:lines, true, true) | (:grand_total, false, false) => 1
    (:lines, false, false) | (:grand_total, true, true) => -1
    else => 0
  }
}

// Leaves out every missing total that the others conflict without. Any that remain would have to
// pass the largest Int.
pub fn Comparison.drop_missing(edit self, puzzle: Puzzle) {
  proved require @fits(puzzle)

  // A missing total on the larger side only counts as 0, so it's never needed.
  @has_line = List.filled_by(@has_line.size, line => {
    @has_line[line] and not (puzzle.is_missing(line) and @is_larger(puzzle, line))
  })

  // No clue needs a grand total above the largest Int, so then the smaller side has none either.
  if @larger.weighs_grand_total() { return }
  while @drop_needless(puzzle) {}
}

// Tries leaving out each missing total in turn, and returns true if any stays out.
fn Comparison.drop_needless(edit self, puzzle: Puzzle) -> Bool {
  proved require @fits(puzzle)

  var has_dropped = false
  for line in 0..puzzle.line_count() {
    if not (@has_line[line] and puzzle.is_missing(line)) { continue }
    @has_line[line] = false
    if @gap(puzzle) > 0 { has_dropped = true } else { @has_line[line] = true }
  }

  has_dropped
}
