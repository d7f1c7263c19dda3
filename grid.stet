// A puzzle in the form that the solver works on, in which the totals are cells too.
//
// The grid has one more row and one more column than the table. The last cell of each of the
// table's lines holds that line's total, negated, and the corner holds the grand total. So every
// line of a filled grid adds up to 0, and whatever can be done to a cell can be done to a total.

import ./clue { Clue, ceiling, largest }
import ./puzzle { Puzzle, Range, Table, cell_of, column_sum, row_sum }

// It's wider than an Int, since the grand total may not fit in one.
pub type Amount = i128 where -ceiling <= it <= ceiling

pub type Cells = List<List<Amount>>

pub data Span { low: Amount, high: Amount } where low <= high

pub fn Span.has(self, value: i128) -> Bool { @low <= value <= @high }

pub fn Span.is_single(self) -> Bool { @low == @high }

// Returns the value that makes a cell or a total as small as it can be.
pub fn Span.nearest_zero(self) -> Amount {
  if @low >= 0 { @low } else { @high }
}

pub type Grid { pub readonly bounds: List<List<Span>>, column_count: Size }
  claim @bounds.size >= 1 and @column_count >= 1
  claim every row in @bounds { row.size == @column_count }
  claim every row in @bounds {
    every bounds in row { -largest <= bounds.low <= largest }
  }

pub fn Grid.height(self) -> Size { @bounds.size }

pub fn Grid.width(self) -> Size { @column_count }

// Rows and columns are both called lines, and are numbered together with the rows first.
pub fn Grid.line_count(self) -> Size { @height() + @width() }

pub fn Grid.has_cell(self, row: Int, column: Int) -> Bool {
  0 <= row < @height() and 0 <= column < @width()
}

// No grand total passes either end of this, so it never takes part in a conflict.
const any_grand_total = Span { low: 0, high: ceiling }

// Makes the grid for all of a puzzle's clues except the grand total's.
pub fn Grid.new(puzzle: Puzzle) -> Grid {
  var bounds = List<List<Span>>()
  for row, in_row in puzzle.bounds {
    bounds.push(List.filled_by(in_row.size + 1, column => {
      if in_row.get(column) is some(range) {
        Span { low: range.low, high: range.high }
      } else {
        total_span(puzzle.row_clues[row])
      }
    }))
  }

  bounds.push(puzzle.column_clues.map(clue => total_span(clue)) + [any_grand_total])
  Grid { bounds, column_count: puzzle.width() + 1 }
}

// Returns the row and the column of the cell that holds the grand total.
pub fn Grid.corner(self) -> (Size, Size) { (@height() - 1, @width() - 1) }

pub fn Grid.limit_grand_total(edit self, bounds: Span) {
  proved require 0 <= bounds.low <= largest

  (row, column) = @corner()
  @bounds[row][column] = bounds
}

// Returns the bounds of the cell that holds a row's or a column's total.
fn total_span(clue: Clue) -> Span {
  proved require clue.is_valid()

  Span { low: -clue.int_high(), high: -clue.low() }
}

// Returns the cells of the table itself, without its totals.
pub fn table_in(cells: Cells) -> Table {
  cells[..cells.size - 1].map(row => row[..row.size - 1].map(value => Int(value)))
}

// Says whether some cells have the grid's shape, and are all within their bounds.
pub spec fn Grid.allows(self, cells: Cells) -> Bool {
  cells.size == @height()
    and (every values in cells { values.size == @width() })
    and every row in 0..@height() {
      every column in 0..@width() {
        @bounds[row][column].low <= cells[row][column] <= @bounds[row][column].high
      }
    }
}

pub spec fn Grid.is_filling(self, cells: Cells) -> Bool {
  @allows(cells)
    and (every row in 0..@height() { row_sum(cells, row) == 0 })
    and every column in 0..@width() { column_sum(cells, column) == 0 }
}

// Says whether a span is the tightest one that holds a cell's value in every filling.
pub spec fn Grid.is_range_of(self, row: Int, column: Int, span: Span) -> Bool {
  0 <= row < @height()
    and 0 <= column < @width()
    and (every cells: Cells {
      if @is_filling(cells) { span.low <= cells[row][column] <= span.high }
    })
    and (any cells: Cells { @is_filling(cells) and cells[row][column] == span.low })
    and (any cells: Cells { @is_filling(cells) and cells[row][column] == span.high })
}

// Says whether a cell has the same value in every filling.
pub spec fn Grid.is_fixed(self, row: Int, column: Int) -> Bool {
  every a: Cells {
    every b: Cells {
      if @is_filling(a) and @is_filling(b) { cell_of(a, row, column) == cell_of(b, row, column) }
    }
  }
}
