// A puzzle in the form that the solver works on, in which the totals are cells too.
//
// The grid has one more row and one more column than the table. The last cell of each of the
// table's lines holds that line's total, negated, and the corner holds the grand total. So every
// line of a filled grid adds up to 0, and whatever can be done to a cell can be done to a total.

part proofs/grid

import ./clue { Clue, ceiling, largest }
import ./order { agree_before, comes_before, is_earlier }
import ./puzzle {
  Puzzle, Range, Table, cell_of, column_sum, column_sum_by_index, grand_sum, grand_sum_by_lines,
  grand_sum_is_below_ceiling, row_sum, row_sum_by_index,
}

// It's wider than an Int, since the grand total may not fit in one.
pub type Amount = i128 where -ceiling <= it <= ceiling

pub type Cells = List<List<Amount>>

// The values from low to high in a cell of the grid. Unlike the Range that a caller gets, it can be
// negative, or pass the largest Int.
pub data Span { low: Amount, high: Amount } where low <= high

pub fn Span.has(self, value: i128) -> Bool { @low <= value <= @high }

pub fn Span.is_single(self) -> Bool { @low == @high }

pub fn Span.width(self) -> i128 { @high - @low }

pub spec fn Span.is_within(self, other: Span) -> Bool { other.low <= @low and @high <= other.high }

// Returns the value that makes a cell or a total as small as it can be.
pub fn Span.nearest_zero(self) -> Amount {
  if @low >= 0 { @low } else { @high }
}

pub type Grid { pub readonly bounds: List<List<Span>>, column_count: Size }
  claim @bounds.size >= 1 and @column_count >= 1
  claim every row in @bounds { row.size == @column_count }
  claim every row in @bounds {
    every bounds in row { -largest <= bounds.nearest_zero() <= largest }
  }

pub fn Grid.height(self) -> Size { @bounds.size }

pub fn Grid.width(self) -> Size { @column_count }

// A grid's lines are its rows and then its columns, counting those that hold the totals. So a
// column has a different number here than among the puzzle's lines, and only `Comparison.on_border`
// goes from one to the other.
pub fn Grid.line_count(self) -> Size { @height() + @width() }

// A row's line has the row's own number, but a column's doesn't.
pub fn Grid.column_line(self, column: Size) -> Size {
  proved require column < @width()

  @height() + column
}

pub fn Grid.length_of(self, line: Size) -> Size {
  if line < @height() { @width() } else { @height() }
}

// Returns the row and the column of one of a line's cells.
pub fn Grid.place_on(self, line: Size, at: Size) -> (Size, Size) {
  if line < @height() { (line, at) } else { (at, line - @height()) }
}

// Says whether one of two lines is a row, and the other is a column.
pub spec fn do_cross(grid: Grid, a: Int, b: Int) -> Bool {
  height = grid.height()
  0 <= a < height <= b < grid.line_count() or 0 <= b < height <= a < grid.line_count()
}

// Returns the row and the column of the cell where two lines cross. They aren't Sizes, since that
// would add a guard to the searches' inner loops.
pub fn Grid.crossing(self, a: Size, b: Size) -> (Int, Int) {
  proved require do_cross(self, a, b)

  if a < @height() { (a, b - @height()) } else { (b, a - @height()) }
}

pub fn Grid.has_cell(self, row: Int, column: Int) -> Bool {
  0 <= row < @height() and 0 <= column < @width()
}

// No grand total passes either end of this, so it never takes part in a conflict.
pub const any_grand_total = Span { low: 0, high: ceiling }

// Makes the grid for all of a puzzle's clues except the grand total's.
pub fn Grid.new(puzzle: Puzzle) -> Grid {
  claim result.has_line_clues_of(puzzle)
  claim result.bounds[puzzle.height()][puzzle.width()] == any_grand_total

  var bounds =
    List.filled_by(puzzle.height(), row => row_spans(puzzle.bounds[row], puzzle.row_clues[row]))
  bounds.push(puzzle.column_clues.map(clue => total_span(clue)) + [any_grand_total])
  Grid { bounds, column_count: puzzle.width() + 1 }
}

fn row_spans(cells: [Range], total: Clue) -> List<Span> {
  proved require total.is_valid()
  claim result.size == cells.size + 1 and is_negation(result[cells.size], total)
  claim every at, range in cells {
    result[at].low == range.low and result[at].high == range.high
  }

  claim every span in result { -largest <= span.nearest_zero() <= largest }

  List.filled_by(cells.size + 1, column => {
    if cells.get(column) is some(range) {
      Span { low: range.low, high: range.high }
    } else {
      total_span(total)
    }
  })
}

// Says whether every cell but the corner has the bounds that a puzzle gives it.
pub spec fn Grid.has_line_clues_of(self, puzzle: Puzzle) -> Bool {
  (height, width) = (puzzle.height(), puzzle.width())
  @height() == height + 1
    and @width() == width + 1
    and (every row in 0..height { is_negation(@bounds[row][width], puzzle.row_clues[row]) })
    and (every column in 0..width {
      is_negation(@bounds[height][column], puzzle.column_clues[column])
    })
    and every row in 0..height {
      every column in 0..width {
        @bounds[row][column].low == puzzle.bounds[row][column].low
          and @bounds[row][column].high == puzzle.bounds[row][column].high
      }
    }
}

pub spec fn is_negation(span: Span, clue: Clue) -> Bool {
  span.low == -clue.int_high() and span.high == -clue.low()
}

pub spec fn Grid.has_clues_of(self, puzzle: Puzzle) -> Bool {
  @has_line_clues_of(puzzle)
    and @bounds[puzzle.height()][puzzle.width()].low == puzzle.grand_clue.low()
    and @bounds[puzzle.height()][puzzle.width()].high == puzzle.grand_clue.high()
}

// Returns the row and the column of the cell that holds the grand total.
pub fn Grid.corner(self) -> (Size, Size) { (@height() - 1, @width() - 1) }

pub fn Grid.bound_grand_total(edit self, bounds: Span) {
  proved require 0 <= bounds.low <= largest

  (row, column) = @corner()
  @bounds[row][column] = bounds
}

// Returns the bounds of the cell that holds a row's or a column's total.
fn total_span(clue: Clue) -> Span {
  proved require clue.is_valid()

  Span { low: -clue.int_high(), high: -clue.low() }
}

// Returns the cells of the table itself, without its totals.
pub fn table_in(cells: Cells) -> Table {
  proved require cells.size >= 1, every values in cells { 1 <= values.size == cells[0].size }
  proved require every row in 0..cells.size - 1 {
    every column in 0..cells[0].size - 1 { 0 <= cells[row][column] <= largest }
  }

  claim is_table_in(result, cells, cells[0].size - 1)

  cells[..cells.size - 1].map(row => row[..row.size - 1].map(value => Int(value)))
}

// Says whether some cells have the grid's shape, and are all within their bounds.
pub spec fn Grid.allows(self, cells: Table) -> Bool {
  cells.size == @height()
    and (every values in cells { values.size == @width() })
    and every row in 0..@height() {
      every column in 0..@width() {
        @bounds[row][column].low <= cells[row][column] <= @bounds[row][column].high
      }
    }
}

pub spec fn Grid.is_filling(self, cells: Table) -> Bool {
  @allows(cells)
    and (every row in 0..@height() { row_sum(cells, row) == 0 })
    and every column in 0..@width() { column_sum(cells, column) == 0 }
}

// Says whether a span is the tightest one that holds a cell's value in every filling.
pub spec fn Grid.is_tightest_span(self, row: Int, column: Int, span: Span) -> Bool {
  0 <= row < @height()
    and 0 <= column < @width()
    and @keeps_within(row, column, span)
    and (any cells: Cells { @is_filling(cells) and cells[row][column] == span.low })
    and (any cells: Cells { @is_filling(cells) and cells[row][column] == span.high })
}

// Says whether a span holds a cell's value in every filling.
pub spec fn Grid.keeps_within(self, row: Int, column: Int, span: Span) -> Bool {
  0 <= row < @height() and 0 <= column < @width() and every cells: Cells {
    if @is_filling(cells) { span.low <= cells[row][column] <= span.high }
  }
}

// Says whether no two fillings differ by more than an amount in a cell.
pub spec fn Grid.varies_by_at_most(self, row: Int, column: Int, amount: Int) -> Bool {
  every a: Cells {
    every b: Cells {
      if @is_filling(a) and @is_filling(b) {
        cell_of(a, row, column) - cell_of(b, row, column) <= amount
      }
    }
  }
}
