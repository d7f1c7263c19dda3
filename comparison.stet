// Some totals weighed against some others, and how far the cells let them differ.
//
// A cell that's in totals on both sides counts toward both. So the sides differ by just what's in
// the cells that only one of them has, and the bounds limit those.

part proofs/comparison

import ./clue { Clue, ceiling, largest }
import ./grid { Cells, Grid, any_grand_total }
import ./proofs/sums { sum_has_term, sum_is_at_most, sums_add_up }
import ./puzzle {
  Puzzle, Range, Sum, Table, cell_of, column_sum, grand_sum, grand_sum_by_lines, row_sum,
}
import ./region { Region, last_cell_has_all_room }

// Which totals are suspected of being too large. Either rows are weighed against columns, or lines
// of both sorts are weighed against the grand total.
pub table Larger | has_rows: Bool | has_columns: Bool {
  rows           | true           | false
  columns        | false          | true
  lines          | true           | true
  grand_total    | false          | false
}

pub fn Larger.weighs_grand_total(self) -> Bool { self is :lines | :grand_total }

// How far the larger side exceeds the other, given an amount for each sort of total.
pub spec fn Larger.excess(self, in_rows: Int, in_columns: Int, in_all: Int) -> Int {
  match self {
    :rows => in_rows - in_columns
    :columns => in_columns - in_rows
    :lines => in_rows + in_columns - in_all
    :grand_total => in_all - in_rows - in_columns
  }
}

// It has a flag for each of the puzzle's lines.
pub data Comparison { larger: Larger, has_line: List<Bool> }

pub fn Comparison.whole(puzzle: Puzzle, larger: Larger) -> Comparison {
  Comparison { larger, has_line: List.filled(puzzle.line_count(), true) }
}

// Compares the totals whose cells are on the border of a region of the puzzle's grid. A row's total
// is in the grid's last column, so it's on the border if the region has just one of those two
// lines. The same goes for a column and the last row.
pub fn Comparison.on_border(puzzle: Puzzle, region: Region, grid: Grid) -> Comparison {
  proved require grid.has_line_clues_of(puzzle) and region.fits(grid)
  claim result.is_border_of(region, puzzle, grid)

  (last_row, last_column) = grid.corner()
  has_last_row = region.has_line[last_row]
  has_last_column = region.has_line[grid.column_line(last_column)]
  rows = List.filled_by(puzzle.height(), row => region.has_line[row] != has_last_column)
  columns = List.filled_by(puzzle.width(), column => {
    region.has_line[grid.column_line(column)] != has_last_row
  })

  is_outward = region.direction is :outward
  larger: Larger = match (has_last_column != is_outward, has_last_row == is_outward) {
    (true, false) => :rows
    (false, true) => :columns
    (true, true) => :lines
    (false, false) => :grand_total
  }

  Comparison { larger, has_line: rows + columns }
}

pub spec fn Comparison.is_border_of(self, region: Region, puzzle: Puzzle, grid: Grid) -> Bool {
  height = puzzle.height()
  (has_last_row, has_last_column) = (region.has(height), region.has(grid.height() + puzzle.width()))
  @fits(puzzle)
    and @larger.has_rows == (has_last_column != (region.direction is :outward))
    and @larger.has_columns == (has_last_row == (region.direction is :outward))
    and (every row in 0..height { @has(row) == (region.has(row) != has_last_column) })
    and every column in 0..puzzle.width() {
      @has(height + column) == (region.has(grid.height() + column) != has_last_row)
    }
}

pub spec fn Comparison.has(self, line: Int) -> Bool { @has_line.get(line) else false }

pub spec fn Comparison.fits(self, puzzle: Puzzle) -> Bool { @has_line.size == puzzle.line_count() }

// Says whether a line's total belongs on the larger side.
pub fn Comparison.is_larger(self, puzzle: Puzzle, line: Int) -> Bool {
  if line < puzzle.height() { @larger.has_rows } else { @larger.has_columns }
}

// Returns the end of a line's clue that does the most to bring the two sides together.
fn nearest_end(clue: Clue, is_larger: Bool) -> i128 {
  if is_larger { clue.low() } else { clue.int_high() }
}

// Says whether a line adds 0 to its side's sum.
pub fn Comparison.is_empty(self, puzzle: Puzzle, line: Size) -> Bool {
  puzzle.line_clue(line) is some(clue) and nearest_end(clue, @is_larger(puzzle, line)) == 0
}

// A line's nearest end, or 0 if it isn't compared.
pub spec fn Comparison.row_end(self, puzzle: Puzzle, row: Int) -> Int {
  if @has(row) and puzzle.row_clues.get(row) is some(clue) {
    nearest_end(clue, @larger.has_rows)
  } else {
    0
  }
}

pub spec fn Comparison.column_end(self, puzzle: Puzzle, column: Int) -> Int {
  if @has(puzzle.height() + column) and puzzle.column_clues.get(column) is some(clue) {
    nearest_end(clue, @larger.has_columns)
  } else {
    0
  }
}

pub spec fn Comparison.row_ends(self, puzzle: Puzzle) -> Int {
  range_list(0, puzzle.height()).sum(row => @row_end(puzzle, row))
}

pub spec fn Comparison.column_ends(self, puzzle: Puzzle) -> Int {
  range_list(0, puzzle.width()).sum(column => @column_end(puzzle, column))
}

// The most that a cell can add to the larger side, less what it adds to the other.
pub spec fn Comparison.leeway(self, puzzle: Puzzle, row: Int, column: Int) -> Int {
  if not (0 <= row < puzzle.height() and 0 <= column < puzzle.width()) { return 0 }
  weight = @larger.weight(@has(row), @has(puzzle.height() + column))
  bounds = puzzle.bounds[row][column]
  if weight == 0 { 0 } else if weight > 0 { bounds.high } else { -bounds.low }
}

pub spec fn Comparison.row_leeway(self, puzzle: Puzzle, row: Int) -> Int {
  range_list(0, puzzle.width()).sum(column => @leeway(puzzle, row, column))
}

pub spec fn Comparison.total_leeway(self, puzzle: Puzzle) -> Int {
  range_list(0, puzzle.height()).sum(row => @row_leeway(puzzle, row))
}

// What a line's cell could take from the gap, if that line were left out of the smaller side.
pub spec fn Comparison.room_at(self, puzzle: Puzzle, line: Int, at: Int) -> Int {
  height = puzzle.height()
  (row, column, other) = if line < height {
    (line, at, height + at)
  } else {
    (at, line - height, at)
  }

  if not (0 <= row < height and 0 <= column < puzzle.width()) { return 0 }
  bounds = puzzle.bounds[row][column]
  is_larger = if line < height { @larger.has_columns } else { @larger.has_rows }
  if @has(other) == is_larger { bounds.high } else { bounds.low }
}

pub spec fn Comparison.room(self, puzzle: Puzzle, line: Int) -> Int {
  count = if line < puzzle.height() { puzzle.width() } else { puzzle.height() }
  range_list(0, count).sum(at => @room_at(puzzle, line, at))
}

// The gap before the grand total's clue is counted.
pub spec fn Comparison.line_gap(self, puzzle: Puzzle) -> Int {
  opaque
  @larger.excess(@row_ends(puzzle), @column_ends(puzzle), 0) - @total_leeway(puzzle)
}

pub spec fn Comparison.exact_gap(self, puzzle: Puzzle) -> Int {
  @line_gap(puzzle) + @larger.grand_part(puzzle.grand_clue)
}

pub fn Comparison.row_total(self, puzzle: Puzzle) -> Sum {
  proved require @fits(puzzle)
  claim result == @row_ends(puzzle) and 0 <= result <= ceiling

  var sum: i128 = 0
  for row, clue in puzzle.row_clues {
    invariant sum == range_list(0, row).sum(at => @row_end(puzzle, at))
      and 0 <= sum <= row * largest

    if @has_line[row] { sum += nearest_end(clue, @larger.has_rows) }
  }

  sum
}

pub fn Comparison.column_total(self, puzzle: Puzzle) -> Sum {
  proved require @fits(puzzle)
  claim result == @column_ends(puzzle) and 0 <= result <= ceiling

  var sum: i128 = 0
  for column, clue in puzzle.column_clues {
    invariant sum == range_list(0, column).sum(at => @column_end(puzzle, at))
      and 0 <= sum <= column * largest

    if @has_line[puzzle.height() + column] { sum += nearest_end(clue, @larger.has_columns) }
  }

  sum
}

// Returns how far the larger side exceeds the other, beyond what the cells can make up. The totals
// conflict if that's more than 0.
pub fn Comparison.gap(self, puzzle: Puzzle) -> i128 {
  proved require @fits(puzzle)
  claim result == @exact_gap(puzzle) and result <= 1 << 126

  @excess(puzzle) - @allowance(puzzle)
}

// Returns the least by which the clues make the larger side exceed the other.
pub fn Comparison.excess(self, puzzle: Puzzle) -> Sum {
  proved require @fits(puzzle)
  claim result
    == @larger.excess(@row_ends(puzzle), @column_ends(puzzle), 0)
      + @larger.grand_part(puzzle.grand_clue)

  signed(@row_total(puzzle), @larger.has_rows)
    + signed(@column_total(puzzle), @larger.has_columns)
    + @larger.grand_part(puzzle.grand_clue)
}

// Returns the least that the grand total's clue adds to that.
pub fn Larger.grand_part(self, clue: Clue) -> i128 {
  match self {
    :rows | :columns => 0
    :lines => -clue.high()
    :grand_total => clue.low()
  }
}

fn signed(sum: Sum, is_larger: Bool) -> Sum {
  if is_larger { sum } else { -sum }
}

// Returns the most by which the bounds let the larger side exceed the other.
fn Comparison.allowance(self, puzzle: Puzzle) -> Sum {
  proved require @fits(puzzle)
  claim result == @total_leeway(puzzle)

  var allowed: Sum = 0
  for row in 0..puzzle.height() {
    allowed =
      Sum.of(allowed + @row_allowance(puzzle, row)) else panic("a table has at most 2^62 cells")
  }

  allowed
}

fn Comparison.row_allowance(self, puzzle: Puzzle, row: Size) -> Sum {
  proved require @fits(puzzle) and row < puzzle.height()
  claim result == @row_leeway(puzzle, row)

  var allowed: i128 = 0
  for column, bounds in puzzle.bounds[row] {
    weight = @larger.weight(@has_line[row], @has_line[puzzle.height() + column])
    if weight > 0 { allowed += bounds.high } else if weight < 0 { allowed -= bounds.low }
  }

  allowed
}

// Returns 1 if a cell counts once more on the larger side than on the other, -1 if it's once less,
// and otherwise 0.
fn Larger.weight(self, has_row: Bool, has_column: Bool) -> Int {
  match (self, has_row, has_column) {
    (:rows, true, false) | (:columns, false, true) => 1
    (:rows, false, true) | (:columns, true, false) => -1
    (:lines, true, true) | (:grand_total, false, false) => 1
    (:lines, false, false) | (:grand_total, true, true) => -1
    else => 0
  }
}

// Leaves out every empty line and missing total that the others conflict without. Any missing total
// that remains would have to pass the largest Int.
pub fn Comparison.trim(edit self, puzzle: Puzzle) {
  proved require @fits(puzzle)
  proved require @exact_gap(puzzle) > 0
  claim @fits(puzzle)
    and @larger == old @larger
    and @exact_gap(puzzle) > 0
    and @needs_empty_lines(puzzle)
  claim @is_within(old self)
  claim if @larger.weighs_grand_total() { @exact_gap(puzzle) >= (old self).exact_gap(puzzle) }

  // An empty line is never needed on the larger side, where a missing total counts as one.
  @has_line = List.filled_by(@has_line.size, line => {
    @has_line[line] and not (@is_empty(puzzle, line) and @is_larger(puzzle, line))
  })

  proof empty_lines_add_nothing(old self, self, puzzle)

  // No clue needs a grand total above the largest Int, so no missing total is weighed against one.
  if not @larger.weighs_grand_total() { @drop_missing(puzzle) }

  @drop_empty(puzzle)
}

// Says whether every line that's compared here is compared in the other too.
pub spec fn Comparison.is_within(self, other: Comparison) -> Bool {
  every line in 0..@has_line.size {
    if @has(line) { other.has(line) }
  }
}

pub spec fn Comparison.has_no_empty_larger(self, puzzle: Puzzle) -> Bool {
  every line in 0..puzzle.line_count() {
    not (@has(line) and @is_empty(puzzle, line) and @is_larger(puzzle, line))
  }
}

// Says whether each empty line is on the smaller side, and has more room than the gap can spare.
pub spec fn Comparison.needs_empty_lines(self, puzzle: Puzzle) -> Bool {
  spare = if @larger.weighs_grand_total() { 0 } else { @exact_gap(puzzle) - 1 }
  @has_no_empty_larger(puzzle) and every line in 0..puzzle.line_count() {
    if @has(line) and @is_empty(puzzle, line) { @room(puzzle, line) > spare }
  }
}

// Leaves out the missing totals that the gap can spare. Losing one can make another easier to
// spare, so this goes on until a pass loses none.
fn Comparison.drop_missing(edit self, puzzle: Puzzle) {
  proved require @fits(puzzle) and @exact_gap(puzzle) > 0
  claim @fits(puzzle) and @larger == old @larger and @exact_gap(puzzle) > 0
  claim @is_within(old self)

  loop {
    decreases @has_line.count(has => has)

    if not @drop_missing_once(puzzle) { return }
  }
}

// Tries leaving out each missing total in turn, and returns true if any stays out.
fn Comparison.drop_missing_once(edit self, puzzle: Puzzle) -> Bool {
  proved require @fits(puzzle) and @exact_gap(puzzle) > 0
  claim @fits(puzzle) and @larger == old @larger and @exact_gap(puzzle) > 0
  claim @is_within(old self)
  claim if result {
    @has_line.count(has => has) < (old @has_line).count(has => has)
  }

  var has_dropped = false
  for line in 0..puzzle.line_count() {
    if not (@has_line[line] and puzzle.is_missing(line)) { continue }
    spec before = self
    @has_line[line] = false
    if @gap(puzzle) > 0 {
      has_dropped = true
    } else {
      @has_line[line] = true
      prove identical(self, before)
    }
  }

  has_dropped
}

// Leaves out each empty line on the smaller side that the gap can spare. That never widens the gap
// or makes another line easier to spare, so one pass is enough.
fn Comparison.drop_empty(edit self, puzzle: Puzzle) {
  proved require @fits(puzzle) and @exact_gap(puzzle) > 0 and @has_no_empty_larger(puzzle)
  claim @fits(puzzle) and @larger == old @larger and @exact_gap(puzzle) > 0
  claim @is_within(old self) and @needs_empty_lines(puzzle)
  claim if @larger.weighs_grand_total() { @exact_gap(puzzle) == (old self).exact_gap(puzzle) }

  // The grand total's gap has to stay the distance to the nearest one possible.
  var spare: i128 = if @larger.weighs_grand_total() { 0 } else { @gap(puzzle) - 1 }
  for line in 0..puzzle.line_count() {
    invariant if @larger.weighs_grand_total() {
      spare == 0 and @exact_gap(puzzle) == (old self).exact_gap(puzzle)
    } else {
      spare == @exact_gap(puzzle) - 1
    }

    invariant every kept in 0..line {
      if @has(kept) and @is_empty(puzzle, kept) { @room(puzzle, kept) > spare }
    }

    if not (@has_line[line] and @is_empty(puzzle, line)) { continue }
    room = @room_in(puzzle, line)
    if room <= spare {
      spec before = self
      @has_line[line] = false
      spare -= room
      proof gap_loses_room(before, self, puzzle, line)
    }
  }
}

// Returns how much of the gap the cells of an empty line on the smaller side could make up, if it
// were left out. This reads only that line, since a long table may have very many such lines.
fn Comparison.room_in(self, puzzle: Puzzle, line: Size) -> i128 {
  proved require @fits(puzzle) and line < puzzle.line_count()
  claim result == @room(puzzle, line) and result >= 0

  height = puzzle.height()
  (first, count) = if line < height { (height, puzzle.width()) } else { (0, height) }
  var room: i128 = 0
  for at in 0..count {
    invariant room == range_list(0, at).sum(done => @room_at(puzzle, line, done))
      and 0 <= room <= at * largest

    other = first + at
    bounds = puzzle.bounds[min(line, other)][max(line, other) - height]
    room += if @has_line[other] == @is_larger(puzzle, other) { bounds.high } else { bounds.low }
  }

  room
}
