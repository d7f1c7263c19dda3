// A grid that's being worked on. Its cells are always within their bounds, but its rows and
// columns may not add up to 0 yet.
//
// Lines have the grid's numbers. A row passes an amount to a column by raising the cell where they
// cross, and a column passes it to a row by lowering that cell.

import ./clue { ceiling, largest }
import ./grid {
  Amount, Cells, Grid, Span, do_cross, grid_filling_fills_puzzle, table_in, with_totals,
}
import ./puzzle { Puzzle, Table, cell_of, column_sum, row_sum }

pub type Draft {
  pub readonly grid: Grid,
  pub readonly values: Cells,

  // Chains leave a cell alone while it's held.
  pub readonly is_held: List<List<Bool>>,

  // What each line has to pass on before it adds up to 0. It's negative if the line is owed.
  pub readonly surplus: List<i128>,

  // For each line, the lines that cross it at a cell that's free to change. Searches follow these,
  // so they don't spend time on known cells.
  pub readonly links: List<List<Size>>,

  // Searches read these in place of the values and bounds, which are too large to stay in the
  // cache.
  slack: List<List<Slack>>,
}
  claim @grid.allows(@values)
  claim @is_held.size == @grid.height()
  claim every row in @is_held { row.size == @grid.width() }
  claim @surplus.size == @grid.line_count()
  claim every line in 0..@surplus.size { @surplus[line] == surplus_of(@grid, @values, line) }
  claim are_links_of(@links, @grid)
  claim is_slack_of(@slack, @grid, @values)

// The ways in which a cell's bounds let it move.
type Slack { can_rise: Bool, can_fall: Bool }

fn Slack.new(bounds: Span, value: Amount) -> Slack {
  Slack { can_rise: value < bounds.high, can_fall: value > bounds.low }
}

fn Slack.can_move(self) -> Bool { @can_rise or @can_fall }

spec fn is_slack_of(slack: List<List<Slack>>, grid: Grid, values: Cells) -> Bool {
  grid.allows(values)
    and slack.size == grid.height()
    and (every row in slack { row.size == grid.width() })
    and every row in 0..grid.height() {
      every column in 0..grid.width() {
        slack[row][column].can_rise == (values[row][column] < grid.bounds[row][column].high)
          and slack[row][column].can_fall == (values[row][column] > grid.bounds[row][column].low)
      }
    }
}

pub spec fn surplus_of(grid: Grid, table: Cells, line: Int) -> Int {
  column = line - grid.height()
  if column < 0 { -row_sum(table, line) } else { column_sum(table, column) }
}

pub spec fn are_links_of(links: List<List<Size>>, grid: Grid) -> Bool {
  height = grid.height()
  links.size == grid.line_count()
    and (every line, others in links {
      every other in others { do_cross(grid, line, other) }
    })
    and every row in 0..height {
      every column in 0..grid.width() {
        grid.bounds[row][column].is_single()
          or (links[row].has(height + column) and links[height + column].has(row))
      }
    }
}

// Says whether one line can pass anything to another.
pub spec fn Draft.is_open(self, from: Int, to: Int) -> Bool {
  do_cross(@grid, from, to) and @room(from, to) > 0
}

// Says whether each of these lines crosses the next, and none comes twice.
pub spec fn Draft.is_path(self, lines: [Size]) -> Bool {
  lines.size >= 2
    and (every line in lines { line < @surplus.size })
    and are_distinct(lines)
    and every at in 1..lines.size { do_cross(@grid, lines[at - 1], lines[at]) }
}

// Says whether an amount can be shifted along these lines, from one that has it to one that's owed.
pub spec fn Draft.is_chain(self, lines: [Size]) -> Bool {
  @is_path(lines) and @surplus[lines[0]] > 0 and @surplus[lines[lines.size - 1]] < 0
}

pub spec fn Draft.is_open_along(self, lines: [Size]) -> Bool {
  every at in 1..lines.size { @is_open(lines[at - 1], lines[at]) }
}

pub spec fn are_distinct(lines: [Size]) -> Bool {
  every later in 0..lines.size {
    every earlier in 0..later { lines[earlier] != lines[later] }
  }
}

pub spec fn Draft.is_balanced(self) -> Bool {
  every amount in @surplus { amount == 0 }
}

pub spec fn left_to_pass(surplus: [Int]) -> Int {
  claim result >= 0

  surplus.sum(amount => max(amount, 0))
}

pub spec fn Draft.holds_nothing(self) -> Bool {
  every row in @is_held {
    every is_held in row { not is_held }
  }
}

pub spec fn Draft.holds_only(self, row: Int, column: Int) -> Bool {
  every r in 0..@grid.height() {
    every c in 0..@grid.width() { @is_held[r][c] == (r == row and c == column) }
  }
}

// Says whether a table has the draft's value in every cell that's held.
pub spec fn Draft.keeps_held_cells(self, table: Table) -> Bool {
  every row in 0..@grid.height() {
    every column in 0..@grid.width() {
      if @is_held[row][column] { cell_of(table, row, column) == @values[row][column] }
    }
  }
}

// Says whether it's also within the bounds.
pub spec fn Draft.agrees_with(self, table: Table) -> Bool {
  @grid.allows(table) and @keeps_held_cells(table)
}

// The same, apart from one cell.
pub spec fn Draft.agrees_except(self, table: Table, row: Int, column: Int) -> Bool {
  @grid.allows(table) and every r in 0..@grid.height() {
    every c in 0..@grid.width() {
      if @is_held[r][c] and not (r == row and c == column) { table[r][c] == @values[r][c] }
    }
  }
}

// Starts each cell and each total at its lower bound.
pub fn Draft.new(take grid: Grid) -> Draft {
  claim identical(result.grid, old grid) and result.holds_nothing()

  // All the work on a row is done while it's in the cache.
  var values = Cells(), slack = List<List<Slack>>(), surplus = List<i128>()
  var column_sums = List.filled(grid.width(), i128(0))
  for done, row in grid.bounds {
    invariant values.size == done and slack.size == done and surplus.size == done
    invariant every r in 0..done {
      values[r].size == grid.width()
        and slack[r].size == grid.width()
        and surplus[r] == -values[r].sum()
    }

    // The rows that are done have their starting values.
    invariant every r in 0..done {
      every c in 0..grid.width() {
        values[r][c] == grid.bounds[r][c].nearest_zero()
          and slack[r][c] == Slack.new(grid.bounds[r][c], values[r][c])
      }
    }

    invariant column_sums.size == grid.width() and every c in 0..grid.width() {
      column_sums[c] == column_sum(values, c)
        and -done * largest <= column_sums[c] <= done * largest
    }

    in_row = row.map(bounds => bounds.nearest_zero())
    slack.push(row.map(bounds => Slack.new(bounds, bounds.nearest_zero())))
    surplus.push(-add_up(in_row, edit column_sums))
    values.push(in_row)
  }

  surplus.append(column_sums)
  is_held = List.filled(grid.height(), List.filled(grid.width(), false))
  links = links_of(grid, slack)
  Draft { surplus, grid, values, is_held, links, slack }
}

// Returns the sum of a row's values, and adds each of them to its column's sum.
fn add_up(row: [Amount], edit column_sums: List<i128>) -> i128 {
  proved require row.size == column_sums.size, every value in row { -largest <= value <= largest }
  proved require every sum in column_sums { -ceiling <= sum <= ceiling }
  claim result == row.sum() and -ceiling <= result <= ceiling and column_sums.size == row.size
  claim every c in 0..row.size { column_sums[c] == (old column_sums)[c] + row[c] }

  var sum: i128 = 0
  for column, value in row {
    invariant sum == row[..column].sum() and -column * largest <= sum <= column * largest

    sum += value
    column_sums[column] += value
  }

  sum
}

fn links_of(grid: Grid, slack: [List<Slack>]) -> List<List<Size>> {
  proved require slack.size == grid.height(), every row in slack { row.size == grid.width() }
  proved require every row in 0..grid.height() {
    every column in 0..grid.width() {
      slack[row][column].can_move() != grid.bounds[row][column].is_single()
    }
  }

  claim are_links_of(result, grid)

  (height, width) = (grid.height(), grid.width())
  var links = List<List<Size>>()
  for row in 0..height {
    invariant links.size == row and every r in 0..row {
      (every line in links[r] { height <= line < height + width }) and every c in 0..width {
        if slack[r][c].can_move() { links[r].has(height + c) }
      }
    }

    links.push(lines_where(height, width, column => slack[row][column].can_move()))
  }

  spec of_rows = links
  for column in 0..width {
    invariant links.size == height + column and every r in 0..height { links[r] == of_rows[r] }
    invariant every at in height..height + column {
      (every line in links[at] { line < height }) and every r in 0..height {
        if slack[r][at - height].can_move() { links[at].has(r) }
      }
    }

    links.push(lines_where(0, height, row => slack[row][column].can_move()))
  }

  links
}

// Returns some of the `count` lines from `first` on. Each is tested by its position among them.
fn lines_where(first: Size, count: Size, is_linked: pure fn(Size) -> Bool) -> List<Size> {
  proved require first + count <= 1 << 56
  claim every line in result { first <= line < first + count }
  claim every at in 0..count {
    if is_linked(at) { result.has(first + at) }
  }

  var size = 0
  for at in 0..count {
    if is_linked(at) { size += 1 }
  }

  var lines = List<Size>()
  lines.reserve(size)
  for at in 0..count {
    if is_linked(at) { lines.push(first + at) }
  }

  lines
}

// Returns the table that a balanced draft has reached.
pub fn Draft.filling(self, puzzle: ProofOnly<Puzzle>) -> Table {
  proved require @is_balanced() and @grid.has_clues_of(puzzle)
  claim puzzle.is_filling(result) and @values == with_totals(result, puzzle.width())

  table = table_in(@values)
  proof grid_filling_fills_puzzle(@grid, puzzle, @values, table)
  table
}

// Returns the most that one line can pass to a line that crosses it.
pub fn Draft.room(self, from: Size, to: Size) -> i128 {
  proved require do_cross(@grid, from, to)
  claim result >= 0

  (row, column) = @grid.crossing(from, to)
  if @is_held[row][column] { return 0 }
  bounds = @grid.bounds[row][column]
  if from == row { bounds.high - @values[row][column] } else { @values[row][column] - bounds.low }
}

// Says whether one line has any room to pass an amount to a line that crosses it.
pub fn Draft.has_room(self, from: Size, to: Size) -> Bool {
  proved require do_cross(@grid, from, to)
  claim result == (@room(from, to) > 0)

  (row, column) = @grid.crossing(from, to)
  if @is_held[row][column] { return false }
  if from == row { @slack[row][column].can_rise } else { @slack[row][column].can_fall }
}

pub fn Draft.hold(edit self, row: Size, column: Size) {
  proved require @grid.has_cell(row, column)

  @is_held[row][column] = true
}

pub fn Draft.release(edit self, row: Size, column: Size) {
  proved require @grid.has_cell(row, column)

  @is_held[row][column] = false
}

// Gives the grand total narrower bounds, which it's already within.
pub fn Draft.bound_grand_total(edit self, bounds: Span) {
  spec corner = (old @grid).corner()
  proved require bounds.has(@values[corner.0][corner.1]) and 0 <= bounds.low <= largest
  proved require not @grid.bounds[corner.0][corner.1].is_single()

  (row, column) = @grid.corner()
  @grid.bound_grand_total(bounds)
  @slack[row][column] = Slack.new(bounds, @values[row][column])
}

// Gives a cell another value within its bounds, and leaves its row and column to make up for that.
pub fn Draft.put(edit self, row: Size, column: Size, value: Amount) {
  proved require @grid.has_cell(row, column) and @grid.bounds[row][column].has(value)
  proved require @surplus[row] + @surplus[@grid.height() + column] == 0
  proved require -ceiling <= @values[row][column] + @surplus[row] <= ceiling
  claim identical(@grid, old @grid) and identical(@is_held, old @is_held)
  claim every r in 0..@grid.height() {
    every c in 0..@grid.width() {
      @values[r][c] == if r == row and c == column { value } else { (old @values)[r][c] }
    }
  }

  claim every line in 0..@surplus.size {
    @surplus[line] - (old @surplus)[line]
      == if line == row {
        (old @values)[row][column] - value
      } else if line == @grid.height() + column {
        value - (old @values)[row][column]
      } else {
        0
      }
  }

  rise = value - @values[row][column]
  add_to_cell(edit @values, row, column, rise)
  @slack[row][column] = Slack.new(@grid.bounds[row][column], value)
  @surplus[row] -= rise
  @surplus[@grid.column_line(column)] += rise
}

// Shifts as much as it can from the first line of a chain to the last. Each line between them gains
// in one cell what it loses in another, so its sum stays the same.
pub fn Draft.shift(edit self, chain: [Size]) {
  proved require @is_chain(chain)
  claim identical(@grid, old @grid) and identical(@is_held, old @is_held)
  claim (old self).agrees_with(@values)
  claim is_transfer(old @surplus, @surplus, chain[0], chain[chain.size - 1])
  claim if (old self).is_open_along(chain) { @surplus[chain[0]] < (old @surplus)[chain[0]] }

  amount = @capacity_of(chain)
  spec height = @grid.height()
  spec start = self
  for at in 1..chain.size {
    invariant start.agrees_with(@values) and is_slack_of(@slack, @grid, @values)
    invariant every line in 0..@surplus.size {
      surplus_of(@grid, @values, line)
        == @surplus[line]
          + (if line == chain[at - 1] { amount } else { 0 })
          - (if line == chain[0] { amount } else { 0 })
    }

    // No line comes twice, so the cells that are still to come haven't changed.
    invariant every later in at..chain.size {
      value_between(@values, height, chain[later - 1], chain[later])
        == value_between(start.values, height, chain[later - 1], chain[later])
    }

    (from, to) = (chain[at - 1], chain[at])
    prove amount <= start.room(from, to)
    (row, column) = @grid.crossing(from, to)
    add_to_cell(edit @values, row, column, if from == row { amount } else { -amount })
    @slack[row][column] = Slack.new(@grid.bounds[row][column], @values[row][column])
  }

  @surplus[chain[0]] -= amount
  @surplus[chain[chain.size - 1]] += amount
}

// Says whether all that changed is that one line gave some of its surplus to one that was owed it.
pub spec fn is_transfer(before: [Int], after: [Int], giver: Int, taker: Int) -> Bool {
  after.size == before.size
    and 0 <= giver < before.size
    and 0 <= taker < before.size
    and 0 <= after[giver] <= before[giver]
    and after[taker] <= 0
    and after[giver] + after[taker] == before[giver] + before[taker]
    and every line in 0..before.size {
      line == giver or line == taker or after[line] == before[line]
    }
}

// Returns the most that a chain can carry, without giving away more than its first line has or its
// last line is owed.
fn Draft.capacity_of(self, chain: [Size]) -> i128 {
  proved require @is_chain(chain)
  claim 0 <= result <= min(@surplus[chain[0]], -@surplus[chain[chain.size - 1]])
  claim every at in 1..chain.size { result <= @room(chain[at - 1], chain[at]) }
  claim if @is_open_along(chain) { result > 0 }

  // Negating what's owed could overflow, but negating a surplus can't.
  var amount = -max(-@surplus[chain[0]], @surplus[chain[chain.size - 1]])
  for at in 1..chain.size { amount = min(amount, @room(chain[at - 1], chain[at])) }

  amount
}

// The value of the cell where two lines cross.
spec fn value_between(table: Cells, height: Int, a: Int, b: Int) -> Int {
  cell_of(table, min(a, b), max(a, b) - height)
}

fn add_to_cell(edit table: Cells, row: Size, column: Size, amount: i128) {
  proved require row < table.size and column < table[row].size
  proved require -ceiling <= table[row][column] + amount <= ceiling
  claim table.size == old table.size
  claim every r in 0..table.size { table[r].size == (old table)[r].size }
  claim every r in 0..table.size {
    every c in 0..table[r].size {
      table[r][c] == (old table)[r][c] + if r == row and c == column { amount } else { 0 }
    }
  }

  claim every r: Int {
    row_sum(table, r) == row_sum(old table, r) + if r == row { amount } else { 0 }
  }

  claim every c: Int {
    column_sum(table, c) == column_sum(old table, c) + if c == column { amount } else { 0 }
  }

  table[row][column] += amount
}
