// A table that's being worked on. Its cells are always within their bounds, but its rows and
// columns may not meet their totals yet.
//
// Rows and columns are both called lines, and are numbered together with the rows first. A row
// passes an amount to a column by raising the cell where they cross, and a column passes it to a
// row by lowering that cell.

import ./puzzle { Puzzle, Table }

pub type Draft {
  pub readonly puzzle: Puzzle,
  pub readonly values: Table,

  // Chains leave a cell alone while it's held.
  pub readonly is_held: List<List<Bool>>,

  // What each line has to pass on before it meets its total. It's negative if the line is owed.
  pub readonly surplus: List<Int>,

  // For each line, the lines that cross it at a cell that's free to change. Searches follow these,
  // so they don't spend time on known cells.
  pub readonly links: List<List<Size>>,
}

// Starts each cell at its lower bound. Those mustn't add up to more than any line's total.
pub fn Draft.new(puzzle: Puzzle) -> Draft {
  height = puzzle.height()
  var surplus = puzzle.row_totals + puzzle.column_totals.map(total => -total)
  for row in 0..height {
    for column in 0..puzzle.width() {
      surplus[row] -= puzzle.bounds[row][column].low
      surplus[height + column] += puzzle.bounds[row][column].low
    }
  }

  values = puzzle.bounds.map(row => row.map(bounds => bounds.low))
  is_held = List.filled(height, List.filled(puzzle.width(), false))
  Draft { puzzle, values, is_held, surplus, links: links_of(puzzle) }
}

fn links_of(puzzle: Puzzle) -> List<List<Size>> {
  height = puzzle.height()
  var links = List.filled(height + puzzle.width(), List<Size>())
  for row in 0..height {
    for column in 0..puzzle.width() {
      if puzzle.bounds[row][column].is_single() { continue }
      links[row].push(height + column)
      links[height + column].push(row)
    }
  }

  links
}

// Returns the most that one line can pass to a line that crosses it.
pub fn Draft.room(self, from: Size, to: Size) -> Int {
  height = @puzzle.height()
  (row, column) = if from < height { (from, to - height) } else { (to, from - height) }
  if @is_held[row][column] { return 0 }
  bounds = @puzzle.bounds[row][column]
  if from < height { bounds.high - @values[row][column] } else { @values[row][column] - bounds.low }
}

pub fn Draft.hold(edit self, row: Size, column: Size) { @is_held[row][column] = true }

pub fn Draft.release(edit self, row: Size, column: Size) { @is_held[row][column] = false }

// Gives a cell another value within its bounds, and leaves its row and column to make up for that.
pub fn Draft.put(edit self, row: Size, column: Size, value: Int) {
  rise = value - @values[row][column]
  @values[row][column] = value
  @surplus[row] -= rise
  @surplus[@puzzle.height() + column] += rise
}

// Shifts as much as it can from the first line of a chain to the last, without giving away more
// than the first has or the last is owed. Each line between them gains in one cell what it loses
// in another, so its sum stays the same.
pub fn Draft.shift(edit self, chain: [Size]) {
  first = chain[0]
  last = chain[chain.size - 1]
  var amount = min(@surplus[first], -@surplus[last])
  for at in 1..chain.size { amount = min(amount, @room(chain[at - 1], chain[at])) }

  height = @puzzle.height()
  for at in 1..chain.size {
    (from, to) = (chain[at - 1], chain[at])
    if from < height {
      @values[from][to - height] += amount
    } else {
      @values[to][from - height] -= amount
    }
  }

  @surplus[first] -= amount
  @surplus[last] += amount
}
