// A slow, plain account of the spec, which calls none of the package's solving code.

import margins { Clue, Puzzle, Table, Total }

pub fn allows(clue: Clue, value: Int) -> Bool {
  value >= 0 and match clue {
    :unknown => true
    :known(known) => value == known
    :at_least(least) => value >= least
    :at_most(most) => value <= most
    :between(least, most) => least <= value <= most
    :rounded(figure, step) => round(value, step) == figure
  }
}

// Rounds to the nearest multiple of a step, with halves going up.
pub fn round(value: Int, step: Int) -> Int {
  below = value - value % step
  if value - below < below + step - value { below } else { below + step }
}

// This counts up from 0, so it and the three below are only for small clues.
pub fn least(clue: Clue) -> Int {
  var value = 0
  while not allows(clue, value) { value += 1 }
  value
}

pub fn most(clue: Clue) -> Int? {
  if clue is :unknown | :at_least(_) { return none }
  var value = least(clue)
  while allows(clue, value + 1) { value += 1 }
  value
}

pub fn is_given(clue: Clue) -> Bool { most(clue) == least(clue) }

pub fn is_blank(total: Clue) -> Bool { most(total) == 0 }

// Returns every way to fill one line, given its total and its clues.
pub fn splits(total: Int, clues: [Clue]) -> List<List<Int>> {
  if clues.is_empty() {
    return if total == 0 { [[]] } else { [] }
  }

  var ways = List<List<Int>>()
  for first in 0..=total {
    if not allows(clues[0], first) { continue }
    for rest in splits(total - first, clues[1..]) { ways.push([first] + rest) }
  }

  ways
}

// A table as it was published, with a clue for each cell and each total.
pub data Published {
  rows: List<Clue>,
  columns: List<Clue>,
  cells: List<List<Clue>>,
  grand: Clue = :unknown,
}

// Returns a table whose cells are all unknown.
pub fn Published.new(rows: [Clue], columns: [Clue], grand: Clue = :unknown) -> Published {
  Published {
    grand,
    rows,
    columns,
    cells: List.filled(rows.size, List.filled(columns.size, Clue.unknown)),
  }
}

// Returns a table whose row and column totals are exact, and whose grand total is missing.
pub fn Published.exact(row_totals: [Int], column_totals: [Int], cells: [List<Clue>]) -> Published {
  Published {
    rows: row_totals.map(total => Clue.known(total)),
    columns: column_totals.map(total => Clue.known(total)),
    cells,
  }
}

// Returns every total and its clue, with the rows first and the grand total last.
pub fn Published.totals(self) -> List<(Total, Clue)> {
  List.filled_by(@rows.size, row => (Total.row(row), @rows[row]))
    + List.filled_by(@columns.size, column => (Total.column(column), @columns[column]))
    + [(Total.grand, @grand)]
}

pub fn Published.puzzle(self) -> Puzzle {
  var puzzle = Puzzle.of_size(@rows.size, @columns.size)
  for (total, clue) in @totals() { puzzle.set_total(total, clue) }
  for row, clues in @cells {
    for column, clue in clues { puzzle.set(row, column, clue) }
  }

  puzzle
}

// Returns the same table with its rows and columns swapped.
pub fn Published.transposed(self) -> Published {
  cells = List.filled_by(@columns.size, column => @cells.map(in_row => in_row[column]))
  Published { rows: @columns, columns: @rows, cells, grand: @grand }
}

pub fn row_sums(table: Table) -> List<Int> { table.map(values => values.sum()) }

pub fn column_sums(table: Table, width: Size) -> List<Int> {
  List.filled_by(width, column => sum_of(table, :column(column)))
}

pub fn grand_sum(table: Table) -> Int { table.sum(values => values.sum()) }

pub fn sum_of(table: Table, total: Total) -> Int {
  match total {
    :row(row) => table[row].sum()
    :column(column) => table.sum(values => values[column])
    :grand => grand_sum(table)
  }
}

pub fn Published.is_filled_by(self, table: Table) -> Bool {
  if table.size != @rows.size or table.any(values => values.size != @columns.size) { return false }
  for row, values in table {
    for column, value in values {
      if not allows(@cells[row][column], value) { return false }
    }
  }

  is_vast = table.sum(values => i128(values.sum())) > Int.max_value()
  @totals().all(((total, clue)) => {
    if total is :grand and is_vast {
      most(clue) is none
    } else {
      allows(clue, sum_of(table, total))
    }
  })
}

pub fn Published.has_blank_among(self, rows: [Size], columns: [Size]) -> Bool {
  rows.any(row => is_blank(@rows[row])) or columns.any(column => is_blank(@columns[column]))
}

// Returns the same table with the grand total and every blank line's total missing.
pub fn Published.without_blank_totals(self) -> Published {
  Published {
    rows: @rows.map(total => if is_blank(total) { Clue.unknown } else { total }),
    columns: @columns.map(total => if is_blank(total) { Clue.unknown } else { total }),
    cells: @cells,
  }
}

fn Published.clues_over(self, row: Size, column: Size) -> List<Clue> {
  [@cells[row][column], @rows[row], @columns[column], @grand]
}

// Returns the row and the column of each cell that has no upper limit.
pub fn Published.unlimited_cells(self) -> List<(Int, Int)> {
  var cells = List<(Int, Int)>()
  for row in 0..@rows.size {
    for column in 0..@columns.size {
      if @clues_over(row, column).all(clue => most(clue) is none) { cells.push((row, column)) }
    }
  }

  cells
}

// Returns the values to try in a cell. If nothing limits it, they stop at one more than any clue
// could need.
pub fn Published.candidates(self, row: Size, column: Size) -> List<Int> {
  clues = @clues_over(row, column)
  needed = clues.map(clue => least(clue)).max() else panic("a cell has clues")
  last = clues.filter_map(clue => most(clue)).min() else (needed + 1)
  List.filled_by(last + 1, value => Int(value)).filter(value => allows(clues[0], value))
}

// Tries every mix of the cells' candidates, and returns the valid tables in dictionary order.
pub fn Published.fillings(self) -> List<Table> {
  var tables: List<Table> = [[]]
  for row, total in @rows {
    var ways: List<List<Int>> = [[]]
    for column in 0..@columns.size {
      values = @candidates(row, column)
      ways = ways.flat_map(way => values.map(value => way + [value]))
    }

    ways.retain(way => allows(total, way.sum()))
    tables = tables.flat_map(table => ways.map(way => table + [way]))
  }

  tables.filter(table => @is_filled_by(table))
}
