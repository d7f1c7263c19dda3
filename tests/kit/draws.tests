// Draws small tables for the tests.

import margins { Clue, Table }
import random
import ./model { Published, allows, column_sums, grand_sum, least, round, row_sums }

pub fn clue_for(edit rng: random.Rng, value: Int, largest_slack: Int) -> Clue {
  least = value - rng.below(value + 1)
  most = value + rng.below(largest_slack + 1)
  step = 1 + rng.below(largest_slack + 2)
  match rng.below(7) {
    0 => :known(value)
    1 => :at_least(least)
    2 => :at_most(most)
    3 => :between(least, most)
    4 => :rounded(round(value, step), step)
    else => :unknown
  }
}

pub fn true_table(edit rng: random.Rng, height: Size, width: Size, largest_cell: Int) -> Table {
  List.filled_by(height, _ => List.filled_by(width, _ => Int(rng.below(largest_cell + 1))))
}

// Returns a table that has a filling, by taking its exact totals and its clues from a true one.
pub fn solvable(edit rng: random.Rng, height: Size, width: Size, largest_cell: Int) -> Published {
  table = true_table(edit rng, height, width, largest_cell)
  cells = table.map(values => values.map(value => clue_for(edit rng, value, largest_cell)))
  Published.exact(row_sums(table), column_sums(table, width), cells)
}

// Returns a table of at most 12 cells, with exact totals. Some amounts are moved among those, so it
// may have no filling even though the rows add up to the same as the columns.
pub fn small_exact(edit rng: random.Rng) -> Published {
  height = 1 + rng.below(4)
  var published = solvable(edit rng, height, 1 + rng.below(min(4, 12 / height)), 2)
  for _ in 0..rng.below(3) {
    move_one(edit rng, edit published.rows)
    move_one(edit rng, edit published.columns)
  }

  published
}

// Returns a table with exact totals and narrow bounds, which often has no filling. Each line's
// total is drawn to suit its own cells, and is drawn again while the rows' sum isn't the columns'
// sum, so that it can take several lines to make a conflict. Some are left with the simpler kinds.
pub fn cramped_exact(edit rng: random.Rng) -> Published {
  (height, width) = (2 + rng.below(4), 2 + rng.below(4))
  choices = [Clue.known(0), :known(0), :known(1), :known(2), :at_most(1), :between(1, 3), :unknown]
  cells = List.filled_by(height, _ => List.filled_by(width, _ => choices[rng.below(choices.size)]))
  var row_totals = List<Int>(), column_totals = List<Int>()
  for _ in 0..20 {
    row_totals = cells.map(in_row => in_row.sum(clue => value_for(edit rng, clue)))
    column_totals =
      List.filled_by(width, column => { cells.sum(in_row => value_for(edit rng, in_row[column])) })

    if row_totals.sum() == column_totals.sum() { break }
  }

  var published = Published.exact(row_totals, column_totals, cells)
  if rng.below(3) == 0 {
    move_one(edit rng, edit published.rows)
    move_one(edit rng, edit published.columns)
  }

  published
}

fn value_for(edit rng: random.Rng, clue: Clue) -> Int {
  values = [0, 1, 2, 3].filter(value => allows(clue, value))
  values[rng.below(values.size)]
}

fn move_one(edit rng: random.Rng, edit totals: List<Clue>) {
  from = rng.below(totals.size)
  if totals[from] == :known(0) { return }
  totals[from] = :known(least(totals[from]) - 1)
  to = rng.below(totals.size)
  totals[to] = :known(least(totals[to]) + 1)
}

// Gives each cell and each total of a table the clue that `blur` makes of it.
pub fn publish(table: Table, width: Size, blur: fn(Int) -> Clue) -> Published {
  Published {
    rows: row_sums(table).map(sum => blur(sum)),
    columns: column_sums(table, width).map(sum => blur(sum)),
    cells: table.map(values => values.map(value => blur(value))),
    grand: blur(grand_sum(table)),
  }
}

// Publishes a table with clues of every sort. Some figures are misprinted, so it may have no
// filling.
pub fn misprinted(edit rng: random.Rng, height: Size, width: Size) -> Published {
  publish(true_table(edit rng, height, width, 2), width, value => {
    error = if rng.below(4) == 0 { rng.below(7) - 3 } else { 0 }
    clue_for(edit rng, max(value + error, 0), 2)
  })
}

// Returns such a table that's small enough to search.
pub fn small_published(edit rng: random.Rng, has_grand_total: Bool = true) -> Published {
  sizes = [0, 1, 1, 2, 2, 2, 2, 3, 3, 3, 3, 4]
  loop {
    var published = misprinted(edit rng, sizes[rng.below(sizes.size)], sizes[rng.below(sizes.size)])
    if not has_grand_total { published.grand = :unknown }
    var mixes: i128 = 1
    for row in 0..published.rows.size {
      for column in 0..published.columns.size {
        mixes *= max(published.candidates(row, column).size, 1)
      }
    }

    if mixes <= 2000 { return published }
  }
}

// Returns a table with narrow bounds, some of whose totals have been loosened.
pub fn cramped(edit rng: random.Rng) -> Published {
  exact = cramped_exact(edit rng)
  rows = exact.rows.map(total => loosened(edit rng, least(total)))
  columns = exact.columns.map(total => loosened(edit rng, least(total)))
  Published { rows, columns, cells: exact.cells }
}

fn loosened(edit rng: random.Rng, total: Int) -> Clue {
  match rng.below(8) {
    0 => clue_for(edit rng, total, 1)
    1 => :between(total, total + 1)
    2 => :between(max(total - 1, 0), total)
    else => :known(total)
  }
}

// Publishes a table in which about half of the lines hold nothing, and mistypes one of its totals.
pub fn sparse(edit rng: random.Rng) -> Published {
  (height, width) = (1 + rng.below(5), 1 + rng.below(5))
  var table = true_table(edit rng, height, width, 3)
  for edit values in table {
    if rng.below(2) == 0 { values = List.filled(width, 0) }
  }

  for column in 0..width {
    if rng.below(2) == 0 { continue }
    for edit values in table { values[column] = 0 }
  }

  var published = publish(table, width, value => {
    if rng.below(2) == 0 { :known(value) } else { clue_for(edit rng, value, 2) }
  })

  mistyped = Clue.known(rng.below(12))
  match rng.below(3) {
    0 => published.rows[rng.below(height)] = mistyped
    1 => published.columns[rng.below(width)] = mistyped
    else => published.grand = mistyped
  }

  published
}
