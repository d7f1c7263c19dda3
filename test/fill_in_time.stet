// Guards the time that `fill` and `fill_with` take on large tables in which many narrow cells each
// have to carry a little.

import margins { Puzzle }
import random
import ./kit/checks { check_in_time, is_filling }
import ./kit/tables { Layout, Totals, publish, rounded, table_of }

const time_limit = 12s

fn check_fill(name: Str, puzzle: Puzzle) {
  check_in_time("fill, {name}", time_limit, () => is_filling(margins.fill(puzzle), puzzle))
}

fn hidden_band() {
  table = table_of(600, 600, (r, c) => (7919 * r * r + 104729 * c * c + 1299709 * r * c) % 1000003)
  for totals in [Totals.exact, :lines_rounded(5)] {
    puzzle = publish(table, totals, (row, column, value) => {
      if (row - column).abs() <= 5 { :unknown } else { rounded(value, 5) }
    })

    check_fill("a hidden band, totals {totals}", puzzle)
    check_in_time("fill_with, a hidden band, totals {totals}", time_limit, () => {
      filling = margins.fill_with(puzzle, 300, 300, 0) else return false
      filling[300][300] == 0 and is_filling(filling, puzzle)
    })
  }
}

fn long_table() {
  table = table_of(100_000, 4, (r, c) => (7 * r + 13 * c + r * c) % 201)
  puzzle = publish(table, :some_missing, (_, _, value) => rounded(value, 5))
  check_fill("a long table with missing totals", puzzle)
}

// Tries each layout of unknown cells among rounded ones, with each kind of total, in each shape.
fn drawn_tables() {
  var rng = random.new(1)
  for (height, width) in [(400, 400), (100_000, 4), (4, 100_000), (5000, 40)] {
    table = table_of(height, width, (_, _) => rng.below(1_000_000))
    for layout in Layout.all {
      for totals in [Totals.exact, :lines_rounded(5), :some_missing] {
        puzzle = publish(table, totals, (row, column, value) => {
          if layout.hides(row, column, height, width) { :unknown } else { rounded(value, 5) }
        })

        check_fill("{height} by {width}, hidden {layout.name}, totals {totals}", puzzle)
      }
    }
  }
}

fn main() {
  drawn_tables()
  long_table()
  hidden_band()
}
