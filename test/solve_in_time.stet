// Guards the time that `solve` takes on large tables in which pushing every cell by itself would
// take minutes.

import margins { Clue, Puzzle, Range, Solution, Table }
import random
import ./kit/checks { check_in_time, is_solution }
import ./kit/tables { Layout, Totals, publish, rounded, table_of }

const time_limit = 12s

// Checks that the true table lies in its ranges, along with anything else that's known of them.
fn check_solve(name: Str, table: Table, puzzle: Puzzle, is_right: fn(Solution) -> Bool) {
  check_in_time("solve, {name}", time_limit, () => {
    solution = margins.solve(puzzle)
    is_solution(solution, puzzle, table) and is_right(solution)
  })
}

fn trips(row: Int, column: Int) -> Int { 100_000 / (1 + (row - column).abs()).pow(2) }

fn within_a_tenth(value: Int) -> Clue { :between(value - value / 10, value + value / 10) }

fn trip_tables() {
  table = table_of(300, 300, trips)
  for totals in [Totals.lines_rounded(100), :exact] {
    puzzle = publish(table, totals, (r, c, v) => if c >= r { :at_most(2 * v) } else { :unknown })
    check_solve("trips, totals {totals}", table, puzzle, solution => {
      if totals is :exact {
        return solution.forced.is_empty()
          and solution.forced_totals.map(one => one.total) == [:grand]
      }

      solution.forced.is_empty()
        and solution.forced_totals.is_empty()
        and solution.ranges[0][0] == Range { low: 35_906, high: 164_049 }
        and solution.ranges[1][0] == Range { low: 0, high: 128_143 }
    })
  }

  puzzle = publish(table, :lines_rounded(5), (r, c, v) => if c >= r {
    within_a_tenth(v)
  } else {
    :unknown
  })

  check_solve("trips within a tenth", table, puzzle, _ => true)
}

fn districts(long: Int, short: Int) -> Int { (7 * long + 13 * short + long * short) % 201 }

fn district_tables() {
  tall = table_of(100_000, 4, districts)
  wide = table_of(4, 100_000, (row, column) => districts(column, row))
  for table in [tall, wide] {
    name = "districts, {table.size} by {table[0].size}"
    puzzle = publish(table, :exact, (_, _, _) => :unknown)
    check_solve(name, table, puzzle, solution => {
      solution.forced.is_empty() and every row, ranges in solution.ranges {
        every column, range in ranges {
          range == Range { low: 0, high: min(puzzle.row_totals[row], puzzle.column_totals[column]) }
        }
      }
    })

    some_known = publish(table, :exact, (_, _, v) => if v >= 60 { :known(v) } else { :unknown })
    check_solve("{name}, with the large cells known", table, some_known, _ => true)
  }
}

// Tries each layout of unknown cells among bounded ones, with each of some kinds of total.
fn check_layouts(name: Str, table: Table, kinds: [Totals], bounds_of: fn(Int) -> Clue) {
  (height, width) = (table.size, table[0].size)
  for layout in Layout.all {
    for totals in kinds {
      puzzle = publish(table, totals, (row, column, value) => {
        if layout.hides(row, column, height, width) { :unknown } else { bounds_of(value) }
      })

      case = "{name}, {height} by {width}, hidden {layout.name}, totals {totals}"
      check_solve(case, table, puzzle, _ => true)
    }
  }
}

// Their values differ greatly in size, so a wide cell's push has to go through many narrow ones.
fn uneven_tables() {
  var rng = random.new(1)
  skewed = table_of(300, 300, (_, _) => rng.below(1 << rng.below(20)))
  kinds = [Totals.exact, :lines_rounded(5), :some_missing]
  check_layouts("skewed", skewed, kinds, value => :at_most(2 * value))
  check_layouts("trips", table_of(300, 300, trips), kinds, within_a_tenth)
}

// A push in one of these mustn't read a whole long line. README.md says that they can still be slow
// if some totals are missing.
fn long_tables() {
  var rng = random.new(1)
  for (height, width) in [(100_000, 4), (4, 100_000), (20_000, 20)] {
    table = table_of(height, width, (_, _) => rng.below(1000))
    check_layouts(
      "some known",
      table,
      [:exact, :lines_rounded(5), :only_grand],
      value => :known(value),
    )
    check_layouts("some rounded", table, [:exact], value => rounded(value, 5))
  }
}

fn main() {
  long_tables()
  district_tables()
  uneven_tables()
  trip_tables()
}
