// A slow, plain account of the spec, which calls none of the package's solving code.

import margins { Clue, Puzzle, Table }
import random

pub data Problem { row_totals: List<Int>, column_totals: List<Int>, clues: List<List<Clue>> }

pub fn Problem.puzzle(self) -> Puzzle {
  var puzzle = Puzzle.new(@row_totals, @column_totals)
  for row, clues in @clues {
    for column, clue in clues { puzzle.set(row, column, clue) }
  }

  puzzle
}

pub fn allows(clue: Clue, value: Int) -> Bool {
  value >= 0 and match clue {
    :unknown => true
    :known(known) => value == known
    :at_least(least) => value >= least
    :at_most(most) => value <= most
    :between(least, most) => least <= value <= most
    :rounded(figure, step) => round(value, step) == figure
  }
}

// Rounds to the nearest multiple of a step, with halves going up.
pub fn round(value: Int, step: Int) -> Int {
  below = value - value % step
  if value - below < below + step - value { below } else { below + step }
}

pub fn Problem.is_filled_by(self, table: Table) -> Bool {
  if table.size != @row_totals.size { return false }
  for row, values in table {
    if values.size != @column_totals.size or values.sum() != @row_totals[row] { return false }
    for column, value in values {
      if not allows(@clues[row][column], value) { return false }
    }
  }

  for column, total in @column_totals {
    if table.sum(values => values[column]) != total { return false }
  }

  true
}

// Tries every way to split each row's total, and returns the valid tables in dictionary order.
pub fn Problem.all_fillings(self) -> List<Table> {
  var tables: List<Table> = [[]]
  for row, total in @row_totals {
    ways = splits(total, @clues[row])
    tables = tables.flat_map(table => ways.map(way => table + [way]))
  }

  tables.filter(table => @is_filled_by(table))
}

// Returns every way to fill one line, given its total and its clues.
pub fn splits(total: Int, clues: [Clue]) -> List<List<Int>> {
  if clues.is_empty() {
    return if total == 0 { [[]] } else { [] }
  }

  var ways = List<List<Int>>()
  for first in 0..=total {
    if not allows(clues[0], first) { continue }
    for rest in splits(total - first, clues[1..]) { ways.push([first] + rest) }
  }

  ways
}

// Returns a problem that has a filling, by taking the totals and clues from a hidden table.
pub fn solvable(edit rng: random.Rng, height: Size, width: Size, largest_cell: Int) -> Problem {
  var hidden = Table(), clues = List<List<Clue>>()
  for _ in 0..height {
    values = List.filled_by(width, _ => Int(rng.below(largest_cell + 1)))
    clues.push(values.map(value => clue_for(edit rng, value, largest_cell)))
    hidden.push(values)
  }

  row_totals = hidden.map(values => values.sum())
  column_totals = List.filled_by(width, column => hidden.sum(values => values[column]))
  Problem { row_totals, column_totals, clues }
}

pub fn clue_for(edit rng: random.Rng, value: Int, largest_slack: Int) -> Clue {
  least = value - rng.below(value + 1)
  most = value + rng.below(largest_slack + 1)
  step = 1 + rng.below(largest_slack + 2)
  match rng.below(7) {
    0 => :known(value)
    1 => :at_least(least)
    2 => :at_most(most)
    3 => :between(least, most)
    4 => :rounded(round(value, step), step)
    else => :unknown
  }
}

// Returns a problem of at most 12 cells. Some amounts are moved among its totals, so it may have
// no filling even though its grand totals agree.
pub fn small_problem(edit rng: random.Rng) -> Problem {
  height = 1 + rng.below(4)
  var problem = solvable(edit rng, height, 1 + rng.below(min(4, 12 / height)), 2)
  for _ in 0..rng.below(3) {
    move_one(edit rng, edit problem.row_totals)
    move_one(edit rng, edit problem.column_totals)
  }

  problem
}

// Returns a problem with narrow bounds, which often has no filling. Each line's total is drawn to
// suit its own cells, and is drawn again while the grand totals differ, so that it can take several
// lines to make a conflict. Some problems are left with the simpler kinds of conflict.
pub fn cramped_problem(edit rng: random.Rng) -> Problem {
  (height, width) = (2 + rng.below(4), 2 + rng.below(4))
  choices = [Clue.known(0), :known(0), :known(1), :known(2), :at_most(1), :between(1, 3), :unknown]
  clues = List.filled_by(height, _ => List.filled_by(width, _ => choices[rng.below(choices.size)]))
  var problem = Problem { row_totals: [], column_totals: [], clues }
  for _ in 0..20 {
    problem.row_totals = clues.map(in_row => in_row.sum(clue => value_for(edit rng, clue)))
    problem.column_totals =
      List.filled_by(width, column => { clues.sum(in_row => value_for(edit rng, in_row[column])) })

    if problem.row_totals.sum() == problem.column_totals.sum() { break }
  }

  if rng.below(3) == 0 {
    move_one(edit rng, edit problem.row_totals)
    move_one(edit rng, edit problem.column_totals)
  }

  problem
}

fn value_for(edit rng: random.Rng, clue: Clue) -> Int {
  values = [0, 1, 2, 3].filter(value => allows(clue, value))
  values[rng.below(values.size)]
}

fn move_one(edit rng: random.Rng, edit totals: List<Int>) {
  from = rng.below(totals.size)
  if totals[from] == 0 { return }
  totals[from] -= 1
  totals[rng.below(totals.size)] += 1
}
