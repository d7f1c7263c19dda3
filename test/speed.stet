// Checks that clues don't make `solve` much slower than it is for a table with none. The two are
// timed one after the other, so the machine's speed doesn't matter.

import margins { Clue, Puzzle }
import random

// `draw_cell` is given a row and a column, and returns a hidden value and a clue that it meets.
fn puzzle_of(size: Size, draw_cell: fn(Size, Size) -> (Int, Clue)) -> Puzzle {
  cells = List.filled_by(size, row => List.filled_by(size, column => draw_cell(row, column)))
  row_totals = cells.map(in_row => in_row.sum(cell => cell.0))
  column_totals = List.filled_by(size, column => cells.sum(in_row => in_row[column].0))
  var puzzle = Puzzle.new(row_totals, column_totals)
  for row in 0..size {
    for column in 0..size { puzzle.set(row, column, cells[row][column].1) }
  }

  puzzle
}

fn seconds_to_solve(puzzle: Puzzle) -> F64 {
  start = Clock.monotonic()
  solution = margins.solve(puzzle)
  if solution.ranges.size != puzzle.height() { panic("every row has its ranges") }
  (Clock.monotonic() - start).float_seconds()
}

// Says whether a puzzle takes at most `limit` times as long as one of its size that has no clues.
fn keeps_pace(name: Str, puzzle: Puzzle, limit: F64) -> Bool {
  var rng = random.new(1)
  plain = puzzle_of(puzzle.height(), (_, _) => (Int(rng.below(1_000_000)), :unknown))
  ratio = seconds_to_solve(puzzle) / seconds_to_solve(plain)
  Console.print("{name}: {ratio.to_fixed(1)} times as long, of at most {limit}")
  ratio <= limit
}

fn main() -> u8 {
  var rng = random.new(1)
  puzzle = puzzle_of(200, (_, _) => {
    value = Int(rng.below(1_000_000))
    if rng.below(2) == 0 { (value, :unknown) } else { (value % 2, :at_most(1)) }
  })

  if keeps_pace("half of the cells are 0 or 1", puzzle, 20.0) { 0 } else { 1 }
}
