// Checks that clues don't make a call much slower than it is for a table with none. The two are
// timed one after the other, so the machine's speed doesn't matter.

import margins { Clue, Puzzle }
import random

// `draw_cell` is given a row and a column, and returns a hidden value and a clue that it meets.
fn puzzle_of(height: Size, width: Size, draw_cell: fn(Size, Size) -> (Int, Clue)) -> Puzzle {
  cells = List.filled_by(height, row => List.filled_by(width, column => draw_cell(row, column)))
  row_totals = cells.map(in_row => in_row.sum(cell => cell.0))
  column_totals = List.filled_by(width, column => cells.sum(in_row => in_row[column].0))
  var puzzle = Puzzle.new(row_totals, column_totals)
  for row in 0..height {
    for column in 0..width { puzzle.set(row, column, cells[row][column].1) }
  }

  puzzle
}

type Call = fill | solve

fn seconds_for(call: Call, puzzle: Puzzle) -> F64 {
  start = Clock.monotonic()
  filling = if call is :fill { margins.fill(puzzle) } else { margins.solve(puzzle).filling }
  if filling.size != puzzle.height() { panic("a filling has every row") }
  (Clock.monotonic() - start).float_seconds()
}

// Says whether a puzzle takes at most `limit` times as long as one of its size that has no clues.
fn keeps_pace(name: Str, call: Call, puzzle: Puzzle, limit: F64) -> Bool {
  var rng = random.new(1)
  plain =
    puzzle_of(puzzle.height(), puzzle.width(), (_, _) => (Int(rng.below(1_000_000)), :unknown))

  // Other work on the machine can spoil a timing, so a slow one is taken again.
  for _ in 0..3 {
    ratio = seconds_for(call, puzzle) / seconds_for(call, plain)
    Console.print("{call.name}, {name}: {ratio.to_fixed(1)} times as long, of at most {limit}")
    if ratio <= limit { return true }
  }

  false
}

type Sort = open | known | zero_or_one | rounded | any_scale | scaled_by_place

fn cell_of_sort(edit rng: random.Rng, sort: Sort, row: Size, column: Size) -> (Int, Clue) {
  value = Int(rng.below(1_000_000))
  most = match sort {
    :open => return (value, :unknown)
    :known => return (value, :known(value))
    :rounded => return (value, :between(value - value % 100, value - value % 100 + 99))
    :zero_or_one => 1
    :any_scale => 1 << rng.below(20)
    :scaled_by_place => (row + 1) * (column + 1)
  }

  (value % (most + 1), :at_most(most))
}

// Tries each sort of cell by itself, and mixed half and half with each other sort.
fn slow_mixtures(edit rng: random.Rng) -> Int {
  var slow = 0
  for at, first in Sort.all {
    for second in Sort.all[at..] {
      puzzle = puzzle_of(200, 200, (row, column) => {
        sort = if rng.below(2) == 0 { first } else { second }
        cell_of_sort(edit rng, sort, row, column)
      })

      if not keeps_pace("{first.name} with {second.name}", :solve, puzzle, 60.0) { slow += 1 }
    }
  }

  slow
}

// Each line is put in a tier. A cell is at its upper bound if its row's tier is above its column's,
// and at its lower bound if it's below, so the totals force every cell that's between two tiers.
fn tiered(edit rng: random.Rng, height: Size, width: Size, tier_count: Int) -> Puzzle {
  row_tiers = List.filled_by(height, _ => rng.below(tier_count))
  column_tiers = List.filled_by(width, _ => rng.below(tier_count))
  puzzle_of(height, width, (row, column) => {
    side = (row_tiers[row] - column_tiers[column]).sign()
    value = if side > 0 { 9 } else if side < 0 { 2 } else { 2 + rng.below(8) }
    (value, :between(2, 9))
  })
}

fn slow_forced_tables(edit rng: random.Rng) -> Int {
  var slow = 0
  for tier_count in [2, 3, 10, 300] {
    puzzle = tiered(edit rng, 300, 300, tier_count)
    if not keeps_pace("forced by {tier_count} tiers", :solve, puzzle, 10.0) { slow += 1 }
  }

  slow
}

// Tries tables of each shape whose cells have narrow bounds. With one tier, no cell is forced.
fn slow_fills(edit rng: random.Rng) -> Int {
  var slow = 0
  for (height, width) in [(300, 300), (3000, 20), (20, 3000), (50_000, 2), (2, 50_000)] {
    for tier_count in [1, 2, 10, 300] {
      puzzle = tiered(edit rng, height, width, tier_count)
      name = "{height} by {width} in {tier_count.with_noun("tier", "tiers")}"
      if not keeps_pace(name, :fill, puzzle, 20.0) { slow += 1 }
    }
  }

  slow
}

fn main() -> u8 {
  var rng = random.new(1)
  slow = slow_mixtures(edit rng) + slow_forced_tables(edit rng) + slow_fills(edit rng)
  if slow == 0 { 0 } else { 1 }
}
