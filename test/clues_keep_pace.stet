// Guards against cells' clues making `fill` or `solve` much slower than for a table with none.

import margins { Puzzle }
import random
import ./kit/checks { check, check_pace, is_filling, timed }
import ./kit/tables { Kind, draw, draw_kind }

type Call = fill | solve

fn Call.time_for(self, name: Str, puzzle: Puzzle) -> Duration {
  (filling, time) =
    timed(() => if self is :fill { margins.fill(puzzle) } else { margins.solve(puzzle).filling })

  check(name, is_filling(filling, puzzle))
  time
}

// Checks that a puzzle takes at most `limit` times as long as one of its size that has no clues.
fn check_call(name: Str, call: Call, puzzle: Puzzle, limit: F64) {
  (_, plain) = draw_kind(:no_clues, puzzle.height(), puzzle.width(), :exact)
  check_pace("{call.name}, {name}", limit, 3, puzzle, plain, one => call.time_for(name, one))
}

// Tries each of these kinds of cell by itself, and mixed half and half with each of the others.
fn mixtures(edit rng: random.Rng) {
  size = 200
  kinds = [Kind.no_clues, :known, :zero_or_one, :between_hundreds, :any_scale, :scaled_by_place]
  for at, first in kinds {
    for second in kinds[at..] {
      (_, puzzle) = draw(size, size, :exact, (row, column) => {
        kind = if rng.below(2) == 0 { first } else { second }
        kind.draw_cell(edit rng, row, column, size)
      })

      check_call("{first.name} with {second.name}", :solve, puzzle, 60.0)
    }
  }
}

// Each line is put in a tier. A cell is at its upper bound if its row's tier is above its column's,
// and at its lower bound if it's below, so the totals force every cell that's between two tiers.
fn tiered(edit rng: random.Rng, height: Size, width: Size, tier_count: Int) -> Puzzle {
  row_tiers = List.filled_by(height, _ => rng.below(tier_count))
  column_tiers = List.filled_by(width, _ => rng.below(tier_count))
  (_, puzzle) = draw(height, width, :exact, (row, column) => {
    side = (row_tiers[row] - column_tiers[column]).sign()
    value = if side > 0 { 9 } else if side < 0 { 2 } else { 2 + rng.below(8) }
    (value, :between(2, 9))
  })

  puzzle
}

fn forced_tables(edit rng: random.Rng) {
  for tier_count in [2, 3, 10, 300] {
    puzzle = tiered(edit rng, 300, 300, tier_count)
    check_call("forced by {tier_count} tiers", :solve, puzzle, 10.0)
  }
}

// Tries tables of each shape whose cells have narrow bounds. With one tier, no cell is forced.
fn narrow_fills(edit rng: random.Rng) {
  for (height, width) in [(300, 300), (3000, 20), (20, 3000), (50_000, 2), (2, 50_000)] {
    for tier_count in [1, 2, 10, 300] {
      puzzle = tiered(edit rng, height, width, tier_count)
      name = "{height} by {width} in {tier_count.with_noun("tier", "tiers")}"
      check_call(name, :fill, puzzle, 20.0)
    }
  }
}

fn main() {
  var rng = random.new(1)
  mixtures(edit rng)
  forced_tables(edit rng)
  narrow_fills(edit rng)
}
