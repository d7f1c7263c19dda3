// Checks the answers for totals that are rounded, bounded or missing.

import margins { Conflict, Puzzle }
import random
import ./published { Published, small_published }

test "the fillings are those that keep every total within its clue, in dictionary order" (
  seed: u32,
) {
  var rng = random.new(seed)
  for _ in 0..5 {
    published = small_published(edit rng)
    expected = published.fillings()
    if expected.is_empty() {
      expect margins.fillings(published.puzzle()) fails Conflict { .. }
      continue
    }

    expect expected.has(margins.fill(published.puzzle()))
    fillings = margins.fillings(published.puzzle())
    if published.unlimited_cells().is_empty() {
      expect fillings.list() == expected
    } else {
      expect fillings.first() == expected[0]
    }
  }
}

test "a missing total never passes the largest Int" {
  most = Int.max_value()
  var puzzle = Puzzle.of_size(1, 2)
  puzzle.set(0, 0, :at_least(most - 1))
  expect margins.fillings(puzzle).list() == [[[most - 1, 0]], [[most - 1, 1]], [[most, 0]]]
}
