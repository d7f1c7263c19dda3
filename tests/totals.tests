// Checks the answers for totals that are rounded, bounded or missing.

import margins { Conflict, Puzzle, Table }
import random
import ./published { Published, grand_sum, small_published }

test "the fillings are those that keep every total within its clue, in dictionary order" (
  seed: u32,
) {
  var rng = random.new(seed)
  for _ in 0..5 {
    published = small_published(edit rng)
    expected = published.fillings()
    if expected.is_empty() {
      expect margins.fillings(published.puzzle()) fails Conflict { .. }
      continue
    }

    expect expected.has(margins.fill(published.puzzle()))
    fillings = margins.fillings(published.puzzle())
    if published.unlimited_cells().is_empty() {
      expect fillings.list() == expected
    } else {
      expect fillings.first() == expected[0]
    }
  }
}

test "a missing total never passes the largest Int" {
  most = Int.max_value()
  var puzzle = Puzzle.of_size(1, 2)
  puzzle.set(0, 0, :at_least(most - 1))
  expect margins.fillings(puzzle).list() == [[[most - 1, 0]], [[most - 1, 1]], [[most, 0]]]
}

fn smallest_sum(tables: [Table]) -> Int? { tables.map(table => grand_sum(table)).min() }

test "the one filling has the smallest grand total, also when a cell is chosen" (seed: u32) {
  var rng = random.new(seed)
  for _ in 0..5 {
    published = small_published(edit rng)
    (puzzle, fillings) = (published.puzzle(), published.fillings())
    if fillings.is_empty() { continue }

    expect grand_sum(margins.fill(puzzle)) == smallest_sum(fillings)
    expect margins.solve(puzzle).filling == margins.fill(puzzle)
    for row, values in fillings[rng.below(fillings.size)] {
      for column, value in values {
        table = margins.fill_with(puzzle, row, column, value) else panic("a filling has that value")
        expect published.is_filled_by(table) and table[row][column] == value
        expect grand_sum(table)
          == smallest_sum(fillings.filter(other => other[row][column] == value))
      }
    }
  }
}
