import random
import ./grid { Grid, table_in }
import ./puzzle { Puzzle }
import ./search { find_chain }

test "a later round undoes what an earlier one did, if it has to" {
  var puzzle = Puzzle.new([1, 1, 1], [1, 1, 1])
  for (row, column) in [(0, 2), (1, 0), (2, 1), (2, 2)] { puzzle.set(row, column, :known(0)) }
  var draft = Draft.new(Grid.new(puzzle))
  expect shift_for_a_round(edit draft)
  expect table_in(draft.values) == [[1, 0, 0], [0, 1, 0], [0, 0, 0]]
  shift_in_rounds(edit draft)
  expect table_in(draft.values) == [[0, 1, 0], [0, 0, 1], [1, 0, 0]]
}

test "rounds leave no chain" (seed: u32) {
  var rng = random.new(seed)
  (height, width) = (1 + rng.below(8), 1 + rng.below(8))
  var puzzle = Puzzle.new(
    List.filled_by(height, _ => Int(rng.below(2 * width))),
    List.filled_by(width, _ => Int(rng.below(2 * height))),
  )

  for row in 0..height {
    for column in 0..width { puzzle.set(row, column, :at_most(rng.below(4))) }
  }

  var draft = Draft.new(Grid.new(puzzle))
  draft.hold(rng.below(height), rng.below(width))
  shift_in_rounds(edit draft)
  for giver, given in draft.surplus {
    for taker, taken in draft.surplus {
      if given > 0 and taken < 0 { expect find_chain(draft, giver, taker) is :cut_off(_) }
    }
  }
}
