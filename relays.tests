import random
import ./diagnosis { balanced_draft }
import ./pushes { push }
import ./puzzle { Puzzle }

test "relays move each cell of a long table as far as it can go" (seed: u32) {
  var rng = random.new(seed)
  (height, width) = each((45, 3), (3, 45))
  table = List.filled_by(height, _ => List.filled_by(width, _ => Int(rng.below(4))))
  var puzzle = Puzzle.new(
    table.map(values => values.sum()),
    List.filled_by(width, column => table.sum(values => values[column])),
  )

  for row, values in table {
    for column, value in values {
      puzzle.set(row, column, if rng.below(2) == 0 { :known(value) } else { :at_most(3) })
    }
  }

  var draft = balanced_draft(puzzle), relays = Relays.new(draft.grid)
  for _ in 0..100 {
    (row, column) = (rng.below(height), rng.below(width))
    bounds = draft.grid.bounds[row][column]
    goal = if rng.below(2) == 0 { bounds.low } else { bounds.high }
    draft.hold(row, column)
    relays.move(edit draft, row, column, goal)
    reached = draft.values[row][column]
    _ = push(edit draft, row, column, goal)
    expect draft.values[row][column] == reached
    draft.release(row, column)
  }
}
