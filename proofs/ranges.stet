// Why every cell's range is found by the time that the queue is empty.

part of ranges

// Taking a turn leaves the other cells' turns alone.
proof fn turn_is_replaced(before: [Turn], rest: [Turn], after: [Turn], turn: Turn, next: Turn?) {
  require is_permutation(rest + [turn], before)
  require if next is some(again) { is_permutation(after, rest + [again]) } else { after == rest }
  claim after.sum(other => turns_left(other))
    == before.sum(other => turns_left(other))
      - turns_left(turn)
      + if next is some(again) { turns_left(again) } else { 0 }
  claim every other in before { other == turn or after.has(other) }
  claim if next is some(again) { after.has(again) }
}

proof fn ranges_stay_found(before: Estimates, after: Estimates, grid: Grid) {
  require after.improve_on(before, grid)
  claim every row in 0..grid.height() {
    every column in 0..grid.width() {
      if grid.is_tightest_span(row, column, before.spans[row][column]) {
        after.spans[row][column] == before.spans[row][column]
      }
    }
  }
}
