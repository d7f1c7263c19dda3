// Finds each cell's range, which is the tightest span that holds it in every filling. margins.stet
// and totals.stet turn those spans into the Ranges that a caller gets.
//
// The cells with the widest estimates go first, and each then ties its row to its column. Few cells
// have to be pushed, since most find that their lines are tied already.

part proofs/ranges

import ./draft { Draft }
import ./estimates { Estimates }
import ./grid { Amount, Cells, Grid, Span, is_span_of, range_carries_over }
import ./patience { Patience }
import ./pushes { push }
import ./puzzle { Puzzle }
import ./region { stopped_cell_is_widest }
import ./relays { Relays }
import ./ties { Ties, are_tied, range_ties_lines, tied_estimate_is_range }

pub spec fn are_spans_of(spans: [List<Span>], puzzle: Puzzle) -> Bool {
  spans.size == puzzle.height() + 1
    and (every in_row in spans { in_row.size == puzzle.width() + 1 })
    and every row in 0..=puzzle.height() {
      every column in 0..=puzzle.width() { is_span_of(puzzle, row, column, spans[row][column]) }
    }
}

// Returns the least and the most that a puzzle's fillings put in each cell of its grid.
pub fn spans_of(edit draft: Draft, puzzle: ProofOnly<Puzzle>) -> List<List<Span>> {
  proved require draft.is_balanced() and draft.holds_nothing() and draft.grid.has_clues_of(puzzle)
  claim are_spans_of(result, puzzle)

  spec grid = draft.grid
  spans = tightest_spans(edit draft)
  prove every row in 0..=puzzle.height() {
    every column in 0..=puzzle.width() { is_span_of(puzzle, row, column, spans[row][column]) }
  } by {
    range_carries_over(grid, puzzle, row, column, spans[row][column])
  }

  spans
}

spec fn are_tightest_spans(spans: [List<Span>], grid: Grid) -> Bool {
  every row, in_row in spans {
    in_row.size == grid.width()
      and every column, span in in_row { grid.is_tightest_span(row, column, span) }
  }
}

// The same, for the grid's own fillings.
fn tightest_spans(edit draft: Draft) -> List<List<Span>> {
  proved require draft.is_balanced() and draft.holds_nothing()
  spec grid = (old draft).grid
  claim result.size == grid.height() and are_tightest_spans(result, grid)

  var estimates = Estimates.new(draft), ties = Ties.new(draft.grid), relays = Relays.new(draft.grid)
  var queue = Heap.of(open_cells(estimates, proof_only(draft)), goes_before)
  while not queue.is_empty() {
    decreases queue.items().sum(turn => turns_left(turn))
    invariant every turn in queue.items() { turn.is_true_of(grid) }
    invariant waits_for_the_rest(queue.items(), estimates, grid)

    spec before = queue.items()
    spec earlier = estimates
    turn = queue.pop(goes_before) else never
    spec rest = queue.items()
    next = take_turn(turn, edit draft, edit estimates, edit ties, edit relays)
    if next is some(again) { queue.push(again, goes_before) }
    proof turn_is_replaced(before, rest, queue.items(), turn, next)
    proof ranges_stay_found(earlier, estimates, grid)
  }

  estimates.spans
}

// A cell's place in the queue. `width` is that of its range if that's been found, and otherwise
// that of its estimate when it was queued.
type Turn { row: Size, column: Size, width: i128, is_found: Bool }

// Equal cells go in reading order, since neighbors tend to need similar fillings.
fn goes_before(a: Turn, b: Turn) -> Bool {
  if a.width != b.width { return a.width > b.width }
  if a.is_found != b.is_found { a.is_found } else { (a.row, a.column) < (b.row, b.column) }
}

spec fn Turn.is_true_of(self, grid: Grid) -> Bool {
  @row < grid.height()
    and @column < grid.width()
    and if @is_found { are_tied(grid, @row, grid.height() + @column, @width) }
}

spec fn turns_left(turn: Turn) -> Int {
  claim result >= 1

  if turn.is_found { 1 } else { max(turn.width, 0) + 2 }
}

// Says whether each cell's estimate is its range, unless it has a turn to come that will see to
// that.
spec fn waits_for_the_rest(turns: [Turn], estimates: Estimates, grid: Grid) -> Bool {
  estimates.are_true_of(grid) and every row in 0..grid.height() {
    every column in 0..grid.width() {
      grid.is_tightest_span(row, column, estimates.spans[row][column])
        or has_turn(turns, row, column)
    }
  }
}

// Returns a turn for each cell whose estimate has more than one value.
fn open_cells(estimates: Estimates, draft: ProofOnly<Draft>) -> List<Turn> {
  spec grid = draft.grid
  proved require draft.is_balanced() and estimates.are_true_of(grid)
  claim waits_for_the_rest(result, estimates, grid)
    and every turn in result { turn.is_true_of(grid) }

  prove grid.is_filling(draft.values)
  var turns = List<Turn>()
  for row, in_row in estimates.spans {
    invariant every turn in turns { turn.is_true_of(grid) }
    invariant every r in 0..row {
      every c in 0..grid.width() { estimates.spans[r][c].is_single() or has_turn(turns, r, c) }
    }

    for column, span in in_row {
      if not span.is_single() {
        turns.push(Turn { row, column, width: span.width(), is_found: false })
      }
    }
  }

  turns
}

spec fn has_turn(turns: [Turn], row: Int, column: Int) -> Bool {
  any turn in turns {
    turn.row == row and turn.column == column and not turn.is_found
  }
}

// Returns the cell's next turn, if it needs another.
fn take_turn(
  turn: Turn,
  edit draft: Draft,
  edit estimates: Estimates,
  edit ties: Ties,
  edit relays: Relays,
) -> Turn? {
  spec grid = (old draft).grid
  proved require draft.is_balanced() and draft.holds_nothing() and turn.is_true_of(draft.grid)
  proved require estimates.are_true_of(draft.grid)
    and ties.are_true_of(draft.grid)
    and relays.fit(draft.grid)
  claim draft.is_balanced() and draft.holds_nothing() and identical(draft.grid, grid)
  claim estimates.improve_on(old estimates, grid) and ties.are_true_of(grid) and relays.fit(grid)
  claim if result is some(next) {
    next.is_true_of(grid) and turns_left(next) < turns_left(turn)
  }

  claim turn.is_found
    or grid.is_tightest_span(turn.row, turn.column, estimates.spans[turn.row][turn.column])
    or (result is some(next)
      and next.row == turn.row
      and next.column == turn.column
      and not next.is_found)

  Turn { row, column, .. } = turn
  column_line = draft.grid.column_line(column)
  if turn.is_found {
    ties.add(row, column_line, turn.width, proof_only(grid))
    return none
  }

  span = estimates.spans[row][column]
  if span.is_single() { return none }

  // An estimate that has narrowed since the cell was queued may now be behind others.
  if span.width() < turn.width { return Turn { ..turn, width: span.width() } }
  if ties.has(row, column_line, span.width(), proof_only(grid)) {
    proof tied_estimate_is_range(grid, draft.values, row, column, span)
    return none
  }

  find_range(edit draft, edit estimates, edit relays, row, column)
  proof range_ties_lines(grid, row, column, estimates.spans[row][column])
  Turn { ..turn, width: estimates.spans[row][column].width(), is_found: true }
}

// Pushes a cell to each end of its estimate, which leaves that as its range. The next cell starts
// from the filling that this ends with, since any filling will do.
fn find_range(
  edit draft: Draft,
  edit estimates: Estimates,
  edit relays: Relays,
  row: Size,
  column: Size,
) {
  spec grid = (old draft).grid
  proved require draft.is_balanced() and draft.holds_nothing() and draft.grid.has_cell(row, column)
  proved require estimates.are_true_of(draft.grid) and relays.fit(draft.grid)
  claim draft.is_balanced() and draft.holds_nothing() and identical(draft.grid, grid)
  claim estimates.improve_on(old estimates, grid) and relays.fit(grid)
  claim grid.is_tightest_span(row, column, estimates.spans[row][column])

  // Other cells' pushes may have narrowed the rest of the cell's shorter line.
  (height, width) = (draft.grid.height(), draft.grid.width())
  estimates.narrow_line(if width <= height { row } else { draft.grid.column_line(column) }, draft)

  draft.hold(row, column)
  push_to_end(edit draft, edit estimates, edit relays, row, column, :low)
  prove grid.is_filling(draft.values)
  push_to_end(edit draft, edit estimates, edit relays, row, column, :high)
  prove grid.is_filling(draft.values)
  draft.release(row, column)
}

type End = low | high

fn End.of(self, span: Span) -> Amount {
  if self is :low { span.low } else { span.high }
}

// If the cell stops short, that narrows its estimate, and those of the cells that stopped it.
fn push_to_end(
  edit draft: Draft,
  edit estimates: Estimates,
  edit relays: Relays,
  row: Size,
  column: Size,
  end: End,
) {
  spec grid = (old draft).grid
  proved require draft.is_balanced()
    and draft.grid.has_cell(row, column)
    and draft.holds_only(row, column)
  proved require estimates.are_true_of(draft.grid) and relays.fit(draft.grid)
  claim draft.is_balanced()
    and identical(draft.grid, grid)
    and identical(draft.is_held, old draft.is_held)
  claim estimates.improve_on(old estimates, grid) and relays.fit(grid)
  claim draft.values[row][column] == end.of(estimates.spans[row][column])

  span = estimates.spans[row][column]
  relays.move(edit draft, row, column, end.of(span))

  // Few cells are pushed, and they're the widest, so rounds soon pay for themselves.
  stop = push(edit draft, row, column, end.of(span), Patience { searches: 4 })
  region = stop else return
  value = draft.values[row][column]
  (low, high) = if end is :low { (value, span.high) } else { (span.low, value) }

  estimates.narrow(row, column, low, high, proof_only(draft))
  proof stopped_cell_is_widest(
    region,
    grid,
    draft.values,
    row,
    column,
    estimates.spans[row][column],
  )
  estimates.narrow_border(region, estimates.spans[row][column].width(), draft)
}
