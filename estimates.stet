// What's known so far about the range of each of a grid's cells. A cell's estimate is a span that
// holds it in every filling, but whose ends may not be reached.

part proofs/estimates

import ./draft { Draft }
import ./grid { Cells, Grid, Span, do_cross }
import ./proofs/sums { sum_has_term }
import ./puzzle { Sum, cell_of, column_sum_by_index, row_sum_by_index }
import ./region { Region }

pub type Estimates {
  pub readonly spans: List<List<Span>>,

  // The draft's links, less some whose cells are known to be stuck. Borders often overlap.
  links: List<List<Size>>,
}

pub spec fn Estimates.are_true_of(self, grid: Grid) -> Bool {
  @spans.size == grid.height()
    and @links.size == grid.line_count()
    and (every line, others in @links {
      every other in others { do_cross(grid, line, other) }
    })
    and (every in_row in @spans { in_row.size == grid.width() })
    and every row in 0..grid.height() {
      every column in 0..grid.width() {
        @spans[row][column].is_within(grid.bounds[row][column])
          and grid.keeps_within(row, column, @spans[row][column])
      }
    }
}

// Says whether they're still true, and none is wider than it was.
pub spec fn Estimates.improve_on(self, before: Estimates, grid: Grid) -> Bool {
  @are_true_of(grid) and before.are_true_of(grid) and every row in 0..grid.height() {
    every column in 0..grid.width() { @spans[row][column].is_within(before.spans[row][column]) }
  }
}

// Starts from the cells' bounds, and narrows them by each line in turn. A second pass lets the rows
// gain from what the columns have shown.
pub fn Estimates.new(draft: Draft) -> Estimates {
  proved require draft.is_balanced()
  claim result.are_true_of(draft.grid)

  var estimates = Estimates { spans: draft.grid.bounds, links: draft.links }
  for _ in 0..2 {
    for line in 0..draft.grid.line_count() { estimates.narrow_line(line, draft) }
  }

  estimates
}

// Records that every filling keeps a cell from `low` to `high`.
pub fn Estimates.narrow(
  edit self,
  row: Size,
  column: Size,
  low: i128,
  high: i128,
  draft: ProofOnly<Draft>,
) {
  proved require draft.is_balanced()
    and @are_true_of(draft.grid)
    and draft.grid.has_cell(row, column)
  proved require every cells: Cells {
    if draft.grid.is_filling(cells) { low <= cells[row][column] <= high }
  }

  claim @improve_on(old self, draft.grid)
  claim low <= @spans[row][column].low and @spans[row][column].high <= high

  span = @spans[row][column]
  @spans[row][column] = Span { low: max(span.low, low), high: min(span.high, high) }
}

// A line adds up to 0, so each of its cells can only move as far as the others can make up for.
pub fn Estimates.narrow_line(edit self, line: Size, draft: Draft) {
  spec grid = draft.grid
  proved require draft.is_balanced() and @are_true_of(grid) and line < grid.line_count()
  claim @improve_on(old self, grid)

  length = draft.grid.length_of(line)
  var least: Sum = 0, most: Sum = 0
  for at in 0..length {
    invariant least == range_list(0, at).sum(done => @low_on(grid, line, done))
      and most == range_list(0, at).sum(done => @high_on(grid, line, done))

    (row, column) = draft.grid.place_on(line, at)
    least = Sum.of(least + @spans[row][column].low) else panic("a table has at most 2^62 cells")
    most = Sum.of(most + @spans[row][column].high) else panic("a table has at most 2^62 cells")
  }

  for at in 0..length {
    invariant @improve_on(old self, grid)

    (row, column) = draft.grid.place_on(line, at)
    span = @spans[row][column]
    prove every cells: Cells {
      if grid.is_filling(cells) { span.high - most <= cells[row][column] <= span.low - least }
    } by {
      others_make_up(old self, grid, cells, line, at)
    }

    @narrow(row, column, span.high - most, span.low - least, proof_only(draft))
  }
}

// Keeps each cell on a region's border within `width` of its value in the draft.
pub fn Estimates.narrow_border(edit self, region: Region, width: i128, draft: Draft) {
  spec grid = draft.grid
  proved require draft.is_balanced() and @are_true_of(grid)
  proved require region.fits(grid) and region.is_narrow(grid, width) and 0 <= width <= 1 << 121
  claim @improve_on(old self, grid)

  prove grid.is_filling(draft.values)
  for line, is_inside in region.has_line {
    invariant @improve_on(old self, grid)

    if not is_inside { continue }
    for link in 0..@links[line].size {
      other = @links[line][link]
      if region.has_line[other] { continue }
      (row, column) = draft.grid.crossing(line, other)
      value = draft.values[row][column]
      prove grid.varies_by_at_most(row, column, width)
      @narrow(row, column, value - width, value + width, proof_only(draft))
    }

    if width == 0 { @links[line].retain(other => region.has_line[other]) }
  }
}
