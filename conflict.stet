// Explains why a puzzle has no filling.

part proofs/conflict

import ./clue { Clue }
import ./comparison {
  Comparison, Larger, all_lows_fit, column_lows_fit, excess_is_limited, low_at, lows_fit,
  overfull_column_has_gap, overfull_row_has_gap,
}
import ./puzzle { Puzzle, Range, Sum, Table, column_sum, grand_sum, row_sum }
import ./region { Side }

// Some totals that can't all keep within their clues, whatever the other totals are. The totals
// on one side are larger, by `gap`, than those on the other side and the bounds leave room for.
pub type Conflict {
  pub readonly rows: List<Size>,
  pub readonly columns: List<Size>,

  // The sums of those lines' totals, which may not fit in an Int. They take the lower ends of the
  // clues on the side that's too large, and the upper ends on the other.
  pub readonly row_total: Sum,
  pub readonly column_total: Sum,
  pub readonly are_rows_exact: Bool = true,
  pub readonly are_columns_exact: Bool = true,

  // If the grand total takes part, it's weighed against all the lines that are named. In
  // `too_large` it then stands in for the columns, or for the rows if no row is named.
  pub readonly grand_total: GrandTotal? = none,

  pub readonly too_large: Side,
  pub readonly gap: Gap,
}
  // No line is named twice.
  claim is_increasing(@rows) and is_increasing(@columns)

// The grand total's part in a conflict. `sum` is the lower end of its clue if it's too large, and
// otherwise the upper end.
pub data GrandTotal { sum: Sum, is_exact: Bool, is_too_large: Bool }

pub type Gap = i128 where 0 < it <= 1 << 126

pub Conflict is Equal

pub spec fn is_increasing(indexes: [Size]) -> Bool {
  every later in 0..indexes.size {
    every earlier in 0..later { indexes[earlier] < indexes[later] }
  }
}

// Says whether all that the conflict reports is true of the puzzle.
pub spec fn Conflict.explains(self, puzzle: Puzzle) -> Bool {
  @is_true_of(puzzle)
    and @has_no_negative_limit()
    and if @grand_total is some(total) {
      // The other clues can all be met, with a grand total that misses its own by just the gap.
      any table: Table {
        puzzle.allows(table) and puzzle.meets_lines(table) and grand_sum(table) == total.limit(@gap)
      }
    }
}

pub spec fn Conflict.is_true_of(self, puzzle: Puzzle) -> Bool {
  opaque
  @is_real(puzzle)
    and @has_exact_totals(puzzle)
    and @marks_exact_sums(puzzle)
    and @has_exact_gap(puzzle)
    and @spares_missing_totals(puzzle)
    and @needs_empty_lines(puzzle)
    and every table: Table {
      if puzzle.allows(table) { @limit_holds_in(table) }
    }
}

// Says whether every missing total that's named is too small, even as the largest Int.
pub spec fn Conflict.spares_missing_totals(self, puzzle: Puzzle) -> Bool {
  (if @are_too_large(:rows) {
    every row in @rows { puzzle.row_clues.get(row) != Clue.unknown }
  })
    and if @are_too_large(:columns) {
      every column in @columns { puzzle.column_clues.get(column) != Clue.unknown }
    }
}

// Says whether every line that's named and adds 0 to its sum is on the smaller side, and is needed
// there. Without it, its cells could make up the whole gap, or some of the grand total's.
pub spec fn Conflict.needs_empty_lines(self, puzzle: Puzzle) -> Bool {
  needed = if @grand_total is none { @gap } else { 1 }
  (every row in @rows {
    if end_at(puzzle.row_clues, row, @are_too_large(:rows)) == 0 {
      not @are_too_large(:rows) and @room_in_row(puzzle, row) >= needed
    }
  })
    and every column in @columns {
      if end_at(puzzle.column_clues, column, @are_too_large(:columns)) == 0 {
        not @are_too_large(:columns) and @room_in_column(puzzle, column) >= needed
      }
    }
}

// How much more leeway a row's cells would have if it weren't named.
pub spec fn Conflict.room_in_row(self, puzzle: Puzzle, row: Int) -> Int {
  range_list(0, puzzle.width()).sum(column => {
    @leeway_if(puzzle, row, column, false, true) - @leeway(puzzle, row, column)
  })
}

pub spec fn Conflict.room_in_column(self, puzzle: Puzzle, column: Int) -> Int {
  range_list(0, puzzle.height()).sum(row => {
    @leeway_if(puzzle, row, column, true, false) - @leeway(puzzle, row, column)
  })
}

// Says whether the conflict names lines of the puzzle, and no table within the bounds meets the
// totals that it names.
pub spec fn Conflict.is_real(self, puzzle: Puzzle) -> Bool {
  (every row in @rows { row < puzzle.height() })
    and (every column in @columns { column < puzzle.width() })
    and every table: Table { not @is_met_by(puzzle, table) }
}

pub spec fn Conflict.is_met_by(self, puzzle: Puzzle, table: Table) -> Bool {
  puzzle.allows(table)
    and (@grand_total is none or puzzle.grand_clue.allows(grand_sum(table)))
    and (every row in @rows { puzzle.meets_row(table, row) })
    and every column in @columns { puzzle.meets_column(table, column) }
}

pub spec fn Conflict.has_exact_totals(self, puzzle: Puzzle) -> Bool {
  @row_total == @rows.sum(row => end_at(puzzle.row_clues, row, @are_too_large(:rows)))
    and @column_total
      == @columns.sum(column => end_at(puzzle.column_clues, column, @are_too_large(:columns)))
    and (if @grand_total is some(total) {
      clue = puzzle.grand_clue
      total.sum == (if total.is_too_large { clue.low() } else { clue.high() })
        and (total.is_too_large or clue.has_upper_end())
        and total.is_exact == (clue.low() == clue.high())
    })
}

// Says whether the sums that are called exact are just those of exact totals.
pub spec fn Conflict.marks_exact_sums(self, puzzle: Puzzle) -> Bool {
  @are_rows_exact == (every row in @rows { is_exact_at(puzzle.row_clues, row) })
    and @are_columns_exact == every column in @columns { is_exact_at(puzzle.column_clues, column) }
}

pub spec fn end_at(clues: [Clue], at: Int, is_lower: Bool) -> Int {
  clue = clues.get(at) else return 0
  if is_lower { clue.low() } else { clue.int_high() }
}

pub spec fn is_exact_at(clues: [Clue], at: Int) -> Bool {
  end_at(clues, at, true) == end_at(clues, at, false)
}

// Says whether the gap is what's left of one side's excess, once each cell has done all that its
// bounds allow.
pub spec fn Conflict.has_exact_gap(self, puzzle: Puzzle) -> Bool {
  grand_total = @grand_total?.sum else 0
  @gap
    == @excess(@row_total, @column_total, grand_total)
      - range_list(0, puzzle.height()).sum(row => @row_leeway(puzzle, row))
}

// How far the side that's too large exceeds the other, given an amount for each sort of total.
pub spec fn Conflict.excess(self, in_rows: Int, in_columns: Int, in_all: Int) -> Int {
  if @grand_total is some(total) {
    if total.is_too_large { in_all - in_rows - in_columns } else { in_rows + in_columns - in_all }
  } else if @too_large is :rows {
    in_rows - in_columns
  } else {
    in_columns - in_rows
  }
}

pub spec fn Conflict.row_leeway(self, puzzle: Puzzle, row: Int) -> Int {
  range_list(0, puzzle.width()).sum(column => @leeway(puzzle, row, column))
}

// The most that a cell can add to the side that's too large, less what it adds to the other side.
pub spec fn Conflict.leeway(self, puzzle: Puzzle, row: Int, column: Int) -> Int {
  @leeway_if(puzzle, row, column, true, true)
}

// The same, if the cell's row or its column is left out of the conflict.
pub spec fn Conflict.leeway_if(
  self,
  puzzle: Puzzle,
  row: Int,
  column: Int,
  keeps_row: Bool,
  keeps_column: Bool,
) -> Int {
  if not (0 <= row < puzzle.height() and 0 <= column < puzzle.width()) { return 0 }
  bounds = puzzle.bounds[row][column]
  (has_row, has_column) = (keeps_row and @rows.has(row), keeps_column and @columns.has(column))
  count = @excess(if has_row { 1 } else { 0 }, if has_column { 1 } else { 0 }, 1)
  if count > 0 { bounds.high } else if count < 0 { -bounds.low } else { 0 }
}

// Says whether a table bears out the limit that the conflict's sentence states.
pub spec fn Conflict.limit_holds_in(self, table: Table) -> Bool {
  in_rows = @rows.sum(row => row_sum(table, row))
  in_columns = @columns.sum(column => column_sum(table, column))
  if @grand_total is some(total) {
    return if total.is_too_large {
      grand_sum(table) <= total.limit(@gap) or in_rows > @row_total or in_columns > @column_total
    } else {
      grand_sum(table) >= total.limit(@gap) or in_rows < @row_total or in_columns < @column_total
    }
  }

  match @limit() {
    :at_least(:rows, least) => in_rows >= least
    :at_least(:columns, least) => in_columns >= least
    :at_most(:rows, most) => in_rows <= most or in_columns > @column_total
    :at_most(:columns, most) => in_columns <= most or in_rows > @row_total
  }
}

// Says whether the sentence's limit, as in "hold at most 5", is 0 or more.
pub spec fn Conflict.has_no_negative_limit(self) -> Bool {
  if @grand_total is some(total) { return total.limit(@gap) >= 0 }
  match @limit() {
    :at_least(_, limit) | :at_most(_, limit) => limit >= 0
  }
}

// No table that meets the other clues has a grand total that's nearer to its own than the gap.
pub proof fn no_grand_total_is_nearer(conflict: Conflict, puzzle: Puzzle, table: Table) {
  require conflict.explains(puzzle) and conflict.grand_total is not none
  require puzzle.allows(table) and puzzle.meets_lines(table)
  claim every allowed: Sum {
    if puzzle.grand_clue.allows(allowed) {
      max(grand_sum(table) - allowed, allowed - grand_sum(table)) >= conflict.gap
    }
  }

  prove conflict.limit_holds_in(table)

  named_lines_keep_to_their_ends(conflict, puzzle, table)
}

// Returns the conflict among some totals, if those on the larger side are too large.
pub fn conflict_in(puzzle: Puzzle, take comparison: Comparison) -> Conflict? {
  spec first = old comparison
  proved require comparison.fits(puzzle)
  proved require if comparison.larger is :lines { puzzle.grand_clue.has_upper_end() }
  claim (result is not none) == (first.exact_gap(puzzle) > 0)
  claim if result is some(conflict) {
    conflict.is_true_of(puzzle) and conflict.is_within(first, puzzle)
  }

  claim if result is some(conflict) {
    conflict.grand_total == grand_total_in(first.larger, puzzle.grand_clue)
      and (conflict.grand_total is none or conflict.gap >= first.exact_gap(puzzle))
  }

  if comparison.gap(puzzle) <= 0 { return none }

  comparison.trim(puzzle)
  Conflict.new(puzzle, comparison)
}

fn Conflict.new(puzzle: Puzzle, comparison: Comparison) -> Conflict {
  proved require comparison.fits(puzzle)
    and comparison.exact_gap(puzzle) > 0
    and comparison.needs_empty_lines(puzzle)
  proved require if comparison.larger is :lines { puzzle.grand_clue.has_upper_end() }
  claim result.is_true_of(puzzle) and result.gap == comparison.exact_gap(puzzle)
  claim result.grand_total == grand_total_in(comparison.larger, puzzle.grand_clue)
  claim result.is_within(comparison, puzzle)

  rows = chosen(comparison.has_line[..puzzle.height()])
  columns = chosen(comparison.has_line[puzzle.height()..])
  larger = comparison.larger
  are_rows_larger = if rows.is_empty() { not larger.has_columns } else { larger.has_rows }
  conflict = Conflict {
    row_total: comparison.row_total(puzzle),
    column_total: comparison.column_total(puzzle),
    are_rows_exact: rows.all(row => puzzle.row_clues[row].allows_one_int()),
    are_columns_exact: columns.all(column => puzzle.column_clues[column].allows_one_int()),
    rows,
    columns,
    grand_total: grand_total_in(larger, puzzle.grand_clue),
    too_large: if are_rows_larger { :rows } else { :columns },
    gap: comparison.gap(puzzle),
  }

  prove conflict.marks_exact_sums(puzzle)
  proof totals_are_exact(conflict, comparison, puzzle)
  proof gap_is_exact(conflict, comparison, puzzle)
  proof empty_lines_are_needed(conflict, comparison, puzzle)
  prove every table: Table {
    if puzzle.allows(table) {
      conflict.limit_holds_in(table) and not conflict.is_met_by(puzzle, table)
    }
  } by {
    limit_holds(conflict, comparison, puzzle, table)
    limit_rules_out(conflict, puzzle, table)
  }

  conflict
}

fn grand_total_in(larger: Larger, clue: Clue) -> GrandTotal? {
  is_exact = clue.low() == clue.high()
  match larger {
    :rows | :columns => none
    :lines => GrandTotal { sum: clue.high(), is_exact, is_too_large: false }
    :grand_total => GrandTotal { sum: clue.low(), is_exact, is_too_large: true }
  }
}

// Looks for the conflicts that are easiest to read: in the grand totals, or in one row or column.
pub fn obvious_conflict(puzzle: Puzzle) -> Conflict? {
  claim if result is none { all_lows_fit(puzzle) }
  claim if result is some(conflict) { conflict.explains(puzzle) and conflict.grand_total is none }

  // Both sides have every cell, so the cells needn't be read unless the totals differ.
  for larger in [Larger.rows, Larger.columns] {
    whole = Comparison.whole(puzzle, larger)
    if whole.excess(puzzle) <= 0 { continue }
    conflict = conflict_in(puzzle, whole) else continue

    // A limit is only negative if some line's own cells overfill it, which is found below.
    if conflict.limit() is :at_most(_, most) and most < 0 { continue }
    return conflict
  }

  for line in 0..puzzle.line_count() {
    if conflict_in_line(puzzle, line) is some(conflict) { return conflict }
  }

  none
}

// Returns the conflict between a line's total and the bounds of its own cells, if there is one.
fn conflict_in_line(puzzle: Puzzle, line: Size) -> Conflict? {
  proved require line < puzzle.line_count()
  claim if result is none and line < puzzle.height() { lows_fit(puzzle, line) }
  claim if result is none and line >= puzzle.height() {
    column_lows_fit(puzzle, line - puzzle.height())
  }

  claim if result is some(conflict) { conflict.explains(puzzle) and conflict.grand_total is none }

  column = line - puzzle.height()
  way = try if column < 0 {
    misfit(puzzle.row_clues[line], puzzle.bounds[line])
  } else {
    misfit(puzzle.column_clues[column], puzzle.bounds.map(row => row[column]))
  }

  larger: Larger = if (column < 0) == (way is :too_large) { :rows } else { :columns }
  alone = Comparison {
    larger,
    has_line: List.filled_by(puzzle.line_count(), other => other == line),
  }

  proof if column < 0 and way is :too_small { overfull_row_has_gap(alone, puzzle, line) }
  proof if column >= 0 and way is :too_small { overfull_column_has_gap(alone, puzzle, column) }
  conflict = try conflict_in(puzzle, alone)
  proof limit_is_not_negative(conflict, puzzle)
  conflict
}

type Misfit = too_small | too_large

// Says how a total misses what a line of cells can add up to, if it does.
fn misfit(total: Clue, cells: [Range]) -> Misfit? {
  claim (result == :too_small) == (total.int_high() < cells.sum(bounds => bounds.low))

  var least: i128 = 0, most: i128 = 0
  for bounds in cells {
    least += bounds.low
    most += bounds.high
  }

  if total.int_high() < least { :too_small } else if total.low() > most { :too_large } else { none }
}

fn chosen(flags: [Bool]) -> List<Size> {
  claim is_increasing(result)
  claim every index in result { index < flags.size and flags[index] }
  claim every index in 0..flags.size {
    if flags[index] { result.has(index) }
  }

  var indexes = List<Size>()
  for at, is_chosen in flags {
    if is_chosen { indexes.push(at) }
  }

  indexes
}

// What the cells in one side's lines can hold between them. An upper limit supposes that the other
// side's lines meet their totals.
type Limit = at_least(Side, i128) | at_most(Side, i128)

// Returns the limit that the sentence states, for a conflict between rows and columns.
fn Conflict.limit(self) -> Limit {
  // The limit rules out that side's total, and misses it by the gap.
  claim match result {
    :at_least(:rows, least) => least - @row_total == @gap
    :at_least(:columns, least) => least - @column_total == @gap
    :at_most(:rows, most) => @row_total - most == @gap
    :at_most(:columns, most) => @column_total - most == @gap
  }

  larger = @lines(@too_large)
  if not larger.indexes.is_empty() { return :at_most(@too_large, larger.sum - @gap) }
  other = @too_large.opposite()
  :at_least(other, @lines(other).sum + @gap)
}

// Returns the nearest to its clue that the grand total can come.
pub fn GrandTotal.limit(self, gap: Gap) -> i128 {
  claim if @is_too_large { @sum - result == gap } else { result - @sum == gap }

  if @is_too_large { @sum - gap } else { @sum + gap }
}

Conflict is Shown {
  fn text(self) -> Text {
    if @grand_total is some(total) { return @sentence_about(total) }

    match @limit() {
      :at_least(side, least) => "{@lines(side).demand()}, but the cells there hold at least {least}"
      :at_most(side, most) => {
        shortage = "{@lines(side).demand()}, but the cells there hold at most {most}"
        other = @lines(side.opposite())
        if other.indexes.is_empty() { shortage } else { "{shortage} if {other.demand()}" }
      }
    }
  }
}

fn Conflict.sentence_about(self, total: GrandTotal) -> Text {
  demand = "the grand total must be {qualifier(total.is_exact, total.is_too_large)}{total.sum}"
  bound = if total.is_too_large { "at most" } else { "at least" }
  var sentence = "{demand}, but the cells hold {bound} {total.limit(@gap)}"
  if not @rows.is_empty() { sentence.add(" if {@lines(:rows).demand()}") }
  if not @columns.is_empty() {
    sentence.add(" {if @rows.is_empty() { "if" } else { "and" }} {@lines(:columns).demand()}")
  }

  sentence
}

// Says whether the rows, or else the columns, are on the side that's too large.
pub fn Conflict.are_too_large(self, lines: Side) -> Bool {
  if @grand_total is some(total) { not total.is_too_large } else { lines == @too_large }
}

internal fn Conflict.names_blank_line(self, puzzle: Puzzle) -> Bool {
  proved require every row in @rows { row < puzzle.height() }
  proved require every column in @columns { column < puzzle.width() }

  @rows.any(row => puzzle.row_clues[row].is_blank())
    or @columns.any(column => puzzle.column_clues[column].is_blank())
}

// One side of a conflict, as a message names it.
type Lines { noun: Str, indexes: [Size], sum: Sum, is_exact: Bool, is_too_large: Bool }

fn Conflict.lines(self, side: Side) -> Lines {
  is_too_large = @are_too_large(side)
  match side {
    :rows => Lines {
      noun: "row",
      indexes: @rows,
      sum: @row_total,
      is_exact: @are_rows_exact,
      is_too_large,
    }
    :columns => Lines {
      noun: "column",
      indexes: @columns,
      sum: @column_total,
      is_exact: @are_columns_exact,
      is_too_large,
    }
  }
}

// Returns a phrase such as "rows 0, 2 and 5 must add up to 30".
fn Lines.demand(self) -> Text {
  var names = if @indexes.size == 1 { "{@noun}" } else { "{@noun}s" }
  for at, index in @indexes {
    separator = if at == 0 { " " } else if at == @indexes.size - 1 { " and " } else { ", " }
    names.add("{separator}{index}")
  }

  "{names} must add up to {qualifier(@is_exact, @is_too_large)}{@sum}"
}

table qualifier(is_exact: Bool, is_too_large: Bool) -> Str {
  true  | _     => ""
  false | true  => "at least "
  false | false => "at most "
}
