// The report of why a puzzle has no filling, and how one is made from a comparison of some totals.
// diagnosis.stet chooses which totals to compare.

part conflict_meaning, conflict_sentence, proofs/conflict

import ./clue { Clue }
import ./comparison {
  Comparison, Larger, all_lows_fit, column_lows_fit, excess_is_within_leeway, low_at, lows_fit,
}
import ./order { is_increasing }
import ./proofs/sums { sum_over_listed }
import ./puzzle { Puzzle, Sum, Table, column_sum, grand_sum, row_sum }

// Some totals that can't all keep within their clues, whatever the other totals are. The totals
// on one side are larger, by `gap`, than those on the other side and the bounds leave room for.
pub type Conflict {
  pub readonly rows: List<Size>,
  pub readonly columns: List<Size>,

  // The sums of those lines' totals, which may not fit in an Int. They take the lower ends of the
  // clues on the side that's too large, and the upper ends on the other.
  pub readonly row_total: Sum,
  pub readonly column_total: Sum,
  pub readonly are_rows_exact: Bool = true,
  pub readonly are_columns_exact: Bool = true,

  // If the grand total takes part, it's weighed against all the lines that are named. In
  // `too_large` it then stands in for the columns, or for the rows if no row is named.
  pub readonly grand_total: GrandTotal? = none,

  pub readonly too_large: Side,
  pub readonly gap: Gap,
}
  // No line is named twice.
  claim is_increasing(@rows) and is_increasing(@columns)

pub type Side = rows | columns

fn Side.opposite(self) -> Side {
  if self is :rows { :columns } else { :rows }
}

// The grand total's part in a conflict. `sum` is the lower end of its clue if it's too large, and
// otherwise the upper end.
pub data GrandTotal { sum: Sum, is_exact: Bool, is_too_large: Bool }

pub type Gap = i128 where 0 < it <= 1 << 126

pub Conflict is Equal

// Returns the conflict among some totals, if those on the larger side are too large.
pub fn conflict_in(puzzle: Puzzle, take comparison: Comparison) -> Conflict? {
  spec first = old comparison
  proved require comparison.fits(puzzle)
  proved require if comparison.larger is :lines { puzzle.grand_clue.has_upper_end() }
  claim (result is not none) == (first.exact_gap(puzzle) > 0)
  claim if result is some(conflict) {
    conflict.is_true_of(puzzle) and conflict.is_within(first, puzzle)
  }

  claim if result is some(conflict) {
    conflict.grand_total == grand_total_in(first.larger, puzzle.grand_clue)
      and (conflict.grand_total is none or conflict.gap >= first.exact_gap(puzzle))
  }

  if comparison.gap(puzzle) <= 0 { return none }

  comparison.trim(puzzle)
  Conflict.new(puzzle, comparison)
}

fn Conflict.new(puzzle: Puzzle, comparison: Comparison) -> Conflict {
  proved require comparison.fits(puzzle)
    and comparison.exact_gap(puzzle) > 0
    and comparison.needs_empty_lines(puzzle)
  proved require if comparison.larger is :lines { puzzle.grand_clue.has_upper_end() }
  claim result.is_true_of(puzzle) and result.gap == comparison.exact_gap(puzzle)
  claim result.grand_total == grand_total_in(comparison.larger, puzzle.grand_clue)
  claim result.is_within(comparison, puzzle)

  rows = chosen(comparison.has_line[..puzzle.height()])
  columns = chosen(comparison.has_line[puzzle.height()..])
  larger = comparison.larger
  are_rows_larger = if rows.is_empty() { not larger.has_columns } else { larger.has_rows }
  conflict = Conflict {
    row_total: comparison.row_total(puzzle),
    column_total: comparison.column_total(puzzle),
    are_rows_exact: rows.all(row => puzzle.row_clues[row].allows_one_int()),
    are_columns_exact: columns.all(column => puzzle.column_clues[column].allows_one_int()),
    rows,
    columns,
    grand_total: grand_total_in(larger, puzzle.grand_clue),
    too_large: if are_rows_larger { :rows } else { :columns },
    gap: comparison.gap(puzzle),
  }

  prove conflict.marks_exact_sums(puzzle)
  proof totals_are_exact(conflict, comparison, puzzle)
  proof gap_is_exact(conflict, comparison, puzzle)
  proof empty_lines_are_needed(conflict, comparison, puzzle)
  prove every table: Table {
    if puzzle.allows(table) {
      conflict.limit_holds_in(table) and not conflict.is_met_by(puzzle, table)
    }
  } by {
    limit_holds(conflict, comparison, puzzle, table)
    limit_rules_out(conflict, puzzle, table)
  }

  conflict
}

fn grand_total_in(larger: Larger, clue: Clue) -> GrandTotal? {
  is_exact = clue.low() == clue.high()
  match larger {
    :rows | :columns => none
    :lines => GrandTotal { sum: clue.high(), is_exact, is_too_large: false }
    :grand_total => GrandTotal { sum: clue.low(), is_exact, is_too_large: true }
  }
}

fn chosen(flags: [Bool]) -> List<Size> {
  claim is_increasing(result)
  claim every index in result { index < flags.size and flags[index] }
  claim every index in 0..flags.size {
    if flags[index] { result.has(index) }
  }

  var indexes = List<Size>()
  for at, is_chosen in flags {
    if is_chosen { indexes.push(at) }
  }

  indexes
}

// Returns the nearest to its clue that the grand total can come.
pub fn GrandTotal.limit(self, gap: Gap) -> i128 {
  claim if @is_too_large { @sum - result == gap } else { result - @sum == gap }

  if @is_too_large { @sum - gap } else { @sum + gap }
}

// Says whether the rows, or else the columns, are on the side that's too large.
pub fn Conflict.are_too_large(self, lines: Side) -> Bool {
  if @grand_total is some(total) { not total.is_too_large } else { lines == @too_large }
}

internal fn Conflict.names_blank_line(self, puzzle: Puzzle) -> Bool {
  proved require every row in @rows { row < puzzle.height() }
  proved require every column in @columns { column < puzzle.width() }

  @rows.any(row => puzzle.row_clues[row].is_blank())
    or @columns.any(column => puzzle.column_clues[column].is_blank())
}
