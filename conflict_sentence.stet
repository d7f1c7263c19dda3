// Puts a conflict into words, and finds the limit that they state.

part of conflict

// What the cells in one side's lines can hold between them. An upper limit supposes that the other
// side's lines meet their totals.
type Limit = at_least(Side, i128) | at_most(Side, i128)

// Returns the limit that the sentence states, for a conflict between rows and columns.
fn Conflict.limit(self) -> Limit {
  // The limit rules out that side's total, and misses it by the gap.
  claim match result {
    :at_least(:rows, least) => least - @row_total == @gap
    :at_least(:columns, least) => least - @column_total == @gap
    :at_most(:rows, most) => @row_total - most == @gap
    :at_most(:columns, most) => @column_total - most == @gap
  }

  larger = @lines(@too_large)
  if not larger.indexes.is_empty() { return :at_most(@too_large, larger.sum - @gap) }
  other = @too_large.opposite()
  :at_least(other, @lines(other).sum + @gap)
}

// Says whether the sentence would have the cells hold at most a negative number.
internal fn Conflict.states_negative_limit(self) -> Bool {
  @grand_total is none and @limit() is :at_most(_, most) and most < 0
}

Conflict is Shown {
  fn text(self) -> Text {
    if @grand_total is some(total) { return @sentence_about(total) }

    match @limit() {
      :at_least(side, least) => "{@lines(side).demand()}, but the cells there hold at least {least}"
      :at_most(side, most) => {
        shortage = "{@lines(side).demand()}, but the cells there hold at most {most}"
        other = @lines(side.opposite())
        if other.indexes.is_empty() { shortage } else { "{shortage} if {other.demand()}" }
      }
    }
  }
}

fn Conflict.sentence_about(self, total: GrandTotal) -> Text {
  demand = "the grand total must be {qualifier(total.is_exact, total.is_too_large)}{total.sum}"
  bound = if total.is_too_large { "at most" } else { "at least" }
  var sentence = "{demand}, but the cells hold {bound} {total.limit(@gap)}"
  if not @rows.is_empty() { sentence.add(" if {@lines(:rows).demand()}") }
  if not @columns.is_empty() {
    sentence.add(" {if @rows.is_empty() { "if" } else { "and" }} {@lines(:columns).demand()}")
  }

  sentence
}

// One side of a conflict, as a message names it.
type Lines { noun: Str, indexes: [Size], sum: Sum, is_exact: Bool, is_too_large: Bool }

fn Conflict.lines(self, side: Side) -> Lines {
  is_too_large = @are_too_large(side)
  match side {
    :rows => Lines {
      noun: "row",
      indexes: @rows,
      sum: @row_total,
      is_exact: @are_rows_exact,
      is_too_large,
    }
    :columns => Lines {
      noun: "column",
      indexes: @columns,
      sum: @column_total,
      is_exact: @are_columns_exact,
      is_too_large,
    }
  }
}

// Returns a phrase such as "rows 0, 2 and 5 must add up to 30".
fn Lines.demand(self) -> Text {
  var names = if @indexes.size == 1 { "{@noun}" } else { "{@noun}s" }
  for at, index in @indexes {
    separator = if at == 0 { " " } else if at == @indexes.size - 1 { " and " } else { ", " }
    names.add("{separator}{index}")
  }

  "{names} must add up to {qualifier(@is_exact, @is_too_large)}{@sum}"
}

table qualifier(is_exact: Bool, is_too_large: Bool) -> Str {
  true  | _     => ""
  false | true  => "at least "
  false | false => "at most "
}
