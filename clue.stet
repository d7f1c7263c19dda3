// What's known about one number, and which values that leaves it.

// No cell, row total or column total is larger than this.
pub const largest = Int.max_value()

// No table's cells add up to this, so it stands for the upper end of a clue that has none.
pub const ceiling: i128 = 1 << 120

// A bound includes the number that it names. `:rounded(figure, step)` is a figure that was rounded
// to the nearest multiple of the step, with halves going up.
pub type Clue =
  | unknown
  | known(Int)
  | at_least(Int)
  | at_most(Int)
  | between(Int, Int)
  | rounded(Int, Int)

pub spec fn Clue.is_valid(self) -> Bool {
  match self {
    :unknown => true
    :known(number) | :at_least(number) | :at_most(number) => number >= 0
    :between(least, most) => 0 <= least <= most
    :rounded(figure, step) => figure >= 0 and step >= 1 and figure % step == 0
  }
}

pub spec fn Clue.allows(self, value: Int) -> Bool {
  match self {
    :unknown => value >= 0
    :known(known) => value == known
    :at_least(least) => value >= least
    :at_most(most) => 0 <= value <= most
    :between(least, most) => least <= value <= most
    :rounded(figure, step) => value >= 0 and -step <= 2 * (value - figure) < step
  }
}

pub type Fault = negative | reversed | step_below_one | not_a_multiple

// Returns the first reason to refuse a clue, if there is one.
internal fn Clue.fault(self) -> Fault? {
  claim (result is none) == @is_valid()
  claim match result {
    none => true
    some(:negative) => match self {
      :unknown => false
      :known(number) | :at_least(number) | :at_most(number) | :rounded(number, _) => number < 0
      :between(least, most) => least < 0 or most < 0
    }
    some(:reversed) => self is :between(least, most) and 0 <= most < least
    some(:step_below_one) => self is :rounded(figure, step) and figure >= 0 and step < 1
    some(:not_a_multiple) => self is :rounded(figure, step) and figure >= 0 and step >= 1
  }

  match self {
    :known(number) | :at_least(number) | :at_most(number) if number < 0 => :negative
    :between(least, most) if least < 0 or most < 0 => :negative
    :between(least, most) if least > most => :reversed
    :rounded(figure, _) if figure < 0 => :negative
    :rounded(_, step) if step < 1 => :step_below_one
    :rounded(figure, step) if figure % step != 0 => :not_a_multiple
    else => none
  }
}

pub fn Clue.has_upper_end(self) -> Bool { self is not :unknown | :at_least(_) }

// Returns the least number that a valid clue allows.
internal fn Clue.low(self) -> i128 {
  match self {
    :unknown | :at_most(_) => 0
    :known(least) | :at_least(least) | :between(least, _) => least
    :rounded(figure, step) => max(i128(figure) - step / 2, 0)
  }
}

// Returns the greatest number that a valid clue allows, which may not fit in an Int.
internal fn Clue.high(self) -> i128 {
  match self {
    :unknown | :at_least(_) => ceiling
    :known(most) | :at_most(most) | :between(_, most) => most
    :rounded(figure, step) => figure + (i128(step) - 1) / 2
  }
}

// Returns the greatest value that a valid clue leaves a cell, a row or a column.
internal fn Clue.int_high(self) -> i128 { min(@high(), largest) }

// Says whether a valid clue gives a row's or a column's total exactly.
internal fn Clue.allows_one_int(self) -> Bool { @low() == @int_high() }

// Says whether a valid clue allows only 0. A row or a column with such a total is called blank.
internal fn Clue.is_blank(self) -> Bool { @high() == 0 }

// A rounded figure allows just the numbers that round to it.
pub proof fn rounded_allows_what_rounds_to_it(figure: Int, step: Int, value: Int) {
  require Clue.rounded(figure, step).is_valid() and value >= 0

  spec below = value - value % step
  spec nearest = if 2 * (value % step) < step { below } else { below + step }
  claim Clue.rounded(figure, step).allows(value) == (nearest == figure)
}

// So a number that's rounded always gives a clue that's accepted, and is true of it.
pub proof fn rounding_gives_a_true_clue(value: Int, step: Int, figure: Int) {
  require value >= 0 and step >= 1
  require figure == (value + step / 2) / step * step
  claim Clue.rounded(figure, step).is_valid() and Clue.rounded(figure, step).allows(value)
}

// A clue allows just the numbers between its ends.
pub proof fn ends_bound_what_is_allowed(clue: Clue, value: Int) {
  require clue.is_valid()
  claim 0 <= clue.low() <= clue.int_high() and clue.high() <= ceiling
  claim if value <= ceiling or clue.has_upper_end() {
    clue.allows(value) == (clue.low() <= value <= clue.high())
  }
}
