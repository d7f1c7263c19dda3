// Facts about sums that have nothing to do with tables. The prelude has others, such as
// `sum_differs_at` for two sums that differ in one term.

import ../order { is_increasing }

// If no term is negative, a sum is at least any one of them.
pub proof fn sum_has_term(count: Int, at: Int, term: fn(Int) -> Int) {
  require every i in 0..count { term(i) >= 0 }
  claim range_list(0, count).sum(term) >= if 0 <= at < count { term(at) } else { 0 }
}

// This is half of the prelude's `sum_bounds`, for terms that have no lower bound.
pub proof fn sum_is_at_most(count: Size, term: fn(Int) -> Int, most: Int) {
  require every at in 0..count { term(at) <= most }
  decreases count
  claim range_list(0, count).sum(term) <= count * most

  if count > 0 { sum_is_at_most(count - 1, term, most) }
}

// If each term is two parts, the sum is the sums of those parts.
pub proof fn sums_add_up(
  count: Size,
  whole: fn(Int) -> Int,
  part: fn(Int) -> Int,
  rest: fn(Int) -> Int,
) {
  require every at in 0..count { whole(at) == part(at) + rest(at) }
  decreases count

  spec terms = range_list(0, count)
  claim terms.sum(whole) == terms.sum(part) + terms.sum(rest)

  if count > 0 { sums_add_up(count - 1, whole, part, rest) }
}

// Compares two sums term by term, when one term of each has something added to it.
pub proof fn sums_compare(
  count: Size,
  small: fn(Int) -> Int,
  small_at: Int,
  small_extra: Int,
  large: fn(Int) -> Int,
  large_at: Int,
  large_extra: Int,
) {
  require every i in 0..count {
    small(i) + (if i == small_at { small_extra } else { 0 })
      <= large(i) + if i == large_at { large_extra } else { 0 }
  }

  decreases count
  claim range_list(0, count).sum(small) + (if 0 <= small_at < count { small_extra } else { 0 })
    <= range_list(0, count).sum(large) + if 0 <= large_at < count { large_extra } else { 0 }

  if count > 0 {
    sums_compare(count - 1, small, small_at, small_extra, large, large_at, large_extra)
  }
}

// A sum over some indexes equals a sum over all of them, in which the others count as 0.
pub proof fn sum_over_listed(
  indexes: [Size],
  count: Size,
  term: fn(Int) -> Int,
  padded: fn(Int) -> Int,
) {
  require is_increasing(indexes), every index in indexes { index < count }
  require every index in 0..count {
    padded(index) == if indexes.has(index) { term(index) } else { 0 }
  }

  decreases count
  claim indexes.sum(index => term(index)) == range_list(0, count).sum(padded)

  if count > 0 {
    if indexes.last() == count - 1 {
      sum_over_listed(indexes[..indexes.size - 1], count - 1, term, padded)
    } else {
      sum_over_listed(indexes, count - 1, term, padded)
    }
  }
}
