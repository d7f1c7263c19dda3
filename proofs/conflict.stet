// Why a conflict's figures are right. They're worked out from a region's flags, but are claimed of
// the lists of rows and columns that the caller gets.

part of conflict

// A sum over some indexes equals a sum over all of them, in which the others count as 0.
proof fn sum_over_listed(
  indexes: [Size],
  count: Size,
  term: fn(Int) -> Int,
  padded: fn(Int) -> Int,
) {
  require is_increasing(indexes), every index in indexes { index < count }
  require every index in 0..count {
    padded(index) == if indexes.has(index) { term(index) } else { 0 }
  }

  decreases count
  claim indexes.sum(index => term(index)) == range_list(0, count).sum(padded)

  if count > 0 {
    if indexes.last() == count - 1 {
      sum_over_listed(indexes[..indexes.size - 1], count - 1, term, padded)
    } else {
      sum_over_listed(indexes, count - 1, term, padded)
    }
  }
}
