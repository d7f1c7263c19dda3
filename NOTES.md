# Notes

## Open questions about the spec
- When would a missing total "have to pass the largest number"? We name one only if the conflict has
  a gap with that total at the largest Int, and would have none if it were left out. The table may
  have other conflicts as well.
- Is a total that's "at least 0" missing? We take it that only "unknown" is, so a conflict may name
  the other.
- Do the grand totals still "differ" first, if a missing total is left out of that conflict? We take
  it that they do. The cells of that line then count against the others, so if they also overfill a
  total by themselves, the sentence can say "hold at most" a negative number.
- What is `too_large` when the grand total takes part? We kept its two cases, so that today's
  programs still build. The grand total stands in for the columns, or for the rows if no row is
  named, and `grand_total.is_too_large` says it plainly.

## Rules that must always hold
1. Every filling that I'm given keeps each cell, each row total, each column total and the grand
   total within its clue. No row or column adds up to more than the largest Int.
2. If my table can be filled, I get a filling. I'm never told that it can't be.
3. If it can't be filled, the totals that I'm told about really can't all keep within their clues.
4. No valid filling has a cell or a total outside the range that I was given for it.
5. Both ends of each range are reached by some valid filling, even if it has no upper limit.
6. A cell or a total that wasn't given is called forced exactly when every valid filling gives it
   the same value.
7. If I keep asking for further fillings, I get every valid one, and none of them twice. They come
   in dictionary order.
8. Every figure that a conflict gives me, in its fields or its sentence, is true of my table.
9. No forced cell or total is listed twice, and nor is a conflict's row or column.
10. If I round or hide any cells and totals of a true table, I never get a conflict, and every true
    figure lies in its range.
11. The one filling that I'm given has the smallest grand total possible, also when I choose a
    cell's value.
12. A conflict names the grand total only if the puzzle could be filled without that clue. Its gap
    is then the distance from that clue to the nearest grand total possible.
13. A conflict never names a missing total, unless it would have to pass the largest Int.

## Other rules
- A cell or a total counts as given if its clue allows just one value, as `:between(3, 3)`,
  `:at_most(0)` and `:rounded(7, 1)` do. It's never listed as forced, and a conflict calls such a
  total exact. "At least the largest Int" is given too, except for the grand total.
- A rounded figure stands for no number below 0. It stands for none above the largest Int either,
  unless it's the grand total's.
- If there are several conflicts, just one is reported. First come rows whose lower ends add up to
  more than the columns' upper ends, or the reverse, and then a row or a column that conflicts with
  its own cells. Any other conflict is real, but may not be the smallest one.
- A table may have no rows or no columns. It has one filling if all its totals can be 0.
- The same puzzle always gives the same filling, which isn't chosen to be typical or likely.
- If a clue has several faults, a cell or a total that doesn't exist is reported first, then a
  negative number, reversed bounds, a step below 1, and a figure that isn't a multiple of its step.
  A negative step counts as a step below 1.
