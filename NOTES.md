# Notes

## Open questions about the spec
- Can a "whole number" be negative? We take it to be 0 or more, so a cell with no bounds can't go
  below 0, and a negative total, entry or bound is refused.
- Must a conflict name as few lines as it can? We only require that its lines can't all be met.
  About 1 in 50 small conflicts among several lines has one that could be left out. Trimming them
  would give shorter reports, for some more work when a puzzle fails.
- How large a table has to be quick? The spec gives no size. We aim for seconds at 300 by 300, and
  README.md says which tables are slower.
- Are the "other programs" all in Stet? We take it that they are, so nothing is marked `export`.

## Rules that must always hold
1. Every filling that I'm given adds up to each row total and column total, and keeps each cell
   within its bounds.
2. If my table can be filled, I get a filling. I'm never told that it can't be.
3. If it can't be filled, the rows and columns that I'm told about really can't all meet their totals.
4. No valid filling has a cell outside the range that I was given for it.
5. Both ends of each range are reached by some valid filling.
6. An unknown cell is called forced exactly when every valid filling gives it the same value.
7. If I keep asking for further fillings, I get every valid one, and none of them twice. They come
   in dictionary order.
8. Every figure that a conflict gives me, in its fields or its sentence, is true of my table.
9. No forced cell is listed twice, and nor is a conflict's row or column.

## Other rules
- A cell counts as given if its clue allows just one value, as `:between(3, 3)` and `:at_most(0)`
  do. A given cell is never listed as forced.
- If there are several conflicts, just one is reported. Grand totals that differ come first, and
  then a row or a column that conflicts with its own cells. Any other conflict is real, but may not
  be the smallest one.
- A table may have no rows or no columns. It has one filling if all its totals are 0.
- The same puzzle always gives the same filling, which isn't chosen to be typical or likely.
- If a clue has several faults, a cell that doesn't exist is reported first, then a negative number,
  and then reversed bounds.
