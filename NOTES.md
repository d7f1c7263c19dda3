# Notes

## Open questions about the spec
- With its blank lines' totals missing, a puzzle may have several conflicts. Must we search them all
  for one that names no blank line? We only look at the one that would be reported for that puzzle.
  That names a blank line only if its total would have to pass the largest Int.
- Must a large table with several conflicts always get the one that it got before? We take it that
  any real one will do, once finding chains one at a time would be slow. That takes over 13,000
  searches in a 100 by 100 table, and over 1,400 in a 300 by 300 one.

## Rules that must always hold
1. Every filling that I'm given keeps each cell, each row total, each column total and the grand
   total within its clue. No row or column adds up to more than the largest Int.
2. If my table can be filled, I get a filling. I'm never told that it can't be.
3. If it can't be filled, the totals that I'm told about really can't all keep within their clues.
4. No valid filling has a cell or a total outside the range that I was given for it.
5. Both ends of each range are reached by some valid filling, even if it has no upper limit.
6. A cell or a total that wasn't given is called forced exactly when every valid filling gives it
   the same value.
7. If I keep asking for further fillings, I get every valid one, and none of them twice. They come
   in dictionary order.
8. Every figure that a conflict gives me, in its fields or its sentence, is true of my table.
9. No forced cell or total is listed twice, and nor is a conflict's row or column.
10. If I round or hide any cells and totals of a true table, I never get a conflict, and every true
    figure lies in its range.
11. The one filling that I'm given has the smallest grand total possible, also when I choose a
    cell's value.
12. A conflict names the grand total only if the puzzle could be filled without that clue. Its gap
    is then the distance from that clue to the nearest grand total possible.
13. A conflict never names a missing total, unless it would have to pass the largest Int.
14. I'm never sent to check an empty line for nothing. A line is empty if it adds 0 to its sum in
    the conflict. One is only named if there would be no gap without it, or if rule 12 needs it.
15. A conflict's sentence never says that cells hold at most a negative number.
16. A conflict that doesn't name the grand total only names a blank line, whose total's clue allows
    only 0, if the puzzle could be filled with all such totals and the grand total missing, or if
    one of them would have to pass the largest Int.

## Other rules
- Leaving out an empty line may change a conflict's gap, unless the grand total takes part. Rule 15
  is judged after the empty lines go.
- Only a total that's "unknown" is missing, and one that's "at least 0" isn't. A missing total
  "would have to pass the largest Int" if the conflict has a gap with that total at the largest Int,
  and would have none if it were left out. The table may have other conflicts as well.
- When the grand total takes part in a conflict, `too_large` has it stand in for the columns, or for
  the rows if no row is left to name.
- If a conflict can spare some of its empty lines but not all, the earlier ones are left out first,
  with rows before columns. Missing totals are left out before any of those.
- A cell or a total counts as given if its clue allows just one value, as `:between(3, 3)`,
  `:at_most(0)` and `:rounded(7, 1)` do. It's never listed as forced, and a conflict calls such a
  total exact. "At least the largest Int" is given too, except for the grand total.
- A rounded figure stands for no number below 0. It stands for none above the largest Int either,
  unless it's the grand total's.
- If there are several conflicts, just one is reported. First come rows whose lower ends add up to
  more than the columns' upper ends, or the reverse, unless that sentence would break rule 15. Then
  comes the first line that conflicts with its own cells, with rows before columns. Any other
  conflict is real, but may not be the smallest one. Rule 16 then applies to the one that's chosen.
- A table may have no rows or no columns. It has one filling if all its totals can be 0.
- The same puzzle always gives the same filling, which isn't chosen to be typical or likely.
- If a clue has several faults, a cell or a total that doesn't exist is reported first, then a
  negative number, reversed bounds, a step below 1, and a figure that isn't a multiple of its step.
  A negative step counts as a step below 1.
