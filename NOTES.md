# Notes

## Rules that must always hold
1. Every filling that I'm given keeps each cell, each row total, each column total and the grand
   total within its clue. No row or column adds up to more than the largest Int.
2. I get a filling if my table has one. Otherwise I get a conflict, and the totals that it names
   really can't all keep within their clues.
3. The one filling that I'm given has the smallest grand total possible, also when I choose a
   cell's value.
4. If I keep asking for further fillings, I get every valid one, and none of them twice. They come
   in dictionary order.
5. Each range is the tightest one. No valid filling has that cell or total outside it, and some
   valid filling reaches each end, even if it has no upper limit. So if I round or hide any figures
   of a true table, I get no conflict, and every true figure lies in its range.
6. A cell or a total that wasn't given is listed as forced exactly when every valid filling gives it
   the same value, and it's only listed once.
7. Every figure that a conflict gives me, in its fields or its sentence, is true of my table. It
   lists no row or column twice, and never says that cells hold at most a negative number.
8. A conflict names the grand total only if the puzzle could be filled without that clue. Its gap
   is then the distance from that clue to the nearest grand total possible.
9. I'm never sent to check a line for nothing:
   - A missing total is only named if it would have to pass the largest Int.
   - An empty line, which adds 0 to its sum in the conflict, is only named if there would be no gap
     without it, or if rule 8 needs it.
   - A blank line, whose total's clue allows only 0, is only named if the grand total is named too,
     if the puzzle could be filled with all such totals and the grand total missing, or if one of
     them would have to pass the largest Int. Only the conflict that would be reported for that
     puzzle is considered.
10. The same puzzle always gets the same filling, or the same conflict.

## Other rules
- If there are several conflicts, just one is reported. First come rows whose lower ends add up to
  more than the columns' upper ends, or the reverse, unless that sentence would have a negative
  limit once its empty lines are left out. Then comes the first line that conflicts with its own
  cells, with rows before columns. Beyond that, any real conflict will do. Rule 9's part on blank
  lines then applies to the one that's chosen.
- If a conflict can spare some of its empty lines but not all, the earlier ones are left out first,
  with rows before columns. Missing totals are left out before any of those.
- Only a total that's "unknown" is missing, and one that's "at least 0" isn't. A missing total
  "would have to pass the largest Int" if the conflict has a gap with that total at the largest Int,
  and would have none if it were left out. The table may have other conflicts as well.
- When the grand total takes part in a conflict, `too_large` has it stand in for the columns, or for
  the rows if no row is left to name.
- A cell or a total counts as given if its clue allows just one value, as `:between(3, 3)`,
  `:at_most(0)` and `:rounded(7, 1)` do. A conflict calls such a total exact. "At least the largest
  Int" is given too, except for the grand total.
- A rounded figure stands for no number below 0. It stands for none above the largest Int either,
  unless it's the grand total's.
- A table may have no rows or no columns. It has one filling if all its totals can be 0.
- The one filling isn't chosen to be typical or likely.
- If a clue has several faults, a cell or a total that doesn't exist is reported first, then a
  negative number, reversed bounds, a step below 1, and a figure that isn't a multiple of its step.
  A negative step counts as a step below 1.
