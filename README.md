# margins

This Stet package fills a table of whole numbers to match its row and column totals, and finds the tightest range for each unknown cell. The totals may be exact, rounded, bounded or missing. If no table fits, it tells you which totals conflict.

Use it when only a table's margins survive, along with a few cells and some bounds, or to see what a published table gives away about the cells that it hides.

## Getting started
To see it work, run `stet run demo/main.stet` in this folder. The demo recovers a harvest ledger from its totals.

To use it in your own Stet project, run `stet add PATH/TO/THIS/FOLDER tables/margins` there. Each of the two examples below is a whole program. Save one in that project as example.stet, and run `stet run example.stet`.

A `Puzzle` holds what you know about a table, and each thing that you know is a *clue*. A *filling* is a table that keeps to all the clues. `solve` returns one filling and every cell's range:

```stet
import tables/margins { Puzzle }

fn main() {
  var puzzle = Puzzle.new([10, 6], [7, 5, 4])  // The row totals, and the column totals.
  puzzle.set(0, 0, :known(4))  // Rows and columns count from 0.
  puzzle.set(1, 1, :at_most(2))

  solution = margins.solve(puzzle) catch conflict {
    Console.print("No table fits: {conflict}")
    return
  }

  Console.print("{solution.filling}")  // [[4, 5, 1], [3, 0, 3]]
  Console.print("{solution.ranges}")  // [[4, 3 to 5, 1 to 3], [3, 0 to 2, 1 to 3]]
  for cell in solution.forced {
    Console.print("({cell.row}, {cell.column}) is {cell.value}")  // (1, 0) is 3
  }

  for filling in margins.fillings(puzzle) { Console.print("{filling}") }  // There are three.
}
```

Totals take the same clues as cells. The *grand total* is the sum of all the cells:

```stet
import tables/margins { Puzzle }

fn main() {
  var puzzle = Puzzle.of_size(2, 2)  // Every total starts out missing.
  puzzle.set_total(:row(0), :rounded(10, 5))  // This allows 8 to 12.
  puzzle.set_total(:column(0), :known(3))

  solution = margins.solve(puzzle)
  Console.print("{solution.ranges}")  // [[0 to 3, 5 to 12], [0 to 3, 0 or more]]
  Console.print("{solution.totals.grand}")  // 8 or more
}
```

## What you can trust
These are proved for every puzzle:
- You get a filling if there is one, and it keeps to every clue.
- No filling has a cell or a total outside its range, and some filling reaches each end of that range.
- If you keep asking for fillings, you get all of them, and none twice.
- If you get a conflict, the totals that it names really can't all be met, and its figures are right.

The speed, the wording of messages and the choice among several conflicts are only tested. Most 300 by 300 tables are solved within 2 s, but some long tables take minutes. The full lists are under [What's proved](#whats-proved), [What's only tested](#whats-only-tested) and [Speed](#speed).

## The calls
| Call | What it does |
|-|-|
| `Puzzle.new(row_totals, column_totals)` | Makes a puzzle with those exact totals. Every cell is unknown, and the grand total is missing. |
| `Puzzle.of_size(height, width)` | Makes one in which every total is missing too. |
| `puzzle.set(row, column, clue)` | Replaces a cell's clue with `:known(n)`, `:at_least(n)`, `:at_most(n)`, `:between(low, high)`, `:rounded(figure, step)` or `:unknown`. Bounds include their ends, and halves round up. |
| `puzzle.set_total(total, clue)` | Replaces the clue for `:row(n)`, `:column(n)` or `:grand`, which is the sum of all the cells. A total that's `:unknown` is missing. |
| `fill(puzzle)` | Returns one filling, as a list of rows. It has the smallest grand total possible. |
| `solve(puzzle)` | Returns that `filling`, every cell's `ranges`, and the cells that weren't given but are `forced`. The totals' ranges are in `totals.rows`, `totals.columns` and `totals.grand`, and `forced_totals` lists the forced ones in that order. |
| `fill_with(puzzle, row, column, value)` | Returns a filling in which that cell has that value, with the smallest grand total that allows, or none if the value is outside its range. The cell has to exist. |
| `fillings(puzzle)` | Returns an iterator over every filling, in dictionary order. There can be very many, so each is worked out when you ask for it. |

Cells, row totals and column totals can be any Int from 0 up. The grand total may be larger, so its range is a `SumRange`, whose ends are i128s. `Puzzle.new`, `set` and `set_total` fail with an `InputError` that names the cell or total, for one that doesn't exist, a negative number, reversed bounds, a step below 1 or a figure that isn't a multiple of its step. `puzzle.clue_for(total)` reads a total's clue back, and `puzzle.row_totals` and `puzzle.column_totals` have the least that each allows.

A cell has no upper limit if its own clue, its row's, its column's and the grand total's are each `:unknown` or `:at_least`. A total has none if one of its cells has none. Such a range `is_unlimited`, and prints as "3 or more" unless it has just one value. Its `high` is still the most that any filling has.

## Conflicts
If no filling exists, `fill`, `solve`, `fill_with` and `fillings` fail with a `Conflict`. It lists some `rows` and `columns` whose totals can't all keep within their clues, whatever the other totals are, and the `gap` by which they miss. `too_large` says which side has more than the other side and the cells leave room for. `row_total` and `column_total` add up the lower ends of that side's clues, and the upper ends of the other's. The side that's too large may have no lines: a row whose known cells already exceed its total is reported with `:columns`, and an empty list of them. It prints as a sentence, with "at least" or "at most" before a sum that isn't exact:

> rows 1 and 2 must add up to at least 6, but the cells there hold at most 5 if column 0 must add up to 5

A conflict's `grand_total` is none unless the grand total takes part, which it only does if all the other clues can be met. It's then one side, and all the lines that are named are the other. `grand_total.is_too_large` says which way they miss, and the `gap` is the distance from its clue to the nearest grand total possible:

> the grand total must be at least 13, but the cells hold at most 10 if rows 0 and 1 must add up to at most 10

A conflict may name more lines than it needs, but it tries to leave out the two kinds below. A *line* is a row or a column.

### Empty lines
A line is *empty* if it adds 0 to a conflict's sums. On the side that's too large, that's any line whose total's clue allows 0, and none is ever named. On the other side, it's a line whose total's clue allows only 0. One of those is named only if its cells' own clues would otherwise let them make up the whole `gap`, or any of the `gap` if the grand total takes part. So mark such a line's cells as `:known(0)` to keep it off the list.

The `gap` and the sentence are for the lines that remain, so leaving one out may change the `gap`, unless the grand total takes part. A sentence never says that cells hold at most a negative number. The first line that conflicts with its own cells is reported instead, with rows before columns.

### Blank lines
A line is *blank* if its total's clue allows only 0. If a conflict would name a blank line and not the grand total, the puzzle is tried again with the grand total and every blank line's total missing. If that gives a conflict that names no blank line, it's reported instead.

A needless blank line can still be named when another one is needed. With row totals 9 and 1, column totals 5, 0 and 0, and cell (0, 1) known to be 0, all three columns are named. A new total for column 2 could mend the table, but none for column 1 could.

## What's proved
These hold for every puzzle, and `stet prove` checks them. A table meets a total if that sum is within the total's clue. A row's or a column's sum also has to fit in an Int.

Fillings:
- Each filling that any call returns meets all the totals, and keeps every cell within its clue.
- No filling has a smaller grand total than the one from `fill` or `solve`.
- `fill_with` returns a filling with the value that you asked for whenever there is one. No other filling with that value has a smaller grand total.
- `fillings` gives every filling, and none twice. They come in dictionary order: of any two, the earlier has the smaller value in the first cell where they differ, reading row by row.

Ranges:
- No filling has a cell or a total outside its range, and both ends of each range are reached by some filling.
- A rounded figure allows just the numbers that round to it. So if you round or hide any figures of a true table, there's no conflict, and each true figure lies in its range.
- A cell or a total is listed as forced just when its clue allows several values, and every filling gives it the listed one. Cells are in reading order, and totals have rows first, then columns, then the grand total. None is listed twice.
- A cell's range `is_unlimited` just when `puzzle.is_unlimited` says that the cell is, and a total's just when one of its cells is.

Conflicts:
- A call only fails with a conflict if no filling exists. No table that keeps to the cells' clues meets all the totals that the conflict names.
- Its `rows` and `columns` exist, and are in increasing order, with none twice.
- Its sums take the lower ends of the clues on the side that's too large, and the upper ends on the other. A sum is called exact just when all its totals are.
- Its `gap` is how far the one sum exceeds the other, less the most that the cells' own clues could make up.
- The limit in its sentence, such as the 5 in "hold at most 5", is never negative, and misses the sentence's first figure by just the `gap`. It's true of every table that keeps to the cells' clues and to the sums after the sentence's "if".
- If it names the grand total, the other clues can all be met, and the `gap` is the distance from the grand total's clue to the nearest value that they allow.
- It names no missing total and no empty line on the side that's too large. On the other side, a missing total counts as the largest Int.
- It names an empty line on the other side only if there would be no `gap` without that line, or a smaller one if the grand total takes part.

Input and safety:
- `Puzzle.new`, `set` and `set_total` accept every valid input and refuse any other, with an `InputError` that names a fault that the input really has.
- `set` changes just its own cell, to allow just what the clue says, and `set_total` changes just its own total's clue. Neither changes anything if it fails.
- `fill`, `solve`, `fill_with`, `fillings` and each step of the iterator come to an end. No index in them is out of range and no sum overflows, in a table of up to 2^62 cells.

Two things are checked at run time, and panic if they're false: that `fill_with` is given a cell that exists, and that a sum of bounds stays within what 2^62 cells can hold.

## What's only tested
`stet test` compares the answers with a brute-force search of small tables, and checks each conflict's whole sentence. Nothing but those tests shows the following:
- A conflict's lines, sums and limit are put into the right words. So is an `InputError` or a range.
- A conflict's limit can be reached when the totals are exact, the rows add up to the same as the columns, and it wasn't found with the blank lines' totals missing. Otherwise the cells' clues may allow less.
- A missing total on a conflict's smaller side is left out whenever there's still a gap without it.
- When the gap can't spare all the empty lines, the earlier ones are left out.
- A blank line isn't named when the other totals conflict by themselves. The conflict that's reported in its place is proved true, like any other.
- When there are several conflicts, they're chosen in the order that NOTES.md gives, including those that replace a negative limit or a needless blank line. All four calls report the same one.
- `too_large` says the right side when the grand total takes part.
- The code rightly tells whether a total's clue allows several values, for `forced_totals`, and whether a cell has no upper limit, for `puzzle.is_unlimited`. The proofs take its word for both.
- `fill` and `solve` give the same filling.

Speed is only tested too. `stet test --scripts` also runs these scripts, which use large tables:

| Script in test/ | What it guards |
|-|-|
| fill_in_time.stet | `fill` takes at most 12 s for each of many long or uneven tables, and so does `fill_with` for two of them. |
| solve_in_time.stet | `solve` takes at most 12 s for each of many such tables. |
| clues_keep_pace.stet | Cells' clues make `fill` and `solve` at most 10 to 60 times slower than for a table with none. |
| rounded_totals_keep_pace.stet | Rounded totals make `solve` at most 20 times slower than exact ones. |
| large_answers.stet | The answers for 200 by 200 tables agree with their clues and with each other. |
| large_conflicts.stet | A large conflict names the right lines, and one among 200,000 columns, nearly all empty, takes at most 5 s. |

## Speed
These times are on one core:

| A 300 by 300 table, with exact totals unless it says | `fill` | `solve` | The first two of `fillings` |
|-|-|-|-|
| About ten unknown cells in each row | 5 ms | 0.05 s | 0.01 s |
| Every cell unknown, with no bounds or equally wide ones | 5 to 12 ms | 0.05 s | 0.1 to 1 s |
| Every cell unknown, with some bounds far narrower than others | 5 ms to 0.7 s | 0.04 to 2 s | 0.2 to 10 s |
| Large parts that the totals force | 3 ms to 0.1 s | 0.04 to 0.3 s | 0.1 to 5 s |
| Every total rounded | 5 ms to 0.3 s | 0.03 to 0.3 s | 0.01 to 10 s |
| Every total rounded, with some cells' bounds far narrower than others | 5 ms to 0.3 s | 0.04 to 2 s | 0.4 to 10 s |
| Totals that are bounded or missing | 5 ms to 1 s | 0.01 to 2 s | 0.01 to 10 s |

| A larger table | `fill` | `solve` |
|-|-|-|
| 600 by 600, with every cell unknown | 0.05 s | 0.2 s |
| 600 by 600, with some bounds far narrower than others | Up to 2 s | 1 to 10 s |
| 100,000 by 4 or 4 by 100,000, apart from the kinds below | Up to 1 s | 0.05 to 2 s |
| 20,000 by 20, 10,000 by 100 or 100,000 by 10 | Up to 2 s | 0.1 to 5 s |

`fill_with` takes about as long as `fill`. Doubling both sides of a table makes those two and `solve` about 4 to 8 times slower, and `fillings` up to 16 times.

These are known to be slow:
- Each further filling of a large table may take seconds. With 300 by 300 rounded cells and only a grand total, each takes about 2 s.
- `fillings` is slow to start on a long table. The first two take up to 17 s at 20,000 by 4, and minutes at 100,000 by 4.
- `solve` can take from 15 s to minutes on a 100,000 by 4 table, or a 4 by 100,000 one, that has unknown cells scattered among known or rounded ones. That happens if many of its short lines have totals that are missing or have no upper end, or if two of its long lines hold almost nothing. Such a table takes seconds at 20,000 by 4.

## How it works
The totals are treated as cells too, in one more row and one more column, with the grand total in the corner. Every cell starts at its lower bound. Amounts are then shifted along chains of cells, which go up and down in turn so that only the lines at a chain's two ends change. Each chain has its own search, unless there are very many, and then they're found in rounds (Dinic's method). If no chain is left while a line misses its total, the totals on the border of what the search reached are the conflict. The grand total's clue is left until the others are met.

A cell's range comes from pushing it down and then up, until no chain can make up for it. Few cells have to be pushed. Each starts with an estimate of its range from its row and its column, and a push that stops short narrows the estimates of all the cells that stopped it. The cells with the widest estimates go first. If a cell's row and column are already linked through cells whose ranges are at least as wide as its estimate, that estimate is its range. In a long table, each pair of long lines remembers which short lines can pass an amount between them, so that a push needn't read a whole long line.

| To read about | See |
|-|-|
| The public calls and types | margins.stet, puzzle.stet, clue.stet, totals.stet and conflict.stet |
| The table as the solver sees it | grid.stet, draft.stet and region.stet |
| Finding chains | search.stet, detours.stet, rounds.stet and patience.stet |
| Finding fillings | balance.stet, pushes.stet, smallest.stet and fillings.stet |
| Finding ranges | ranges.stet, estimates.stet, ties.stet and relays.stet |
| Which conflict is reported | diagnosis.stet, which weighs totals by comparison.stet |
| What a conflict means, and how it's worded | conflict_meaning.stet and conflict_sentence.stet |
| The longer proofs | proofs/ and order.stet |
| The tests' slow models, and the tables that they draw | tests/kit/, and test/kit/ for the scripts |
