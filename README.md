# margins

Fills a table of whole numbers to match its row and column totals, and finds the tightest range for each unknown cell. Use it when only a table's margins survive, along with a few cells and some limits, or to see what a published table gives away about the cells that it hides.

Add it to a Stet project with `stet add PATH/TO/THIS/FOLDER tables/margins`.

```stet
import tables/margins { Puzzle }

fn main() {
  var puzzle = Puzzle.new([10, 6], [7, 5, 4])  // The row totals, and the column totals.
  puzzle.set(0, 0, :known(4))  // Rows and columns count from 0.
  puzzle.set(1, 1, :at_most(2))

  solution = margins.solve(puzzle) catch conflict {
    Console.print("No table fits: {conflict}")
    return
  }

  Console.print("{solution.filling}")  // [[4, 5, 1], [3, 0, 3]]
  Console.print("{solution.ranges}")  // [[4, 3 to 5, 1 to 3], [3, 0 to 2, 1 to 3]]
  for cell in solution.forced {
    Console.print("({cell.row}, {cell.column}) is {cell.value}")  // (1, 0) is 3
  }

  for filling in margins.fillings(puzzle) { Console.print("{filling}") }  // There are three.
}
```

demo/main.stet is a longer example, which recovers a harvest ledger.

| Call | What it does |
|-|-|
| `Puzzle.new(row_totals, column_totals)` | Makes a puzzle in which every cell is unknown. |
| `puzzle.set(row, column, clue)` | Replaces a cell's clue with `:known(n)`, `:at_least(n)`, `:at_most(n)`, `:between(low, high)` or `:unknown`. Bounds include their ends. |
| `fill(puzzle)` | Returns one filling, as a list of rows. |
| `solve(puzzle)` | Returns a `filling`, every cell's `ranges`, and the cells that weren't given but are `forced`. |
| `fill_with(puzzle, row, column, value)` | Returns a filling in which that cell has that value, or none if the value is outside its range. The cell has to exist. |
| `fillings(puzzle)` | Returns an iterator over every filling, in dictionary order. There can be very many, so each is worked out when you ask for it. |

Totals and cells can be any Int from 0 up. The first two calls fail with an `InputError` for a negative number, reversed bounds or a cell that doesn't exist.

If no filling exists, the other four fail with a `Conflict`. It lists some `rows` and `columns` whose totals can't all be met, whatever the other totals are, and the `gap` by which they miss. `row_total` and `column_total` are the sums of those totals, and `too_large` says which side has more than the other side and the clues leave room for. That side may have no lines: a row whose known cells already exceed its total is reported with `:columns`, and an empty list of them. It prints as a sentence:

> rows 1 and 2 must add up to 6, but the cells there hold at most 5 if column 0 must add up to 5

## How it works
Every cell starts at its lower bound. Amounts are then shifted along chains of cells, which go up and down in turn so that only the totals at a chain's two ends change. If no chain is left while a total is unmet, the rows and columns that the search reached are the conflict. A cell's range comes from pushing it down and then up, until no chain can make up for it. If it can't leave its bound, the same search shows which other cells can't, and those aren't pushed.

These times are on one core:

| A 300 by 300 table | `fill` | `solve` | The first two of `fillings` |
|-|-|-|-|
| About ten unknown cells in each row | 1 ms | 0.05 s | 0.01 s |
| Every cell unknown, with no bounds or equally wide ones | 2 to 6 ms | 0.3 to 0.7 s | 0.2 to 0.8 s |
| Every cell unknown, with some bounds far narrower than others | 5 ms to 0.7 s | 1 to 7 s | 0.2 to 4 s |
| Large parts that the totals force | 3 ms to 0.1 s | 0.1 to 0.3 s | 0.1 to 5 s |

`solve` usually takes time in proportion to the number of unknown cells, times the number of rows and columns. So doubling both sides of a table makes it about 8 times slower, and a long, narrow table is slow for its size: 3,000 by 20 takes 1 to 2 s, and 1 by 50,000 takes 7 s. Doubling both sides can cost up to 16 times as much for `fillings`, and for any call if wide and narrow bounds are mixed or a large part is forced.

## What's proved
These hold for every puzzle:
- Each filling that any call returns meets all the totals, and keeps every cell within its clue.
- A call only fails with a conflict if no filling exists. No table that keeps to the clues meets the totals of the rows and columns that it names.
- A conflict's `rows` and `columns` exist, and are in increasing order, with none twice. `row_total` and `column_total` are the sums of their totals.
- A conflict's `gap` is exact. It's the sum on the `too_large` side, less the other side's sum, less the most that the clues let the first side's cells exceed the other's.
- The limit that's worked out for a conflict's sentence, as in "hold at most 5", is true of every table that keeps to the clues, and misses that side's total by just the `gap`. An upper limit supposes that the other side adds up to its total, as the sentence says.
- No filling has a cell outside its range, and both ends of each range are reached by some filling.
- A cell is listed as forced just when its clue allows several values and every filling gives it the listed one. The list is in reading order, with no cell twice.
- `fill_with` returns a filling with the value that you asked for whenever there is one.
- `fillings` gives every filling, and none twice. They come in dictionary order: of any two, the earlier has the smaller value in the first cell where they differ, reading row by row.
- `fill`, `solve`, `fill_with`, `fillings` and each step of the iterator come to an end. No index or sum in them can fail, in a table of up to 2^62 cells.
- `set` changes just its own cell, to allow just what the clue says, and changes nothing if it fails.
- `Puzzle.new` and `set` accept every valid input, and an `InputError` names a fault that the input really has.

These are only tested:
- Putting a conflict into words, from its lines, its totals and that limit. The same goes for printing an `InputError` or a range.
- That a conflict's limit can be reached, when the grand totals agree. When they differ, the limit is just the smaller one, and the clues may allow less.
- Which conflict is reported when there are several, and that all four calls report the same one.
- That `fill` and `solve` give the same filling.
- Speed. test/speed.stet times `fill` and `solve` on tables with many kinds of clue, against tables with none.

The tests also compare all the answers with a brute-force search of small tables, including each conflict's whole sentence.

Two things are checked at run time, and panic if they're false: that `fill_with` is given a cell that exists, and that a sum of bounds stays within what 2^62 cells can hold.
