# margins

Fills a table of whole numbers to match its row and column totals, and finds the tightest range for each unknown cell. Use it when only a table's margins survive, along with a few cells and some limits, or to see what a published table gives away about the cells that it hides.

Add it to a Stet project with `stet add PATH/TO/THIS/FOLDER tables/margins`.

```stet
import tables/margins { Puzzle }

fn main() {
  var puzzle = Puzzle.new([10, 6], [7, 5, 4])  // The row totals, and the column totals.
  puzzle.set(0, 0, :known(4))  // Rows and columns count from 0.
  puzzle.set(1, 1, :at_most(2))

  solution = margins.solve(puzzle) catch conflict {
    Console.print("No table fits: {conflict}")
    return
  }

  Console.print("{solution.filling}")  // [[4, 5, 1], [3, 0, 3]]
  Console.print("{solution.ranges}")  // [[4, 3 to 5, 1 to 3], [3, 0 to 2, 1 to 3]]
  for cell in solution.forced {
    Console.print("({cell.row}, {cell.column}) is {cell.value}")  // (1, 0) is 3
  }

  for filling in margins.fillings(puzzle) { Console.print("{filling}") }  // There are three.
}
```

demo/main.stet is a longer example, which recovers a harvest ledger.

| Call | What it does |
|-|-|
| `Puzzle.new(row_totals, column_totals)` | Makes a puzzle in which every cell is unknown. |
| `puzzle.set(row, column, clue)` | Replaces a cell's clue with `:known(n)`, `:at_least(n)`, `:at_most(n)`, `:between(low, high)` or `:unknown`. Bounds include their ends. |
| `fill(puzzle)` | Returns one filling, as a list of rows. |
| `solve(puzzle)` | Returns a `filling`, every cell's `ranges`, and the cells that weren't given but are `forced`. |
| `fill_with(puzzle, row, column, value)` | Returns a filling in which that cell has that value, or none if the value is outside its range. The cell has to exist. |
| `fillings(puzzle)` | Returns an iterator over every filling, in dictionary order. There can be very many, so each is worked out when you ask for it. |

Totals and cells can be any Int from 0 up. The first two calls fail with an `InputError` for a negative number, reversed bounds or a cell that doesn't exist.

If no filling exists, the other four fail with a `Conflict`. It lists some `rows` and `columns` whose totals can't all be met, whatever the other totals are, and the `gap` by which they miss. It prints as a sentence:

> rows 1 and 2 must add up to 6, but the cells there hold at most 5 if column 0 must add up to 5
