// A harvest ledger has lost most of its cells. This shows what its totals still give away.

import margins { Puzzle }
import unicode

const orchards: List<Text> = ["Hill", "Brook", "Mill"]
const fruits: List<Text> = ["apples", "pears", "plums", "quinces"]

// The rows are orchards, the columns are fruits, and the cells count crates.
fn ledger() -> Puzzle {
  var puzzle = Puzzle.new([30, 22, 18], [28, 20, 15, 7])
  puzzle.set(0, 0, :known(16))
  puzzle.set(0, 3, :known(0))
  puzzle.set(1, 1, :between(4, 9))
  puzzle.set(1, 3, :known(0))
  puzzle.set(2, 0, :at_least(8))
  puzzle.set(2, 2, :at_most(2))
  puzzle
}

fn print_table<T: Shown>(title: Str, cells: [List<T>]) {
  var lines: List<List<Text>> = [[""] + fruits]
  for row, values in cells { lines.push([orchards[row]] + values.map(value => "{value}")) }
  alignments = [unicode.Align.left] + List.filled(fruits.size, unicode.Align.right)
  Console.print("{title}\n{unicode.format_table(lines, alignments)}")
}

fn main() {
  var puzzle = ledger()
  solution = margins.solve(puzzle)
  print_table("One way to fill the ledger:", solution.filling)
  print_table("What each cell could be:", solution.ranges)
  for cell in solution.forced {
    Console.print(
      "{orchards[cell.row]} must have picked {cell.value} crates of {fruits[cell.column]}."
    )
  }

  Console.print("There are {margins.fillings(puzzle).count()} ways to fill it in all.\n")

  most = solution.ranges[1][2].high
  if margins.fill_with(puzzle, 1, 2, most) is some(filling) {
    print_table("One in which Brook picked as many plums as it could:", filling)
  }

  Console.print("Could Mill have picked 12 crates of apples?")
  puzzle.set(2, 0, :known(12))
  _ = margins.fill(puzzle) catch conflict {
    Console.print("No, because {conflict}.")
    return
  }

  Console.print("Yes.")
}
