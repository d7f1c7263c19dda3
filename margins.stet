// Fills a table of whole numbers to match its row and column totals, and finds the tightest range
// for each cell.

pub module

import ./balance { balanced_draft }
import ./conflict
import ./puzzle as puzzles

pub type Puzzle = puzzles.Puzzle
pub type Clue = puzzles.Clue
pub type InputError = puzzles.InputError
pub type Range = puzzles.Range
pub type Table = puzzles.Table
pub type Conflict = conflict.Conflict
pub type Side = conflict.Side

// Returns one table that matches all the totals and clues.
pub fn fill(puzzle: Puzzle) -> Table fails Conflict { balanced_draft(puzzle).values }
