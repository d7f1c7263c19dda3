// Fills a table of whole numbers to match its row and column totals, and finds the tightest range
// for each cell.

pub module

import ./conflict
import ./puzzle as puzzles

pub type Puzzle = puzzles.Puzzle
pub type Clue = puzzles.Clue
pub type InputError = puzzles.InputError
pub type Range = puzzles.Range
pub type Table = puzzles.Table
pub type Conflict = conflict.Conflict
pub type Side = conflict.Side
