// Decides when to stop searching for chains one at a time, and turn to rounds.

import ./grid { Grid }

// Returns how many chains to search for one at a time, before turning to rounds. A search can read
// every cell, but most read very few, and they stop at a conflict among a few lines at once.
pub fn patience_for(grid: Grid) -> Size { (1 << 27) / grid.height() / grid.width() }
