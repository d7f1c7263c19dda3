# margins

Fills a table of whole numbers to match its row and column totals, and finds the tightest range for each unknown cell.
