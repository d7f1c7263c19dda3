# Reviews

## 2027-01-08, at 9847e18
No bug found.

### What was tried
All of it went through a separate project that added this package with `stet add`.
- 100,000 drawn puzzles of up to 4 by 4 were checked against a separate flow solver. They had every kind of clue, empty lines, no rows or no columns, mistyped figures, and numbers near the largest Int. Fillings, ranges, forced cells and totals, and each conflict's lines and gap were right. The first 30 `fillings` were valid and in order, and all four calls gave the same conflict.
- In 14,809 conflicts with exact totals, where the rows and the columns add up to the same, the sentence's limit could be reached.
- 3.3 million tables of up to 13 by 13 mixed cells of 0 or 1 with cells near 10^14, to see whether the time grows with the numbers. None took more than 8 ms.
- About 200 large tables were timed. At 300 by 300, no call took more than 12 s. Long tables are slower, as below.
- README.md's two examples give the answers that it shows.

### For the owner to decide
README.md or NOTES.md allows each of these, but they could hurt a user. The worst is first.

1. **A long table takes minutes.** With exact totals and every cell unknown, `solve` took 32 s for 25,000 by 4, and 462 s for 100,000 by 4, on a busy machine. `fill` takes 0.07 s for the larger one, and each range in such a table follows from just its row's, its column's and the grand total. At 100,000 by 4, `fill` took 70 s with a quarter of the totals missing and nearly all the cells rounded to fives. It took 26 s with exact totals and a band of unknown cells among known zeros, though README.md only warns of a slow `fill` when totals aren't exact. Do tables this long matter?
2. **An empty line can be named though the other named totals conflict without it.** Take row totals 9 and 1, column totals 5 and 0, and cell (0, 1) known to be 0. The conflict is "rows 0 and 1 must add up to 10, but the cells there hold at most 5 if columns 0 and 1 must add up to 5". No total for column 1 would mend this: with it missing, the conflict is "row 0 must add up to 9, but the cells there hold at most 5 if column 0 must add up to 5". Rule 14 is met, since it goes by the `gap`, which lets cell (1, 1) hold anything though its row's total is 1. About one in six of the empty lines named in the drawn puzzles were like this. Is that checking an empty line "for nothing"? Leaving it out would mean choosing a different conflict, and the ticket keeps today's order.
3. **Empty lines whose cells are unknown are usually still listed on the smaller side.** Row totals 4 and 3 with column totals 5, 0, 0 and 0 name all four columns. That's sound, since any of those zeros could be the mistake. But a user who gives only totals still gets the long list that the ticket complains of, until they mark those cells `:known(0)`.
4. **An empty line is kept just to keep the grand total's gap exact.** Take row totals 4, 0 and 5, one missing column total, a grand total of 13, and cell (1, 0) at most 1. Row 1 is named, with a gap of 4, though rows 0 and 2 alone leave a gap of 3. NOTES.md already asks about this.
