# Reviews

## 2027-01-08, at 9847e18
No bug found.

### What was tried
All of it went through a separate project that added this package with `stet add`.
- 100,000 drawn puzzles of up to 4 by 4 were checked against a separate flow solver. They had every kind of clue, empty lines, no rows or no columns, mistyped figures, and numbers near the largest Int. Fillings, ranges, forced cells and totals, and each conflict's lines and gap were right. The first 30 `fillings` were valid and in order, and all four calls gave the same conflict.
- In 14,809 conflicts with exact totals, where the rows and the columns add up to the same, the sentence's limit could be reached.
- 3.3 million tables of up to 13 by 13 mixed cells of 0 or 1 with cells near 10^14, to see whether the time grows with the numbers. None took more than 8 ms.
- About 200 large tables were timed. At 300 by 300, no call took more than 12 s. Long tables are slower, as below.
- README.md's two examples give the answers that it shows.

### For the owner to decide
README.md or NOTES.md allows each of these, but they could hurt a user. The worst is first.

1. **A long table takes minutes.** With exact totals and every cell unknown, `solve` took 32 s for 25,000 by 4, and 462 s for 100,000 by 4, on a busy machine. `fill` takes 0.07 s for the larger one, and each range in such a table follows from just its row's, its column's and the grand total. At 100,000 by 4, `fill` took 70 s with a quarter of the totals missing and nearly all the cells rounded to fives. It took 26 s with exact totals and a band of unknown cells among known zeros, though README.md only warns of a slow `fill` when totals aren't exact. Do tables this long matter?
2. **An empty line can be named though the other named totals conflict without it.** Take row totals 9 and 1, column totals 5 and 0, and cell (0, 1) known to be 0. The conflict is "rows 0 and 1 must add up to 10, but the cells there hold at most 5 if columns 0 and 1 must add up to 5". No total for column 1 would mend this: with it missing, the conflict is "row 0 must add up to 9, but the cells there hold at most 5 if column 0 must add up to 5". Rule 14 is met, since it goes by the `gap`, which lets cell (1, 1) hold anything though its row's total is 1. About one in six of the empty lines named in the drawn puzzles were like this. Is that checking an empty line "for nothing"? Leaving it out would mean choosing a different conflict, and the ticket keeps today's order.
3. **Empty lines whose cells are unknown are usually still listed on the smaller side.** Row totals 4 and 3 with column totals 5, 0, 0 and 0 name all four columns. That's sound, since any of those zeros could be the mistake. But a user who gives only totals still gets the long list that the ticket complains of, until they mark those cells `:known(0)`.
4. **An empty line is kept just to keep the grand total's gap exact.** Take row totals 4, 0 and 5, one missing column total, a grand total of 13, and cell (1, 0) at most 1. Row 1 is named, with a gap of 4, though rows 0 and 2 alone leave a gap of 3. NOTES.md already asks about this.

## 2027-01-08, at 02a0e7f
Two bugs, both of which take minutes where seconds would do. No wrong answer or panic was found.

### Bugs
Rows and columns count from 0, `/` rounds down, and the grand total is missing. The times are from `stet build`.

1. **`solve` takes over four minutes for a 300 by 300 table with every total rounded.**
   - Input: the true cell (r, c) is `v = 100_000 / (1 + (r - c).abs()).pow(2)`, as in a table of trips that get rarer with distance. Each row and column total is its true sum, rounded to hundreds. Cells with `c >= r` are `:at_most(2 * v)`, and the rest are unknown.
   - Right answer: the ranges, in seconds. The ticket in 5d759fd says "Solving a 300 by 300 table with every total rounded should take seconds", and README.md gives 8 to 12 s for such a table with mixed bounds. The same totals take 1.2 s with no cell bounded, and 7 s with every cell bounded that way.
   - What it did: it took 265 s on an idle machine, and 302 s beside three other runs. At 150 by 150 it takes 9 s, so doubling both sides costs nearly 30 times as much, where README.md says up to 16.
   - It isn't just this table. Beside other runs, exact totals took 286 s, where README.md gives 1 to 10 s. With those cells `:between(v - v / 10, v + v / 10)` and totals rounded to fives, it took 108 s. Four drawn tables with skewed values, bounded in half their rows or in one triangle, took 50 to 100 s.
2. **`fill` takes over two minutes for a 600 by 600 table of rounded cells with a hidden band.**
   - Input: the true cell (r, c) is `(7919 * r * r + 104729 * c * c + 1299709 * r * c) % 1000003`. The row and column totals are exact. Cells with `(r - c).abs() <= 5` are unknown, and the rest are their true values, rounded to fives.
   - Right answer: a filling, in seconds. README.md gives at most 0.7 s at 300 by 300, and up to 16 times that for twice the size, which is 11 s. With the band's cells rounded too, it takes 0.05 s.
   - What it did: it took 140 s, and 7 s at 300 by 300, each beside two other runs. Totals rounded to fives take as long. `fill_with` is slow too: on a drawn 300 by 300 table of this kind, one `fill` and four `fill_with` took 62 s.

### For the owner to decide
1. **Every further filling can cost seconds, and not just the first two.** Take 300 by 300 cells that are each `:rounded(10, 5)`, with every row and column total missing, and a grand total of exactly 900,000. `solve` takes 0.4 s, but each of `fillings` takes about 2 s, so the first 50 took 96 s. That's within README.md's time for the first two, and it says nothing of later ones. Will anyone list many fillings of a table this large?

The last review's four points are still open.

### What was tried
All of it went through a separate project that added this package with `stet add`. It went where the last review hadn't: what README.md says is only tested, and tables whose values and clues aren't evenly spread.
- 150,000 drawn puzzles of up to 6 by 6, with 102,569 conflicts, were checked against a model written from TICKET.md and NOTES.md. It covered each whole sentence, the order in which conflicts are chosen, the 1,485 that replace a negative limit, which empty lines and missing totals are left out, and `too_large` with the grand total. In the rest, `fill` and `solve` gave the same filling, and just the unlimited cells printed as "or more". All agreed.
- 4,000 tables of 100 by 100 were timed in `fill`, `solve`, `fill_with` and 50 `fillings`. They crossed skewed, sparse and diagonal values with clues laid out in bands, blocks, triangles and halves. The 19 that stood out were run at 300 by 300, which led to the bugs above.
- 424 conflicts from one or two mistyped totals in such tables at 300 by 300 each took under 3 s. One that names 999 missing totals, at 1,000 by 1,000, took 1.6 s.
- Copying an iterator, changing the puzzle while one is in use, calling `next` after the end, replacing a clue, and rounding steps near both ends of Int all gave the right answers.
