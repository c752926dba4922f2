# Reviews

## 2027-01-07, at c669ecd
One small bug, in reading the header. None was found in the simulation, stocking or ranking.

### Bug: a blank that can't be seen after `dries` turns droughts off, with no warning
Put a no-break space after the heading, as pasting it from a web page can, or end its cell with a
line break, as a spreadsheet can:

    sed 's/dries/dries\xc2\xa0/' examples/heath.csv > a.csv && tmp/main a.csv
    sed 's/dries/"dries\n"/' examples/heath.csv > b.csv && tmp/main b.csv

- **Right answer:** the heath's report in README.md (Clay Pit is clearly the best at 20.9%, and
  digging nothing gives 4.9%), or else a refusal. The heading looks just like `dries`, and NOTES.md
  says that spaces around a cell are ignored. The program itself takes the second spelling for
  `dries` when it's beside the plain one: "two columns are called dries".
- **What it did:** both exit with 0 and print no warning. The line about droughts is missing, and
  every option gets 100.0%, even digging nothing. A no-break space after `x` is refused.

### For the owner to decide
These follow README.md or NOTES.md, but could hurt a warden.
- **`Dries`, or `dries (per century)`, is ignored** like any other column, with the same result as
  the bug above: the heath's 4.9% becomes 100.0%.
- **One stray row lets wrong units through.** The four rows in degrees in examples.jsonl's first
  case are refused. Add `site,Unsurveyed,0,0,20,` and Railway Cutting is "clearly the best", with a
  gain of 42 points. In meters it gains nothing, and Long Meadow wins. Fenwick in kilometers, with
  one more site 12 km off, gives nearly 98% for digging nothing, and in feet 13%, against a true 41%.
- **Ditto marks can lose a row.** Add a column `soil` to the heath, and end the rows for Wide Scrape
  and Clay Pit with `, "`. The two marks are read as one quoted cell, so Clay Pit, the winner, is
  left out with no warning.
- **Lost deaths can name a false winner.** Take `pond,Mill,0,0,20,1`, `site,Ash,10,0,20,` and
  `site,Far,90000,0,20,`, with `--birth 0 --death 0.0001 --migration 100 --years 10000 --runs 10000`.
  Every option's true chance is 36.79%, but Ash is "clearly the best" at 38.57% (37.62 to 39.53).
  No real newt has such rates.
- **One option that can't be stocked refuses the whole study,** as NOTES.md asks about. Fenwick with
  `--stock 10 --dig 2` is refused, though every single site could have 10. The message is clear.

### What was tried, and was right
- 381 drawn studies, with droughts, stocks, pairs, up to 35 ponds and capacities on both sides of
  256, against a separate simulator written from README.md. The differences were those of chance
  (719 estimates, with a spread of 1.00 standard errors). The intervals and the pond that gives the
  newts were right, a third ran with `--check`, and 38 more were rightly refused for their stock.
- The ticket's 28.15% and 91.11% at 10 million runs, and digging nothing with several stocks.
- Options that are truly equal, over 2,000 seeds: a false winner in about 5% of studies with two
  options, and in none with thirteen.
- Byte order marks, line endings, blank rows, rows inside quoted notes, odd numbers and names, a file
  given twice over, a link, a pipe, its own report as input, a full disk, one core, and the settings
  at and beyond their limits. A file cut short is refused, unless what's left is a valid reserve.
- The largest capacity, split between a pair. 100,000 sites took 1 s and half a million pairs 6 s and
  369 MB, at 10 runs of 5 years. With a dozen sites and the default settings, 100 ponds took 2 s and
  300 took 20 s.
