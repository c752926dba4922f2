# Reviews

## 2027-01-07, at c669ecd
One small bug, in reading the header. None was found in the simulation, stocking or ranking.

### Bug: a blank that can't be seen after `dries` turns droughts off, with no warning
Put a no-break space after the heading, as pasting it from a web page can, or end its cell with a
line break, as a spreadsheet can:

    sed 's/dries/dries\xc2\xa0/' examples/heath.csv > a.csv && tmp/main a.csv
    sed 's/dries/"dries\n"/' examples/heath.csv > b.csv && tmp/main b.csv

- **Right answer:** the heath's report in README.md (Clay Pit is clearly the best at 20.9%, and
  digging nothing gives 4.9%), or else a refusal. The heading looks just like `dries`, and NOTES.md
  says that spaces around a cell are ignored. The program itself takes the second spelling for
  `dries` when it's beside the plain one: "two columns are called dries".
- **What it did:** both exit with 0 and print no warning. The line about droughts is missing, and
  every option gets 100.0%, even digging nothing. A no-break space after `x` is refused.

### For the owner to decide
These follow README.md or NOTES.md, but could hurt a warden.
- **`Dries`, or `dries (per century)`, is ignored** like any other column, with the same result as
  the bug above: the heath's 4.9% becomes 100.0%.
- **One stray row lets wrong units through.** The four rows in degrees in examples.jsonl's first
  case are refused. Add `site,Unsurveyed,0,0,20,` and Railway Cutting is "clearly the best", with a
  gain of 42 points. In meters it gains nothing, and Long Meadow wins. Fenwick in kilometers, with
  one more site 12 km off, gives nearly 98% for digging nothing, and in feet 13%, against a true 41%.
- **Ditto marks can lose a row.** Add a column `soil` to the heath, and end the rows for Wide Scrape
  and Clay Pit with `, "`. The two marks are read as one quoted cell, so Clay Pit, the winner, is
  left out with no warning.
- **Lost deaths can name a false winner.** Take `pond,Mill,0,0,20,1`, `site,Ash,10,0,20,` and
  `site,Far,90000,0,20,`, with `--birth 0 --death 0.0001 --migration 100 --years 10000 --runs 10000`.
  Every option's true chance is 36.79%, but Ash is "clearly the best" at 38.57% (37.62 to 39.53).
  No real newt has such rates.
- **One option that can't be stocked refuses the whole study,** as NOTES.md asks about. Fenwick with
  `--stock 10 --dig 2` is refused, though every single site could have 10. The message is clear.

### What was tried, and was right
- 381 drawn studies, with droughts, stocks, pairs, up to 35 ponds and capacities on both sides of
  256, against a separate simulator written from README.md. The differences were those of chance
  (719 estimates, with a spread of 1.00 standard errors). The intervals and the pond that gives the
  newts were right, a third ran with `--check`, and 38 more were rightly refused for their stock.
- The ticket's 28.15% and 91.11% at 10 million runs, and digging nothing with several stocks.
- Options that are truly equal, over 2,000 seeds: a false winner in about 5% of studies with two
  options, and in none with thirteen.
- Byte order marks, line endings, blank rows, rows inside quoted notes, odd numbers and names, a file
  given twice over, a link, a pipe, its own report as input, a full disk, one core, and the settings
  at and beyond their limits. A file cut short is refused, unless what's left is a valid reserve.
- The largest capacity, split between a pair. 100,000 sites took 1 s and half a million pairs 6 s and
  369 MB, at 10 runs of 5 years. With a dozen sites and the default settings, 100 ponds took 2 s and
  300 took 20 s.

## 2027-01-07, second review, at bae9eff
This one looked where the first didn't. It found one very small bug, in names, and none in the
simulation, stocking or ranking. The first review's bug is still open.

### Bug: a name that's only a direction mark is accepted, and the winner is then nameless
Text in Hebrew or Arabic can leave such a mark (here U+200F) in a cell that looks empty:

    printf 'kind,name,x,y,capacity,newts,dries\npond,Mill,0,0,12,6,20\n' > a.csv
    printf 'site,Ash,60,200,30,,5\nsite,\342\200\217,10,10,200,,\n' >> a.csv
    tmp/main a.csv --years 20

- **Right answer:** "the name is blank, on line 4", and exit code 1, as for a zero-width space in the
  same cell. NOTES.md says that names mustn't be blank, and that the table leaves this mark out.
- **What it did:** it exits with 0. The first row has nothing under Dig, and the report ends with
  `Clearly the best: ` and no name. U+200E does the same. The figures aren't affected.

### For the owner to decide
These follow README.md or the ticket, but could hurt a warden.
- **Sorting the file can change a stocked study entirely,** if two ponds tie for the most newts. Take
  `pond,Deep,0,0,20,4,`, `pond,Scrape,3000,0,20,4,100` and `site,Ash,6000,0,20,,100`, with
  `--stock 4 --death 0.25 --years 20`. Ash gets 0.0%, or 98.6% with the two ponds swapped. The ticket
  asks for that, and the report names the pond. But NOTES.md says that reordering the file changes
  the figures "within their uncertainty", which needs this exception.
- **Among many options, the top row is flattered.** Each interval is right 95% of the time, but the
  top row is there partly by luck, and README.md doesn't say so. With 200 sites that are all useless
  (one newt, and `--birth 0 --death 0.1 --migration 0 --years 10`), the top row's interval was above
  the true 36.79% for all of 200 random seeds, and its gain was clear of 0 for 86 of them. "Could be"
  and the verdict do allow for the number of options.
- **Lost moves can hide a useful site,** which is a gap that README.md names. Take
  `pond,Lake,0,0,500000,475000,5` and `site,Far,22800,0,30,,`, with
  `--death 0.05 --toll 100 --runs 10000`. Far's true chance is about 3.2%, against 0.67% for digging
  nothing, but it gets 0.79% (0.63 to 0.99), which is "too close to call". The error needs about a
  million events in a run to reach this size.
- **`--dig 2` on a grid of sites takes gigabytes.** 5,000 sites took 3.2 GB just to have a `--stock`
  refused. Pairs grow with the square of the sites, so 15,000 would need about 29 GB (not tried).
- **"Try a larger --runs" is said even when no number of runs could help,** as with Fenwick and
  `--migration 0`, where no newt can reach any site.

### What was tried, and was right
- Exact chances, in place of another simulator. 150 studies had droughts in ponds of 33 to 16,777,216
  newts, on both sides of 1,024, with tolls from 1 to 99 and a stocked site that shares the weather.
  The differences were those of chance (239 estimates, with a spread of 1.02 standard errors). So
  were those for births and deaths in 1 to 300 ponds, and for moves to one refuge among 300 ponds,
  placed on both sides of the 32nd, the 64th and the 256th.
- The AVX2 code, under valgrind and with `--check`, gave the same four reports as the AVX-512 code.
  1, 3 and 64 threads gave one report. README.md's three reports are the program's, and
  slow/studies.sh passes, within the times and the memory that README.md gives for AVX-512.
- Fenwick over 400 seeds, at each of 10, 30 and 1,000 runs: the intervals for survival and gain held
  a very long study's figures 95% of the time, and "Could be" held its ranks over 99.8% of the time.
  Neighboring seeds and 50,000 equal options showed no sign of sharing random numbers.
- 30,000 files with stray quotes, commas, line endings and marks, against a separate reader. None
  panicked, and none of the 5,594 that were accepted was read differently. A row that has only a
  note is refused, with its line.
- Semicolons, tabs, UTF-16, Windows-1252, lone CRs, `NA`, decimal commas and thousands marks are all
  refused. Chinese, Hebrew, emoji and combining marks in names, `-0` as a rate, a folder as the file
  and a closed standard output are all handled.
- A spreadsheet's 16,384 columns, or a million blank rows, took under a second. 5,000 options with
  10,000 short runs each took 1 s, and 300 million runs for each of two took 11 s in 2.4 MB. Fenwick
  with 50 times the newts took 9 s. A county of 3,000 ponds, ten with newts at the start, took 53 s.
