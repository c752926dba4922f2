# newts

This command is for a warden who has money for a pond or two, and wants to know where digging would
help a rare newt most. It reads a list of ponds and possible sites, simulates a thousand futures of
births, deaths, migrations and droughts for each option, and ranks the options by how often any
newts are left.

## Ranking a reserve
Build the program, and run it on Fenwick, an invented reserve with ten ponds and a dozen sites:

    stet build -o tmp/newts
    tmp/newts examples/fenwick.csv

```text
Chance that any newts are left in year 100, with 95% intervals
Yearly rates: birth 1, death 0.75, migration 0.1 (halved at 300 m)
1,000 runs for each option, 4,399 events in an average run, seed 1

Rank  Could be  Dig                       Survival %          Gain in points  30%                    70%
   1  1-5       Long Meadow      63.0 (59.9 to 66.0)  +22.4 (+18.0 to +26.7)  |                 --o--  |
   2  1-6       Ox Pasture       60.5 (57.4 to 63.5)  +19.9 (+15.5 to +24.2)  |                --o--   |
   3  1-7       Stepping Stone   59.1 (56.0 to 62.2)  +18.5 (+14.1 to +22.8)  |               --o--    |
   4  1-7       Alder Carr       58.8 (55.7 to 61.9)  +18.2 (+13.8 to +22.5)  |               --o--    |
   5  1-7       Vicarage Field   57.5 (54.4 to 60.6)  +16.9 (+12.5 to +21.2)  |              --o--     |
   6  2-8       Orchard Corner   56.2 (53.1 to 59.3)  +15.6 (+11.2 to +19.9)  |             --o--      |
   7  3-11      Quarry Edge      53.9 (50.8 to 57.0)   +13.3 (+8.9 to +17.6)  |            --o--       |
   8  6-11      Farm Gate        50.1 (47.0 to 53.2)    +9.5 (+5.1 to +13.9)  |          --o-          |
   9  7-11      Rushy Bottom     49.5 (46.4 to 52.6)    +8.9 (+4.5 to +13.3)  |         --o--          |
  10  7-12      Beacon Hill      49.1 (46.0 to 52.2)    +8.5 (+4.1 to +12.9)  |         --o--          |
  11  7-12      North Ride       47.7 (44.6 to 50.8)    +7.1 (+2.7 to +11.5)  |        --o--           |
  12  10-13     Railway Cutting  42.8 (39.7 to 45.9)     +2.2 (-2.2 to +6.6)  |     --o--              |
  13  12-13     (nothing)        40.6 (37.5 to 43.7)                          |    --o--               |

Too close to call: 5 options could be the best. Try a larger --runs.
```

- **Survival** is the share of runs that ended with a newt alive, with its 95% interval (Wilson's),
  which the chart draws too.
- **Gain** is the improvement over digging nothing, with its 95% interval (Newcombe's). If that
  includes 0, these runs haven't shown that the pond helps.
- **Could be** is the range of ranks that endless runs might give the option, at about 95%
  confidence, allowing for how many options it's compared with.

Go by "Could be" and the verdict on the last line. Among many options, the top row's survival and
gain are flattered, since it's there partly by luck. With 200 sites that were all useless, its
interval was above the true chance for 99 of 100 seeds. More runs tell close options apart, though
the verdict suggests them even when the options are truly equal.

The intervals cover the luck of the runs, and not any error in the model or its rates. The default
rates are invented, so use your own.

## Your own reserve
List the ponds, and the sites where one could be dug, in a CSV file like this one:

```csv
kind,name,x,y,capacity,newts
pond,Mill Pond,200,300,44,18
site,Long Meadow,360,380,32,
```

`x` and `y` are in meters, `capacity` is the most newts that a pond can hold, and `newts` is how
many it has now. An optional column, `dries`, is described under "Droughts". The columns can come in
any order, and others are ignored. "Mistakes in the file" says which slips are caught.

`--help` lists every setting. These commands show the main ones:

    tmp/newts examples/fenwick.csv --dig 2         # rank every pair of sites too
    tmp/newts examples/fenwick.csv --runs 20000    # tell close options apart
    tmp/newts examples/fenwick.csv --years 50 --birth 0.9 --death 0.7 --migration 0.2 --range 500

`--runs` must be at least 10. Each of `--birth`, `--death` and `--migration` must be 0, or from
0.0001 to 100. `--dig 2` is refused for more than 1,000 sites, whose half a million pairs already
take about 400 MB. `--dig 1` has no such limit.

## The model
Each newt in a pond that holds `n` newts has these rates, for a year:

| Event | Rate |
|-|-|
| It gives birth | `birth × (1 − n / capacity)` |
| It dies | `death` |
| It sets out for a pond `d` meters away | `migration / (1 + (d / range)⁴)`, for each other pond |

No newt dies on the way, and one that finds the other pond full goes home. A pond on its own settles
near `capacity × (1 − death / birth)`, until bad luck empties it.

### Droughts
Without droughts every year is alike, and a large reserve never loses its newts. The column `dries`
gives how many times in an average century a pond or a site dries out. Blank or 0 means never, and
otherwise it must be from 0.01 to 100. In examples/heath.csv, which is invented, every pond dries:

```csv
kind,name,x,y,capacity,newts,dries
pond,Sandy Flash,200,300,130,54,20
pond,Birch Pool,900,520,120,48,5
site,Wide Scrape,360,380,120,,20
site,Clay Pit,620,420,30,,
```

Those are four of its rows. A small, deep pond beats a shallow one that's four times its size,
though with `--toll 0` every option gets 100.0%.

    tmp/newts examples/heath.csv

```text
Chance that any newts are left in year 100, with 95% intervals
Yearly rates: birth 1, death 0.75, migration 0.1 (halved at 300 m)
Droughts dry 5 of 5 ponds and 2 of 4 sites, with a toll of 90%
1,000 runs for each option, 3,874 events in an average run, seed 1

Rank  Could be  Dig                   Survival %          Gain in points  0%                     30%
   1  1         Clay Pit     20.9 (18.4 to 23.6)  +16.0 (+13.1 to +18.9)  |              --o--     |
   2  2         Gravel Hole    9.4 (7.7 to 11.4)     +4.5 (+2.2 to +6.8)  |      -o--              |
   3  3-5       Far Spring      5.7 (4.4 to 7.4)     +0.8 (-1.2 to +2.8)  |   -o-                  |
   4  3-5       Wide Scrape     5.2 (3.9 to 6.8)     +0.3 (-1.7 to +2.3)  |   -o-                  |
   5  3-5       (nothing)       4.9 (3.7 to 6.5)                          |  -o--                  |

Clearly the best: Clay Pit
```

- Droughts come at random moments, whatever the newts are doing. A pond with 20 dries at a yearly
  rate of 0.2, whichever sites are dug.
- The reserve shares its weather. When a pond dries, so does every pond with the same figure or a
  larger one. Ponds with 20 and 5 dry together 5 times a century, and the first dries alone 15
  times.
- `--toll PERCENT` is the chance that each newt in a drying pond dies, independently of the others.
  It's a whole number from 0 to 100. The default of 90 is invented, so use your own.
- The pond refills at once, with the same capacity, and its survivors carry on as before.
- Neither droughts nor the deaths that they cause count as events in the report.

If nothing dries, or the toll is 0, the report is the same as without the column.

### Stocking
A new pond stays empty until a newt walks there, so a deep site far from the others looks useless.
`--stock N` carries N newts into each new pond. It's a whole number from 0 to 16,777,216, and 0 by
default. In examples/spring.csv, the only pond dries, and the site never does but is 2 km away. Its
exact chance is 28.21% if it's left empty, against 28.15% for digging nothing, and 91.11% with two
newts.

    tmp/newts examples/spring.csv --death 0.25 --years 10 --stock 2

```text
Chance that any newts are left in year 10, with 95% intervals
Yearly rates: birth 1, death 0.25, migration 0.1 (halved at 300 m)
Droughts dry 1 of 1 ponds and 0 of 1 sites, with a toll of 90%
Each new pond is stocked with 2 newts from Mill Pond
1,000 runs for each option, 31 events in an average run, seed 1

Rank  Could be  Dig                  Survival %          Gain in points  20%                   100%
   1  1         Far Spring  90.4 (88.4 to 92.1)  +61.5 (+57.9 to +64.7)  |                    -o  |
   2  2         (nothing)   28.9 (26.1 to 31.8)                          | -o-                    |

Clearly the best: Far Spring
```

- Before each run starts, N newts are carried into each site that the option digs, however far away
  it is. With a pair, each site gets N.
- They all come from the existing pond with the most newts in the file, or the first of those that
  tie. That pond starts with as many fewer, so stocking a poor site can do harm.
- Digging nothing carries none, so its survival is the same with any stock.
- Carrying takes no time and isn't an event. Afterward, these newts are like any others.

The whole study is refused, as a bad setting, if any site has room for fewer than N newts, or if the
pond that gives them has fewer than an option needs, which is twice N for a pair. The message names
the site or the pond.

With `--stock 0`, the report is the same as without the setting.

### Very rare events can be lost
A random choice has only 2^23 steps. So even with rates that are allowed, an event with less than
about a millionth of the odds is chosen only roughly as often as it should be, and one with less
than a ten-millionth may never be. Droughts have a clock of their own and are never lost, but these
can be:
- Deaths and births can be lost beside far more moves, whose rates add up over the other ponds. With
  `--death 0.0001 --migration 100`, one pond next door loses about one death in twenty, which can
  make a useless site the winner, and thirty ponds next door lose them all.
- Moves to a pond that's very many ranges away can be lost, which can hide a useful site. So can
  births in a huge pond that's nearly full.
- Anything in a pond with a few newts can be lost while another pond has millions.

## Mistakes in the file
The program refuses a file that it can tell would mislead you, and says why. It can't catch every
slip.

**Wrong units.** A reserve is refused if its ponds and sites together span less than 10 meters in
both `x` and `y`, since that suggests degrees or kilometers. It's allowed if every row has the very
same position. Wrong units with a wider span aren't noticed, such as feet, kilometers for a reserve
that's 10 km across, or degrees with one stray row at 0, 0.

**Names that clash.** A reserve is refused if two of the options asked for would have the same label
in the report, as with a site called `(nothing)`, or one called `A + B` beside sites A and B with
`--dig 2`.

**A heading that's nearly `dries`.** The heading must be in lower case, with at most spaces or tabs
around it. If none is, a reserve is refused for having that word in any other heading, in capitals
or not. That catches `Dries`, `dries_per_century`, and `dries` followed by a no-break space or a
line break. The word doesn't count with a letter beside it, so `sundries` is ignored. But so are
`DriesPerCentury`, a misspelling and another word such as `droughts`, so look for the report's line
about droughts. Beside a real `dries` column, a heading such as `Dries (source)` is ignored too.

**Ditto marks.** A lone `"` opens a quoted cell that takes in every line up to the next one. So a
reserve is refused if a line that starts inside a quoted cell looks like a row: split at every
comma, it has at least as many cells as the header, with `pond` or `site` under `kind`, spaces
aside. The message gives the first such line. Other notes of several lines are allowed, and so is a
ditto mark that's written `""""`, as a spreadsheet saves it. The rule has limits both ways:
- A row can still be lost inside a quoted cell if it has too few cells or a misspelled kind.
- A real note is refused if one of its lines looks like a row. That's likely for a note of several
  lines to the left of `kind`, since its last line goes on with the rest of the row. Move that
  column to the end.

## What's proved, and what's only tested
The simulation has two versions: a plain one, and a fast one that makes the reports. Both are proved
to follow one set of rules for what a run does, for any reserve, settings and seed. In short, newts
are proved to be counted correctly, while how often things happen, the reading of the file and the
figures in the report are only tested.

### Proved
- **Counts.** No pond ever holds a negative number of newts, or more than its capacity. With a death
  rate of 0 and no droughts, a run ends with no fewer newts than it began with, and with a birth
  rate of 0, it ends with no more.
- **Migration.** It never changes the total number of newts, and a moving newt heads for a pond that
  exists. In the fast version, that's never its own pond, unless there's no other.
- **Droughts.** A drought adds no newt to any pond, and takes none from a pond that never dries. If
  it kills a newt in one pond, it also dries every pond that dries as often or more, and a toll of
  100 leaves none in those. A run may skip droughts that would dry only empty ponds, but in deciding
  which, it never overlooks a pond that has newts. If nothing dries, or the toll is 0, a run has no
  droughts.
- **Stocking.** Each new pond gets just the number of newts asked for, from the pond with the most,
  or the first of those that tie. The total stays the same, and so does everything else about the
  ponds, so digging nothing leaves them as they were. An option is found impossible to stock just
  when a pond would go below empty or above full.
- **The fast version.** Each run ends exactly as the plain one does, with the same newts in each
  pond, the same numbers of events and droughts and the same clock, whichever runs are beside it.
  Every run that's asked for is passed on to be counted, and just once. No stage of an event panics,
  and nor does a drought, unless it's a run's 2^63rd.
- **Pairs.** The command never lists the pairs of more than 1,000 sites.

### Where the proofs stop
- They start after the file and the settings have been read, and end when a run's outcome is passed
  on to be counted. So they don't cover the figures in the report.
- A run is proved to use the capacities, newts, `dries` and toll that it's given, but not the right
  distances, rates or number of years.
- They don't show that anything happens as often as it should. The rules share the program's random
  numbers, its formulas for birth and migration, and its draws of when a drought comes, how severe
  it is and how many newts survive it. A mistake in those could leave the proofs true.
- They don't show that a run ever finishes, and say nothing about one that doesn't.
- They're about the source, and not the instructions that it's compiled to.

### Only tested
- **Chances.** Runs are compared with exact probabilities for small reserves, which are worked out
  separately, with and without droughts and stocking. Migration is compared with its formula
  anywhere on the map. The droughts that aren't skipped do come, as often as `dries` says, among
  millions of newts as among ten, and kill each newt with the toll's chance.
- **Studies.** Each option is simulated with its own ponds, stocked to the last newt, and its runs
  and survivors are all counted. Stocking leaves the survival for digging nothing as it was. A seed
  gives the same report on one core as on several, and the same as the reports on record, including
  those with no droughts or no stock.
- **Reports.** The intervals match published figures, every estimate is printed with one, and close
  options get overlapping ranks. With 10 to 30 runs, two options that each survive half the time get
  a clear winner in less than 8% of studies. No two rows have the same label, a winner is named by
  its row's label, and the pond that gives a stock is named. Ranking 100,000 options, or the pairs
  of 1,000 sites, takes seconds.
- **Refusals.** Files and settings are read correctly, and bad ones are refused with the reason.
  That includes all of "Mistakes in the file", a blank name, a stock that's too large and too many
  sites for pairs, and which of them comes first.
- **The processor's own instructions.** The built program gives the plain version's runs on Fenwick,
  the heath, large ponds and hundreds of ponds. `--check` makes that comparison for your own reserve
  and processor, and stops at a run that's off by one newt, one event or the last bit of its clock.

Three things are checked as the program runs: that every capacity fits in the bytes that the fast
version gives a count, that an option has at most 2^26 ponds, and that it can be stocked.

## For programmers
NOTES.md has the rules that a change must keep, and the finer ones that aren't given here. To check
a change, run `stet prove --thorough`, and then `stet test --thorough --scripts`.

| In src/ | What it does |
|-|-|
| main.stet | It reads the settings, and makes the refusals in order. |
| sheet.stet, reserve_file.stet | They read untidy CSV, and check that it's a valid reserve. |
| reserve.stet, model.stet | They describe a reserve as the file gives it, and as a run sees it. |
| study.stet, stocking.stet | They list and stock the options, and run them on all cores. |
| rules.stet, proofs/ | They say what a run does, and hold the lemmas. |
| plain.stet | It does one run at a time, by Gillespie's direct method. |
| lanes.stet | It does 64 runs side by side in vectors, and is the fast version. |
| ponds.stet, routes.stet | They keep the lanes' counts and rates, and look up where a newt moves. |
| stream.stet | It gives each run its own random numbers. |
| weather.stet, toll.stet | They draw a run's next drought, and a drying pond's survivors. |
| estimate.stet, ranking.stet, report.stet | They work out intervals and ranks, and print them. |

A module's tests are beside it. Those of the whole command are in src/main.tests and src/command/,
by subject, and the scripts in test/ try the built program. Keep rules.stet, plain.stet, exact.tests
and the tests' own arithmetic apart from the code that they check, so that one slip can't change
both.

In the lanes, each run has its own clock and random stream. Vectors add up the rates, choose the
pond and what happens there, work out its new rate and advance the clocks. The few newts that move
are then placed one by one. A lane takes a drought in place of a step's event, and skips most of
those that would find only empty ponds. A pond's survivors are drawn as one number.

The prover can't follow a logarithm, so the build works out all 2^23 that a run can take, and the
proofs use their range. That takes a few seconds, and stet says that `survey` is slow to work out.

slow/studies.sh times these two studies, and one with droughts. The times are for four cores, and
memory peaks at 2.9 MB.

| Study | Events | AVX-512 | AVX2 |
|-|-|-|-|
| examples/fenwick.csv, `--dig 2 --runs 10000` | 4.0 billion | 3.2 s | 6.6 s |
| examples/scattered.csv (40 ponds, 30 sites), `--runs 2000` | 670 million | 0.9 s | 2.0 s |

With droughts, a study takes about 1.2 to 1.4 times as long as one with as many events. A pond's
drying costs about as much as three events, so it's more where small ponds dry very often: 2.4
times, if all of Fenwick's dry every year.
