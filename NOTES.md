# Notes

## Open questions about the spec
None.

## Rules that must always hold
1. No pond ever holds a negative number of newts, or more than it has room for.
2. Neither migration nor stocking changes the total number of newts, and a moving newt goes to a
   pond that exists.
3. Each run exactly matches the plain version with the same random stream, whichever runs are beside
   it. The same reserve, settings and seed give the same report, on any number of cores.
4. Births, deaths and moves happen at the rates that README.md gives, apart from the very rare
   events that it says can be lost.
5. Each pond dries as often as its `dries` says, whatever the newts are doing, however many there
   are, and whichever sites are dug. No drought is ever lost as a rare event.
6. A drought never adds or moves a newt, never touches a pond that doesn't dry, and never dries one
   pond while sparing another that dries as often or more. If nothing dries, or the toll is 0, the
   `dries` column changes neither the report nor the time that it takes.
7. Every site that's dug starts with just the number of newts that the report gives, all from the
   pond that it names, and the survival for digging nothing is the same with any stock. A stock that
   any option can't have refuses the whole study, since options that are stocked unequally can't be
   fairly compared.
8. No survival estimate is shown without its uncertainty, and options that are too close to call
   look that way.
9. No two rows of a report have the same label, and a winner is named by its row's label.
10. Droughts and rows aren't lost without a word. A reserve with the word `dries` in a heading has a
    `dries` column that's read, or is refused. Every line that looks like a row, as README.md
    defines that, is read as a row, or the reserve is refused.
11. A refusal comes before any run is simulated, and prints no report.

## Other rules that a user would notice

### Refusals
- After a bad setting and a file that can't be read, refusals come in this order:
  1. A reserve that's invalid whatever the settings, which includes labels that clash without any
     pairs. A bad `dries`, or a heading that's nearly `dries`, is invalid even with `--toll 0`.
  2. Too many sites for `--dig 2`, which take about as long to refuse as to read.
  3. Labels that clash because of pairs.
  4. A stock that's too large, for the first option that can't have it: single sites in the file's
     order, then pairs.
- The exit code is 1 for an invalid reserve, 2 for a bad setting or a file that can't be read as
  text, and 3 if the report can't be written. A difference that `--check` finds is a bug, and panics
  with 101.
- A study isn't refused for being long. It shows no progress, and prints nothing until it ends.

### Reading a reserve
- A reserve needs at least one newt and one site. A pond needs a number of newts, up to its
  capacity, and a site's is blank or 0.
- Names must be different, and labels are compared as the table prints them. It leaves out the marks
  U+200E, U+200F and U+061C, and a name that's blank without them is refused. It shows a control
  character or another change of direction as U+FFFD, and spaces at the end don't count. Names that
  only look alike, such as `O` and `0`, are allowed.
- Blank rows are skipped, even above the header, and spaces around a cell are ignored.
- Only columns that aren't read may share a heading. A repeat is reported at the first row that's
  valid CSV, so a file with no rows is refused for having no newts.
- A line that looks like a row is blamed before any mistake in the row whose cell it's in, even a
  quote that's never closed. Any Unicode space around its `pond` or `site` is ignored.
- A span goes by the decimals in the file, so 6.4 to 16.4 is exactly 10. One that falls short only
  in a coordinate's 16th digit may count as 10 too.
- The arithmetic sets these limits: a capacity of up to 16,777,216, coordinates within a billion
  meters of 0, a range from 1 meter to a billion, up to 2^56 runs, and up to 2^26 ponds. More ponds
  than that would panic, after weeks of working out their rates.
- A rate or a `dries` that's too small for a float, such as 1e-400, is read as 0, and the report
  shows such a rate as 0.

### The study and its report
- Newts have no sex or age, so one newt can restock a pond, which flatters very small populations.
- `--dig` counts ponds, whatever they'd cost.
- Stocking may take a pond's last newt, and may fill a site. Both sites of a pair are stocked from
  the same pond, even if the first leaves it with fewer newts than another.
- A newt that's turned back by a full pond still counts as an event.
- An option's random numbers depend on the seed and its position. `--dig 2` leaves the single sites'
  survival figures as they were, but reordering the file changes them, within their uncertainty.
  The exception is with `--stock`, if ponds tie for the most newts. The first of them gives the
  newts, so swapping two can change the figures entirely, as from 0.0% to 98.6%.
- Digging nothing is ranked like any other option. Options that tie share a rank, and are listed
  with digging nothing first, then sites in the file's order, then pairs.
- Percentages have enough places to show one run, and intervals are rounded outward. The intervals
  are approximate, and with few runs they can be a little too narrow.
- The report's line about droughts counts the file's rows, so it includes ponds with no newts. Its
  words are always plural, and its numbers have no commas.
