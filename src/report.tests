import ./estimate { Tally }
import ./samples { newt, trio }

const never_dry = Reserve { ponds: trio(), sites: [] }

// Reports on digging nothing, and on the sites Ash, Birch and so on.
fn report_for(survivors: [Int], runs: Runs) -> Text {
  sites: List<List<Text>> = [[], ["Ash"], ["Birch"], ["Cedar\u{1b}[2J"]]
  findings = List.filled_by(survivors.size, i => Finding {
    sites: sites[i],
    tally: Tally { survived: survivors[i], runs },
    events: 4321 * runs,
  })

  write(never_dry, findings, Settings { species: newt, years: 50.0, runs, seed: 9 })
}

test "close options look close" {
  expect report_for([400, 610, 625], 1000) == """
    Chance that any newts are left in year 50, with 95% intervals
    Yearly rates: birth 1.2, death 0.7, migration 0.5 (halved at 100 m)
    1,000 runs for each option, 4,321 events in an average run, seed 9

    Rank  Could be  Dig                 Survival %          Gain in points  30%                    70%
       1  1-2       Birch      62.5 (59.4 to 65.5)  +22.5 (+18.1 to +26.8)  |                 --o--  |
       2  1-2       Ash        61.0 (57.9 to 64.0)  +21.0 (+16.6 to +25.3)  |                --o--   |
       3  3         (nothing)  40.0 (37.0 to 43.1)                          |    --o-                |

    Too close to call: 2 options could be the best. Try a larger --runs.

    """
}

test "a clear winner is named, even if it's to dig nothing" {
  expect report_for([400, 900, 625], 1000).ends_with("\nClearly the best: Ash\n")
  expect report_for([900, 400], 1000).ends_with("\nClearly the best: (nothing)\n")
}

test "a clean sweep isn't shown as a certainty, nor a near miss as a clean sweep" {
  text = report_for([0, 1_000_000, 999_999], 1_000_000)
  expect text.contains(" 100.0000 (99.9996 to 100.0000)")
  expect text.contains(" 99.9999 (99.9994 to 100.0000)")
  expect text.contains(" 0.0000 (0.0000 to 0.0004)")
}

test "a name can't send commands to the terminal" {
  expect not report_for([1, 2, 3, 900], 1000).has('\u{1b}')
}

test "every survival figure is printed with an interval around it" (a: u16, b: u16, more: u16) {
  runs = Int(max(a, b)) + more + 1
  for line in report_for([a, b], runs).lines()[5..7] {
    words = line.replace("(nothing)", "nothing").words().list()
    figures =
      [words[3], words[4].trim_prefix("("), words[6].trim_suffix(")")].filter_map(w => w.to_float())
    [value, low, high] = figures else panic("expected three numbers in {line}")
    expect 0.0 <= low <= value <= high <= 100.0 and low < high
  }
}

// Checks the last line of a report in which these sites are the clear winner.
fn expect_named_as_in_row(sites: List<Text>) {
  findings = [
    Finding { sites: [], tally: Tally { survived: 0, runs: 10 }, events: 0 },
    Finding { sites, tally: Tally { survived: 10, runs: 10 }, events: 0 },
  ]

  lines =
    write(never_dry, findings, Settings { species: newt, years: 50.0, runs: 10, seed: 9 }).lines()
  expect lines.size == 9
  start = lines[4].find_bytes("Dig") else panic("the table has no labels")

  // The cell ends at the row's last such figure, since a name could have one too.
  survival = "100.0 (72.2 to 100.0)"
  pieces = lines[5][start..].split_text(survival).list()
  cell = pieces[..pieces.size - 1].join(survival)
  expect lines[8] == "Clearly the best: {cell.trim_end()}"
}

test "a winner is named by its row's label, whatever its sites are called" (
  first: Text,
  second: Text,
) {
  expect_named_as_in_row([first])
  expect_named_as_in_row([first, second])
}

test "a winner is named by its row's label, with any control character, mark or odd space in it" {
  for (low, high) in [(0, 0xff), (0x600, 0x61f), (0x2000, 0x206f), (0xfef0, 0xffff)] {
    for code in low..=high {
      odd = Char.of(u32(code)) else panic("these are all characters")
      expect_named_as_in_row(["{odd}A{odd}B"])
    }
  }
}
