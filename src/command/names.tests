// Which names the command takes, and how the report shows them.
import server/scenarios { CommandResult }
import ../main { label_refusal, refusal, rows_for, run_on, with_tool }
import ../study { Budget }

// What a name can end in, and what a table shows of that.
table Ending  | typed: Str | shown: Str {
  bare        | ""         | ""
  mark        | "\u{200f}" | ""
  spaced_mark | " \u{61c}" | " "
  escape      | "\u{1b}"   | "\u{fffd}"
  override    | "\u{202e}" | "\u{fffd}"
  zero_width  | "\u{200b}" | "\u{200b}"
}

table Stem | text: Str {
  a        | "A"
  b        | "B"
  a_and_b  | "A + B"
  b_and_a  | "B + A"
  a_and_a  | "A + A"
  nothing  | "(nothing)"
  letter_o | "O"
  zero     | "0"
}

type SiteNames = List<(Stem, Ending)> where 1 <= it.size <= 6

// Reads the labels from a report's table. Each is followed by a survival figure.
fn labels_in(report: Str) -> List<Text> {
  lines = report.lines()
  start = lines[4].find_bytes("Dig") else panic("the table has no labels")
  lines[5..lines.size - 2].map(line => {
    (before_interval, _) = line[start..].cut_text(".")
    "{before_interval.cut_last(' ').0.trim_end()}"
  })
}

test "a name that's only direction marks is refused as blank" with scenarios {
  name = each("\u{200f}", "\u{200f} \u{61c}")
  with_tool(() => {
    expect run_on(
      ["pond,Mill,0,0,12,6", "site,Ash,60,200,30,", "site,{name},10,10,200,"],
      "--years 20",
    ) == refusal(1, "the name is blank, on line 4")
  })
}

test "two options with one label are refused, before any run" with scenarios {
  (sites, dig, label) = each(
    ("(nothing)", 1, "(nothing)"),
    ("A,B,A + B", 2, "A + B"),
    ("A + B,C,A,B + C", 2, "A + B + C"),
    ("Ash,Ash\u{200f}", 1, "Ash"),
    ("Ash,Ash \u{200f}", 1, "Ash"),
    ("A\tB,A\u{1b}B", 1, "A\u{fffd}B"),
  )

  with_tool(() => {
    rows = rows_for(sites.split(',').map(name => "{name}"))
    expect run_on(rows, "--dig {dig} --runs 10 --years 1") == label_refusal(label)
    expect run_on(rows, "--dig {dig} --death 0 --years 1e300") == label_refusal(label)
  })
}

test "a site may be called A + B when pairs aren't ranked" with scenarios {
  with_tool(() => {
    rows: [Str] = ["pond,Mill,7,7,4,2", "site,A,7,7,2,", "site,B,7,7,4,", "site,A + B,7,7,6,"]
    expect run_on(rows, "--years 5") == CommandResult {
      exit_code: 0,
      stdout: """
        Chance that any newts are left in year 5, with 95% intervals
        Yearly rates: birth 1, death 0.75, migration 0.1 (halved at 300 m)
        1,000 runs for each option, 6 events in an average run, seed 1

        Rank  Could be  Dig                 Survival %       Gain in points  10%                    30%
           1  1-4       A + B      23.8 (21.2 to 26.6)  +3.3 (-0.4 to +7.0)  |             ---o---    |
           2  1-4       B          23.1 (20.5 to 25.9)  +2.6 (-1.1 to +6.3)  |            ---o---     |
           3  1-4       A          21.1 (18.6 to 23.8)  +0.6 (-3.0 to +4.2)  |          ---o---       |
           4  1-4       (nothing)  20.5 (18.1 to 23.2)                       |         ---o---        |

        Too close to call: 4 options could be the best. Try a larger --runs.

        """,
    }
  })
}

test "a reserve is refused just when two rows would have one label" (drawn: SiteNames, dig: Budget)
    with scenarios {
  names = Set.of(drawn).keys()
  shown = names.map(((stem, ending)) => "{stem.text}{ending.shown}")
  var labels: List<Text> = ["(nothing)"]
  for at, first in shown {
    labels.push(first.trim_end())
    if dig == 2 {
      labels.append(shown[at + 1..].map(second => "{first} + {second.trim_end()}"))
    }
  }

  repeats = labels.filter(label => labels.count(other => other == label) > 1)
  typed = names.map(((stem, ending)) => "{stem.text}{ending.typed}")
  with_tool(() => {
    result = run_on(rows_for(typed), "--dig {dig} --runs 10 --years 1e-9")
    if repeats.is_empty() {
      expect result.exit_code == 0 and labels_in(result.stdout).sorted() == labels.sorted()
    } else {
      expect repeats.any(label => result == label_refusal(label))
    }
  })
}

test "a winner whose name ends in a direction mark is named as in its row" with scenarios {
  with_tool(() => {
    result = run_on(["pond,Mill,0,0,5,3", "site,Ash\u{200f},30,0,60,"], "--years 20")
    expect result == CommandResult {
      exit_code: 0,
      stdout: """
        Chance that any newts are left in year 20, with 95% intervals
        Yearly rates: birth 1, death 0.75, migration 0.1 (halved at 300 m)
        1,000 runs for each option, 26 events in an average run, seed 1

        Rank  Could be  Dig               Survival %        Gain in points  0%                     20%
           1  1         Ash        9.5 (7.8 to 11.5)  +8.8 (+6.9 to +10.9)  |         --o--          |
           2  2         (nothing)   0.7 (0.3 to 1.5)                        |o-                      |

        Clearly the best: Ash

        """,
    }
  })
}

test "the pond that gives the newts is named as the table would show it" with scenarios {
  ending = each(Ending.all)
  with_tool(() => {
    result = run_on(["pond,Mill{ending.typed},7,7,4,2", "site,Ash,7,7,4,"], "--runs 10 --stock 2")
    expect result.stdout.lines()[2]
      == "Each new pond is stocked with 2 newts from Mill{ending.shown.trim_end()}"
  })
}
