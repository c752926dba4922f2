// These tests run the real main on a simulated machine.
import runtime
import sim
import tasks
import server/scenarios { CommandResult, run_command, start_command }
import ./model { Model, Outcome }
import ./plain
import ./reserve
import ./study { Reference }

pub const pair = """
  kind,name,x,y,capacity,newts
  pond,Mill,0,0,4,3
  site,Far,5000,0,6,
  site,"Near, by the gate",40,30,6,
  """

const bad = "kind,name,x,y,capacity,newts\npond,Mill,0,0,4,-3\n"

// Runs a scene on a machine that has the tool, pair.csv and bad.csv.
pub fn with_tool(scene: fn()) {
  files: [(Str, [u8])] = [("pair.csv", pair), ("bad.csv", bad)]
  scenarios.run(main, autostart: false, files: files, scene)
}

pub fn refusal(exit_code: u8, message: Str) -> CommandResult {
  CommandResult { exit_code, stderr: "newts: {message}\n" }
}

// Runs the tool on a reserve that has this header and these rows.
pub fn run_on_lines(lines: [Str], settings: Str = "") -> CommandResult {
  scenarios.write_file("reserve.csv", "{lines.join("\n")}\n")
  run_command("reserve.csv {settings}".trim())
}

// Runs the tool on a reserve that has these rows.
pub fn run_on(rows: [Str], settings: Str = "") -> CommandResult {
  run_on_lines(["kind,name,x,y,capacity,newts", rows.join("\n")], settings)
}

// Runs the tool on a reserve whose rows end with how often they dry.
pub fn run_with_droughts(rows: [Str], settings: Str = "") -> CommandResult {
  run_on_lines(["kind,name,x,y,capacity,newts,dries", rows.join("\n")], settings)
}

// A pond with one newt, and sites with these names, all in one place.
pub fn rows_for(sites: [Text]) -> List<Text> {
  ["pond,Mill,7,7,4,1"] + sites.map(name => "site,{name},7,7,4,")
}

pub fn label_refusal(label: Str) -> CommandResult {
  refusal(1, "two options would both be shown as \"{label}\", so rename a site")
}

test "a site that newts can reach beats one that they can't" with scenarios {
  with_tool(() => {
    result = run_command("pair.csv --runs 3000 --years 6 --migration 1")
    expect result.exit_code == 0 and result.stderr == ""
    expect result.stdout.ends_with("\nClearly the best: Near, by the gate\n")
  })
}

test "with money for two ponds, pairs are ranked too" with scenarios {
  with_tool(() => {
    expect run_command("pair.csv --runs 10 --dig 2").stdout.contains(" Far + Near, by the gate ")
  })
}

test "checking the runs changes nothing in the report" with scenarios {
  with_tool(() => {
    expect run_command("pair.csv --runs 40 --check") == run_command("pair.csv --runs 40")
  })
}

type Slip = newts | events | droughts | clock

// Differs from the plain version as little as it can, in one run of each option that digs a pond.
type FaultyVersion { slip: Slip, number: Int }

FaultyVersion is Reference {
  fn run(self, model: Model, seed: u64, number: Int) -> Outcome {
    var outcome = plain.run(model, seed, number)
    if number != @number or model.patches.size == 1 { return outcome }
    match @slip {
      :newts => outcome.newts[1] += 1
      :events => outcome.events += 1
      :droughts => outcome.droughts += 1
      :clock => outcome.last_event = F64.from_bits(outcome.last_event.bits() + 1)
    }

    outcome
  }
}

// A panic in main itself would fail the test, so this reports it as the runtime would.
fn contained_main() -> u8 {
  tasks.isolated(() => main()) catch _ { io.report(101, "{runtime.last_stop()?.message else ""}") }
}

test "--check stops at a run that differs, and prints no report" with scenarios {
  sim.allow_panics(1)
  with Reference = FaultyVersion { slip: each(Slip.all), number: each(0, 299) } {
    files: [(Str, [u8])] = [("pair.csv", pair)]
    scenarios.run(contained_main, autostart: false, files: files, () => {
      expect run_command("pair.csv --runs 300 --years 1").exit_code == 0
      result = run_command("pair.csv --runs 300 --years 1 --check")
      expect result.exit_code == 101 and result.stdout == ""
      expect result.stderr.contains("a run differs from the plain version's")
    })
  }
}

test "an invalid reserve ends the tool with 1, and a missing file with 2" with scenarios {
  with_tool(() => {
    expect run_command("bad.csv") == refusal(1, "newts: must be 0 to 16777216, on line 2")
    expect run_command("x") == refusal(2, "\"x\": no such file or folder")
  })
}

test "a report that nobody reads ends the tool with 3" with scenarios {
  with_tool(() => {
    process = start_command("pair.csv --runs 10")
    process.close_output()
    expect process.wait_for_exit(1m) == 3
  })
}

test "mirror-image sites look alike, though the first pond is far away" with scenarios {
  text = """
    kind,name,x,y,capacity,newts
    pond,Far,0,0,1,0
    pond,Mill,900000000,0,2,2
    site,East,900000030,0,9,
    site,North,900000000,30,9,
    """

  files: [(Str, [u8])] = [("mirror.csv", text)]
  scenarios.run(main, autostart: false, files: files, () => {
    report = run_command("mirror.csv --runs 2000 --years 6 --migration 1 --range 20").stdout
    expect report.contains("Too close to call: 2 options could be the best")
  })
}

const wrong_units = "the reserve is less than 10 meters across: "
  + "x and y must be in meters, and not degrees or kilometers"

test "positions in degrees are refused" with scenarios {
  with_tool(() => {
    result = run_on([
      "pond,Mill Pond,1.10294,52.30269,44,18",
      "pond,Horse Pond,1.10705,52.30162,28,10",
      "site,Long Meadow,1.10529,52.30341,32,",
      "site,Railway Cutting,1.13526,52.30225,56,",
    ])

    expect result == refusal(1, wrong_units)
  })
}

test "a reserve that's just under 10 meters across is refused" with scenarios {
  with_tool(() => {
    expect run_on(["pond,Mill,451000,-5,20,10", "site,Ash,451009.5,4.5,20,"])
      == refusal(1, wrong_units)
  })
}

test "a bad number under dries is refused, whatever the toll" with scenarios {
  with_tool(() => {
    expect run_with_droughts(["pond,Mill,0,0,12,6,20", "site,Ash,60,200,30,,sometimes"], "--toll 0")
      == refusal(1, "dries: must be a number, on line 3")
    expect run_with_droughts(["pond,Mill,0,0,12,6,100.5", "site,Ash,60,200,30,,"])
      == refusal(1, "dries: must be 0, or from 0.01 to 100, on line 2")
  })
}

test "a heading that's nearly dries is refused, whatever the toll" with scenarios {
  (typed, shown) = each(
    ("Dries", "Dries"),
    ("dries (per century)", "dries (per century)"),
    ("times_it_DRIES (per century)", "times_it_DRIES (per century)"),
    ("dries_per_century", "dries_per_century"),
    ("dries\u{a0}", "dries\u{a0}"),
    ("\"dries\n\"", `dries\x0a`),
  )

  with_tool(() => {
    lines: [Str] = [
      "kind,name,x,y,capacity,newts,{typed}",
      "pond,Mill,0,0,12,6,20",
      "site,Ash,60,200,30,,5",
    ]

    message = "the heading \"{shown}\" must be just dries, "
      + "with no capitals, other words or unseen characters"
    expect run_on_lines(lines) == refusal(1, message)
    expect run_on_lines(lines, "--toll 0") == refusal(1, message)
  })
}

test "beside a dries column, another heading may have the word" with scenarios {
  with_tool(() => {
    result = run_on_lines(
      [
        "kind,name,x,y,capacity,newts,Dries (source), dries ",
        "pond,Mill,0,0,12,6,survey,20",
        "site,Ash,60,200,30,,guess,5",
      ],
      "--years 20",
    )

    expect result == CommandResult {
      exit_code: 0,
      stdout: """
        Chance that any newts are left in year 20, with 95% intervals
        Yearly rates: birth 1, death 0.75, migration 0.1 (halved at 300 m)
        Droughts dry 1 of 1 ponds and 1 of 1 sites, with a toll of 90%
        1,000 runs for each option, 33 events in an average run, seed 1

        Rank  Could be  Dig              Survival %       Gain in points  0%                     10%
           1  1         Ash        5.1 (3.9 to 6.7)  +4.6 (+3.2 to +6.2)  |         ---o---        |
           2  2         (nothing)  0.5 (0.2 to 1.2)                       |-o-                     |

        Clearly the best: Ash

        """,
    }
  })
}

test "ditto marks that would lose a row are refused" with scenarios {
  with_tool(() => {
    soil_last = run_on_lines([
      "kind,name,x,y,capacity,newts,dries,soil",
      "pond,Sandy Flash,200,300,130,54,20,sand",
      `site,Wide Scrape,360,380,120,,20,"`,
      `site,Clay Pit,620,420,30,,,"`,
      "site,Gravel Hole,700,250,60,,5,gravel",
    ])

    soil_before_kind = run_on_lines([
      "name,soil,kind,x,y,capacity,newts",
      "Mill,sand,pond,0,0,12,6",
      `Ash,",site,6000,200,3,`,
      `Elm,",site,60,20,300,`,
    ])

    expect soil_last == refusal(1, reserve.hidden_row(4))
    expect soil_before_kind == refusal(1, reserve.hidden_row(4))
  })
}

test "a note of several lines is allowed, and so are ditto marks in quotes" with scenarios {
  with_tool(() => {
    result = run_on_lines(
      [
        "kind,name,x,y,capacity,newts,sundries",
        `pond,Mill,0,0,12,6,"Once a mill`,
        "pond, now silted",
        `frog, toad, leech, snail, rush, sedge, reed, iris"`,
        `site,Ash,60,200,30,,""""`,
        `site,Far,2000,0,30,,""""`,
      ],
      "--years 20",
    )

    expect result == CommandResult {
      exit_code: 0,
      stdout: """
        Chance that any newts are left in year 20, with 95% intervals
        Yearly rates: birth 1, death 0.75, migration 0.1 (halved at 300 m)
        1,000 runs for each option, 60 events in an average run, seed 1

        Rank  Could be  Dig                 Survival %          Gain in points  0%                     30%
           1  1         Ash        22.6 (20.1 to 25.3)  +14.7 (+11.6 to +17.8)  |                --o--   |
           2  2-3       (nothing)     7.9 (6.3 to 9.8)                          |     -o-                |
           3  2-3       Far           6.7 (5.3 to 8.5)     -1.2 (-3.6 to +1.1)  |    -o-                 |

        Clearly the best: Ash

        """,
    }
  })
}

// The rows of a reserve with 1,001 sites. The first ones have these names, between commas.
fn one_site_too_many(first_names: Str) -> List<Text> {
  named = first_names.split(',').map(name => "{name}")
  rows_for(named + List.filled_by(1001 - named.size, at => "S{at}"))
}

const too_many_sites = "--dig 2 allows at most 1,000 sites, and this reserve has 1,001"

test "pairs of more than 1,000 sites are refused, before their labels or their stock"
    with scenarios {
  (sites, settings) = each(("A", "--stock 2"), ("A,B,A + B", ""), ("A", "--runs 10 --years 1"))
  with_tool(() => {
    expect run_on(one_site_too_many(sites), "--dig 2 {settings}") == refusal(2, too_many_sites)
  })
}

test "a reserve that's invalid whatever the settings is reported before its sites are counted"
    with scenarios {
  (sites, expected) = each(
    ("A,A", refusal(1, "the name is already in use, on line 4")),
    ("(nothing)", label_refusal("(nothing)")),
    ("A,A\u{200f}", label_refusal("A")),
  )

  with_tool(() => {
    expect run_on(one_site_too_many(sites), "--dig 2") == expected
  })
}

test "more than 1,000 sites can be ranked one at a time" with scenarios {
  with_tool(() => {
    expect run_on(one_site_too_many("A"), "--runs 10 --years 1e-9").exit_code == 0
  })
}
