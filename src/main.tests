// Runs the real main on a simulated machine. This file has the helpers for that, and the tests of
// ranking, --check and the exit codes. Each other subject has a file in command/.
import runtime
import sim
import tasks
import server/scenarios { CommandResult, run_command, start_command }
import ./model { Model, Outcome }
import ./plain
import ./study { Reference }

pub const pair = """
  kind,name,x,y,capacity,newts
  pond,Mill,0,0,4,3
  site,Far,5000,0,6,
  site,"Near, by the gate",40,30,6,
  """

const bad = "kind,name,x,y,capacity,newts\npond,Mill,0,0,4,-3\n"

// Runs a scene on a machine that has the tool, pair.csv and bad.csv.
pub fn with_tool(scene: fn()) {
  files: [(Str, [u8])] = [("pair.csv", pair), ("bad.csv", bad)]
  scenarios.run(main, autostart: false, files: files, scene)
}

// Runs the tool on a reserve that has this header and these rows.
pub fn run_on_lines(lines: [Str], settings: Str = "") -> CommandResult {
  scenarios.write_file("reserve.csv", "{lines.join("\n")}\n")
  run_command("reserve.csv {settings}".trim())
}

// Runs the tool on a reserve that has these rows.
pub fn run_on(rows: [Str], settings: Str = "") -> CommandResult {
  run_on_lines(["kind,name,x,y,capacity,newts", rows.join("\n")], settings)
}

// Runs the tool on a reserve whose rows end with how often they dry.
pub fn run_with_droughts(rows: [Str], settings: Str = "") -> CommandResult {
  run_on_lines(["kind,name,x,y,capacity,newts,dries", rows.join("\n")], settings)
}

// A pond with one newt, and sites with these names, all in one place.
pub fn rows_for(sites: [Text]) -> List<Text> {
  ["pond,Mill,7,7,4,1"] + sites.map(name => "site,{name},7,7,4,")
}

pub fn refusal(exit_code: u8, message: Str) -> CommandResult {
  CommandResult { exit_code, stderr: "newts: {message}\n" }
}

pub fn label_refusal(label: Str) -> CommandResult {
  refusal(1, "two options would both be shown as \"{label}\", so rename a site")
}

test "a site that newts can reach beats one that they can't" with scenarios {
  with_tool(() => {
    result = run_command("pair.csv --runs 3000 --years 6 --migration 1")
    expect result.exit_code == 0 and result.stderr == ""
    expect result.stdout.ends_with("\nClearly the best: Near, by the gate\n")
  })
}

test "mirror-image sites look alike, though the first pond is far away" with scenarios {
  text = """
    kind,name,x,y,capacity,newts
    pond,Far,0,0,1,0
    pond,Mill,900000000,0,2,2
    site,East,900000030,0,9,
    site,North,900000000,30,9,
    """

  files: [(Str, [u8])] = [("mirror.csv", text)]
  scenarios.run(main, autostart: false, files: files, () => {
    report = run_command("mirror.csv --runs 2000 --years 6 --migration 1 --range 20").stdout
    expect report.contains("Too close to call: 2 options could be the best")
  })
}

test "with money for two ponds, pairs are ranked too" with scenarios {
  with_tool(() => {
    expect run_command("pair.csv --runs 10 --dig 2").stdout.contains(" Far + Near, by the gate ")
  })
}

test "more than 1,000 sites can be ranked one at a time" with scenarios {
  with_tool(() => {
    expect run_on(rows_for(List.filled_by(1001, at => "S{at}")), "--runs 10 --years 1e-9").exit_code
      == 0
  })
}

test "checking the runs changes nothing in the report" with scenarios {
  with_tool(() => {
    expect run_command("pair.csv --runs 40 --check") == run_command("pair.csv --runs 40")
  })
}

type Slip = newts | events | droughts | clock

// Differs from the plain version as little as it can, in one run of each option that digs a pond.
type FaultyVersion { slip: Slip, number: Int }

FaultyVersion is Reference {
  fn run(self, model: Model, seed: u64, number: Int) -> Outcome {
    var outcome = plain.run(model, seed, number)
    if number != @number or model.patches.size == 1 { return outcome }
    match @slip {
      :newts => outcome.newts[1] += 1
      :events => outcome.events += 1
      :droughts => outcome.droughts += 1
      :clock => outcome.clock = F64.from_bits(outcome.clock.bits() + 1)
    }

    outcome
  }
}

// A panic in main itself would fail the test, so this reports it as the runtime would.
fn contained_main() -> u8 {
  tasks.isolated(() => main()) catch _ { io.report(101, "{runtime.last_stop()?.message else ""}") }
}

test "--check stops at a run that differs, and prints no report" with scenarios {
  sim.allow_panics(1)
  with Reference = FaultyVersion { slip: each(Slip.all), number: each(0, 299) } {
    files: [(Str, [u8])] = [("pair.csv", pair)]
    scenarios.run(contained_main, autostart: false, files: files, () => {
      expect run_command("pair.csv --runs 300 --years 1").exit_code == 0
      result = run_command("pair.csv --runs 300 --years 1 --check")
      expect result.exit_code == 101 and result.stdout == ""
      expect result.stderr.contains("a run differs from the plain version's")
    })
  }
}

test "an invalid reserve ends the tool with 1, and a missing file with 2" with scenarios {
  with_tool(() => {
    expect run_command("bad.csv") == refusal(1, "newts: must be 0 to 16777216, on line 2")
    expect run_command("x") == refusal(2, "\"x\": no such file or folder")
  })
}

test "a report that nobody reads ends the tool with 3" with scenarios {
  with_tool(() => {
    process = start_command("pair.csv --runs 10")
    process.close_output()
    expect process.wait_for_exit(1m) == 3
  })
}
