// Which settings the command takes, and what they do.
import server/scenarios { CommandResult, run_command }
import ../estimate { Runs, Tally }
import ../main { pair, refusal, run_on, with_tool }
import ../model { Model, Species }
import ../plain
import ../ranking
import ../report
import ../reserve_file
import ../samples
import ../study { Settings }

// Whether the tool takes these settings. It's given too few years for any to be slow.
fn is_allowed(settings: Str) -> Bool {
  result = run_command("pair.csv --years 1e-9 {settings}")
  expect result.exit_code == 0 or (result.exit_code == 2 and result.stdout == "")
  result.exit_code == 0
}

// The chance of each number of survivors, when a run is as likely to survive as not.
fn coin_tosses(runs: Int) -> List<F64> {
  var chances: List<F64> = [(0.5).powi(runs)]
  for heads in 0..runs {
    chances.push(chances[heads] * F64(runs - heads) / F64(heads + 1))
  }

  chances
}

// The exact chance that a report names a winner between two options that are as good as each other.
fn chance_of_false_winner(runs: Runs) -> F64 {
  var chance = 0.0
  for first, first_chance in coin_tosses(runs) {
    for second, second_chance in coin_tosses(runs) {
      findings = [first, second].map(survived => {
        study.Finding { sites: [], tally: Tally { survived, runs }, events: 0 }
      })

      if ranking.rank(findings)[1].ranks.best > 1 { chance += first_chance * second_chance }
    }
  }

  chance
}

test "each setting reaches the simulation" with scenarios {
  with_tool(() => {
    result = run_command(
      "pair.csv --runs 40 --years 3 --seed 8 --birth 2 --death 1.5 --migration 0.4 --range 60"
    )

    species = Species { birth: 2.0, death: 1.5, migration: 0.4, range: 60.0 }
    settings = Settings { species, years: 3.0, runs: 40, seed: 8 }
    ground = reserve_file.parse(pair)
    expect result.stdout == report.write(ground, study.run(ground, settings), settings)
  })
}

test "the help gives each setting's limits or its default" with scenarios {
  (option, words) = each(
    ("--dig N", "at most 1,000 sites"),
    ("--stock N", "(0 by default)"),
    ("--runs", "at least 10"),
    ("--birth", "0, or 0.0001 to 100"),
    ("--death", "0, or 0.0001 to 100"),
    ("--migration", "0, or 0.0001 to 100"),
    ("--toll PERCENT", "90 by default"),
  )

  with_tool(() => {
    help = run_command("--help").stdout.lines()
    expect help.any(line => line.contains(option) and line.contains(words))
  })
}

test "a setting that's out of range is refused" with scenarios {
  (option, value) = each(
    ("--dig", "0"),
    ("--dig", "3"),
    ("--runs", "0"),
    ("--runs", "9223372036854775807"),
    ("--years", "0"),
    ("--years", "inf"),
    ("--seed", "-1"),
    ("--birth", "-0.1"),
    ("--death", "NaN"),
    ("--migration", "1e7"),
    ("--range", "0"),
    ("--toll", "-1"),
    ("--toll", "101"),
    ("--toll", "0.9"),
    ("--toll", "90%"),
    ("--stock", "-1"),
    ("--stock", "2.5"),
    ("--stock", "16777217"),
    ("--stock", "few"),
  )

  with_tool(() => {
    result = run_command("pair.csv {option} {value}")
    expect result.exit_code == 2 and result.stdout == "" and result.stderr.contains(option)
  })
}

test "a study that's right at the limits is reported" with scenarios {
  with_tool(() => {
    result = run_on(
      ["pond,Mill,451000,-5,20,10", "site,Ash,451000,5,20,"],
      "--birth 100 --death 0.0001 --migration 0 --years 1 --runs 10",
    )

    expect result == CommandResult {
      exit_code: 0,
      stdout: """
        Chance that any newts are left in year 1, with 95% intervals
        Yearly rates: birth 100, death 0.0001, migration 0 (halved at 300 m)
        10 runs for each option, 10 events in an average run, seed 1

        Rank  Could be  Dig                   Survival %        Gain in points  70%                   100%
           1  1-2       (nothing)  100.0 (72.2 to 100.0)                        | ----------------------o|
           1  1-2       Ash        100.0 (72.2 to 100.0)  0.0 (-27.8 to +27.8)  | ----------------------o|

        Too close to call: 2 options could be the best. Try a larger --runs.

        """,
    }
  })
}

test "each rate may be 0, or from 0.0001 to 100" with scenarios {
  option = each("--birth", "--death", "--migration")
  with_tool(() => {
    for rate in ["0", "0.0", "0.0001", "1e-4", "0.5", "100"] {
      expect is_allowed("--runs 10 {option} {rate}")
    }

    for rate in ["-0.0001", "5e-324", "0.0000999999", "100.000001", "1e6", "inf", "NaN"] {
      expect run_command("pair.csv --years 1e-9 {option} {rate}")
        == refusal(2, "{option} must be 0, or from 0.0001 to 100 (see --help)")
    }
  })
}

test "rates that would lose every death are refused" with scenarios {
  (settings, option) = each(
    ("--death 1e-40 --migration 0 --years 1e300", "--death"),
    ("--death 0.05 --migration 1e6 --years 40 --runs 100", "--migration"),
  )

  with_tool(() => {
    expect run_on(["pond,Mill,0,0,20,1", "site,Ash,10,0,20,"], "--birth 0 {settings}")
      == refusal(2, "{option} must be 0, or from 0.0001 to 100 (see --help)")
  })
}

test "at any rates that are allowed, a newt with one pond next door dies in the end"
    with scenarios {
  death = each(1e-40, 1e-8, 0.0001, 0.05, 100.0, 1e6)
  migration = each(0.0, 1e-40, 0.0001, 100.0, 1000.0, 1e6)
  with_tool(() => {
    if is_allowed("--runs 10 --birth 0 --death {death} --migration {migration}") {
      ponds = [samples.pond(0.0, 0.0, 20, 1), samples.pond(10.0, 0.0, 20, 0)]
      model = Model(ponds, Species { birth: 0.0, death, migration, range: 300.0 }, 30.0 / death)
      expect not plain.run(model, 1, 0).has_survived()
    }
  })
}

test "fewer than 10 runs are refused" with scenarios {
  with_tool(() => {
    result = run_on(
      ["pond,Mill,0,0,20,1", "site,Far,90000,0,20,"],
      "--birth 0 --death 0.1 --years 7 --runs {each(1..10)}",
    )

    expect result == refusal(2, "--runs must be at least 10, and not too large (see --help)")
  })
}

// The aim is 5%, but survivors are whole numbers, so some numbers of runs give up to 7.6%.
test "no number of runs that's allowed often names a false winner" with scenarios {
  with_tool(() => {
    for runs in 1..=30 {
      if is_allowed("--runs {runs}") { expect chance_of_false_winner(runs) < 0.076 }
    }

    expect is_allowed("--runs 10")
  })
}
