// What droughts and the toll do to a report. The dries column is read in reserve_file.tests.
import server/scenarios { CommandResult }
import ../main { run_with_droughts, with_tool }

test "if nothing dries, even a toll of 100 gives the report with no droughts" with scenarios {
  with_tool(() => {
    result = run_with_droughts(
      [
        "pond,Mill,0,0,12,6,", "pond,Dew,150,80,10,3,0", "site,Ash,60,200,30,,",
        "site,Far,2000,0,30,,0.0",
      ],
      "--years 20 --toll 100",
    )

    expect result == CommandResult {
      exit_code: 0,
      stdout: """
        Chance that any newts are left in year 20, with 95% intervals
        Yearly rates: birth 1, death 0.75, migration 0.1 (halved at 300 m)
        1,000 runs for each option, 106 events in an average run, seed 1

        Rank  Could be  Dig                 Survival %          Gain in points  10%                    40%
           1  1         Ash        33.9 (31.0 to 36.9)  +16.2 (+12.4 to +20.0)  |                ---o--  |
           2  2-3       (nothing)  17.7 (15.4 to 20.2)                          |    --o--               |
           3  2-3       Far        15.4 (13.2 to 17.8)     -2.3 (-5.6 to +1.0)  |  --o--                 |

        Clearly the best: Ash

        """,
    }
  })
}

test "a toll of 0 gives the report with no droughts, however often the ponds dry" with scenarios {
  with_tool(() => {
    result = run_with_droughts(
      [
        "pond,Mill,0,0,12,6,100", "pond,Dew,150,80,10,3,0.01", "site,Ash,60,200,30,,12.5",
        "site,Far,2000,0,30,,",
      ],
      "--years 20 --dig 2 --toll 0",
    )

    expect result == CommandResult {
      exit_code: 0,
      stdout: """
        Chance that any newts are left in year 20, with 95% intervals
        Yearly rates: birth 1, death 0.75, migration 0.1 (halved at 300 m)
        1,000 runs for each option, 116 events in an average run, seed 1

        Rank  Could be  Dig                 Survival %          Gain in points  10%                    40%
           1  1-2       Ash        33.9 (31.0 to 36.9)  +16.2 (+12.4 to +20.0)  |                ---o--  |
           2  1-2       Ash + Far  33.3 (30.4 to 36.3)  +15.6 (+11.8 to +19.4)  |                --o---  |
           3  3-4       (nothing)  17.7 (15.4 to 20.2)                          |    --o--               |
           4  3-4       Far        15.4 (13.2 to 17.8)     -2.3 (-5.6 to +1.0)  |  --o--                 |

        Too close to call: 2 options could be the best. Try a larger --runs.

        """,
    }
  })
}

test "droughts come when every rate is 0, aren't events, and stop with the last newt"
    with scenarios {
  with_tool(() => {
    result = run_with_droughts(
      [
        "pond,Mill,0,0,500,400,100", "pond,Dew,150,80,10,3,0.5", "pond,Deep,300,0,10,0,",
        "site,Ash,60,200,30,,",
      ],
      "--birth 0 --death 0 --migration 0 --years 1e12 --runs 100",
    )

    expect result == CommandResult {
      exit_code: 0,
      stdout: """
        Chance that any newts are left in year 1000000000000, with 95% intervals
        Yearly rates: birth 0, death 0, migration 0 (halved at 300 m)
        Droughts dry 2 of 3 ponds and 0 of 1 sites, with a toll of 90%
        100 runs for each option, 0 events in an average run, seed 1

        Rank  Could be  Dig              Survival %      Gain in points  0%                     10%
           1  1-2       (nothing)  0.0 (0.0 to 3.7)                      |o--------               |
           1  1-2       Ash        0.0 (0.0 to 3.7)  0.0 (-3.7 to +3.7)  |o--------               |

        Too close to call: 2 options could be the best. Try a larger --runs.

        """,
    }
  })
}

test "a pond that never dries is never touched" with scenarios {
  with_tool(() => {
    result = run_with_droughts(
      [
        "pond,Deep,0,0,20,10,", "pond,Scrape,20,0,5,5,100", "site,Ash,0,30,30,,100",
        "site,Elm,30,30,30,,0.5",
      ],
      "--birth 100 --death 0 --migration 0 --years 50 --toll 100",
    )

    expect result == CommandResult {
      exit_code: 0,
      stdout: """
        Chance that any newts are left in year 50, with 95% intervals
        Yearly rates: birth 100, death 0, migration 0 (halved at 300 m)
        Droughts dry 1 of 2 ponds and 2 of 2 sites, with a toll of 100%
        1,000 runs for each option, 10 events in an average run, seed 1

        Rank  Could be  Dig                   Survival %      Gain in points  90%                   100%
           1  1-3       (nothing)  100.0 (99.6 to 100.0)                      |                       o|
           1  1-3       Ash        100.0 (99.6 to 100.0)  0.0 (-0.4 to +0.4)  |                       o|
           1  1-3       Elm        100.0 (99.6 to 100.0)  0.0 (-0.4 to +0.4)  |                       o|

        Too close to call: 3 options could be the best. Try a larger --runs.

        """,
    }
  })
}

test "a pond refills after a drought, and only the births count as events" with scenarios {
  with_tool(() => {
    result = run_with_droughts(
      ["pond,Mill,0,0,20,20,100", "pond,Dew,150,80,40,40,25", "site,Ash,60,200,30,,50"],
      "--birth 100 --death 0 --migration 0 --years 3.5 --runs 10000 --toll 10",
    )

    expect result == CommandResult {
      exit_code: 0,
      stdout: """
        Chance that any newts are left in year 3.5, with 95% intervals
        Yearly rates: birth 100, death 0, migration 0 (halved at 300 m)
        Droughts dry 2 of 2 ponds and 1 of 1 sites, with a toll of 10%
        10,000 runs for each option, 10 events in an average run, seed 1

        Rank  Could be  Dig                      Survival %         Gain in points  90%                   100%
           1  1-2       (nothing)  100.00 (99.96 to 100.00)                         |                       o|
           1  1-2       Ash        100.00 (99.96 to 100.00)  0.00 (-0.04 to +0.04)  |                       o|

        Too close to call: 2 options could be the best. Try a larger --runs.

        """,
    }
  })
}

test "droughts are reported when only a site dries, and --check covers them" with scenarios {
  with_tool(() => {
    rows: [Str] = ["pond,Mill,0,0,12,6,", "site,Ash,60,200,30,,20"]
    result = run_with_droughts(rows, "--runs 70 --toll 1 --check")
    expect result.stdout.lines()[2]
      == "Droughts dry 0 of 1 ponds and 1 of 1 sites, with a toll of 1%"
    expect result == run_with_droughts(rows, "--runs 70 --toll 1")
  })
}
