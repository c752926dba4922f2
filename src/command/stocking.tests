// What --stock does to a report, and when it's too large.
import server/scenarios { CommandResult }
import ../main { refusal, run_on, run_with_droughts, with_tool }
import ../study { Budget }

type Few = Int where 1 <= it <= 6
type Counts = List<Few> where 1 <= it.size <= 3

test "a stock of 0 carries no newts, and the report has no line about stocking" with scenarios {
  with_tool(() => {
    result = run_with_droughts(
      [
        "pond,Mill,0,0,12,6,10", "pond,Dew,150,80,10,3,", "site,Ash,60,200,30,,5",
        "site,Far,2000,0,30,,",
      ],
      "--years 20 --stock 0",
    )

    expect result == CommandResult {
      exit_code: 0,
      stdout: """
        Chance that any newts are left in year 20, with 95% intervals
        Yearly rates: birth 1, death 0.75, migration 0.1 (halved at 300 m)
        Droughts dry 1 of 2 ponds and 1 of 2 sites, with a toll of 90%
        1,000 runs for each option, 81 events in an average run, seed 1

        Rank  Could be  Dig                 Survival %         Gain in points  0%                     30%
           1  1         Ash        19.3 (16.9 to 21.9)  +10.0 (+6.9 to +13.1)  |             --o--      |
           2  2-3       (nothing)    9.3 (7.6 to 11.3)                         |      -o--              |
           3  2-3       Far          8.6 (7.0 to 10.6)    -0.7 (-3.3 to +1.9)  |     -o--               |

        Clearly the best: Ash

        """,
    }
  })
}

test "the report names the pond that gives the newts, and carrying them isn't an event"
    with scenarios {
  with_tool(() => {
    result = run_on(
      ["pond,Dew,150,80,10,3", "pond,Mill Pond,0,0,20,12", "site,Ash,160,90,30,"],
      "--birth 100 --death 0 --migration 0 --years 1 --runs 100 --stock 4",
    )

    expect result == CommandResult {
      exit_code: 0,
      stdout: """
        Chance that any newts are left in year 1, with 95% intervals
        Yearly rates: birth 100, death 0, migration 0 (halved at 300 m)
        Each new pond is stocked with 4 newts from Mill Pond
        100 runs for each option, 30 events in an average run, seed 1

        Rank  Could be  Dig                   Survival %      Gain in points  90%                   100%
           1  1-2       (nothing)  100.0 (96.3 to 100.0)                      |               --------o|
           1  1-2       Ash        100.0 (96.3 to 100.0)  0.0 (-3.7 to +3.7)  |               --------o|

        Too close to call: 2 options could be the best. Try a larger --runs.

        """,
    }
  })
}

test "each of a pair is stocked from the first pond that ties, and --check covers that"
    with scenarios {
  with_tool(() => {
    result = run_on(
      [
        "pond,Dew,150,80,40,5", "pond,Moat,0,0,15,12", "pond,Mill,300,0,20,12",
        "site,Ash,310,20,30,", "site,Elm,900,0,10,0",
      ],
      "--birth 100 --death 0 --migration 0 --years 1 --runs 100 --dig 2 --stock 1 --check",
    )

    expect result == CommandResult {
      exit_code: 0,
      stdout: """
        Chance that any newts are left in year 1, with 95% intervals
        Yearly rates: birth 100, death 0, migration 0 (halved at 300 m)
        Each new pond is stocked with 1 newt from Moat
        100 runs for each option, 66 events in an average run, seed 1

        Rank  Could be  Dig                   Survival %      Gain in points  90%                   100%
           1  1-4       (nothing)  100.0 (96.3 to 100.0)                      |               --------o|
           1  1-4       Ash        100.0 (96.3 to 100.0)  0.0 (-3.7 to +3.7)  |               --------o|
           1  1-4       Elm        100.0 (96.3 to 100.0)  0.0 (-3.7 to +3.7)  |               --------o|
           1  1-4       Ash + Elm  100.0 (96.3 to 100.0)  0.0 (-3.7 to +3.7)  |               --------o|

        Too close to call: 4 options could be the best. Try a larger --runs.

        """,
    }
  })
}

test "every stocked option starts with as many newts as the reserve has" with scenarios {
  with_tool(() => {
    result = run_on(
      [
        "pond,Lake,0,0,6000,5000", "pond,Dew,150,80,10,3", "site,Ash,60,200,2000,",
        "site,Elm,900,0,1500,",
      ],
      "--birth 0 --death 100 --migration 0 --years 10 --runs 100 --dig 2 --stock 1200",
    )

    expect result == CommandResult {
      exit_code: 0,
      stdout: """
        Chance that any newts are left in year 10, with 95% intervals
        Yearly rates: birth 0, death 100, migration 0 (halved at 300 m)
        Each new pond is stocked with 1,200 newts from Lake
        100 runs for each option, 5,003 events in an average run, seed 1

        Rank  Could be  Dig              Survival %      Gain in points  0%                     10%
           1  1-4       (nothing)  0.0 (0.0 to 3.7)                      |o--------               |
           1  1-4       Ash        0.0 (0.0 to 3.7)  0.0 (-3.7 to +3.7)  |o--------               |
           1  1-4       Elm        0.0 (0.0 to 3.7)  0.0 (-3.7 to +3.7)  |o--------               |
           1  1-4       Ash + Elm  0.0 (0.0 to 3.7)  0.0 (-3.7 to +3.7)  |o--------               |

        Too close to call: 4 options could be the best. Try a larger --runs.

        """,
    }
  })
}

test "stocked newts reach a site however far it is, and droughts kill them like any others"
    with scenarios {
  with_tool(() => {
    result = run_with_droughts(
      ["pond,Mill,0,0,20,12,100", "site,Scrape,40,0,30,,50", "site,Far Spring,5000,0,10,,"],
      "--birth 0 --death 0 --migration 0 --years 1000 --runs 100 --toll 100 --stock 3",
    )

    expect result == CommandResult {
      exit_code: 0,
      stdout: """
        Chance that any newts are left in year 1000, with 95% intervals
        Yearly rates: birth 0, death 0, migration 0 (halved at 300 m)
        Droughts dry 1 of 1 ponds and 1 of 2 sites, with a toll of 100%
        Each new pond is stocked with 3 newts from Mill
        100 runs for each option, 0 events in an average run, seed 1

        Rank  Could be  Dig                    Survival %            Gain in points  0%                    100%
           1  1         Far Spring  100.0 (96.3 to 100.0)  +100.0 (+94.7 to +100.0)  |                       o|
           2  2-3       (nothing)        0.0 (0.0 to 3.7)                            |o                       |
           2  2-3       Scrape           0.0 (0.0 to 3.7)        0.0 (-3.7 to +3.7)  |o                       |

        Clearly the best: Far Spring

        """,
    }
  })
}

// With no deaths and so many years, a run would never end.
test "a stock that's too large for the reserve is refused, before any run" with scenarios {
  (settings, message) = each(
    ("--stock 13", `--stock 13 would take 13 newts from "Mill", which has only 12`),
    ("--stock 7 --dig 2", `--stock 7 would take 14 newts from "Mill", which has only 12`),
    ("--stock 9", `--stock 9 won't fit in "Elm", which has room for only 8`),
  )

  with_tool(() => {
    rows: [Str] = [
      "pond,Dew,7,7,40,9", "pond,Mill,7,7,20,12", "site,Ash,7,7,30,", "site,Elm,7,7,8,",
    ]
    expect run_on(rows, "{settings} --death 0 --years 1e300") == refusal(2, message)
  })
}

test "a stock is refused just when a pond would go below empty or above full" (
  newts: Counts,
  capacities: Counts,
  stock: Few,
  dig: Budget,
) with scenarios {
  rows = List.filled_by(newts.size, at => "pond,P{at},7,7,6,{newts[at]}")
    + List.filled_by(capacities.size, at => "site,S{at},7,7,{capacities[at]},")
  is_possible = newts.any(count => count >= stock * min(dig, capacities.size))
    and capacities.all(capacity => capacity >= stock)
  with_tool(() => {
    result = run_on(rows, "--stock {stock} --dig {dig} --runs 10 --years 1e-9")
    if is_possible {
      expect result.exit_code == 0
    } else {
      expect result.exit_code == 2 and result.stdout == "" and result.stderr.contains("--stock")
    }
  })
}

test "with only one site, money for two ponds needs no more newts" with scenarios {
  with_tool(() => {
    result = run_on(["pond,Mill,7,7,4,3", "site,Ash,7,7,3,"], "--stock 3 --dig 2 --runs 10")
    expect result.exit_code == 0
  })
}
