// Which files the command takes as a reserve: their units, their headings and their quotes.
import server/scenarios { CommandResult }
import ../main { refusal, run_on, run_on_lines, run_with_droughts, with_tool }
import ../sheet { hidden_row }

const wrong_units = "the reserve is less than 10 meters across: "
  + "x and y must be in meters, and not degrees or kilometers"

test "positions in degrees are refused" with scenarios {
  with_tool(() => {
    result = run_on([
      "pond,Mill Pond,1.10294,52.30269,44,18",
      "pond,Horse Pond,1.10705,52.30162,28,10",
      "site,Long Meadow,1.10529,52.30341,32,",
      "site,Railway Cutting,1.13526,52.30225,56,",
    ])

    expect result == refusal(1, wrong_units)
  })
}

test "a reserve that's just under 10 meters across is refused" with scenarios {
  with_tool(() => {
    expect run_on(["pond,Mill,451000,-5,20,10", "site,Ash,451009.5,4.5,20,"])
      == refusal(1, wrong_units)
  })
}

test "a bad number under dries is refused, whatever the toll" with scenarios {
  with_tool(() => {
    expect run_with_droughts(["pond,Mill,0,0,12,6,20", "site,Ash,60,200,30,,sometimes"], "--toll 0")
      == refusal(1, "dries: must be a number, on line 3")
    expect run_with_droughts(["pond,Mill,0,0,12,6,100.5", "site,Ash,60,200,30,,"])
      == refusal(1, "dries: must be 0, or from 0.01 to 100, on line 2")
  })
}

test "a heading that's nearly dries is refused, whatever the toll" with scenarios {
  (typed, shown) = each(
    ("Dries", "Dries"),
    ("dries (per century)", "dries (per century)"),
    ("times_it_DRIES (per century)", "times_it_DRIES (per century)"),
    ("dries_per_century", "dries_per_century"),
    ("dries\u{a0}", "dries\u{a0}"),
    ("\"dries\n\"", `dries\x0a`),
  )

  with_tool(() => {
    lines: [Str] = [
      "kind,name,x,y,capacity,newts,{typed}",
      "pond,Mill,0,0,12,6,20",
      "site,Ash,60,200,30,,5",
    ]

    message = "the heading \"{shown}\" must be just dries, "
      + "with no capitals, other words or unseen characters"
    expect run_on_lines(lines) == refusal(1, message)
    expect run_on_lines(lines, "--toll 0") == refusal(1, message)
  })
}

test "beside a dries column, another heading may have the word" with scenarios {
  with_tool(() => {
    result = run_on_lines(
      [
        "kind,name,x,y,capacity,newts,Dries (source), dries ",
        "pond,Mill,0,0,12,6,survey,20",
        "site,Ash,60,200,30,,guess,5",
      ],
      "--years 20",
    )

    expect result == CommandResult {
      exit_code: 0,
      stdout: """
        Chance that any newts are left in year 20, with 95% intervals
        Yearly rates: birth 1, death 0.75, migration 0.1 (halved at 300 m)
        Droughts dry 1 of 1 ponds and 1 of 1 sites, with a toll of 90%
        1,000 runs for each option, 33 events in an average run, seed 1

        Rank  Could be  Dig              Survival %       Gain in points  0%                     10%
           1  1         Ash        5.1 (3.9 to 6.7)  +4.6 (+3.2 to +6.2)  |         ---o---        |
           2  2         (nothing)  0.5 (0.2 to 1.2)                       |-o-                     |

        Clearly the best: Ash

        """,
    }
  })
}

test "dries with a line break after it repeats a dries column" with scenarios {
  with_tool(() => {
    result = run_on_lines([
      "kind,name,x,y,capacity,newts,dries,\"dries\n\"",
      "pond,Mill,0,0,12,6,20,20",
      "site,Ash,60,200,30,,5,5",
    ])

    expect result == refusal(1, "two columns are called dries")
  })
}

test "ditto marks that would lose a row are refused" with scenarios {
  with_tool(() => {
    soil_last = run_on_lines([
      "kind,name,x,y,capacity,newts,dries,soil",
      "pond,Sandy Flash,200,300,130,54,20,sand",
      `site,Wide Scrape,360,380,120,,20,"`,
      `site,Clay Pit,620,420,30,,,"`,
      "site,Gravel Hole,700,250,60,,5,gravel",
    ])

    soil_before_kind = run_on_lines([
      "name,soil,kind,x,y,capacity,newts",
      "Mill,sand,pond,0,0,12,6",
      `Ash,",site,6000,200,3,`,
      `Elm,",site,60,20,300,`,
    ])

    expect soil_last == refusal(1, hidden_row(4))
    expect soil_before_kind == refusal(1, hidden_row(4))
  })
}

test "a note to the left of kind is refused if its last line looks like a row" with scenarios {
  with_tool(() => {
    result = run_on_lines([
      "notes,kind,name,x,y,capacity,newts",
      `"Once a mill`,
      `now silted",pond,Mill,0,0,12,6`,
      ",site,Ash,60,200,30,",
    ])

    expect result == refusal(1, hidden_row(3))
  })
}

test "a note of several lines is allowed, and so are ditto marks in quotes" with scenarios {
  with_tool(() => {
    result = run_on_lines(
      [
        "kind,name,x,y,capacity,newts,sundries",
        `pond,Mill,0,0,12,6,"Once a mill`,
        "pond, now silted",
        `frog, toad, leech, snail, rush, sedge, reed, iris"`,
        `site,Ash,60,200,30,,""""`,
        `site,Far,2000,0,30,,""""`,
      ],
      "--years 20",
    )

    expect result == CommandResult {
      exit_code: 0,
      stdout: """
        Chance that any newts are left in year 20, with 95% intervals
        Yearly rates: birth 1, death 0.75, migration 0.1 (halved at 300 m)
        1,000 runs for each option, 60 events in an average run, seed 1

        Rank  Could be  Dig                 Survival %          Gain in points  0%                     30%
           1  1         Ash        22.6 (20.1 to 25.3)  +14.7 (+11.6 to +17.8)  |                --o--   |
           2  2-3       (nothing)     7.9 (6.3 to 9.8)                          |     -o-                |
           3  2-3       Far           6.7 (5.3 to 8.5)     -1.2 (-3.6 to +1.1)  |    -o-                 |

        Clearly the best: Ash

        """,
    }
  })
}

test "an untidy file gives the whole report, with droughts, pairs and a stock" with scenarios {
  with_tool(() => {
    result = run_on_lines(
      [
        "\u{feff},,,,,,,\r",
        " name ,dries,owner,y,x,kind,newts,capacity\r",
        "Mill,20,\"Estate, north\",0,0,pond,4,5\r",
        ",,,,,,,\r",
        " \"Elm, north\" ,,,120,50,site,,2\r",
        "\r",
        "Ash,50,Parish,-40,90,site,0,4\r",
      ],
      "--dig 2 --stock 2 --seed 7 --range 150 --death 0.3 --migration 0.5 --toll 60 --years 8 "
        + "--runs 2000",
    )

    expect result == CommandResult {
      exit_code: 0,
      stdout: """
        Chance that any newts are left in year 8, with 95% intervals
        Yearly rates: birth 1, death 0.3, migration 0.5 (halved at 150 m)
        Droughts dry 1 of 1 ponds and 1 of 2 sites, with a toll of 60%
        Each new pond is stocked with 2 newts from Mill
        2,000 runs for each option, 21 events in an average run, seed 7

        Rank  Could be  Dig                           Survival %             Gain in points  40%                    70%
           1  1         Elm, north        63.00 (60.86 to 65.09)  +14.25 (+11.18 to +17.28)  |                --o--   |
           2  2         Elm, north + Ash  55.05 (52.86 to 57.22)     +6.30 (+3.20 to +9.38)  |          --o-          |
           3  3         (nothing)         48.75 (46.56 to 50.95)                             |     --o-               |
           4  4         Ash               42.50 (40.34 to 44.68)     -6.25 (-9.32 to -3.16)  |--o-                    |

        Clearly the best: Elm, north

        """,
    }
  })
}
