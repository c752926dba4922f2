// Which refusal the command gives when several apply, in the order that NOTES.md lists.
import server/scenarios
import ../main { label_refusal, refusal, rows_for, run_on, run_on_lines, with_tool }
import ../sheet { hidden_row }

// The rows of a reserve with 1,001 sites. The first ones have these names, between commas.
fn one_site_too_many(first_names: Str) -> List<Text> {
  named = first_names.split(',').map(name => "{name}")
  rows_for(named + List.filled_by(1001 - named.size, at => "S{at}"))
}

const too_many_sites = "--dig 2 allows at most 1,000 sites, and this reserve has 1,001"

test "a heading that's nearly dries is refused before a row that the header hides" with scenarios {
  with_tool(() => {
    result = run_on_lines([`kind,name,x,y,capacity,newts,Dries,"`, `pond,Mill,0,0,12,6,20,"`])
    expect result.exit_code == 1 and result.stderr.contains(`"Dries" must be just dries`)
  })
}

test "a repeated column is refused at the first row that's valid CSV, and no sooner"
    with scenarios {
  (rows, message) = each(
    ("", "no pond has any newts"),
    ("pond,Mill", "a row has a different number of cells than the header, on line 2"),
    ("pond,\"Mill,0,0,4,2,0\nsite,Ash,0,0,4,,0", hidden_row(3)),
    ("lake,Mill,0,0,4,2,0\npond,Dew", "two columns are called x"),
  )

  with_tool(() => {
    expect run_on_lines(["kind,name,x,y,capacity,newts,x", rows]) == refusal(1, message)
  })
}

test "a reserve that's invalid whatever the settings is reported before its sites are counted"
    with scenarios {
  (sites, expected) = each(
    ("A,A", refusal(1, "the name is already in use, on line 4")),
    ("(nothing)", label_refusal("(nothing)")),
    ("A,A\u{200f}", label_refusal("A")),
  )

  with_tool(() => {
    expect run_on(one_site_too_many(sites), "--dig 2") == expected
  })
}

test "a label that clashes is reported before the sites are counted, even if it's the last"
    with scenarios {
  with_tool(() => {
    rows = rows_for(List.filled_by(1000, at => "S{at}") + ["(nothing)"])
    expect run_on(rows, "--dig 2") == label_refusal("(nothing)")
  })
}

test "pairs of more than 1,000 sites are refused, before their labels or their stock"
    with scenarios {
  (sites, settings) = each(("A", "--stock 2"), ("A,B,A + B", ""), ("A", "--runs 10 --years 1"))
  with_tool(() => {
    expect run_on(one_site_too_many(sites), "--dig 2 {settings}") == refusal(2, too_many_sites)
  })
}

test "labels that clash because of pairs are refused before a stock that's too large"
    with scenarios {
  with_tool(() => {
    expect run_on(rows_for(["A", "B", "A + B"]), "--dig 2 --stock 3") == label_refusal("A + B")
  })
}

test "a stock is refused for a single site before it is for a pair" with scenarios {
  (capacity, message) = each(
    (6, `--stock 7 won't fit in "Elm", which has room for only 6`),
    (7, `--stock 7 would take 14 newts from "Mill", which has only 12`),
  )

  with_tool(() => {
    rows: [Str] = [
      "pond,Dew,0,0,40,9",
      "pond,Mill,100,0,20,12",
      "site,Ash,60,200,30,",
      "site,Elm,900,0,{capacity},",
    ]
    expect run_on(rows, "--dig 2 --stock 7") == refusal(2, message)
  })
}
