// Which refusal the command gives when several apply, in the order that NOTES.md lists.
import server/scenarios
import ../main { label_refusal, refusal, rows_for, run_on, with_tool }

// The rows of a reserve with 1,001 sites. The first ones have these names, between commas.
fn one_site_too_many(first_names: Str) -> List<Text> {
  named = first_names.split(',').map(name => "{name}")
  rows_for(named + List.filled_by(1001 - named.size, at => "S{at}"))
}

const too_many_sites = "--dig 2 allows at most 1,000 sites, and this reserve has 1,001"

test "a reserve that's invalid whatever the settings is reported before its sites are counted"
    with scenarios {
  (sites, expected) = each(
    ("A,A", refusal(1, "the name is already in use, on line 4")),
    ("(nothing)", label_refusal("(nothing)")),
    ("A,A\u{200f}", label_refusal("A")),
  )

  with_tool(() => {
    expect run_on(one_site_too_many(sites), "--dig 2") == expected
  })
}

test "pairs of more than 1,000 sites are refused, before their labels or their stock"
    with scenarios {
  (sites, settings) = each(("A", "--stock 2"), ("A,B,A + B", ""), ("A", "--runs 10 --years 1"))
  with_tool(() => {
    expect run_on(one_site_too_many(sites), "--dig 2 {settings}") == refusal(2, too_many_sites)
  })
}
