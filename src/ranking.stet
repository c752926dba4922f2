// Puts the options in order, and says how far that order can be trusted.
import ./estimate { Confidence, Estimate, Tally }
import ./study { Finding }

pub data Standing {
  sites: List<Text>,
  ranks: Ranks,
  survival: Estimate,
  gain: Estimate?,  // over digging nothing, so that option has none
}

// The rank that these runs gave, and the best and worst that endless runs might plausibly give.
pub data Ranks { best: Int, seen: Int, worst: Int }

// Returns the best option first. The first finding has to be for digging nothing.
pub fn rank(findings: [Finding]) -> List<Standing> {
  require findings.size >= 2

  single = Confidence.for_all(1)
  baseline = findings[0].tally.survival(single)
  ranks = ranks_by_tally(findings)
  standings = List.filled_by(findings.size, i => {
    survival = findings[i].tally.survival(single)
    Standing {
      sites: findings[i].sites,
      ranks: ranks.get(findings[i].tally) else panic("every tally has been ranked"),
      survival,
      gain: if i == 0 { none } else { survival.minus(baseline) },
    }
  })

  standings.sorted_by(standing => standing.ranks.seen)
}

// Some options that have the same tally.
data Tie { tally: Tally, survival: Estimate, options: Int }

// Options that tie share their ranks, so they're compared as one. There's at most one tie for each
// number of survivors, so comparing every two is less work than the runs were.
fn ranks_by_tally(findings: [Finding]) -> Map<Tally, Ranks> {
  var counts = Map<Tally, Int>()
  for finding in findings { counts.increment(finding.tally) }

  // Each option is compared with all the others, and among many some would stand out by luck alone.
  joint = Confidence.for_all(findings.size - 1)
  ties = counts.map((tally, options) => Tie { tally, survival: tally.survival(joint), options })
  Map.of(ties, tie => (tie.tally, ranks_among(ties, tie.survival)))
}

fn ranks_among(ties: [Tie], option: Estimate) -> Ranks {
  Ranks {
    best: 1 + count_options(ties, other => is_clearly_above(other, option)),
    seen: 1 + count_options(ties, other => other.value > option.value),
    worst: count_options(ties, other => not is_clearly_above(option, other)),
  }
}

fn count_options(ties: [Tie], is_counted: fn(Estimate) -> Bool) -> Int {
  ties.sum(tie => if is_counted(tie.survival) { tie.options } else { 0 })
}

fn is_clearly_above(a: Estimate, b: Estimate) -> Bool { a.minus(b).low > 0.0 }
