// Puts the options in order, and says how far that order can be trusted.
import ./estimate { Confidence, Estimate }
import ./study { Finding }

pub data Standing {
  sites: List<Text>,
  ranks: Ranks,
  survival: Estimate,
  gain: Estimate?,  // over digging nothing, so that option has none
}

// The rank that these runs gave, and the best and worst that endless runs might plausibly give.
pub data Ranks { best: Int, seen: Int, worst: Int }

// Returns the best option first. The first finding has to be for digging nothing.
pub fn rank(findings: [Finding]) -> List<Standing> {
  require findings.size >= 2

  single = Confidence.for_all(1)
  baseline = findings[0].tally.survival(single)

  // Each option is compared with all the others, and among many some would stand out by luck alone.
  joint = Confidence.for_all(findings.size - 1)
  field = findings.map(finding => finding.tally.survival(joint))

  standings = List.filled_by(findings.size, i => {
    survival = findings[i].tally.survival(single)
    Standing {
      sites: findings[i].sites,
      ranks: ranks_among(field, field[i]),
      survival,
      gain: if i == 0 { none } else { survival.minus(baseline) },
    }
  })

  standings.sorted_by(standing => standing.ranks.seen)
}

// Options that tie share a rank.
fn ranks_among(field: [Estimate], option: Estimate) -> Ranks {
  Ranks {
    best: 1 + field.count(other => is_clearly_above(other, option)),
    seen: 1 + field.count(other => other.value > option.value),
    worst: field.size - field.count(other => is_clearly_above(option, other)),
  }
}

fn is_clearly_above(a: Estimate, b: Estimate) -> Bool { a.minus(b).low > 0.0 }
