// Simulates every option for a reserve, on all cores.
import parallel
import random
import ./estimate { Runs, Tally }
import ./lanes
import ./model { Model, Species, Years }
import ./plain
import ./reserve { Pond, Reserve }

// A batch is one core's job. It fills the lanes eight times over, so they're seldom masked out.
const batch_size = 256
const max_jobs_per_option = 500

// The most ponds that there's money for.
pub type Budget = Int where 1 <= it <= 2

pub data Settings {
  species: Species,
  years: Years,
  runs: Runs,
  seed: u64,
  budget: Budget = 1,
  is_checked: Bool = false,  // whether each run is repeated by the plain version
}

// What became of one option. No sites means digging nothing.
pub data Finding { sites: List<Text>, tally: Tally, events: Int }

data Totals { survived: Int = 0, events: Int = 0 }

// The first finding is for digging nothing.
pub fn run(reserve: Reserve, settings: Settings) -> List<Finding> {
  options = list_options(reserve.sites, settings.budget)
  parallel.filled_by(options.size, number => {
    // The intervals for differences take it that no two options share their random numbers.
    var seeds = random.stream(settings.seed, number)
    try_option(reserve.ponds, options[number], settings, seeds.next())
  })
}

// Pairs come last, so that a larger budget leaves the other options with the same random numbers.
fn list_options(sites: [Pond], budget: Budget) -> List<List<Pond>> {
  var options: List<List<Pond>> = [[]]
  for site in sites { options.push([site]) }
  if budget == 2 {
    for at, site in sites {
      for partner in sites[at + 1..] { options.push([site, partner]) }
    }
  }

  options
}

fn try_option(ponds: List<Pond>, dug: List<Pond>, settings: Settings, seed: u64) -> Finding {
  model = Model(ponds + dug, settings.species, settings.years)
  totals = parallel.fold(
    settings.runs.ceil_div(batch_size),
    max_jobs_per_option,
    Totals {},
    (edit sum, batch) => {
      first = batch * batch_size
      count = min(batch_size, settings.runs - first)
      outcomes = lanes.simulate(model, seed, first, count)
      if settings.is_checked and outcomes != plain.simulate(model, seed, first, count) {
        panic("a run differs from the plain version's")
      }

      for outcome in outcomes {
        sum.survived += Int(outcome.has_survived())
        sum.events += outcome.events
      }
    },
    (edit sum, take part) => {
      sum.survived += part.survived
      sum.events += part.events
    },
  )

  Finding {
    sites: dug.map(site => site.name),
    tally: Tally { survived: totals.survived, runs: settings.runs },
    events: totals.events,
  }
}
