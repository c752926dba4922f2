// Simulates every option for a reserve, on all cores.
import parallel
import random
import ./estimate { Runs, Tally }
import ./lanes
import ./model { Model, Outcome, Species, Years }
import ./plain
import ./reserve { Newts, Pond, Reserve }
import ./stocking

// A batch is one core's job. Lanes sit idle while its last runs end, which favors large batches,
// but a study needs enough of them to keep every core busy.
const min_batch_size = 256
const max_batch_size = 4096
const wanted_batches = 30
const max_jobs_per_option = 500

// The most ponds that there's money for.
pub type Budget = Int where 1 <= it <= 2

// Every option is held in memory, and pairs grow with the square of the sites.
pub const max_sites_to_pair = 1000

pub fn can_list_options(sites: [Pond], budget: Budget) -> Bool {
  budget == 1 or sites.size <= max_sites_to_pair
}

pub data Settings {
  species: Species,
  years: Years,
  runs: Runs,
  seed: u64,
  budget: Budget = 1,
  stock: Newts = 0,          // carried into each new pond
  is_checked: Bool = false,  // whether each run is repeated by the plain version
}

// What became of one option. No sites means digging nothing.
pub data Finding { sites: List<Text>, tally: Tally, events: Int }

// What a checked run is compared with. It's a port so that a test can supply a run that differs.
pub port Reference {
  run(model: Model, seed: u64, number: Int) pure -> Outcome
}

pub type PlainVersion {}

pub PlainVersion is Reference {
  fn run(self, model: Model, seed: u64, number: Int) -> Outcome { plain.run(model, seed, number) }
}

default Reference = PlainVersion {}

data Totals { survived: Int = 0, events: Int = 0 }

// The first finding is for digging nothing. No option may have an obstacle to stocking it.
pub fn run(reserve: Reserve, settings: Settings) -> List<Finding> {
  proved require can_list_options(reserve.sites, settings.budget)

  options = list_options(reserve.sites, settings.budget)
  size = batch_size(settings.runs, options.size)
  parallel.filled_by(options.size, number => {
    // The intervals for differences take it that no two options share their random numbers.
    var seeds = random.stream(settings.seed, number)
    try_option(reserve.ponds, options[number], settings, seeds.next(), size)
  })
}

// Pairs come last, so that a larger budget leaves the other options with the same random numbers.
pub fn list_options(sites: [Pond], budget: Budget) -> List<List<Pond>> {
  proved require can_list_options(sites, budget)

  var options: List<List<Pond>> = [[]]
  for site in sites { options.push([site]) }
  if budget == 2 {
    for at, site in sites {
      for partner in sites[at + 1..] { options.push([site, partner]) }
    }
  }

  options
}

// Splits an option's runs evenly.
fn batch_size(runs: Runs, options: Int) -> Runs {
  batches = min(wanted_batches.ceil_div(options), runs.ceil_div(min_batch_size))
  runs.ceil_div(max(batches, runs.ceil_div(max_batch_size)))
}

fn try_option(
  ponds: List<Pond>,
  dug: List<Pond>,
  settings: Settings,
  seed: u64,
  size: Runs,
) -> Finding {
  stocked = stocking.starting_ponds(ponds, dug, settings.stock)
  model = Model(stocked, settings.species, settings.years)
  totals = parallel.fold(
    settings.runs.ceil_div(size),
    max_jobs_per_option,
    Totals {},
    (edit sum, batch) => {
      first = batch * size
      lanes.each_run(model, seed, first, min(size, settings.runs - first), (number, outcome) => {
        if settings.is_checked and outcome != Reference.run(model, seed, number) {
          panic("a run differs from the plain version's")
        }

        sum.survived += Int(outcome.has_survived())
        sum.events += outcome.events
      })
    },
    (edit sum, take part) => {
      sum.survived += part.survived
      sum.events += part.events
    },
  )

  Finding {
    sites: dug.map(site => site.name),
    tally: Tally { survived: totals.survived, runs: settings.runs },
    events: totals.events,
  }
}
