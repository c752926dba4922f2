// newts RESERVE.csv
//
// Ranks the sites where a pond could be dug, by how often the newts survive in simulated futures.
import cli
import io
import system
import ./estimate { max_runs }
import ./model { Distance, Rate, Species, Years, default_toll }
import ./report
import ./reserve { Newts, Pond, Reserve }
import ./reserve_file
import ./stocking
import ./study { Budget, Settings }
import ./toll { Toll }

// With fewer runs, luck alone names a winner too often.
type RunsSetting = Int where 10 <= it <= max_runs

// A rate as a warden may give it. The simulation takes a wider range, but loses the rarer events.
// It's read from text, since cli's own complaint about a float suggests 1e-8.
data RateSetting { rate: Rate }

RateSetting is Shown {
  fn text(self) -> Text { "{@rate}" }
}

RateSetting is FromText {
  misfit = "must be 0, or from 0.0001 to 100"

  fn read(text: Str) -> RateSetting? {
    rate = try text.to_float()
    if rate == 0.0 or 0.0001 <= rate <= 100.0 { RateSetting { rate } } else { none }
  }
}

// Ranks new ponds by how much they help newts survive. RESERVE is a CSV file with the columns kind
// (pond or site), name, x and y (in meters), capacity, newts and, optionally, dries (times in a
// century).
data Options {
  file: cli.File,
  dig: Budget = 1,           // how many ponds there's money for, where 2 allows at most 1,000 sites
  stock: Newts = 0,          // newts carried into each new pond, from the pond with the most
  runs: RunsSetting = 1000,  // simulated futures for each option
  years: Years = 100.0,      // how long the newts have to last
  seed: u64 = 1,             // another seed gives other futures

  // a newt's young in a year, with no crowding (0, or 0.0001 to 100)
  birth: RateSetting = RateSetting { rate: 1.0 },
  // a newt's yearly death rate (0, or 0.0001 to 100)
  death: RateSetting = RateSetting { rate: 0.75 },
  // a newt's yearly rate of moving to a pond next door (0, or 0.0001 to 100)
  migration: RateSetting = RateSetting { rate: 0.1 },

  range: Distance = 300.0,    // the distance that halves migration
  toll: Toll = default_toll,  // a newt's chance of dying when its pond dries
  check: Bool,                // repeat each run without vectors, and stop if one differs
}

Options is cli.Cli {
  file as "RESERVE",
  birth as "--birth RATE",
  death as "--death RATE",
  migration as "--migration RATE",
  range as "--range METERS",
  toll as "--toll PERCENT"
}

fn Options.settings(self) -> Settings {
  Settings {
    species: Species {
      birth: @birth.rate,
      death: @death.rate,
      migration: @migration.rate,
      range: @range,
      toll: @toll,
    },
    years: @years,
    runs: @runs,
    seed: @seed,
    budget: @dig,
    stock: @stock,
    is_checked: @check,
  }
}

fn main() -> u8 {
  options = cli.read<Options>("newts") catch e { return cli.report(e) }
  text = io.read_text(options.file.path()) catch e { return io.report(2, "newts: {e}") }
  settings = options.settings()
  ground = accept_reserve(text, settings) catch refusal {
    return io.report(refusal.exit_code, "newts: {system.unquoted_line(refusal.message)}")
  }

  io.write_stdout(report.write(ground, study.run(ground, settings), settings)) catch e {
    return io.report(3, "newts: the report is incomplete: {e}")
  }

  0
}

data Refusal { exit_code: u8, message: Text }

fn invalid_reserve(message: Str) -> Refusal { Refusal { exit_code: 1, message } }

fn bad_setting(message: Str) -> Refusal { Refusal { exit_code: 2, message } }

// Returns a reserve that can be studied with these settings. The refusals come in the order that
// NOTES.md gives, which starts with what's wrong whatever the settings.
fn accept_reserve(text: Str, settings: Settings) -> Reserve {
  claim if succeeds { study.can_list_options(result.sites, settings.budget) }

  ground = reserve_file.parse(text) catch e { fail invalid_reserve(e.message) }
  refuse_repeated_label(ground.sites, budget: 1)
  refuse_too_many_sites(ground.sites, settings.budget)
  if settings.budget == 2 { refuse_repeated_label(ground.sites, budget: 2) }
  refuse_large_stock(ground, settings)
  ground
}

fn refuse_repeated_label(sites: [Pond], budget: Budget) {
  proved require study.can_list_options(sites, budget)

  if report.repeated_label(study.list_options(sites, budget)) is some(label) {
    fail invalid_reserve("two options would both be shown as \"{label}\", so rename a site")
  }
}

fn refuse_too_many_sites(sites: [Pond], budget: Budget) {
  claim if succeeds { study.can_list_options(sites, budget) }

  if not study.can_list_options(sites, budget) {
    fail bad_setting(
      "--dig 2 allows at most {study.max_sites_to_pair.with_commas()} sites, "
        + "and this reserve has {sites.size.with_commas()}"
    )
  }
}

// Says what's wrong with the first option that can't be stocked.
fn refuse_large_stock(ground: Reserve, settings: Settings) {
  proved require study.can_list_options(ground.sites, settings.budget)

  stock = settings.stock
  if stock == 0 { return }  // There may be millions of options to list.

  donor = ground.ponds[stocking.find_donor(ground.ponds)]
  for dug in study.list_options(ground.sites, settings.budget) {
    obstacle = stocking.obstacle(donor, dug, stock) else continue
    fail bad_setting(match obstacle {
      :too_few_newts => "--stock {stock} would take {(stock * dug.size).with_noun("newt")} "
        + "from \"{donor.name}\", which has only {donor.newts.with_commas()}"
      :too_small(site) => "--stock {stock} won't fit in \"{site.name}\", "
        + "which has room for only {site.capacity.with_commas()}"
    })
  }
}
