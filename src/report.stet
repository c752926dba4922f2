// Writes a ranking as a table for a terminal.
import parallel
import unicode
import ./estimate { Estimate, Runs }
import ./ranking { Ranks, Standing }
import ./reserve { Newts, Pond, Reserve }
import ./stocking
import ./study { Finding, Settings }
import ./toll { Toll }

const chart_width = 24

pub fn write(reserve: Reserve, findings: [Finding], settings: Settings) -> Text {
  standings = ranking.rank(findings)
  [
    heading(reserve, findings, settings),
    table_of(standings, settings.runs),
    verdict(standings),
  ].join("\n")
}

fn heading(reserve: Reserve, findings: [Finding], settings: Settings) -> Text {
  species = settings.species
  events = findings.sum(finding => finding.events) / findings.size / settings.runs
  "Chance that any newts are left in year {settings.years}, with 95% intervals\n"
    + "Yearly rates: birth {species.birth}, death {species.death}, "
    + "migration {species.migration} (halved at {species.range} m)\n"
    + drought_line(reserve, species.toll)
    + stock_line(reserve.ponds, settings.stock)
    + "{settings.runs.with_noun("run", "runs")} for each option, "
    + "{events.with_noun("event", "events")} in an average run, seed {settings.seed}\n"
}

// It's empty if droughts play no part in the study.
fn drought_line(reserve: Reserve, toll: Toll) -> Text {
  ponds = reserve.ponds.count(pond => pond.dryness > 0.0)
  sites = reserve.sites.count(site => site.dryness > 0.0)
  if toll == 0 or ponds + sites == 0 { return "" }

  "Droughts dry {ponds} of {reserve.ponds.size} ponds and {sites} of {reserve.sites.size} sites, "
    + "with a toll of {toll}%\n"
}

fn stock_line(ponds: [Pond], stock: Newts) -> Text {
  if stock == 0 { return "" }

  donor = ponds[stocking.find_donor(ponds)]
  "Each new pond is stocked with {stock.with_noun("newt")} from {label([donor.name])}\n"
}

fn table_of(standings: [Standing], runs: Runs) -> Text {
  // There are enough places to show a single run, so only a clean sweep reads as 100%.
  places = max("{runs - 1}".size - 2, 1)
  axis = Axis.around(standings)
  var rows: List<List<Text>> = [
    ["Rank", "Could be", "Dig", "Survival %", "Gain in points", axis.labels()],
  ]
  for standing in standings {
    rows.push([
      "{standing.ranks.seen}",
      rank_range(standing.ranks),
      option_name(standing.sites),
      percentages(standing.survival, places, signed: false),
      standing.gain.map(gain => percentages(gain, places, signed: true)) else "",
      axis.bar(standing.survival),
    ])
  }

  unicode.format_table(rows, [:right, :left, :left, :right, :right, :left])
}

fn rank_range(ranks: Ranks) -> Text {
  if ranks.best == ranks.worst { "{ranks.best}" } else { "{ranks.best}-{ranks.worst}" }
}

fn option_name(sites: [Text]) -> Text {
  if sites.is_empty() { "(nothing)" } else { sites.join(" + ") }
}

// An option's name as its row shows it. A table leaves out some characters and replaces others, and
// spaces at the end of a cell can't be told from its padding.
fn label(sites: [Text]) -> Text {
  unicode.format_table([[option_name(sites)]], [:left]).trim_end()
}

// Returns a label that two of these options would share.
pub fn repeated_label(options: [List<Pond>]) -> Text? {
  first_repeat(parallel.filled_by(options.size, at => label(options[at].map(site => site.name))))
}

fn first_repeat(labels: [Text]) -> Text? {
  var seen = Set<Str>()
  for text in labels {
    if not seen.add(text) { return text }
  }

  none
}

// The interval's ends are rounded outward, so that it never looks narrower than it is.
fn percentages(estimate: Estimate, places: Int, signed: Bool) -> Text {
  scale = F64(10).powi(places)
  figures = [
    (estimate.value * 100.0 * scale).round(),
    (estimate.low * 100.0 * scale).floor(),
    (estimate.high * 100.0 * scale).ceil(),
  ].map(units => {
    sign = if units < 0.0 { "-" } else if signed and units > 0.0 { "+" } else { "" }
    "{sign}{(units.abs() / scale).to_fixed(places)}"
  })

  "{figures[0]} ({figures[1]} to {figures[2]})"
}

fn verdict(standings: [Standing]) -> Text {
  contenders = standings.filter(standing => standing.ranks.best == 1)
  if contenders is [winner] { return "Clearly the best: {label(winner.sites)}\n" }

  "Too close to call: {contenders.size} options could be the best. Try a larger --runs.\n"
}

// The chart's range, in whole percent.
data Axis { low: Int, high: Int } where 0 <= low < high <= 100

// Returns the narrowest range of whole tens that holds every interval.
fn Axis.around(standings: [Standing]) -> Axis {
  var low = 90, high = 10
  for standing in standings {
    while F64(low) > standing.survival.low * 100.0 { low -= 10 }
    while F64(high) < standing.survival.high * 100.0 { high += 10 }
  }

  Axis { low, high }
}

fn Axis.labels(self) -> Text { "{@low}%".pad_end(chart_width - 2) + "{@high}%".pad_start(4) }

fn Axis.bar(self, estimate: Estimate) -> Text {
  (low, middle, high) = (@column(estimate.low), @column(estimate.value), @column(estimate.high))
  bar = " ".repeat(low) + "-".repeat(middle - low) + "o" + "-".repeat(high - middle)
  "|{bar.pad_end(chart_width)}|"
}

fn Axis.column(self, fraction: F64) -> Int {
  share = (fraction * 100.0 - F64(@low)) / F64(@high - @low)
  (share * F64(chart_width)).to_int_clamped(0, chart_width - 1)
}
