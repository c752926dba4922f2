import ./exact
import ./reserve
import ./samples { Sketch, newt, pond, trio }

type Count = Int where 0 <= it <= 3 * width

test "any small reserve gives the plain version's runs" (
  sketch: Sketch,
  seed: u64,
  first: u32,
  count: Count,
) {
  model = sketch.model()
  expect simulate(model, seed, first, count) == plain.simulate(model, seed, first, count)
}

test "runs that die out early and runs that last can share a vector" {
  model = Model(trio(), newt, 6.0)
  count = each(1, width - 1, width, width + 1, 5 * width + 3)
  outcomes = simulate(model, 7, 0, count)
  expect outcomes == plain.simulate(model, 7, 0, count)
  if count > 1 {
    expect 0 < outcomes.count(outcome => outcome.has_survived()) < count
  }
}

test "a run doesn't depend on its lane or its neighbors" {
  model = Model(trio(), newt, 6.0)
  expect simulate(model, 7, 5, 2 * width) == simulate(model, 7, 0, 2 * width + 5)[5..]
}

test "the largest ponds are counted to the newt" {
  most = reserve.max_capacity
  model = Model([pond(0.0, 0.0, most, most), pond(9.0, 0.0, most, most - 1)], newt, 2e-6)
  outcomes = simulate(model, 1, 0, width)
  expect outcomes == plain.simulate(model, 1, 0, width)
  expect outcomes.all(outcome => outcome.events > 20)
}

test "runs end in each state as often as the exact equations say" {
  years = each(0.3, 2.5)
  runs = 20_000
  var seen = Map<exact.State, Int>()
  for outcome in simulate(Model(trio(), newt, years), 11, 0, runs) { seen.increment(outcome.newts) }

  // This is Pearson's test, with the states that are too rare for it taken together.
  var chi_squared = 0.0, cells = 0, rare_expected = F64(runs), rare_seen = runs
  for state, chance in exact.chances(trio(), newt, years) {
    (expected, count) = (chance * F64(runs), seen.get(state) else 0)
    if expected < 50.0 { continue }
    chi_squared += (F64(count) - expected).powi(2) / expected
    cells += 1
    rare_expected -= expected
    rare_seen -= count
  }

  chi_squared += (F64(rare_seen) - rare_expected).powi(2) / rare_expected
  expect cells >= 20
  expect chi_squared < F64(cells) + 4.0 * F64(2 * cells).sqrt()
}
