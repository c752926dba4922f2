import ./exact
import ./model { Species }
import ./reserve
import ./samples { Sketch, newt, pond, shallow_trio, trio }

type Count = Int where 0 <= it <= 3 * width

// Returns the runs in order. Each has to be passed on just once, and to equal the plain version's.
fn checked_runs(model: Model, seed: u64, first: Size, count: Size) -> List<Outcome> {
  var outcomes: List<Outcome?> = List.filled(count, none)
  each_run(model, seed, first, count, (number, outcome) => {
    expect outcomes[number - first] is none and outcome == plain.run(model, seed, number)
    for at, patch in model.patches { expect 0 <= outcome.newts[at] <= patch.capacity }
    outcomes[number - first] = outcome
  })

  outcomes.map(outcome => outcome else panic("a run wasn't passed on"))
}

test "any small reserve gives the plain version's runs" (
  sketch: Sketch,
  seed: u64,
  first: u32,
  count: Count,
) {
  _ = checked_runs(sketch.model(), seed, first, count)
}

test "any model that the types allow gives the plain version's runs" (
  drawn: Model,
  seed: u64,
  first: Size,
) {
  // Its rates can be enormous, so it's given only the time for some dozens of events.
  fastest = drawn.patches.map(patch => {
    room = F64(patch.capacity)
    room * (room * F64(patch.fertility) + F64(drawn.death) + F64(patch.leaving))
  })

  model = Model { ..drawn, years: min(drawn.years, 50.0 / (fastest.max() else 0.0).abs()) }
  _ = checked_runs(model, seed, first, 3)
}

test "runs that die out early and runs that last can share a vector" {
  model = Model(each(trio(), shallow_trio()), newt, 6.0)
  count = each(1, width - 1, width, width + 1, 5 * width + 3)
  outcomes = checked_runs(model, 7, 0, count)
  if count > 1 {
    expect 0 < outcomes.count(outcome => outcome.has_survived()) < count
  }
}

test "a run doesn't depend on its lane or its neighbors" {
  model = Model(each(trio(), shallow_trio()), newt, 6.0)
  expect checked_runs(model, 7, 5, 2 * width) == checked_runs(model, 7, 0, 2 * width + 5)[5..]
}

test "runs are numbered on from the largest first number" {
  model = Model(trio(), newt, 1.0)
  _ = checked_runs(model, 7, 1 << 56, 3)
}

test "the largest ponds are counted to the newt" {
  most = reserve.max_capacity
  model = Model([pond(0.0, 0.0, most, most), pond(9.0, 0.0, most, most - 1)], newt, 2e-6)
  outcomes = checked_runs(model, 1, 0, width)
  expect outcomes.all(outcome => outcome.events > 20)
}

test "counts are right on both sides of the most that a byte holds" {
  capacity = each(255, 256, 257, 65_536)
  ponds = [pond(0.0, 0.0, 3, 1), pond(9.0, 0.0, capacity, capacity - 1), pond(0.0, 9.0, 200, 200)]
  model = Model(ponds, Species { ..newt, birth: 9.0, death: 0.002 }, 30.0 / F64(capacity))
  _ = checked_runs(model, 2, 0, width)
}

test "any number of ponds gives the plain version's runs" {
  size = each(4, 5, 32, 33, 70)
  ponds = List.filled_by(size, i => pond(F64(i % 8 * 70), F64(i * 9), 1 + i % 5, i % 2))
  model = Model(ponds, newt, 1.0)
  _ = checked_runs(model, 3, 0, width + 9)
}

test "rates that are losing digits still give the plain version's runs, given time enough" {
  rate = each(3e-45, 1e-41, 1e-38, 1e-30, 1e-20)
  ponds = each(trio(), shallow_trio()) + [pond(9.0, 9.0, 2, 0)]
  model = Model(ponds, Species { ..newt, birth: 0.0, death: rate, migration: rate }, 1e300)
  _ = checked_runs(model, 4, 0, 500)
}

test "an empty pond isn't chosen when the target rounds up to the total" {
  // A search found this run. Its first wait is finite, and its first target is the whole rate.
  number = 6_438_278
  species = Species { ..newt, birth: 0.0, death: 1e-41, migration: 0.0 }
  model = Model([pond(0.0, 0.0, 1, 1), pond(9.0, 0.0, 1, 0)], species, 1e300)
  [outcome] = checked_runs(model, 4, number, 1) else panic("one run was asked for")
  expect outcome.events == 1
}

test "droughts give the plain version's runs in ponds of any size, and in many of them" {
  (size, capacity) = (each(3, 37), each(32, 255, 1024, reserve.max_capacity))
  ponds = List.filled_by(size, i => reserve.Pond {
    ..pond(F64(i * 70), 0.0, capacity, capacity - i % 2),
    dryness: [100.0, 0.0, 45.0][i % 3],
  })

  rate = 1.0 / F64(capacity)
  species = Species { birth: rate, death: rate, migration: rate, range: 100.0, toll: 30 }
  outcomes = checked_runs(Model(ponds, species, 3.0), 6, 0, 9)
  expect outcomes.any(outcome => outcome.droughts > 1 and outcome.events > 1)
}

test "a drought comes at the same moment among a million newts as among ten" {
  species = Species { birth: 0.0, death: 0.0001, migration: 0.0, range: 1.0, toll: 100 }
  [few, many] = [10, 1_000_000].map(newts => {
    lake = reserve.Pond { ..pond(0.0, 0.0, 1_000_000, newts), dryness: 100.0 }
    checked_runs(Model([lake], species, 100.0), 8, 0, width)
  }) else panic("there are two reserves")

  expect few.map(outcome => outcome.clock) == many.map(outcome => outcome.clock)
  expect many.all(outcome => outcome.droughts == 1 and not outcome.has_survived())
}

test "droughts take no time once the ponds that dry are empty, however many years are left" {
  years = each(1e12, 1e300)
  species = Species { birth: 0.0, death: 0.0, migration: 0.0, range: 1.0, toll: 100 }
  for outcome in checked_runs(Model(shallow_trio(), species, years), 9, 0, width) {
    expect outcome.newts == [0, 0, 1] and outcome.events == 0 and outcome.droughts == 1
  }
}

test "a pond that has stood empty for ages dries as soon as a newt is in it" {
  ponds = [pond(0.0, 0.0, 1, 1), reserve.Pond { ..pond(1e3, 0.0, 1, 0), dryness: 0.01 }]
  species = Species { birth: 0.0, death: 0.0, migration: 0.0001, range: 1.0, toll: 100 }
  for outcome in checked_runs(Model(ponds, species, 1e19), 10, 0, width) {
    expect outcome.newts == [0, 0] and outcome.events == 1 and outcome.droughts == 1
  }
}

fn Lanes.counts(self, k: Int, model: Model) -> List<Int> {
  List.filled_by(model.patches.size, at => Int(@ponds.count(at, k)))
}

// With a toll of 100, a pond that still has a newt can't have dried.
fn expect_drought_rules_kept(model: Model, before: [Int], after: [Int]) {
  for at, patch in model.patches {
    expect after[at] <= before[at]
    if after[at] == before[at] { continue }
    expect patch.dryness > 0.0
    for other, its in model.patches {
      if model.toll == 100 and its.dryness >= patch.dryness { expect after[other] == 0 }
    }
  }
}

// Tries the first events of `runs` lanes and one that's masked out, and returns how many were
// moves.
fn expect_rules_kept<count_bytes, with_droughts>(model: Model, seed: u64, runs: Int) -> Int {
  var lanes = Lanes.new<count_bytes, with_droughts>(model), moves = 0
  for k in 0..runs { lanes.start(k, model, seed, k) }
  for _ in 0..20 {
    before = List.filled_by(min(runs + 1, width), k => lanes.counts(k, model))
    var peek = copy lanes
    peek.find_waits()
    Choices { moving, drying, .. } = peek.take_events(model.death, model.years)
    moves += moving.count_ones()
    late = lanes.step(model)
    for k, earlier in before {
      counts = lanes.counts(k, model)
      for at, count in counts { expect 0 <= count <= model.patches[at].capacity }

      is_idle = late != 0 or (lanes.running >> k) & 1 == 0
      if (drying >> k) & 1 == 1 {
        expect not is_idle
        expect_drought_rules_kept(model, earlier, counts)
      } else {
        change = (counts.sum() - earlier.sum()).abs()
        expect change == if is_idle or (moving >> k) & 1 == 1 { 0 } else { 1 }
      }

      if (late >> k) & 1 == 1 { lanes.mask_out(k, model) }
    }
  }

  moves
}

test "after each event every pond is between empty and full, and a move has kept the total" (
  sketch: Sketch,
  seed: u64,
) {
  _ = expect_rules_kept<1, 1>(sketch.model(), seed, 8)
  _ = expect_rules_kept<4, 1>(sketch.model(), seed, 8)
}

// Ponds that are empty, full, or a newt from either, so that counts carry between bytes.
fn crowded_reserve(size: Int, capacity: reserve.Capacity) -> Model {
  ponds = List.filled_by(size, i => {
    pond(F64(i % 8 * 70), F64(i * 9), capacity, [capacity, 0, capacity - 1, 1, capacity][i % 5])
  })

  // The few free places have as many births as there are deaths.
  Model(ponds, Species { ..newt, birth: 0.7 * F64(min(capacity, 1_000_000)) }, 50.0)
}

test "large ponds, and many ponds, stay between empty and full, and a move keeps their total" {
  (size, capacity) = (each(3, 33, 70), each(2, 255, 256, 65_536, reserve.max_capacity))
  model = crowded_reserve(size, capacity)
  moves = if capacity < 256 {
    expect_rules_kept<1, 0>(model, 5, width)
  } else {
    expect_rules_kept<4, 0>(model, 5, width)
  }

  expect moves > 0
}

test "runs end in each state as often as the exact equations say" {
  (ponds, years) = (each(trio(), shallow_trio()), each(0.3, 2.5))
  species = Species { ..newt, toll: 60 }
  runs = 20_000
  var seen = Map<exact.State, Int>()
  for outcome in checked_runs(Model(ponds, species, years), 11, 0, runs) {
    seen.increment(outcome.newts)
  }

  // This is Pearson's test, with the states that are too rare for it taken together.
  var chi_squared = 0.0, cells = 0, rare_expected = F64(runs), rare_seen = runs
  for state, chance in exact.chances(ponds, species, years) {
    (expected, count) = (chance * F64(runs), seen.get(state) else 0)
    if expected < 50.0 { continue }
    chi_squared += (F64(count) - expected).powi(2) / expected
    cells += 1
    rare_expected -= expected
    rare_seen -= count
  }

  chi_squared += (F64(rare_seen) - rare_expected).powi(2) / rare_expected
  expect cells >= 20
  expect chi_squared < F64(cells) + 4.0 * F64(2 * cells).sqrt()
}
