import ./model { Species }
import ./samples { Sketch, newt, pond, trio }

test "every run ends in time, with each pond between empty and full" (sketch: Sketch, seed: u64) {
  model = sketch.model()
  for outcome in simulate(model, seed, 0, 3) {
    expect 0.0 <= outcome.clock <= model.years
    for i, patch in model.patches { expect 0 <= outcome.newts[i] <= patch.capacity }
  }
}

test "with no births or deaths, newts spread out and the total stays" (seed: u64) {
  outcomes = simulate(Model(trio(), Species { ..newt, birth: 0.0, death: 0.0 }, 20.0), seed, 0, 20)
  expect outcomes.all(outcome => outcome.newts.sum() == 4)
  expect outcomes.any(outcome => outcome.newts[1] > 0)
}

test "with no births or moves, each newt dies once" (seed: u64) {
  model = Model(trio(), Species { ..newt, birth: 0.0, migration: 0.0 }, 1000.0)
  [outcome] = simulate(model, seed, 0, 1) else panic("one run was asked for")
  expect outcome.newts == [0, 0, 0] and outcome.events == 4 and not outcome.has_survived()
}

test "with no deaths, a pond fills and one that's cut off stays empty" (seed: u64) {
  model = Model([pond(0.0, 0.0, 5, 1), pond(1e8, 0.0, 5, 0)], Species { ..newt, death: 0.0 }, 1e3)
  [outcome] = simulate(model, seed, 0, 1) else panic("one run was asked for")
  expect outcome.newts == [5, 0] and outcome.events == 4 and outcome.has_survived()
}

test "the wait is endless when nothing can happen" {
  expect waiting_time(0.0, each(F32(6e-8), 0.5, 0.999_999_94)) == F64.infinity()
}
