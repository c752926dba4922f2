import ./estimate { Confidence }
import ./exact
import ./plain
import ./samples { newt, pond }

const home = pond(0.0, 0.0, 4, 3)
const near = Pond { ..pond(50.0, 0.0, 5, 0), name: "near" }
const far = Pond { ..pond(900.0, 0.0, 5, 0), name: "far" }

fn settings(runs: Runs) -> Settings { Settings { species: newt, years: 4.0, runs, seed: 3 } }

test "each option's runs are counted once, however they fall into batches" {
  size = min_batch_size
  runs = each(1, size, size + 1, 3 * size - 1)
  outcomes = plain.simulate(Model([home, near], newt, 4.0), 5, 0, runs)
  expect try_option([home], [near], settings(runs), 5, size) == Finding {
    sites: ["near"],
    tally: Tally { survived: outcomes.count(outcome => outcome.newts.sum() > 0), runs },
    events: outcomes.sum(outcome => outcome.events),
  }
}

test "batches are as large as they can be while the cores have enough to share" {
  expect batch_size(10_000, 79) == 3334 and batch_size(2000, 31) == 2000
  expect batch_size(1000, 13) == 334 and batch_size(1000, 2) == 250
  expect batch_size(1, 2) == 1 and batch_size(1 << 56, 2) == max_batch_size
}

test "each option's interval holds its exact chance of survival" {
  findings = run(Reserve { ponds: [home], sites: [near, far] }, settings(5000))
  expect findings.map(finding => finding.sites) == [[], ["near"], ["far"]]
  ponds: List<List<Pond>> = [[home], [home, near], [home, far]]
  for i, finding in findings {
    estimate = finding.tally.survival(Confidence.for_all(findings.size))
    expect estimate.low < exact.survival(ponds[i], newt, 4.0) < estimate.high
  }
}

test "identical sites get runs of their own, and so does another seed" {
  twins = Reserve { ponds: [home], sites: [near, near] }
  findings = run(twins, settings(200))
  expect findings[1].events != findings[2].events
  expect run(twins, settings(200)) == findings
  expect run(twins, Settings { ..settings(200), seed: 4 }) != findings
}

test "a budget of two adds each pair once, and changes no other finding" {
  reserve = Reserve { ponds: [home], sites: [near, far, Pond { ..near, name: "twin" }] }
  findings = run(reserve, Settings { ..settings(50), budget: 2 })
  expect findings[..4] == run(reserve, settings(50))
  expect findings[4..].map(finding => finding.sites.join("+"))
    == ["near+far", "near+twin", "far+twin"]
}

test "a stepping stone and the pond beyond it are simulated together" {
  stone = pond(90.0, 0.0, 2, 0)
  beyond = pond(180.0, 0.0, 6, 0)
  findings =
    run(Reserve { ponds: [home], sites: [stone, beyond] }, Settings { ..settings(5000), budget: 2 })
  estimate = findings[3].tally.survival(Confidence.for_all(findings.size))
  expect estimate.low < exact.survival([home, stone, beyond], newt, 4.0) < estimate.high
}

test "with droughts, an interval holds each chance that's known" {
  (ponds, species, chance) = each(exact.known_chances())
  finding = try_option(ponds, [], Settings { species, years: 10.0, runs: 5000, seed: 0 }, 3, 1250)
  estimate = finding.tally.survival(Confidence.for_all(5))
  expect estimate.low < chance < estimate.high
}

test "stocking a deep site that's far away gives the chance that's known" {
  (stock, chance) = each((0, 0.2821), (2, 0.9111))
  reserve = Reserve {
    ponds: [Pond { ..pond(0.0, 0.0, 10, 6), dryness: 20.0 }],
    sites: [pond(2000.0, 0.0, 8, 0)],
  }

  species = Species { birth: 1.0, death: 0.25, migration: 0.1, range: 300.0 }
  findings = run(reserve, Settings { species, years: 10.0, runs: 5000, seed: 3, stock })
  for at, known in [0.2815, chance] {
    estimate = findings[at].tally.survival(Confidence.for_all(3))
    expect estimate.low < known < estimate.high
  }
}

test "each option is stocked afresh, and its interval holds its exact chance" {
  reserve = Reserve { ponds: [home], sites: [near, far] }
  findings = run(reserve, Settings { ..settings(5000), budget: 2, stock: 1 })
  (stocked_near, stocked_far) = (Pond { ..near, newts: 1 }, Pond { ..far, newts: 1 })
  ponds: List<List<Pond>> = [
    [home],
    [Pond { ..home, newts: 2 }, stocked_near],
    [Pond { ..home, newts: 2 }, stocked_far],
    [Pond { ..home, newts: 1 }, stocked_near, stocked_far],
  ]

  for at, start in ponds {
    estimate = findings[at].tally.survival(Confidence.for_all(ponds.size))
    expect estimate.low < exact.survival(start, newt, 4.0) < estimate.high
  }
}

test "stocking never changes the finding for digging nothing" {
  reserve = Reserve { ponds: samples.shallow_trio(), sites: [near, far] }
  expect run(reserve, Settings { ..settings(200), stock: each(1..=3) })[0]
    == run(reserve, settings(200))[0]
}
