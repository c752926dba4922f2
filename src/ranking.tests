import random
import ./estimate { Tally }

type Survivors = Int where 0 <= it <= 1000

// Ranks options that had 1,000 runs each, and are named by their positions.
fn standings(survivors: [Int]) -> List<Standing> {
  rank(List.filled_by(survivors.size, i => Finding {
    sites: ["{i}"],
    tally: Tally { survived: survivors[i], runs: 1000 },
    events: 0,
  }))
}

fn summary(survivors: [Int]) -> Text {
  standings(survivors)
    .map(s => "{s.sites[0]}:{s.ranks.seen}({s.ranks.best}-{s.ranks.worst})")
    .join(" ")
}

test summary {
  [100, 900, 500]       => "1:1(1-1) 2:2(2-2) 0:3(3-3)"
  [100, 500, 510]       => "2:1(1-2) 1:2(1-2) 0:3(3-3)"
  [500, 540, 580]       => "2:1(1-2) 1:2(1-3) 0:3(2-3)"
  [510, 500]            => "0:1(1-2) 1:2(1-2)"
  [0, 0, 0]             => "0:1(1-3) 1:1(1-3) 2:1(1-3)"
  [10, 1000, 700, 1000] => "1:1(1-2) 3:1(1-2) 2:3(3-3) 0:4(4-4)"
}

test "gains are over digging nothing, wherever that ranks" {
  gains = standings([500, 400, 750]).map(standing => standing.gain?.value.to_fixed(2) else "none")
  expect gains == ["0.25", "none", "-0.10"]
}

test "more survivors rank higher, and a rank is within its range" (
  baseline: Survivors,
  first: Survivors,
  rest: List<Survivors>,
) {
  ranked = standings([Int(baseline), first] + rest.map(n => Int(n)))
  expect Set.of(ranked.map(standing => standing.sites)).size == rest.size + 2
  for i, standing in ranked {
    expect 1 <= standing.ranks.best <= standing.ranks.seen <= i + 1 <= standing.ranks.worst
    expect standing.ranks.worst <= ranked.size
    if i > 0 {
      expect ranked[i - 1].survival.value >= standing.survival.value
    }
  }
}

// Numbers of survivors that are often the same, and often too close to call.
type Bunched = Int where 0 <= it <= 12

test "ranks are those of comparing each option with every other" (
  baseline: Survivors,
  first: Survivors,
  rest: List<Bunched>,
) {
  survivors = [Int(baseline), first] + rest.map(n => 400 + 20 * n)
  joint = Confidence.for_all(survivors.size - 1)
  field = survivors.map(survived => Tally { survived, runs: 1000 }.survival(joint))
  for standing in standings(survivors) {
    at = standing.sites[0].to_int() else panic("options are named by their positions")
    expect standing.ranks == Ranks {
      best: 1 + field.count(other => other.minus(field[at]).low > 0.0),
      seen: 1 + survivors.count(other => other > survivors[at]),
      worst: field.size - field.count(other => field[at].minus(other).low > 0.0),
    }
  }
}

test "among equal options, luck seldom rules one out of first place" {
  var rng = random.new(1), ruled_out = 0
  trials = 200
  for _ in 0..trials {
    survivors = List.filled_by(13, _ => rng.bytes(1000).count(byte => byte < 128))
    ruled_out += standings(survivors).count(standing => standing.ranks.best > 1)
  }

  expect ruled_out < 13 * trials * 5 / 100
}

test "the pairs of 400 sites are ranked within a test's time limit" {
  ranked = standings(List.filled_by(80_201, i => 400 + i % 200))
  expect ranked.size == 80_201
    and ranked[0].ranks.best == 1
    and ranked[80_200].ranks.worst == 80_201
}
