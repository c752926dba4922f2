import ./reserve

// The chance of each number of survivors, found by adding the newts one at a time.
fn exact_chances(count: Int, toll: Toll) -> List<F64> {
  dying = F64(toll) / 100.0
  var chances: List<F64> = [1.0]
  for _ in 0..count {
    chances.push(0.0)
    for living in reverse 1..chances.size {
      chances[living] = chances[living] * dying + chances[living - 1] * (1.0 - dying)
    }

    chances[0] *= dying
  }

  chances
}

fn tries(count: Newts, toll: Toll, how_many: Size) -> List<Int> {
  var rng = random.stream(count, toll)
  List.filled_by(how_many, _ => Int(survivors(count, toll, edit rng)))
}

test "evenly spaced fractions give each number of survivors its exact share" {
  (count, toll, steps) = (each(0, 1, 2, 9, 99, 400), each(1, 10, 50, 90, 99), 10_000)
  var seen = List.filled(count + 1, 0)
  for step in 0..steps {
    seen[search_outward(count, toll, (F64(step) + 0.5) / F64(steps))] += 1
  }

  for living, chance in exact_chances(count, toll) {
    expect F64(seen[living]).is_near(chance * F64(steps), 1.0)
  }
}

test "the table gives each number of survivors its exact share of the random bits" {
  for toll in 1..100 {
    for count in 0..=handful {
      // These bits are just inside the two ends of the share.
      var start = 0.0
      for living, chance in exact_chances(count, toll) {
        ends = [start + 4e-10, start + chance - 4e-10]
        start += chance
        if chance < 1e-9 { continue }
        for fraction in ends {
          bits = (fraction * 4_294_967_296.0).to_int() else panic("a fraction is finite")
          expect look_up(count, toll, u32(bits)) == living
        }
      }
    }
  }
}

test "in ponds of any size, survivors have the mean and the spread of independent newts" {
  (count, toll) =
    (each(3, 32, 33, 64, 65, 1000, 1024, 1025, 70_000, reserve.max_capacity), each(1, 37, 90))
  share = F64(100 - toll) / 100.0
  (mean, variance) = (F64(count) * share, F64(count) * share * (1.0 - share))
  scores = tries(count, toll, 2000).map(living => (F64(living) - mean) / variance.sqrt())

  // Each may be off by four standard errors. A square's variance is at most 2 + 1 / variance.
  expect scores.sum().abs() < 4.0 * F64(2000).sqrt()
  expect scores
    .sum(score => score * score)
    .is_near(2000.0, 4.0 * (2000.0 * (2.0 + 1.0 / variance)).sqrt())
}

test "the first and the last fraction both give a number that could happen" {
  (count, toll) = (each(1, 50, reserve.max_capacity), each(1, 50, 99))
  living = search_outward(count, toll, each(0.0, 1.0 - F64.epsilon() / 2.0))
  expect chance_of(living, count, toll) > 1e-30
}
