test "the generator gives xoshiro128++'s reference outputs" {
  var stream = Stream { a: 1, b: 2, c: 3, d: 4 }
  for expected in [641, 1_573_767, 3_222_811_527, 3_517_856_514, 836_907_274, 4_247_214_768] {
    expect stream.next() == expected
  }
}

test "every fraction is the middle of its step" {
  for step in 0..1 << 23 {
    expect F64(to_fraction(u32(step) << 9)) == (F64(step) + 0.5) / 8_388_608.0
  }
}

test "fractions are as far from 0 as from 1" (bits: u32) {
  expect to_fraction(bits) + to_fraction(~bits) == 1.0
}

test "neighboring seeds and runs share no stream" {
  var seen = Set<Stream>()
  for seed in 0..30 {
    for run in 0..30 { seen.add(Stream(u64(seed), run)) }
  }

  expect seen.size == 900
}
