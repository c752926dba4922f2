import ./reserve
import ./samples { newt, pond }

// There are enough ponds for two pages, and for a last group that isn't full.
fn row_of_ponds(capacity: reserve.Capacity) -> Model {
  Model(List.filled_by(37, i => pond(F64(i * 50), 0.0, capacity, 0)), newt, 1.0)
}

fn expect_counts_kept<n>(capacity: reserve.Capacity, changes: [(u8, u8, u32)]) {
  var ponds = Ponds.new<n>(row_of_ponds(capacity)), expected = List.filled(37, [u32(0); width])
  for (a, b, c) in changes {
    (at, k, count) = (a % 37, b % width, u32(capacity - c % (capacity + 1)))
    ponds.set_count(at, k, count)
    expected[at][k] = count
  }

  for at, row in expected {
    for k, count in row { expect ponds.count(at, k) == count }
  }
}

test "setting a count changes no other" (changes: List<(u8, u8, u32)>) {
  expect_counts_kept<1>(255, changes)
  expect_counts_kept<4>(reserve.max_capacity, changes)
}

test "a target that's on a boundary chooses the next pond with newts" {
  var ponds = Ponds.new<1>(row_of_ponds(9))
  occupied = [2, 3, 4, 31, 36]
  for i, at in occupied {
    for k in 0..width { ponds.set_count(at, k, u32(i + 1)) }
  }

  _ = ponds.add_up_rates()
  for i, at in occupied {
    chosen = ponds.choose(ponds.groups[at / 4].starts[at % 4])
    expect chosen.pond == [u32(at); width] and chosen.count == [u32(i + 1); width]
    expect ponds.terms_of(chosen.pond).lane(width - 1) == ponds.terms[at]
  }
}
