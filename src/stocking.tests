import ./samples { pond }

const small = pond(500.0, 0.0, 4, 0)
const large = pond(9e8, 0.0, 30, 0)

// Each pond has more room than the last, so the donor can't be chosen by its capacity.
fn counts_after(newts: [Newts], dug: [Pond], stock: Newts) -> List<Int> {
  ponds = List.filled_by(newts.size, at => pond(0.0, 0.0, 20 + at, newts[at]))
  starting_ponds(ponds, dug, stock).map(stocked => Int(stocked.newts))
}

test "newts come from the first of the ponds that have the most" {
  expect counts_after([5, 12, 12, 0], [large], 3) == [5, 9, 12, 0, 3]
}

test "both of a pair are stocked from one pond, though that leaves another with more" {
  expect counts_after([11, 12], [small, large], 3) == [11, 6, 3, 3]
}

test "stocking may empty the donor and fill a site" {
  expect counts_after([8], [small, large], 4) == [0, 4, 4]
}

test "digging nothing carries none, however large the stock" {
  expect counts_after([5, 12], [], reserve.max_capacity) == [5, 12]
}

test "one newt too many is an obstacle, for the donor or for either site" {
  donor = pond(0.0, 0.0, 20, 11)
  expect obstacle(donor, [large], 11) is none
  expect obstacle(donor, [large], 12) == :too_few_newts
  expect obstacle(donor, [large, large], 6) == :too_few_newts
  expect obstacle(donor, [small, large], 5) == :too_small(small)
  expect obstacle(donor, [large, small], 5) == :too_small(small)
}
