// Why the changes that `apply` makes to each pond add up to the change in the total.
part of lanes

// What a transfer adds to one pond.
spec fn change(pond: Int, from: Int, to: Int, amount: Int) -> Int {
  (if pond == to { amount } else { 0 }) - (if pond == from { amount } else { 0 })
}

// What a transfer at `pond` adds to the total of the first `ponds` ponds.
spec fn share(pond: Int, ponds: Int, amount: Int) -> Int {
  if 0 <= pond < ponds { amount } else { 0 }
}

proof fn total_after_transfer(
  before: [Ints],
  after: [Ints],
  k: Int,
  from: Int,
  to: Int,
  amount: Int,
) {
  require 0 <= k < width, before.size == after.size
  require every pond in 0..after.size {
    after[pond][k] == before[pond][k] + change(pond, from, to, amount)
  }

  claim lane_total(after, k)
    == lane_total(before, k) + share(to, after.size, amount) - share(from, after.size, amount)

  if after.size > 0 {
    total_after_transfer(before[..after.size - 1], after[..after.size - 1], k, from, to, amount)
  }
}
