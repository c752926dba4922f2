// What the packed counts and the pages of terms stand for.
part of ponds

// The capacity of a pond, or 0 for one that only fills up the last group.
pub spec fn room_in(model: Model, pond: Int) -> Int {
  if 0 <= pond < model.patches.size { model.patches[pond].capacity } else { 0 }
}

pub spec fn terms_in(model: Model, pond: Int) -> Terms {
  patch = model.patches.get(pond) else return Terms { capacity: 0.0, fertility: 0.0, leaving: 0.0 }
  Terms { capacity: F32(patch.capacity), fertility: patch.fertility, leaving: patch.leaving }
}

spec fn Page.terms(self, at: Int) -> Terms {
  require 0 <= at < 32

  Terms { capacity: @capacity[at], fertility: @fertility[at], leaving: @leaving[at] }
}

spec fn has_terms(model: Model, terms: [Terms], pages: [Page]) -> Bool {
  opaque

  terms.size == model.patches.size
    and (every pond in 0..terms.size { identical(terms[pond], terms_in(model, pond)) })
    and every pond in 0..32 * pages.size {
      identical(pages[pond / 32].terms(pond % 32), terms_in(model, pond))
    }
}

proof fn terms_give_rate(model: Model, pond: Int, count: u32) {
  require pond >= 0, count <= room_in(model, pond)
  claim terms_in(model, pond).pond_rate(to_float(count), model.death)
    == rules.rate_of(model, pond, count)
}

proof fn empty_ponds_have_no_rate(model: Model) {
  claim every pond in 0..model.patches.size { rules.rate_of(model, pond, 0) == 0.0 }
}

spec fn byte_of(word: u32, place: Int) -> u32 {
  match place {
    0 => word & 255
    1 => (word >> 8) & 255
    2 => (word >> 16) & 255
    else => word >> 24
  }
}

// The count whose bytes are at this place in four words, starting with its lowest.
spec fn joined(a: u32, b: u32, c: u32, d: u32, place: Int) -> u32 {
  opaque

  byte_of(a, place)
    | (byte_of(b, place) <<% 8)
    | (byte_of(c, place) <<% 16)
    | (byte_of(d, place) <<% 24)
}

spec fn word_of<n>(bytes: [Words; n], b: Int, k: Int) -> u32 {
  require 0 <= k < width

  if 0 <= b < n { bytes[b][k] } else { 0 }
}

// In this lane, the two have the same words.
spec fn has_words<n>(bytes: [Words; n], other: [Words; n], k: Int) -> Bool {
  require 0 <= k < width

  word_of(bytes, 0, k) == word_of(other, 0, k)
    and word_of(bytes, 1, k) == word_of(other, 1, k)
    and word_of(bytes, 2, k) == word_of(other, 2, k)
    and word_of(bytes, 3, k) == word_of(other, 3, k)
}

// A lane's count for one of a group's four ponds.
spec fn count_at<n>(bytes: [Words; n], place: Int, k: Int) -> u32 {
  require 0 <= k < width

  joined(
    word_of(bytes, 0, k),
    word_of(bytes, 1, k),
    word_of(bytes, 2, k),
    word_of(bytes, 3, k),
    place,
  )
}

spec fn count_in<n>(groups: [Group<n>], pond: Int, k: Int) -> u32 {
  require 0 <= pond < 4 * groups.size, 0 <= k < width

  count_at(groups[pond / 4].bytes, pond % 4, k)
}

proof fn empty_words_count_nothing() {
  claim every place in 0..4 { joined(0, 0, 0, 0, place) == 0 }
}

// What the first `end` bytes of a count come to.
spec fn unpacked<n>(bytes: [Words; n], pond: u32, k: Int, end: Int) -> u32 {
  require 0 <= k < width

  var count: u32 = 0
  if end > 0 { count |= unpack(word_of(bytes, 0, k), pond, 0) }
  if end > 1 { count |= unpack(word_of(bytes, 1, k), pond, 1) }
  if end > 2 { count |= unpack(word_of(bytes, 2, k), pond, 2) }
  if end > 3 { count |= unpack(word_of(bytes, 3, k), pond, 3) }
  count
}

proof fn unpacking_reads_count<n>(bytes: [Words; n], pond: u32, k: Int) {
  require n == 1 or n == 4, 0 <= k < width
  claim count_at(bytes, pond % 4, k) == unpacked(bytes, pond, k, n)
}

// Flipping the bits in which two counts differ replaces one, and leaves the group's other three.
proof fn packing_writes_count<n>(
  before: [Words; n],
  after: [Words; n],
  pond: u32,
  k: Int,
  count: u32,
) {
  require n == 1 or n == 4, 0 <= k < width, count < 1 << (8 * n)
  require every b in 0..n {
    after[b][k] == before[b][k] ^ pack<n>(count ^ count_at(before, pond % 4, k), pond, b)
  }

  claim every place in 0..4 {
    count_at(after, place, k) == if place == pond % 4 { count } else { count_at(before, place, k) }
  }
}

// These are the starts of the first few ponds in group `g`.
spec fn Ponds.are_starts<n>(self, g: Int, starts: [Floats; 4], few: Int) -> Bool {
  every i in 0..min(few, 4) {
    every k in 0..width { identical(starts[i][k], @start(4 * g + i, k)) }
  }
}

proof fn next_start<n>(ponds: Ponds<n>, pond: Int, k: Int) {
  require ponds.has_fresh_rates(), 0 <= pond < 4 * ponds.groups.size, 0 <= k < width
  claim identical(ponds.start(pond, k) + ponds.rates[pond * width + k], ponds.start(pond + 1, k))

  rules.next_start(ponds.model, ponds.newts(k), pond, ponds.rates[pond * width + k])
}

// Of the groups up to `last`, the target is in the one that begins with pond `first`.
spec fn Ponds.has_reached<n>(self, last: Int, target: F32, first: Int, k: Int) -> Bool {
  require 0 <= k < width

  first % 4 == 0
    and 0 <= first <= 4 * last
    and (first == 0 or @start(first, k) <= target)
    and (first == 4 * last or not (@start(first + 4, k) <= target))
}

proof fn finds_pond<n>(ponds: Ponds<n>, target: F32, first: Int, pond: Int, k: Int) {
  require 0 <= k < width, ponds.has_reached(ponds.groups.size - 1, target, first, k)
  require pond
    == first
      + Int(ponds.start(first + 1, k) <= target)
      + Int(ponds.start(first + 2, k) <= target)
      + Int(ponds.start(first + 3, k) <= target)

  spec size = ponds.model.patches.size
  claim if 0.0 <= target < ponds.start(size, k) {
    pond == rules.pond_at(ponds.model, ponds.newts(k), target, size)
  }

  spec newts = ponds.newts(k)
  if 0.0 <= target < ponds.start(size, k) {
    rules.starts_rise(ponds.model, newts, first + 1, first + 2)
    rules.starts_rise(ponds.model, newts, first + 2, first + 3)
    rules.starts_rise(ponds.model, newts, 0, pond + 1)
    rules.starts_rise(ponds.model, newts, size, 4 * ponds.groups.size)
    rules.target_is_in(ponds.model, newts, target, pond, size)
  }
}

spec fn are_awaited<n>(
  model: Model,
  groups: [Group<n>],
  rates: [F32],
  new: NewRates,
  first: Int,
) -> Bool {
  rates.size == 4 * groups.size * width
    and (every k in 0..width { new.at[k] % width == k and new.at[k] < rates.size })
    and every pond in 0..4 * groups.size {
      every k in 0..width {
        at = pond * width + k
        rate = if k >= first and new.at[k] == at { new.rates[k] } else { rates[at] }
        rate == rules.rate_of(model, pond, count_in(groups, pond, k))
      }
    }
}
