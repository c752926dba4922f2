// What the packed counts and the pages of terms stand for.
part of ponds

// The capacity of a pond, or 0 for one that only fills up the last group.
spec fn room_in(model: Model, pond: Int) -> Int {
  if 0 <= pond < model.patches.size { model.patches[pond].capacity } else { 0 }
}

spec fn terms_in(model: Model, pond: Int) -> Terms {
  patch = model.patches.get(pond) else return Terms { capacity: 0.0, fertility: 0.0, leaving: 0.0 }
  Terms { capacity: F32(patch.capacity), fertility: patch.fertility, leaving: patch.leaving }
}

spec fn Page.terms(self, at: Int) -> Terms {
  require 0 <= at < 32

  Terms { capacity: @capacity[at], fertility: @fertility[at], leaving: @leaving[at] }
}

spec fn has_terms(model: Model, terms: [Terms], pages: [Page]) -> Bool {
  opaque

  terms.size == model.patches.size
    and (every pond in 0..terms.size { identical(terms[pond], terms_in(model, pond)) })
    and every pond in 0..32 * pages.size {
      identical(pages[pond / 32].terms(pond % 32), terms_in(model, pond))
    }
}

proof fn terms_give_rate(model: Model, pond: Int, count: u32) {
  require pond >= 0, count <= room_in(model, pond)
  claim terms_in(model, pond).pond_rate(to_float(count), model.death)
    == rules.rate_of(model, pond, count)

  prove identical(to_float(count), F32(Int(count)))

  if pond < model.patches.size {
    rules.pond_rate_is_bounded(model.patches[pond], model.death, count)
    unfold rules.pond_rate(model.patches[pond], model.death, count)
  }
}

proof fn empty_ponds_have_no_rate(model: Model) {
  claim every pond in 0..model.patches.size { rules.rate_of(model, pond, 0) == 0.0 } by {
    rules.pond_rate_is_bounded(model.patches[pond], model.death, 0)
  }
}

spec fn byte_of(word: u32, place: Int) -> u32 {
  match place {
    0 => word & 255
    1 => (word >> 8) & 255
    2 => (word >> 16) & 255
    else => word >> 24
  }
}

// The count whose bytes are at this place in four words, starting with its lowest.
spec fn joined(a: u32, b: u32, c: u32, d: u32, place: Int) -> u32 {
  opaque

  byte_of(a, place)
    | (byte_of(b, place) <<% 8)
    | (byte_of(c, place) <<% 16)
    | (byte_of(d, place) <<% 24)
}

spec fn word_of<n>(bytes: [Words; n], b: Int, k: Int) -> u32 {
  require 0 <= k < width

  if 0 <= b < n { bytes[b][k] } else { 0 }
}

// A lane's count for one of a group's four ponds.
spec fn count_at<n>(bytes: [Words; n], place: Int, k: Int) -> u32 {
  require 0 <= k < width

  joined(
    word_of(bytes, 0, k),
    word_of(bytes, 1, k),
    word_of(bytes, 2, k),
    word_of(bytes, 3, k),
    place,
  )
}

spec fn count_in<n>(groups: [Group<n>], pond: Int, k: Int) -> u32 {
  require 0 <= pond < 4 * groups.size, 0 <= k < width

  count_at(groups[pond / 4].bytes, pond % 4, k)
}

proof fn empty_words_count_nothing() {
  claim every place in 0..4 { joined(0, 0, 0, 0, place) == 0 }
}

proof fn unpacking_joins(a: u32, b: u32, c: u32, d: u32, pond: u32) {
  claim joined(a, b, c, d, pond % 4)
    == unpack(a, pond, 0) | unpack(b, pond, 1) | unpack(c, pond, 2) | unpack(d, pond, 3) by bits
  claim joined(a, 0, 0, 0, pond % 4) == unpack(a, pond, 0) by bits
}

proof fn unpacking_reads_count<n>(bytes: [Words; n], pond: u32, k: Int) {
  require n == 1 or n == 4, 0 <= k < width
  claim count_at(bytes, pond % 4, k)
    == if n == 1 {
      unpack(word_of(bytes, 0, k), pond, 0)
    } else {
      unpack(word_of(bytes, 0, k), pond, 0)
        | unpack(word_of(bytes, 1, k), pond, 1)
        | unpack(word_of(bytes, 2, k), pond, 2)
        | unpack(word_of(bytes, 3, k), pond, 3)
    }

  unpacking_joins(
    word_of(bytes, 0, k),
    word_of(bytes, 1, k),
    word_of(bytes, 2, k),
    word_of(bytes, 3, k),
    pond,
  )
}

proof fn packing_one_byte(a: u32, pond: u32, count: u32, place: Int) {
  require count < 256, 0 <= place < 4

  spec flipped = count ^ joined(a, 0, 0, 0, pond % 4)
  claim joined(a ^ pack<1>(flipped, pond, 0), 0, 0, 0, place)
    == if place == pond % 4 { count } else { joined(a, 0, 0, 0, place) } by bits
}

proof fn packing_four_bytes(a: u32, b: u32, c: u32, d: u32, pond: u32, count: u32, place: Int) {
  require 0 <= place < 4

  spec flipped = count ^ joined(a, b, c, d, pond % 4)
  claim joined(
    a ^ pack<4>(flipped, pond, 0),
    b ^ pack<4>(flipped, pond, 1),
    c ^ pack<4>(flipped, pond, 2),
    d ^ pack<4>(flipped, pond, 3),
    place,
  ) == if place == pond % 4 { count } else { joined(a, b, c, d, place) } by bits
}

// Flipping the bits in which two counts differ replaces one, and leaves the group's other three.
proof fn packing_writes_count<n>(
  before: [Words; n],
  after: [Words; n],
  pond: u32,
  k: Int,
  count: u32,
) {
  require n == 1 or n == 4, 0 <= k < width, count < 1 << (8 * n)
  require every b in 0..n {
    after[b][k] == before[b][k] ^ pack<n>(count ^ count_at(before, pond % 4, k), pond, b)
  }

  claim every place in 0..4 {
    count_at(after, place, k) == if place == pond % 4 { count } else { count_at(before, place, k) }
  } by {
    if n == 1 {
      packing_one_byte(word_of(before, 0, k), pond, count, place)
    } else {
      packing_four_bytes(
        word_of(before, 0, k),
        word_of(before, 1, k),
        word_of(before, 2, k),
        word_of(before, 3, k),
        pond,
        count,
        place,
      )
    }
  }
}
