// The ponds of all the lanes: how many newts each holds, and its rate of events.
//
// An event changes only a pond or two, so each pond's rate is kept until its count changes. Each
// `for k in 0..width` is meant to become a few vector instructions, so an `if` in one chooses
// between values and never skips work. The wrapping operators are there because a vector can't test
// for overflow cheaply. Counts and ponds' numbers stay far from the end of a u32.
part proofs/ponds

import ./model { Model }
import ./rules

// Four AVX-512 vectors, or eight of AVX2's. Each stage of an event waits for the one before it, so
// fewer would leave the processor idle.
pub const width = 64

// A pond's number and a lane's have to fit in one u32.
const max_ponds = 1 << 26

pub type Floats = [F32; width]
pub type Words = [u32; width]

// A count has `n` bytes, which has to be enough for every pond's capacity.
pub type Ponds<n> {
  groups: List<Group<n>>,
  rates: List<F32>,  // at pond * width + lane
  terms: List<Terms>,
  pages: List<Page>,
  death: F32,
  pub readonly model: ProofOnly<Model>,
}
  claim (n == 1 or n == 4) and every patch in @model.patches { patch.capacity < 1 << (8 * n) }
  claim 1 <= @groups.size <= max_ponds / 4 and @model.patches.size <= 4 * @groups.size
  claim @rates.size == 4 * @groups.size * width and @groups.size <= 8 * @pages.size
  claim @pages.size <= max_ponds / 32
  claim identical(@death, @model.death) and has_terms(@model, @terms, @pages)

  // In every lane, each pond is somewhere between empty and full. A count has no sign, so one that
  // was taken below 0 would wrap around, and break this too.
  claim every pond in 0..4 * @groups.size {
    every k in 0..width { count_in(@groups, pond, k) <= room_in(@model, pond) }
  }

// Four ponds. The last group is filled up with ponds that are always empty.
data Group<n> {
  starts: [Floats; 4],  // where each pond's rate starts, when they're all laid end to end
  bytes: [Words; n],    // word b holds byte b of the four counts, with the first pond's lowest
}

// What a pond's rates depend on. They're worked out in the same order as the plain version's.
pub data Terms { capacity: F32, fertility: F32, leaving: F32 }

// The terms of 32 ponds, which is as many as one instruction can choose among.
data Page { capacity: [F32; 32], fertility: [F32; 32], leaving: [F32; 32] }

// The terms of one pond in each lane.
pub data TermRows { capacity: Floats, fertility: Floats, leaving: Floats }

// One pond in each lane, with its count and its group's.
pub type Chosen<n> {
  pub readonly pond: Words,
  pub readonly count: Words,
  first_in_group: Words,
  bytes: [Words; n],
}

// Rates that are yet to be stored, one for each lane.
pub data NewRates { at: Words = [0; width], rates: Floats = [0.0; width] }

pub inline fn Terms.birth_rate(self, count: F32) -> F32 { @fertility * (@capacity - count) }

inline fn Terms.pond_rate(self, count: F32, death: F32) -> F32 {
  count * (@birth_rate(count) + death + @leaving)
}

pub inline fn TermRows.lane(self, k: Int) -> Terms {
  Terms { capacity: @capacity[k], fertility: @fertility[k], leaving: @leaving[k] }
}

// Only a signed number has a quick conversion.
pub inline fn to_float(count: u32) -> F32 { F32(i32.wrap(count)) }

// Every pond starts out empty.
pub fn Ponds.new<n>(model: Model) -> Ponds<n> {
  require model.patches.size <= max_ponds
  require model.patches.all(patch => patch.capacity < 1 << (8 * n))
  claim identical(result.model, model) and result.has_fresh_rates()
  claim every k in 0..width {
    every count in result.newts(k) { count == 0 }
  }

  terms = model.patches.map(patch => Terms {
    capacity: F32(patch.capacity),
    fertility: patch.fertility,
    leaving: patch.leaving,
  })

  groups = max(terms.size.ceil_div(4), 1)
  blank = Page { capacity: [0.0; 32], fertility: [0.0; 32], leaving: [0.0; 32] }
  var pages = List.filled(groups.ceil_div(8), blank)
  for pond, its in terms {
    invariant every p in 0..32 * pages.size {
      identical(pages[p / 32].terms(p % 32), terms_in(model, if p < pond { p } else { -1 }))
    }

    edit page = pages[pond / 32]
    page.capacity[pond % 32] = its.capacity
    page.fertility[pond % 32] = its.fertility
    page.leaving[pond % 32] = its.leaving
  }

  empty = Group<n> { starts: [[0.0; width]; 4], bytes: [[0; width]; n] }
  proof empty_words_count_nothing()
  proof empty_ponds_have_no_rate(model)
  Ponds<n> {
    groups: List.filled(groups, empty),
    rates: List.filled(groups * 4 * width, F32(0)),
    terms,
    pages,
    death: model.death,
    model: proof_only(model),
  }
}

pub inline fn Ponds.count<n>(self, pond: Size, k: Int) -> u32 {
  proved require pond < @model.patches.size and 0 <= k < width
  claim result == @newts(k)[pond]
  claim result == count_in(@groups, pond, k)

  proof unpacking_reads_count<n>(@groups[pond / 4].bytes, u32.wrap(pond), k)
  var count: u32 = 0
  for b in 0..n {
    count |= unpack(@groups[pond / 4].bytes[b][k], u32.wrap(pond), b)
  }

  count
}

pub inline fn Ponds.set_count<n>(edit self, pond: Size, k: Int, count: u32) {
  proved require pond < @model.patches.size and 0 <= k < width
  proved require count <= @model.patches[pond].capacity and @has_fresh_rates()
  claim identical(@model, old @model) and @has_fresh_rates()
  claim @newts(k) == (old self).newts(k).with_item_at(pond, count)
  claim every other in 0..width { other == k or @newts(other) == (old self).newts(other) }

  spec before = self
  flipped = count ^ @count(pond, k)
  for b in 0..n {
    @groups[pond / 4].bytes[b][k] ^= pack<n>(flipped, u32.wrap(pond), b)
  }

  proof packing_writes_count<n>(
    before.groups[pond / 4].bytes,
    @groups[pond / 4].bytes,
    u32.wrap(pond),
    k,
    count,
  )
  prove every p in 0..4 * @groups.size {
    every j in 0..width {
      count_in(@groups, p, j)
        == if p == pond and j == k { count } else { count_in(before.groups, p, j) }
    }
  }

  proof terms_give_rate(@model, pond, count)
  @rates[pond * width + k] = @terms[pond].pond_rate(to_float(count), @death)
}

// Lays each lane's rates end to end, notes where each starts, and returns their total.
pub inline fn Ponds.add_up_rates<n>(edit self) -> Floats {
  proved require @has_fresh_rates()
  claim @has_same_newts(old self) and @has_fresh_rates() and @has_fresh_starts()
  claim every k in 0..width { identical(result[k], @start(@model.patches.size, k)) }

  spec before = self
  var total = [F32(0); width]
  for g, edit group in @groups {
    invariant every h in 0..g { before.are_starts(h, @groups[h].starts, 4) }

    // The total so far is where this group starts.
    invariant every k in 0..width { identical(total[k], before.start(4 * g, k)) }

    rates = @rates[g * 4 * width..g * 4 * width + 4 * width]
    for i in 0..4 {
      invariant before.are_starts(g, group.starts, i)
      invariant every k in 0..width { identical(total[k], before.start(4 * g + i, k)) }

      prove every k in 0..width {
        identical(total[k] + rates[i * width + k], before.start(4 * g + i + 1, k))
      } by {
        next_start(before, 4 * g + i, k)
      }

      for k in 0..width { group.starts[i][k] = total[k] }
      for k in 0..width { total[k] += rates[i * width + k] }
    }
  }

  prove every k in 0..width { identical(total[k], @start(@model.patches.size, k)) } by {
    rules.starts_rise(@model, @newts(k), @model.patches.size, 4 * @groups.size)
  }

  total
}

// Chooses the last pond that starts at or before the target, first by its group and then within it.
// If the target is below the total then the next pond starts later, so this one has newts.
pub inline fn Ponds.choose<n>(self, targets: Floats) -> Chosen<n> {
  proved require @has_fresh_starts()
  claim every k in 0..width { result.is_in(self, k) }
  claim every k in 0..width {
    if 0.0 <= targets[k] < @start(@model.patches.size, k) {
      result.pond[k] == rules.pond_at(@model, @newts(k), targets[k], @model.patches.size)
    }
  }

  var first = [u32(0); width], bytes = copy @groups[0].bytes
  var second = copy @groups[0].starts[1]
  var third = copy @groups[0].starts[2]
  var fourth = copy @groups[0].starts[3]
  for _at, group in @groups[1..] {
    invariant every k in 0..width {
      @has_reached(_at, targets[k], first[k], k)
        and identical(second[k], @start(first[k] + 1, k))
        and identical(third[k], @start(first[k] + 2, k))
        and identical(fourth[k], @start(first[k] + 3, k))
        and every b in 0..n { bytes[b][k] == @groups[first[k] / 4].bytes[b][k] }
    }

    prove every k in 0..width {
      if group.starts[0][k] <= targets[k] { first[k] == 4 * _at }
    } by {
      if first[k] < 4 * _at {
        rules.starts_rise(@model, @newts(k), first[k] + 4, 4 * _at + 4)
      }
    }

    for k in 0..width {
      is_reached = group.starts[0][k] <= targets[k]
      first[k] = if is_reached { first[k] +% 4 } else { first[k] }
      second[k] = if is_reached { group.starts[1][k] } else { second[k] }
      third[k] = if is_reached { group.starts[2][k] } else { third[k] }
      fourth[k] = if is_reached { group.starts[3][k] } else { fourth[k] }
      for b in 0..n {
        bytes[b][k] = if is_reached { group.bytes[b][k] } else { bytes[b][k] }
      }
    }
  }

  var pond = [u32(0); width], count = [u32(0); width]
  for k in 0..width {
    pond[k] = if second[k] <= targets[k] { first[k] +% 1 } else { first[k] }
  }

  for k in 0..width {
    pond[k] = if third[k] <= targets[k] { pond[k] +% 1 } else { pond[k] }
  }

  for k in 0..width {
    pond[k] = if fourth[k] <= targets[k] { pond[k] +% 1 } else { pond[k] }
  }

  prove every k in 0..width {
    if 0.0 <= targets[k] < @start(@model.patches.size, k) {
      pond[k] == rules.pond_at(@model, @newts(k), targets[k], @model.patches.size)
    }
  } by {
    finds_pond(self, targets[k], first[k], pond[k], k)
  }

  for b in 0..n {
    invariant every k in 0..width { count[k] == unpacked(bytes, pond[k], k, b) }

    for k in 0..width { count[k] |= unpack(bytes[b][k], pond[k], b) }
  }

  prove every k in 0..width { count[k] == count_at(bytes, pond[k] % 4, k) }

  Chosen<n> { pond, count, first_in_group: first, bytes }
}

pub inline fn Ponds.terms_of<n>(self, ponds: Words) -> TermRows {
  proved require every k in 0..width { ponds[k] < 4 * @groups.size }
  claim every k in 0..width { identical(result.lane(k), terms_in(@model, ponds[k])) }

  var capacity = [F32(0); width], fertility = [F32(0); width], leaving = [F32(0); width]
  first_page = @pages[0]
  for k in 0..width {
    at = Int(ponds[k] % 32)
    capacity[k] = first_page.capacity[at]
    fertility[k] = first_page.fertility[at]
    leaving[k] = first_page.leaving[at]
  }

  var first: u32 = 0
  for _at, page in @pages[1..] {
    invariant first == 32 * _at
    invariant every k in 0..width {
      its = @pages[min(ponds[k] / 32, _at)].terms(ponds[k] % 32)
      identical(capacity[k], its.capacity)
        and identical(fertility[k], its.fertility)
        and identical(leaving[k], its.leaving)
    }

    first +%= 32
    for k in 0..width {
      at = Int(ponds[k] % 32)
      (its_capacity, its_fertility) = (page.capacity[at], page.fertility[at])
      (its_leaving, is_reached) = (page.leaving[at], ponds[k] >= first)
      capacity[k] = if is_reached { its_capacity } else { capacity[k] }
      fertility[k] = if is_reached { its_fertility } else { fertility[k] }
      leaving[k] = if is_reached { its_leaving } else { leaving[k] }
    }
  }

  TermRows { capacity, fertility, leaving }
}

// Gives each lane's chosen pond a new count. Its rate is out of date until `store_rates` is called.
pub inline fn Ponds.set_counts<n>(
  edit self,
  chosen: Chosen<n>,
  terms: TermRows,
  counts: Words,
  edit new: NewRates,
) {
  proved require @has_fresh_rates()
  proved require every k in 0..width {
    chosen.is_in(self, k)
      and identical(terms.lane(k), terms_in(@model, chosen.pond[k]))
      and counts[k] <= room_in(@model, chosen.pond[k])
  }

  claim identical(@model, old @model) and @awaits(new, 0)
  claim every k in 0..width {
    if chosen.pond[k] < @model.patches.size {
      @newts(k) == (old self).newts(k).with_item_at(chosen.pond[k], counts[k])
    } else {
      @newts(k) == (old self).newts(k)
    }
  }

  spec before = self
  for k in 0..width { new.at[k] = (chosen.pond[k] *% width) | u32(k) }
  for k in 0..width {
    new.rates[k] = terms.lane(k).pond_rate(to_float(counts[k]), @death)
  }

  prove every k in 0..width {
    new.rates[k] == rules.rate_of(@model, chosen.pond[k], counts[k])
  } by {
    terms_give_rate(@model, chosen.pond[k], counts[k])
  }

  var bytes = [[u32(0); width]; n]
  for b in 0..n {
    invariant every done in 0..b {
      every k in 0..width {
        bytes[done][k]
          == chosen.bytes[done][k] ^ pack<n>(counts[k] ^ chosen.count[k], chosen.pond[k], done)
      }
    }

    for k in 0..width {
      bytes[b][k] = chosen.bytes[b][k] ^ pack<n>(counts[k] ^ chosen.count[k], chosen.pond[k], b)
    }
  }

  prove every k in 0..width {
    every place in 0..4 {
      count_at(bytes, place, k)
        == if place == chosen.pond[k] % 4 { counts[k] } else { count_at(chosen.bytes, place, k) }
    }
  } by {
    packing_writes_count<n>(chosen.bytes, bytes, chosen.pond[k], k, counts[k])
  }

  store_bytes(edit @groups, chosen.first_in_group, bytes)
  prove every pond in 0..4 * @groups.size {
    every k in 0..width {
      count_in(@groups, pond, k)
        == if pond == chosen.pond[k] { counts[k] } else { count_in(before.groups, pond, k) }
    }
  }
}

// Gives each lane new words for one group, which is the one that begins with pond `firsts[k]`.
inline fn store_bytes<n>(edit groups: [Group<n>], firsts: Words, bytes: [Words; n]) {
  proved require groups.size <= max_ponds / 4
  claim every g in 0..groups.size {
    every k in 0..width {
      has_words(groups[g].bytes, if firsts[k] == 4 * g { bytes } else { (old groups)[g].bytes }, k)
    }
  }

  var first: u32 = 0
  for _at, edit group in groups {
    invariant first == 4 * _at
    invariant every g in _at..groups.size { groups[g].bytes == (old groups)[g].bytes }
    invariant every g in 0.._at {
      every k in 0..width {
        has_words(
          groups[g].bytes,
          if firsts[k] == 4 * g { bytes } else { (old groups)[g].bytes },
          k,
        )
      }
    }

    spec words = group.bytes
    for b in 0..n {
      invariant every c in 0..n {
        every k in 0..width {
          group.bytes[c][k] == if c < b and firsts[k] == first { bytes[c][k] } else { words[c][k] }
        }
      }

      for k in 0..width {
        is_chosen = firsts[k] == first
        group.bytes[b][k] = if is_chosen { bytes[b][k] } else { group.bytes[b][k] }
      }
    }

    prove every k in 0..width {
      has_words(group.bytes, if firsts[k] == first { bytes } else { words }, k)
    }

    first +%= 4
  }
}

// Stores the rates of 16 lanes. One store for each lane costs less than visiting every pond's row.
pub inline fn Ponds.store_rates<n>(edit self, new: NewRates, first_lane: Int) {
  proved require 0 <= first_lane <= width - 16 and @awaits(new, first_lane)
  claim @has_same_newts(old self) and @awaits(new, first_lane + 16)
  claim if first_lane + 16 == width { @has_fresh_rates() }

  for j in 0..16 {
    // Each lane has its own column of rates, so no store undoes another.
    invariant are_awaited(@model, @groups, @rates, new, first_lane + j)

    @rates[Int(new.at[first_lane + j])] = new.rates[first_lane + j]
  }
}

// Takes byte `b` of a pond's count from its group's word, and moves it to its place in the count.
inline fn unpack(word: u32, pond: u32, b: Int) -> u32 {
  (word.rotate_right(turn_of(pond)) & 255) <<% (8 * b)
}

// Moves byte `b` of a count to its place in the group's word. The last has nothing above it.
inline fn pack<n>(count: u32, pond: u32, b: Int) -> u32 {
  rest = count >> (8 * b)
  (if b == n - 1 { rest } else { rest & 255 }).rotate_left(turn_of(pond))
}

// Each whole group is a full turn of the word, so only the pond's place in its own group counts.
inline fn turn_of(pond: u32) -> Int { Int(pond <<% 3) }

// The newts in each of one lane's ponds.
pub spec fn Ponds.newts<n>(self, k: Int) -> List<Int> {
  opaque

  require 0 <= k < width
  claim result.size == @model.patches.size
  claim every pond in 0..result.size { result[pond] == count_in(@groups, pond, k) }
  claim rules.fits(@model.patches, result)

  range_list(0, @model.patches.size).map(pond => Int(count_in(@groups, pond, k)))
}

// Every rate that's kept is the one for its pond's count.
pub spec fn Ponds.has_fresh_rates<n>(self) -> Bool {
  opaque

  every pond in 0..4 * @groups.size {
    every k in 0..width {
      @rates[pond * width + k] == rules.rate_of(@model, pond, count_in(@groups, pond, k))
    }
  }
}

// The same would be true if the new rates were stored, from lane `first` on.
pub spec fn Ponds.awaits<n>(self, new: NewRates, first: Int) -> Bool {
  opaque

  are_awaited(@model, @groups, @rates, new, first)
}

// Where the rules say that a pond's rate starts.
pub spec fn Ponds.start<n>(self, pond: Int, k: Int) -> F32 {
  require 0 <= k < width

  rules.rate_before(@model, @newts(k), pond)
}

pub spec fn Ponds.has_fresh_starts<n>(self) -> Bool {
  opaque

  every g in 0..@groups.size { @are_starts(g, @groups[g].starts, 4) }
}

pub spec fn Ponds.has_same_newts<n>(self, other: Ponds<n>) -> Bool {
  identical(@model, other.model) and every k in 0..width { @newts(k) == other.newts(k) }
}

// What was chosen in this lane is one of these ponds, or one that fills up their last group.
pub spec fn Chosen.is_in<n>(self, ponds: Ponds<n>, k: Int) -> Bool {
  require 0 <= k < width

  pond = Int(@pond[k])
  pond < 4 * ponds.groups.size
    and @first_in_group[k] == pond / 4 * 4
    and @count[k] == count_in(ponds.groups, pond, k)
    and every b in 0..n { @bytes[b][k] == ponds.groups[pond / 4].bytes[b][k] }
}
