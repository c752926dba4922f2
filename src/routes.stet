// Finds where a newt that sets out would go, without adding up its rates to every other pond.
//
// A larger random number never chooses an earlier pond. So if the lowest and the highest of a band
// of numbers choose the same one, then so does the whole band, and that can be looked up.
part proofs/routes

import ./model { Model, Place }
import ./rules
import ./stream { to_fraction }

// Marks a band that's shared between ponds, or whose pond's number doesn't fit in a byte.
const unsure = 255

// The routes from one pond.
pub type Routes {
  bands: [u8; 256],   // by a random number's top 8 bits
  walks: [Walk; 16],  // by its top 4 bits: how far the lowest such number gets
}

// Part of plain.choose_destination's loop over the ponds.
data Walk { chosen: Size, next: Size, start: F32 }

pub fn Routes.new(model: Model, from: Size) -> Routes {
  proved require from < model.patches.size
  claim result.lead_from(model, from)

  var walk = Walk { chosen: from, next: 0, start: 0.0 }
  var routes = Routes { bands: [unsure; 256], walks: [walk; 16] }
  for band in 0..256 {
    // One walk serves every band, since it never gets further than the next band would take it.
    invariant if band < 256 { walk.suits(model, from, lowest_in(band, 24)) }

    lowest = u32(band) << 24
    walk.go_on(model, from, lowest)
    if band % 16 == 0 { routes.walks[band / 16] = walk }

    chosen = walk.chosen
    spec low = walk
    proof suits_higher(walk, model, from, lowest, lowest | 0xff_ffff)
    walk.go_on(model, from, lowest | 0xff_ffff)
    proof if walk.chosen == chosen and chosen < unsure {
      band_is_right(low, walk, model, from, band)
    }

    if walk.chosen == chosen and chosen < unsure { routes.bands[band] = u8(chosen) }
  }

  routes
}

// Returns the pond that a stream's next 32 bits choose, or `from` if there's no other pond.
pub inline fn Routes.destination(self, model: Model, from: Size, bits: u32) -> Size {
  proved require @lead_from(model, from)
  claim result < model.patches.size and (result != from or model.patches.size == 1)
  claim result == rules.destination(model, from, bits)

  proof goes_elsewhere(model, from, bits, model.patches.size)
  chosen = @bands[Int(bits >> 24)]
  if chosen != unsure { return chosen }

  @search(model, from, bits)
}

fn Routes.search(self, model: Model, from: Size, bits: u32) -> Size {
  proved require @lead_from(model, from)
  claim result == rules.destination(model, from, bits)

  var walk = copy @walks[Int(bits >> 28)]
  proof suits_higher(walk, model, from, lowest_in(Int(bits >> 28), 28), bits)
  walk.go_on(model, from, bits)
  proof ends_at_destination(walk, model, from, bits)
  walk.chosen
}

inline fn Walk.go_on(edit self, model: Model, from: Size, bits: u32) {
  proved require @suits(model, from, bits)
  claim @suits(model, from, bits) and @has_ended(model, from, bits)

  home = model.patches[from]
  target = to_fraction(bits) * home.leaving
  while @next < model.patches.size and @start <= target {
    if @next != from {
      @chosen = @next
      @start += model.move_rate(home.place, model.patches[@next].place)
    }

    @next += 1
  }
}

// These are the routes from that pond.
pub spec fn Routes.lead_from(self, model: Model, from: Int) -> Bool {
  opaque

  0 <= from < model.patches.size
    and (every band in 0..256 { is_band_right(model, from, band, @bands[band]) })
    and every top in 0..16 { @walks[top].suits(model, from, lowest_in(top, 28)) }
}
