// Finds where a newt that sets out would go, without adding up its rates to every other pond.
//
// A larger random number never chooses an earlier pond. So if the lowest and the highest of a band
// of numbers choose the same one, then so does the whole band, and that can be looked up.
import ./model { Model }
import ./stream { to_fraction }

// Marks a band that's shared between ponds, or whose pond's number doesn't fit in a byte.
const unsure = 255

// The routes from one pond.
pub type Routes {
  bands: [u8; 256],   // by a random number's top 8 bits
  walks: [Walk; 16],  // by its top 4 bits: how far the lowest such number gets
}

// Part of plain.choose_destination's loop over the ponds.
data Walk { chosen: Size, next: Size, start: F32 }

pub fn Routes.new(model: Model, from: Size) -> Routes {
  var walk = Walk { chosen: from, next: 0, start: 0.0 }
  var routes = Routes { bands: [unsure; 256], walks: [walk; 16] }
  for band in 0..256 {
    lowest = u32(band) << 24
    walk.go_on(model, from, lowest)
    if band % 16 == 0 { routes.walks[band / 16] = walk }

    chosen = walk.chosen
    walk.go_on(model, from, lowest | 0xff_ffff)
    if walk.chosen == chosen and chosen < unsure { routes.bands[band] = u8(chosen) }
  }

  routes
}

// Returns the pond that a stream's next 32 bits choose, or `from` if there's no other pond.
pub inline fn Routes.destination(self, model: Model, from: Size, bits: u32) -> Size {
  chosen = @bands[Int(bits >> 24)]
  if chosen != unsure { return chosen }

  @search(model, from, bits)
}

fn Routes.search(self, model: Model, from: Size, bits: u32) -> Size {
  var walk = copy @walks[Int(bits >> 28)]
  walk.go_on(model, from, bits)
  walk.chosen
}

// The bits can't be lower than they were for this walk's last call.
inline fn Walk.go_on(edit self, model: Model, from: Size, bits: u32) {
  home = model.patches[from]
  target = to_fraction(bits) * home.leaving
  while @next < model.patches.size and @start <= target {
    if @next != from {
      @chosen = @next
      @start += model.move_rate(home.place, model.patches[@next].place)
    }

    @next += 1
  }
}
