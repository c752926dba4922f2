// Why a band of numbers can be looked up, and why a walk can be picked up partway.
part of routes

// The lowest number whose bits above `shift` are `top`.
spec fn lowest_in(top: Int, shift: Int) -> u32 {
  require (shift == 24 and 0 <= top < 256) or (shift == 28 and 0 <= top < 16)

  if shift == 24 { u32(top * 0x100_0000) } else { u32(top * 0x1000_0000) }
}

spec fn target_of(model: Model, from: Int, bits: u32) -> F32 {
  require 0 <= from < model.patches.size

  to_fraction(bits) * model.patches[from].leaving
}

spec fn is_band_right(model: Model, from: Int, band: Int, chosen: u8) -> Bool {
  opaque

  require 0 <= from < model.patches.size

  chosen == unsure or every bits: u32 {
    if bits >> 24 == band { rules.destination(model, from, bits) == chosen }
  }
}

// The walk has passed only ponds that these bits get as far as.
spec fn Walk.suits(self, model: Model, from: Int, bits: u32) -> Bool {
  last_passed = if @next - 1 == from { @next - 2 } else { @next - 1 }
  0 <= from < model.patches.size
    and @next <= model.patches.size
    and identical(@start, rules.leaving_before(model, from, @next))
    and if last_passed < 0 {
      @chosen == from
    } else {
      @chosen == last_passed
        and rules.leaving_before(model, from, @chosen) <= target_of(model, from, bits)
    }
}

spec fn Walk.has_ended(self, model: Model, from: Int, bits: u32) -> Bool {
  require 0 <= from < model.patches.size

  @next == model.patches.size or not (@start <= target_of(model, from, bits))
}

proof fn targets_rise(model: Model, from: Int, low: u32, high: u32) {
  require 0 <= from < model.patches.size, low <= high
  claim target_of(model, from, low) <= target_of(model, from, high)

  prove to_fraction(low) <= to_fraction(high)
}

proof fn move_rate_is_positive(model: Model, from: Place, to: Place) {
  claim model.move_rate(from, to) >= 0.0
}

proof fn starts_rise(model: Model, from: Int, low: Int, high: Int) {
  require 0 <= from < model.patches.size, 0 <= low <= high <= model.patches.size
  claim 0.0 <= rules.leaving_before(model, from, low) <= rules.leaving_before(model, from, high)
  decreases high

  if high > 0 {
    starts_rise(model, from, min(low, high - 1), high - 1)
    move_rate_is_positive(model, model.patches[from].place, model.patches[high - 1].place)
  }
}

proof fn suits_higher(walk: Walk, model: Model, from: Int, low: u32, high: u32) {
  require walk.suits(model, from, low), low <= high
  claim walk.suits(model, from, high)

  targets_rise(model, from, low, high)
}

proof fn later_ponds_are_passed_over(model: Model, from: Int, target: F32, next: Int, end: Int) {
  require 0 <= from < model.patches.size, 0 <= next <= end <= model.patches.size
  require next == end or not (rules.leaving_before(model, from, next) <= target)
  claim rules.route_at(model, from, target, end) == rules.route_at(model, from, target, next)
  decreases end

  if next < end {
    starts_rise(model, from, next, end - 1)
    later_ponds_are_passed_over(model, from, target, next, end - 1)
  }
}

proof fn ends_at_destination(walk: Walk, model: Model, from: Int, bits: u32) {
  require walk.suits(model, from, bits), walk.has_ended(model, from, bits)
  claim walk.chosen == rules.destination(model, from, bits)

  spec target = target_of(model, from, bits)
  later_ponds_are_passed_over(model, from, target, walk.next, model.patches.size)
}

// `low` and `high` are the walks of a band's lowest and highest numbers.
proof fn band_is_right(low: Walk, high: Walk, model: Model, from: Int, band: Int) {
  require 0 <= band < 256, low.chosen == high.chosen, high.chosen < unsure
  require low.suits(model, from, lowest_in(band, 24))
  require high.suits(model, from, lowest_in(band, 24) + 0xff_ffff)
  require high.has_ended(model, from, lowest_in(band, 24) + 0xff_ffff)
  claim is_band_right(model, from, band, u8(high.chosen))

  prove every bits: u32 {
    if bits >> 24 == band { rules.destination(model, from, bits) == high.chosen }
  } by {
    targets_rise(model, from, lowest_in(band, 24), bits)
    targets_rise(model, from, bits, lowest_in(band, 24) + 0xff_ffff)
    ends_at_destination(high, model, from, bits)
  }
}

// The first other pond starts at 0, so every target reaches it.
proof fn goes_elsewhere(model: Model, from: Int, bits: u32, end: Int) {
  require 0 <= from < model.patches.size, 0 <= end <= model.patches.size

  spec target = target_of(model, from, bits)
  claim rules.route_at(model, from, target, end) != from or end == 0 or (end == 1 and from == 0)

  decreases end

  if end > 0 { goes_elsewhere(model, from, bits, end - 1) }
}
