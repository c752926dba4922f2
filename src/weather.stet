// When a run's next drought comes, and which ponds it dries.
//
// Droughts have a clock and random numbers of their own. So they never compete with the newts'
// events for a random choice's steps, and a run without them draws just what it would have drawn.
//
// A drought has a severity, and dries every pond whose dryness is above that. Severities are spread
// evenly from 0 up, with one drought a century in each unit, so a pond with 20 dries 20 times a
// century, whatever other ponds there are.
//
// A drought that dries only empty ponds changes nothing, so severities are drawn only up to a
// reach, which is at least the dryness of every pond that has newts. A wait has no memory, so
// drawing it again whenever the reach is set gives the same chances as drawing every drought.
import random { Rng }
import ./model { Model }
import ./reserve { Dryness, Newts }
import ./stream { Stream }
import ./toll { Toll }

pub type Weather {
  pub readonly due: F64 = F64.infinity(),  // in years from the start
  pub readonly reach: Dryness = 0.0,
  severity: F64 = 0.0,
  seed: u64 = 0,  // for which newts die
  rng: Rng,
}
  claim @severity >= 0.0

// Weather with no drought to come.
pub fn Weather.calm() -> Weather {
  claim never panics
  claim terminates
  claim identical(result.due, F64.infinity())

  Weather { rng: random.new(0) }
}

// The weather at the start of the run that has this stream.
pub fn Weather.new(model: Model, stream: Stream) -> Weather {
  claim never panics
  claim terminates
  claim not (result.due < 0.0)
  claim if not model.has_droughts() { identical(result, Weather.calm()) }
  claim every pond, patch in model.patches {
    if patch.newts > 0 { model.dryness(pond) <= result.reach }
  }

  if not model.has_droughts() { return Weather.calm() }

  var reach: Dryness = 0.0
  for pond, patch in model.patches {
    if patch.newts > 0 and model.dryness(pond) > reach { reach = model.dryness(pond) }
  }

  Weather { rng: random.new((u64(stream.a) << 32) | u64(stream.b)) }.redrawn(reach, 0.0)
}

// Draws the first drought after `now` that would dry a pond with the dryness `reach`.
pub inline fn Weather.redrawn(self, reach: Dryness, now: F64) -> Weather {
  claim never panics
  claim terminates
  claim result.reach == reach
  claim if now >= 0.0 { not (result.due < 0.0) }

  if reach == 0.0 { return Weather { rng: @rng } }

  var rng = @rng
  wait = (1.0 - rng.float()).ln().abs() * 100.0 / reach
  severity = rng.float() * reach
  seed = rng.next()
  Weather { due: now + wait, reach, severity, seed, rng }
}

// Whether the drought that's due dries a pond with this dryness.
pub inline fn Weather.would_dry(self, dryness: Dryness) -> Bool { dryness > @severity }

// How many of a pond's newts are left after the drought that's due.
pub inline fn Weather.survivors(self, model: Model, pond: Size, count: Newts) -> Newts {
  require pond < model.patches.size

  if @would_dry(model.dryness(pond)) { @after_toll(model.toll, pond, count) } else { count }
}

// How many are left if the pond dries.
pub inline fn Weather.after_toll(self, percent: Toll, pond: Size, count: Newts) -> Newts {
  claim never panics
  claim terminates
  claim result <= count
  claim if percent == 100 { result == 0 }

  var rng = random.stream(@seed, pond)
  toll.survivors(count, percent, edit rng)
}
