// When a run's next drought comes, and which ponds it dries.
//
// Droughts have a clock and random numbers of their own. So they never compete with the newts'
// events for a random choice's steps, and a run without them draws just what it would have drawn.
//
// A drought has a severity, and dries every pond whose figure is above that. Severities are spread
// evenly from 0 up, with one drought a century in each unit, so a pond with 20 dries 20 times a
// century, whatever other ponds there are.
//
// A drought that dries only empty ponds changes nothing, so severities are drawn only up to a
// reach, which is at least the figure of every pond that has newts. A wait has no memory, so
// drawing it again whenever the reach is set gives the same chances as drawing every drought.
import random { Rng }
import ./model { Model }
import ./reserve { Dryness, Newts }
import ./stream { Stream }
import ./toll

pub type Weather {
  pub readonly due: F64 = F64.infinity(),  // in years from the start
  pub readonly reach: Dryness = 0.0,
  severity: F64 = 0.0,
  seed: u64 = 0,  // for which newts die
  rng: Rng,
}

// Weather with no drought to come.
pub fn Weather.calm() -> Weather { Weather { rng: random.new(0) } }

// The weather at the start of the run that has this stream.
pub fn Weather.new(model: Model, stream: Stream) -> Weather {
  var reach: Dryness = 0.0
  for pond, patch in model.patches {
    if patch.newts > 0 and model.dryness(pond) > reach { reach = model.dryness(pond) }
  }

  Weather { rng: random.new((u64(stream.a) << 32) | u64(stream.b)) }.redrawn(reach, 0.0)
}

// Draws the first drought after `now` that would dry a pond with the figure `reach`.
pub inline fn Weather.redrawn(self, reach: Dryness, now: F64) -> Weather {
  if reach == 0.0 { return Weather { rng: @rng } }

  var rng = @rng
  wait = (1.0 - rng.float()).ln().abs() * 100.0 / reach
  severity = rng.float() * reach
  seed = rng.next()
  Weather { due: now + wait, reach, severity, seed, rng }
}

// The weather once a newt has set out for a pond with this figure. That's the only way for an empty
// pond to get one.
pub inline fn Weather.reaching(self, figure: Dryness, now: F64) -> Weather {
  if figure > @reach { @redrawn(figure, now) } else { self }
}

// Whether the drought that's due dries a pond with this figure.
pub inline fn Weather.dries(self, figure: Dryness) -> Bool { figure > @severity }

// How many of a pond's newts are left after the drought that's due.
pub inline fn Weather.survivors(self, model: Model, pond: Size, count: Newts) -> Newts {
  require pond < model.patches.size

  if not @dries(model.dryness(pond)) { return count }
  var rng = random.stream(@seed, pond)
  toll.survivors(count, model.toll, edit rng)
}
