// How many of a pond's newts live through a drought. Each dies with the same chance, independently
// of the others, so the number has a binomial distribution.
import random { Rng }
import ./reserve { Newts }

// The chance in percent that a newt dies when its pond dries.
pub type Toll = Int where 0 <= it <= 100

// The numbers of survivors that are each less likely than this don't add up to one step of a random
// float.
const negligible = 1e-20

pub fn survivors(count: Newts, toll: Toll, edit rng: Rng) -> Newts {
  claim result <= count
  claim if toll == 0 { result == count }
  claim if toll == 100 { result == 0 }
  claim never panics
  claim terminates

  if toll == 0 { return count }
  if toll == 100 { return 0 }
  search_outward(count, toll, rng.float())
}

// Lays the chances of all the numbers of survivors end to end, and returns the one that `fraction`
// falls in. It works outward from the likeliest, so a million newts take only hundreds of steps.
fn search_outward(count: Newts, toll: Toll, fraction: F64) -> Newts {
  proved require 0 < toll < 100
  claim result <= count
  claim never panics
  claim terminates

  likeliest = (count + 1) * (100 - toll) / 100
  odds = F64(100 - toll) / F64(toll)
  var above = chance_of(likeliest, count, toll)
  var below = above, left = fraction - above
  for step in 1..=count {
    if left < 0.0 or above + below < negligible { break }

    (more, fewer) = (likeliest + step, likeliest - step)
    above *= if more <= count { odds * F64(count - more + 1) / F64(more) } else { 0.0 }
    left -= above
    if left < 0.0 and more <= count { return more }

    below *= if fewer >= 0 { F64(fewer + 1) / (odds * F64(count - fewer)) } else { 0.0 }
    left -= below
    if left < 0.0 and fewer >= 0 { return fewer }
  }

  // This also takes what's left over, if rounding has the chances add up to just under 1.
  likeliest
}

// The chance that exactly this many live.
fn chance_of(living: Int, count: Newts, toll: Toll) -> F64 {
  (alive, dead) = (F64(living), F64(count) - F64(living))
  ways = F64(count + 1).ln_gamma() - (alive + 1.0).ln_gamma() - (dead + 1.0).ln_gamma()
  (ways + alive * (F64(100 - toll) / 100.0).ln() + dead * (F64(toll) / 100.0).ln()).exp()
}
