// How many of a pond's newts live through a drought. Each dies with the same chance, independently
// of the others, so the number has a binomial distribution.
import masks
import random { Rng }
import ./reserve { Newts }

// The chance in percent that a newt dies when its pond dries.
pub type Toll = Int where 0 <= it <= 100

// The numbers of survivors that are each less likely than this don't add up to one step of a random
// float.
const negligible = 1e-20

// Up to this many newts, it's quicker to look up their survivors a handful at a time.
const max_looked_up = 1024
const handful = 32

// For each number of survivors, the 32 random bits below which no more than that many live.
type Limits = [u32; handful]

// At toll * (handful + 1) + the number of newts.
const all_limits: List<Limits> =
  List.filled_by(101 * (handful + 1), at => { limits_for(at % (handful + 1), at / (handful + 1)) })

pub inline fn survivors(count: Newts, toll: Toll, edit rng: Rng) -> Newts {
  claim result <= count
  claim if toll == 0 { result == count }
  claim if toll == 100 { result == 0 }
  claim never panics
  claim terminates

  if toll == 0 { return count }
  if toll == 100 { return 0 }
  if count > max_looked_up { return search_outward(count, toll, rng.float()) }

  var living = 0, left: Int = count
  while left > handful {
    living += look_up(handful, toll, u32(rng.next() >> 32))
    left -= handful
  }

  living + look_up(left, toll, u32(rng.next() >> 32))
}

inline fn look_up(count: Int, toll: Toll, bits: u32) -> Int {
  proved require 0 <= count <= handful
  claim 0 <= result <= count

  limits = all_limits[toll * (handful + 1) + count]
  masks.first_set_bit(u64(masks.bitmask_x32(living => bits < limits[living])) | (u64(1) << count))
}

fn limits_for(count: Newts, toll: Toll) -> Limits {
  (lives, dies) = (F64(100 - toll) / 100.0, F64(toll) / 100.0)
  var limits = [u32(0); handful], chance = 0.0, ways = 1.0
  for living in 0..count {
    chance += ways * lives.powi(living) * dies.powi(count - living)
    ways *= F64(count - living) / F64(living + 1)
    limits[living] = u32((chance * 4_294_967_296.0).round().to_int_clamped(0, u32.max_value()))
  }

  limits
}

// Lays the chances of all the numbers of survivors end to end, and returns the one that `fraction`
// falls in. It works outward from the likeliest, so a million newts take only hundreds of steps.
fn search_outward(count: Newts, toll: Toll, fraction: F64) -> Newts {
  proved require 0 < toll < 100
  claim result <= count
  claim never panics
  claim terminates

  likeliest = (count + 1) * (100 - toll) / 100
  odds = F64(100 - toll) / F64(toll)
  var above = chance_of(likeliest, count, toll)
  var below = above, left = fraction - above
  for step in 1..=count {
    if left < 0.0 or above + below < negligible { break }

    (more, fewer) = (likeliest + step, likeliest - step)
    above *= if more <= count { odds * F64(count - more + 1) / F64(more) } else { 0.0 }
    left -= above
    if left < 0.0 and more <= count { return more }

    below *= if fewer >= 0 { F64(fewer + 1) / (odds * F64(count - fewer)) } else { 0.0 }
    left -= below
    if left < 0.0 and fewer >= 0 { return fewer }
  }

  // This also takes what's left over, if rounding has the chances add up to just under 1.
  likeliest
}

// The chance that exactly this many live.
fn chance_of(living: Int, count: Newts, toll: Toll) -> F64 {
  (alive, dead) = (F64(living), F64(count) - F64(living))
  ways = F64(count + 1).ln_gamma() - (alive + 1.0).ln_gamma() - (dead + 1.0).ln_gamma()
  (ways + alive * (F64(100 - toll) / 100.0).ln() + dead * (F64(toll) / 100.0).ln()).exp()
}
