// Gillespie's direct method, with a run in each lane of a vector.
//
// Each `for k in 0..width` is meant to become a few vector instructions, so an `if` in one chooses
// between values and never skips work. A long calculation is split into a loop for each operation,
// so that one vector's work fills the time that another spends waiting.
part proofs/lanes

import masks
import ./model { Model, Outcome }
import ./plain
import ./ponds { Floats, NewRates, Ponds, Words, to_float, width }
import ./routes { Routes }
import ./rules { State }
import ./stream { Stream }

// A fraction of a total rate is less than the total, as Ponds.choose needs, unless the total is so
// small that it's losing digits. The wait for that event is always longer than this many years, so
// the lanes stop here, and leave a run that goes further to the plain version.
const horizon = 1e20

// One Stream in each lane, and the four numbers that it has drawn for the next event.
type Draws {
  a: Words = [0; width],
  b: Words = [0; width],
  c: Words = [0; width],
  d: Words = [0; width],
  wait: Floats = [0.0; width],  // a fraction at first, and then its logarithm
  pond: Floats = [0.0; width],
  kind: Floats = [0.0; width],
  route: Words = [0; width],
}

// A lane that's masked out has no newts, so nothing happens in it, and its clock is NaN, so it's
// never late.
type Lanes<n> {
  ponds: Ponds<n>,
  routes: List<Routes>,
  draws: Draws = Draws {},
  clock: [F64; width] = [F64.nan(); width],
  running: u64 = 0,  // a bit for each lane
  steps: Int = 0,    // in each, every running lane takes one event
  first_step: [Int; width] = [0; width],

  // What the stages of a step pass to each other.
  total_rates: Floats = [0.0; width],
  waits: Floats = [0.0; width],  // negative, like the logarithms
  sources: Words = [0; width],
  route_bits: Words = [0; width],
  new_rates: NewRates = NewRates {},
}

// A bit for each lane. If any lane's event would come too late, then no lane takes one.
data Choices { late: u64, moving: u64 }

// Returns the outcomes of `count` of a seed's runs, starting with number `first`.
pub fn simulate(model: Model, seed: u64, first: Size, count: Size) -> List<Outcome> {
  tested claim same as plain.simulate
  tested claim every outcome in result { rules.fits(model.patches, outcome.newts) }

  var outcomes = List.filled(count, Outcome { newts: [], events: 0, last_event: 0.0 })
  each_run(model, seed, first, count, (number, outcome) => { outcomes[number - first] = outcome })
  outcomes
}

// Passes on each of those runs' number and outcome as it ends, so that none has to be kept.
pub fn each_run(model: Model, seed: u64, first: Size, count: Size, handle: fn(Int, Outcome)) {
  if model.patches.all(patch => patch.capacity < 256) {
    fill_lanes<1>(model, seed, first, count, handle)
  } else {
    fill_lanes<4>(model, seed, first, count, handle)
  }
}

// A lane whose run has ended is given the next one, and stays masked out once there are no more.
fn fill_lanes<n>(model: Model, seed: u64, first: Size, count: Size, handle: fn(Int, Outcome)) {
  var lanes = Lanes.new<n>(model), next: Int = first, free = u64.max_value()
  var occupants: [Int?; width] = [none; width]  // which run each lane is working on
  loop {
    while free != 0 {
      k = masks.first_set_bit(free)
      free = masks.clear_first_set_bit(free)
      if occupants[k].take() is some(number) {
        handle(number, lanes.outcome(k, model) else plain.run(model, seed, number))
        if next == first + count { lanes.mask_out(k, model) }
      }

      if next < first + count {
        lanes.start(k, model, seed, next)
        occupants[k] = next
        next += 1
      }
    }

    if lanes.running == 0 { return }
    while free == 0 { free = lanes.step(model) }
  }
}

fn Lanes.new<n>(model: Model) -> Lanes<n> {
  routes = List.filled_by(model.patches.size, from => Routes(model, from))
  Lanes<n> { ponds: Ponds.new<n>(model), routes }
}

fn Lanes.start<n>(edit self, k: Int, model: Model, seed: u64, number: Int) {
  for pond, patch in model.patches { @ponds.set_count(pond, k, u32(patch.newts)) }

  var stream = Stream(seed, number)
  edit draws = @draws
  draws.wait[k] = stream.fraction().ln()
  draws.pond[k] = stream.fraction()
  draws.kind[k] = stream.fraction()
  draws.route[k] = stream.next()
  (draws.a[k], draws.b[k], draws.c[k], draws.d[k]) = (stream.a, stream.b, stream.c, stream.d)

  @clock[k] = 0.0
  @first_step[k] = @steps
  @running |= u64(1) << k
}

fn Lanes.mask_out<n>(edit self, k: Int, model: Model) {
  for pond in 0..model.patches.size { @ponds.set_count(pond, k, 0) }
  @clock[k] = F64.nan()
  @running &= ~(u64(1) << k)
}

// Returns none if the run may have more events, beyond the horizon.
fn Lanes.outcome<n>(self, k: Int, model: Model) -> Outcome? {
  if model.years > horizon and @total_rates[k] > 0.0 { return none }

  Outcome {
    newts: List.filled_by(model.patches.size, pond => Int(@ponds.count(pond, k))),
    events: @steps - @first_step[k],
    last_event: @clock[k],
  }
}

// Takes an event in every running lane, and returns 0. But if some runs have ended, it takes none
// and returns their lanes.
//
// This order of the stages is the fastest that was found. This isn't a `simd fn`, so they aren't
// inlined into it, which would spill registers.
inline fn Lanes.step<n>(edit self, model: Model) -> u64 {
  @find_waits()
  choices = @take_events(model.death, min(model.years, horizon))
  if choices.late != 0 { return choices.late }

  @draw_and_store_rates()
  @draws.take_logarithms()
  @finish_moves(model, choices.moving)
  @steps += 1
  0
}

simd fn Lanes.find_waits<n>(edit self) {
  totals = @ponds.add_up_rates()
  for k in 0..width { @total_rates[k] = totals[k] }
  for k in 0..width { @waits[k] = @draws.wait[k] / totals[k] }
}

// Chooses each lane's pond and what happens there, and moves its clock on. A newt that sets out is
// taken from its pond here, and `finish_moves` puts it in another.
simd fn Lanes.take_events<n>(edit self, death: F32, years: F64) -> Choices {
  var targets = [F32(0); width]
  for k in 0..width { targets[k] = @draws.pond[k] * @total_rates[k] }
  chosen = @ponds.choose(targets)
  terms = @ponds.terms_of(chosen.pond)

  var birth = [F32(0); width], staying = [F32(0); width], choice = [F32(0); width]
  for k in 0..width {
    birth[k] = terms.lane(k).birth_rate(to_float(chosen.count[k]))
  }

  for k in 0..width { staying[k] = birth[k] + death }
  for k in 0..width { choice[k] = @draws.kind[k] * (staying[k] + terms.leaving[k]) }
  moving = lanes_at_least(choice, staying) & @running

  // A full pond's birth rate is 0, so it never has a birth.
  var counts = [u32(0); width]
  for k in 0..width {
    count = chosen.count[k]
    counts[k] = if count == 0 { 0 } else if choice[k] < birth[k] { count +% 1 } else { count -% 1 }
  }

  // The clocks come last, when the divisions that they wait for are long done.
  var times = [0.0; width]
  for k in 0..width { times[k] = @clock[k] - F64(@waits[k]) }
  if is_any_after(times, years) {
    return Choices { late: masks.bitmask_x64(k => times[k] > years), moving: 0 }
  }

  for k in 0..width { @clock[k] = times[k] }
  for k in 0..width { @sources[k] = chosen.pond[k] }
  @ponds.set_counts(chosen, terms, counts, edit @new_rates)
  Choices { late: 0, moving }
}

// Four masks of 16 bits take far fewer instructions than one of 64.
inline fn lanes_at_least(values: Floats, limits: Floats) -> u64 {
  var lanes: u64 = 0
  for part in 0..width / 16 {
    first = part * 16
    lanes |= u64(masks.bitmask_x16(j => values[first + j] >= limits[first + j])) << first
  }

  lanes
}

inline fn is_any_after(times: [F64; width], years: F64) -> Bool {
  var latest = [0.0; 8], found: u64 = 0
  for row in 0..width / 8 {
    for j in 0..8 {
      time = times[row * 8 + j]
      latest[j] = if time > latest[j] { time } else { latest[j] }
    }
  }

  for j in 0..8 {
    found |= if latest[j] > years { u64(1) << j } else { 0 }
  }

  found != 0
}

// The two jobs use different parts of the processor, so they overlap if they take short turns.
simd fn Lanes.draw_and_store_rates<n>(edit self) {
  for k in 0..width { @route_bits[k] = @draws.route[k] }
  for part in 0..width / 16 {
    @draws.draw(part * 16)
    @ponds.store_rates(@new_rates, part * 16)
  }
}

// Draws the next event's numbers in 16 lanes. Only local arrays get the widest vectors.
inline fn Draws.draw(edit self, first_lane: Int) {
  var a = [u32(0); 16], b = [u32(0); 16], c = [u32(0); 16], d = [u32(0); 16]
  for j in 0..16 {
    k = first_lane + j
    (a[j], b[j], c[j], d[j]) = (@a[k], @b[k], @c[k], @d[k])
  }

  var wait = [F32(0); 16], pond = [F32(0); 16], kind = [F32(0); 16], route = [u32(0); 16]
  for j in 0..16 {
    var stream = Stream { a: a[j], b: b[j], c: c[j], d: d[j] }
    wait[j] = stream.fraction()
    pond[j] = stream.fraction()
    kind[j] = stream.fraction()
    route[j] = stream.next()
    (a[j], b[j], c[j], d[j]) = (stream.a, stream.b, stream.c, stream.d)
  }

  for j in 0..16 {
    k = first_lane + j
    (@a[k], @b[k], @c[k], @d[k]) = (a[j], b[j], c[j], d[j])
    (@wait[k], @pond[k], @kind[k], @route[k]) = (wait[j], pond[j], kind[j], route[j])
  }
}

simd fn Draws.take_logarithms(edit self) {
  for k in 0..width {
    // Every fraction passes this test. `ln` makes the same one, so the compiler can drop its code
    // for the numbers that fail, which is a quarter of it.
    fraction = @wait[k]
    is_normal = fraction >= F32.smallest_normal() and fraction < F32.infinity()
    @wait[k] = if is_normal { fraction.ln() } else { 0.0 }
  }
}

// Puts each newt that set out in its new pond, or back home if that one's full. Most events aren't
// moves, so this visits only the lanes that need it.
simd fn Lanes.finish_moves<n>(edit self, model: Model, moving: u64) {
  var left = moving
  while left != 0 {
    k = masks.first_set_bit(left)
    left = masks.clear_first_set_bit(left)
    from = Size(@sources[k])
    to = @routes[from].destination(model, from, @route_bits[k])
    count = @ponds.count(to, k)
    if count < model.patches[to].capacity {
      @ponds.set_count(to, k, count + 1)
    } else {
      @ponds.set_count(from, k, @ponds.count(from, k) + 1)
    }
  }
}
