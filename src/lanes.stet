// Gillespie's direct method, with a run in each lane of a vector.
//
// Each `for k in 0..width` is meant to become a few vector instructions, so an `if` in one chooses
// between values and never skips work. A long calculation is split into a loop for each operation,
// so that one vector's work fills the time that another spends waiting.
part proofs/lanes

import masks
import cpu/simd512
import ./model { Model, Outcome }
import ./plain
import ./ponds {
  Floats, NewRates, Ponds, Terms, TermRows, Words, room_in, terms_in, to_float, width,
}
import ./reserve { Dryness }
import ./routes { Routes }
import ./rules { Numbers, Picks, State }
import ./stream { Stream }
import ./weather { Weather }

// A fraction of a total rate is less than the total, as Ponds.choose needs, unless the total is so
// small that it's losing digits. The wait for that event is always longer than this many years, so
// the lanes stop here, and leave a run that goes further to the plain version.
const horizon = 1e20

// In years from the start of each lane's run.
type Times = [F64; width]

// One Stream in each lane, and the four numbers that it has drawn for the next event.
type Draws {
  a: Words = [0; width],
  b: Words = [0; width],
  c: Words = [0; width],
  d: Words = [0; width],
  wait: Floats = [0.0; width],  // a fraction at first, and then its logarithm
  pond: Floats = [0.0; width],
  kind: Floats = [0.0; width],
  route: Words = [0; width],
}

// A lane that's masked out has no newts, so nothing happens in it, and its clock is NaN, so it's
// never late.
//
// A pond's count takes `count_bytes` bytes. `with_droughts` is 1 if there are droughts, and
// otherwise it's 0 and their code is left out. Testing for them at run time would slow a study
// without them by 2%.
type Lanes<count_bytes, with_droughts> {
  ponds: Ponds<count_bytes>,
  routes: List<Routes>,
  draws: Draws = Draws {},
  clock: Times = [F64.nan(); width],
  running: u64 = 0,  // a bit for each lane
  steps: Int = 0,    // in each, every running lane takes one event or one drought
  first_step: [Int; width] = [0; width],

  // What the stages of a step pass to each other.
  total_rates: Floats = [0.0; width],
  waits: Floats = [0.0; width],  // negative, like the logarithms
  sources: Words = [0; width],
  route_bits: Words = [0; width],
  new_rates: NewRates = NewRates {},

  weather: [Weather; width],
  due: Times = [F64.infinity(); width],  // each weather's own, side by side for the vectors
  droughts: [Int; width] = [0; width],
}

// A bit for each lane. If any lane's event would come too late, then no lane takes one.
data Choices { late: u64, moving: u64, drying: u64 }

// Does `count` of a seed's runs, starting with number `first`. It passes on each one's number and
// outcome as it ends, so that none has to be kept.
pub fn each_run(model: Model, seed: u64, first: Size, count: Size, handle: fn(Int, Outcome)) {
  claim before pass_on(number, outcome, _) { is_plain_run(model, seed, number, outcome) }
  claim before pass_on(_, outcome, _) {
    rules.fits(model.patches, outcome.newts) and rules.accounts_for_newts(model, outcome.newts)
  }

  claim before pass_on(number, _, _) {
    first <= number < first + count and pass_on(number) never called
  }

  claim every number in first..first + count { pass_on(number) called }

  match (model.patches.all(patch => patch.capacity < 256), model.has_droughts()) {
    (true, false) => fill_lanes<1, 0>(model, seed, first, count, handle)
    (true, true) => fill_lanes<1, 1>(model, seed, first, count, handle)
    (false, false) => fill_lanes<4, 0>(model, seed, first, count, handle)
    (false, true) => fill_lanes<4, 1>(model, seed, first, count, handle)
  }
}

// A lane whose run has ended is given the next one, and stays masked out once there are no more.
fn fill_lanes<count_bytes, with_droughts>(
  model: Model,
  seed: u64,
  first: Size,
  count: Size,
  handle: fn(Int, Outcome),
) {
  proved require with_droughts == 1 or not model.has_droughts()
  claim before pass_on(number, outcome, _) { is_plain_run(model, seed, number, outcome) }
  claim before pass_on(_, outcome, _) {
    rules.fits(model.patches, outcome.newts) and rules.accounts_for_newts(model, outcome.newts)
  }

  claim before pass_on(number, _, _) {
    first <= number < first + count and pass_on(number) never called
  }

  claim every number in first..first + count { pass_on(number) called }

  var lanes = Lanes.new<count_bytes, with_droughts>(model)
  var next: Int = first
  var free = u64.max_value()
  var occupants: [Int?; width] = [none; width]  // which run each lane is working on
  loop {
    invariant lanes.is_ready(model) and lanes.are_running(occupants, free, model, seed)

    while free != 0 {
      invariant lanes.is_ready(model) and lanes.are_running(occupants, free, model, seed)
      invariant first <= next <= first + count and are_handed_out(occupants, first, next)
      invariant next == first + count
        or every k in 0..width { has_bit(free, k) or occupants[k] is not none }

      k = masks.first_set_bit(free)
      free = masks.clear_first_set_bit(free)
      if occupants[k].take() is some(number) {
        pass_on(number, lanes.finish(k, model, seed, number), handle)
        if next == first + count { lanes.mask_out(k, model) }
      }

      if next < first + count {
        lanes.start(k, model, seed, next)
        proof rules.starts_on_course(model, Stream(seed, next))
        occupants[k] = next
        next += 1
      }
    }

    if lanes.running == 0 { return }
    while free == 0 {
      // Every step keeps each lane on the course that the rules give its run.
      invariant lanes.is_ready(model) and lanes.are_running(occupants, free, model, seed)

      spec before = lanes
      free = lanes.step(model)
      prove every k in 0..width {
        if occupants[k] is some(number) {
          rules.is_on_course(model, Stream(seed, number), lanes.state(k))
        }
      } by {
        if occupants[k] is some(number) {
          rules.stays_on_course(model, Stream(seed, number), before.state(k))
        }
      }
    }
  }
}

// A claim can't name the calls of `handle`, so they all go through here.
inline fn pass_on(number: Int, outcome: Outcome, handle: fn(Int, Outcome)) {
  handle(number, outcome)
}

fn Lanes.new<count_bytes, with_droughts>(model: Model) -> Lanes<count_bytes, with_droughts> {
  proved require with_droughts == 1 or not model.has_droughts()
  claim result.is_ready(model) and result.running == 0

  routes = List.filled_by(model.patches.size, from => Routes(model, from))
  Lanes<count_bytes, with_droughts> {
    ponds: Ponds.new<count_bytes>(model),
    routes,
    weather: [Weather.calm(); width],
  }
}

fn Lanes.start(edit self, k: Int, model: Model, seed: u64, number: Int) {
  proved require 0 <= k < width and @is_ready(model)
  claim @is_ready(model) and @keeps_other_lanes(old self, k) and has_bit(@running, k)
  claim identical(@state(k), rules.first_state(model, Stream(seed, number)))

  for pond, patch in model.patches {
    invariant identical(@ponds.model, model) and @ponds.has_fresh_rates()
    invariant every j in 0..width { j == k or @ponds.newts(j) == (old @ponds).newts(j) }
    invariant every done in 0..pond { @ponds.newts(k)[done] == model.patches[done].newts }

    @ponds.set_count(pond, k, u32(patch.newts))
  }

  var stream = Stream(seed, number)
  if with_droughts == 1 { @set_weather(k, Weather(model, stream)) }
  proof drawing_in_order(stream)
  edit draws = @draws
  draws.wait[k] = stream.fraction().ln()
  draws.pond[k] = stream.fraction()
  draws.kind[k] = stream.fraction()
  draws.route[k] = stream.next()
  (draws.a[k], draws.b[k], draws.c[k], draws.d[k]) = (stream.a, stream.b, stream.c, stream.d)

  @clock[k] = 0.0
  @first_step[k] = @steps
  @droughts[k] = 0
  @running |= u64(1) << k
  prove identical(@draws.lane(k), rules.draw(Stream(seed, number)))
}

inline fn Lanes.set_weather(edit self, k: Int, weather: Weather) {
  proved require 0 <= k < width

  @weather[k] = weather
  @due[k] = weather.due
}

fn Lanes.mask_out(edit self, k: Int, model: Model) {
  proved require 0 <= k < width and @is_ready(model)
  claim @is_ready(model) and @keeps_other_lanes(old self, k) and not has_bit(@running, k)

  for pond in 0..model.patches.size {
    invariant every j in 0..width { j == k or @ponds.newts(j) == (old @ponds).newts(j) }
    invariant every done in 0..pond { @ponds.newts(k)[done] == 0 }

    @ponds.set_count(pond, k, 0)
  }

  @clock[k] = F64.nan()
  @running &= ~(u64(1) << k)
}

inline fn Lanes.finish(self, k: Int, model: Model, seed: u64, number: Int) -> Outcome {
  proved require 0 <= k < width and identical(@ponds.model, model) and @has_ended(k, model)
  proved require rules.is_on_course(model, Stream(seed, number), @state(k))
  claim is_plain_run(model, seed, number, result)
  claim rules.fits(model.patches, result.newts) and rules.accounts_for_newts(model, result.newts)

  outcome = @outcome(k, model) else return plain.run(model, seed, number)
  proof rules.newts_are_accounted_for(
    model,
    Stream(seed, number),
    outcome.events + outcome.droughts,
  )
  proof if plain.run(model, seed, number) returns expected {
    rules.ends_one_way(model, Stream(seed, number), outcome, expected)
  }

  outcome
}

// Returns none if the run may have more events or droughts, beyond the horizon.
fn Lanes.outcome(self, k: Int, model: Model) -> Outcome? {
  proved require 0 <= k < width and identical(@ponds.model, model) and @has_ended(k, model)
  claim if result is some(outcome) { @state(k).is_over(model) and @state(k).matches(outcome) }
  claim if model.years <= horizon { result is not none }

  if model.years > horizon and (@total_rates[k] > 0.0 or @due[k] <= model.years) { return none }

  Outcome {
    newts: List.filled_by(model.patches.size, pond => Int(@ponds.count(pond, k))),
    events: @steps - @first_step[k] - @droughts[k],
    droughts: @droughts[k],
    clock: @clock[k],
  }
}

// Takes an event or a drought in every running lane, and returns 0. But if some runs have ended, it
// takes none and returns their lanes.
//
// This order of the stages is the fastest that was found. This isn't a `simd fn`, so they aren't
// inlined into it, which would spill registers.
inline fn Lanes.step(edit self, model: Model) -> u64 {
  proved require @is_ready(model)
  claim @is_ready(model)

  // Each lane does what the rules say, whatever is in the others.
  claim every k in 0..width {
    before = (old self).state(k)
    if has_bit(@running, k) {
      if result == 0 {
        not before.is_over(model) and identical(@state(k), before.next(model))
      } else {
        identical(@state(k), before)
      }
    }
  }

  claim every k in 0..width {
    if has_bit(result, k) { @has_ended(k, model) }
  }

  // Migration never changes the total.
  claim every k in 0..width {
    if has_bit(@running, k) and (old self).state(k).sets_out(model) {
      @ponds.newts(k).sum() == (old @ponds).newts(k).sum()
    }
  }

  // A drought does no more than it may, and spares no pond that it shouldn't.
  claim every k in 0..width {
    before = (old self).state(k)
    if result == 0 and has_bit(@running, k) and before.has_drought_next(model) {
      rules.is_fair_drought(model, before.weather, before.newts, @ponds.newts(k))
    }
  } by {
    rules.drought_is_fair(model, (old self).weather[k], (old @ponds).newts(k))
  }

  spec before = self
  @find_waits()
  prove every k in 0..width { identical(@state(k), before.state(k)) }
  choices = @take_events(model.death, min(model.years, horizon))
  if choices.late != 0 { return choices.late }

  @draw_and_store_rates()
  @draws.take_logarithms()
  @finish_moves(model, choices.moving)
  if with_droughts == 1 and choices.drying != 0 { @finish_droughts(model, choices.drying) }
  @steps += 1
  prove every k in 0..width {
    identical(@draws.lane(k), rules.draw(before.draws.stream(k)))
  }

  prove every k in 0..width {
    @ponds.newts(k)
      == if has_bit(@running, k) {
        before.state(k).next_newts(model)
      } else {
        before.ponds.newts(k)
      }
  }

  prove every k in 0..width {
    if has_bit(@running, k) { identical(@weather[k], before.state(k).next_weather(model)) }
  }

  0
}

simd fn Lanes.find_waits(edit self) {
  proved require @ponds.has_fresh_rates()
  claim never panics
  claim @ponds.has_same_newts(old @ponds) and @has_waits()

  totals = @ponds.add_up_rates()
  for k in 0..width { @total_rates[k] = totals[k] }
  for k in 0..width { @waits[k] = @draws.wait[k] / totals[k] }
}

// Chooses each lane's pond and what happens there, and moves its clock on. A newt that sets out is
// taken from its pond here, and `finish_moves` puts it in another. If a drought comes first, the
// clock moves on to that instead, and the newts are left for `finish_droughts`.
//
// Its helpers are all `inline`, so that their rows can stay in registers. The `prove` steps stay
// here, since they tie those rows together.
simd fn Lanes.take_events(edit self, death: F32, years: F64) -> Choices {
  spec model = old @ponds.model
  proved require identical(death, model.death) and identical(years, min(model.years, horizon))
  proved require @has_waits() and every k in 0..width { @is_sound(k) }
  claim never panics
  claim if result.late != 0 {
    identical(@ponds, old @ponds) and identical(@clock, old @clock) and every k in 0..width {
      if has_bit(result.late, k) {
        has_bit(@running, k) and has_stopped(model, (old self).state(k))
      }
    }
  }

  claim if result.late == 0 {
    identical(@ponds.model, model) and @ponds.awaits(@new_rates, 0)
  }

  claim if result.late == 0 {
    every k in 0..width {
      if has_bit(@running, k) {
        has_taken_event(
          model,
          (old self).state(k),
          @ponds.newts(k),
          @clock[k],
          @sources[k],
          has_bit(result.moving, k),
          has_bit(result.drying, k),
        )
      } else {
        @clock[k].is_nan()
          and @ponds.newts(k) == (old @ponds).newts(k)
          and not has_bit(result.moving, k)
          and not has_bit(result.drying, k)
      }
    }
  }

  claim with_droughts == 1 or result.drying == 0

  spec before = self
  var targets = [F32(0); width]
  for k in 0..width { targets[k] = @draws.pond[k] * @total_rates[k] }
  chosen = @ponds.choose(targets)
  terms = @ponds.terms_of(chosen.pond)
  var counts = copy chosen.count
  setting_out = change_counts(edit counts, terms, death, @draws.kind)

  // The clocks come last, when the divisions that they wait for are long done.
  var times = @event_times()
  drying = @put_droughts_first(edit times, edit counts, chosen.count)
  moving = setting_out & @running & ~drying
  prove every k in 0..width {
    if has_bit(@running, k) {
      identical(times[k], lane_time(model, before.state(k)))
        and has_bit(drying, k) == lane_dries(model, before.state(k))
    } else {
      times[k].is_nan() and not has_bit(drying, k)
    }
  }

  // Nothing has been stored yet, so if any lane is late, they all stay as they were.
  if is_any_after(times, years) {
    prove every k in 0..width {
      if times[k] > years { has_bit(@running, k) and has_stopped(model, before.state(k)) }
    } by {
      if has_bit(@running, k) { lateness_is_right(model, before.state(k)) }
    }

    return Choices { late: masks.bitmask_x64(k => times[k] > years), moving: 0, drying: 0 }
  }

  prove every k in 0..width {
    if has_bit(@running, k) {
      is_chosen_right(
        model,
        before.state(k),
        times[k],
        chosen.pond[k],
        counts[k],
        has_bit(moving, k),
        has_bit(drying, k),
      )
    } else {
      counts[k] == 0
    }
  } by {
    if has_bit(@running, k) {
      lateness_is_right(model, before.state(k))
      if not has_bit(drying, k) {
        choice_is_right(
          model,
          before.state(k),
          chosen.pond[k],
          chosen.count[k],
          counts[k],
          has_bit(moving, k),
        )
      }
    }
  }

  for k in 0..width { @clock[k] = times[k] }
  for k in 0..width { @sources[k] = chosen.pond[k] }
  @ponds.set_counts(chosen, terms, counts, edit @new_rates)
  Choices { late: 0, moving, drying }
}

// Chooses a birth, a death or a move in each lane's pond, and adds or takes away that newt. Returns
// the lanes in which it sets out.
inline fn change_counts(edit counts: Words, terms: TermRows, death: F32, fractions: Floats) -> u64 {
  claim every k in 0..width {
    counts[k] == lane_count(terms.lane(k), death, (old counts)[k], fractions[k])
      and has_bit(result, k) == lane_sets_out(terms.lane(k), death, (old counts)[k], fractions[k])
  }

  var birth = [F32(0); width], staying = [F32(0); width], choice = [F32(0); width]
  for k in 0..width { birth[k] = terms.lane(k).birth_rate(to_float(counts[k])) }
  for k in 0..width { staying[k] = birth[k] + death }
  for k in 0..width { choice[k] = fractions[k] * (staying[k] + terms.leaving[k]) }
  setting_out = lanes_at_least(choice, staying)

  // A full pond's birth rate is 0, so it never has a birth.
  for k in 0..width {
    count = counts[k]
    counts[k] = if count == 0 { 0 } else if choice[k] < birth[k] { count +% 1 } else { count -% 1 }
  }

  setting_out
}

// When each lane's next event would come.
inline fn Lanes.event_times(self) -> Times {
  proved require @has_waits() and every k in 0..width { @is_sound(k) }
  claim every k in 0..width {
    identical(result[k], lane_event_time(@ponds.model, @state(k)))
  }

  claim every k in 0..width { has_bit(@running, k) or result[k].is_nan() } by {
    stopped_clock_stays_stopped(@clock[k], F64(@waits[k]))
  }

  var times = [0.0; width]
  for k in 0..width { times[k] = @clock[k] - F64(@waits[k]) }
  times
}

// Returns the lanes whose drought comes before their event. Each gets the drought's time, and the
// count that it had before the event was chosen. A vector can't skip a lane, so an event is
// chosen in all of them, and is taken back here.
inline fn Lanes.put_droughts_first(
  self,
  edit times: Times,
  edit counts: Words,
  counts_before: Words,
) -> u64 {
  claim with_droughts == 1 or result == 0
  claim every k in 0..width {
    has_bit(result, k) == (with_droughts == 1 and @due[k] < (old times)[k])
      and identical(times[k], if has_bit(result, k) { @due[k] } else { (old times)[k] })
      and counts[k] == if has_bit(result, k) { counts_before[k] } else { (old counts)[k] }
  }

  if with_droughts != 1 { return 0 }

  drying = masks.bitmask_x64(k => @due[k] < times[k])
  for k in 0..width {
    counts[k] = if @due[k] < times[k] { counts_before[k] } else { counts[k] }
  }

  for k in 0..width {
    times[k] = if @due[k] < times[k] { @due[k] } else { times[k] }
  }

  drying
}

// Four masks of 16 bits take far fewer instructions than one of 64.
inline fn lanes_at_least(values: Floats, limits: Floats) -> u64 {
  claim every k in 0..width { has_bit(result, k) == (values[k] >= limits[k]) }

  var lanes: u64 = 0
  for part in 0..width / 16 {
    invariant every k in 0..width {
      has_bit(lanes, k) == (k < part * 16 and values[k] >= limits[k])
    }

    first = part * 16
    lanes |= u64(masks.bitmask_x16(j => values[first + j] >= limits[first + j])) << first
  }

  lanes
}

// This is asked at every step, and is nearly always false. So the first pass folds the times into
// the latest of each column, which is one vector, and only that is compared with `years`. Making a
// mask of all 64 lanes each time slows a study by 2 or 3%. A masked lane's NaN is never the latest.
inline fn is_any_after(times: Times, years: F64) -> Bool {
  proved require years > 0.0
  claim result == any k in 0..width { times[k] > years }

  var latest = [0.0; 8], found: u64 = 0
  for row in 0..width / 8 {
    invariant every j in 0..8 { latest[j] >= 0.0 }
    invariant every j in 0..8 {
      if latest[j] > years {
        any k in 0..width { times[k] > years }
      }
    }

    invariant every k in 0..8 * row {
      if times[k] > years { latest[k % 8] > years }
    }

    for j in 0..8 {
      time = times[row * 8 + j]
      latest[j] = if time > latest[j] { time } else { latest[j] }
    }
  }

  for j in 0..8 {
    invariant (found != 0) == any i in 0..j { latest[i] > years }

    found |= if latest[j] > years { u64(1) << j } else { 0 }
  }

  found != 0
}

// The two jobs use different parts of the processor, so they overlap if they take short turns.
simd fn Lanes.draw_and_store_rates(edit self) {
  proved require @ponds.awaits(@new_rates, 0)
  claim never panics
  claim @ponds.has_same_newts(old @ponds) and @ponds.has_fresh_rates()
  claim every k in 0..width {
    @route_bits[k] == (old @draws).route[k] and @draws.are_drawn_from((old @draws).stream(k), k)
  }

  for k in 0..width { @route_bits[k] = @draws.route[k] }
  for part in 0..width / 16 {
    invariant every k in 0..part * 16 { @draws.are_drawn_from((old @draws).stream(k), k) }
    invariant every k in part * 16..width { @draws.stream(k) == (old @draws).stream(k) }

    @draws.draw(part * 16)
    @ponds.store_rates(@new_rates, part * 16)
  }
}

// Draws the next event's numbers in 16 lanes. Only local arrays get the widest vectors.
inline fn Draws.draw(edit self, first_lane: Int) {
  proved require 0 <= first_lane <= width - 16
  claim every k in 0..width {
    if first_lane <= k < first_lane + 16 {
      @are_drawn_from((old self).stream(k), k)
    } else {
      identical(@lane(k), (old self).lane(k))
    }
  }

  var a = [u32(0); 16], b = [u32(0); 16], c = [u32(0); 16], d = [u32(0); 16]
  for j in 0..16 {
    k = first_lane + j
    (a[j], b[j], c[j], d[j]) = (@a[k], @b[k], @c[k], @d[k])
  }

  var wait = [F32(0); 16], pond = [F32(0); 16], kind = [F32(0); 16], route = [u32(0); 16]
  for j in 0..16 {
    invariant every i in 0..16 {
      stream = Stream { a: a[i], b: b[i], c: c[i], d: d[i] }
      picks = Picks { pond: pond[i], kind: kind[i], route: route[i], rest: stream }
      if i < j {
        is_drawn(@stream(first_lane + i), wait[i], picks)
      } else {
        stream == @stream(first_lane + i)
      }
    }

    var stream = Stream { a: a[j], b: b[j], c: c[j], d: d[j] }
    proof drawing_in_order(stream)
    wait[j] = stream.fraction()
    pond[j] = stream.fraction()
    kind[j] = stream.fraction()
    route[j] = stream.next()
    (a[j], b[j], c[j], d[j]) = (stream.a, stream.b, stream.c, stream.d)
  }

  for j in 0..16 {
    k = first_lane + j
    (@a[k], @b[k], @c[k], @d[k]) = (a[j], b[j], c[j], d[j])
    (@wait[k], @pond[k], @kind[k], @route[k]) = (wait[j], pond[j], kind[j], route[j])
  }
}

simd fn Draws.take_logarithms(edit self) {
  claim never panics
  claim every k in 0..width {
    if rules.is_fraction((old @wait)[k]) { identical(@wait[k], (old @wait)[k].ln()) }
  }

  for k in 0..width {
    // Every fraction passes this test. `ln` makes the same one, so the compiler can drop its code
    // for the numbers that fail, which is a quarter of it.
    fraction = @wait[k]
    is_normal = fraction >= F32.smallest_normal() and fraction < F32.infinity()
    @wait[k] = if is_normal { fraction.ln() } else { 0.0 }
  }
}

// Puts each newt that set out in its new pond, or back home if that one's full. Most events aren't
// moves, so this visits only the lanes that need it.
simd fn Lanes.finish_moves(edit self, model: Model, moving: u64) {
  proved require identical(@ponds.model, model)
    and @ponds.has_fresh_rates()
    and are_routes(@routes, model)
  proved require every k in 0..width {
    if has_bit(moving, k) { has_room(model, @ponds.newts(k), @sources[k]) }
  }

  proved require @has_due_times() and (with_droughts == 1 or not model.has_droughts())
  claim never panics
  claim @has_due_times()
  claim with_droughts == 1 or identical(@weather, old @weather)
  claim every k in 0..width {
    identical(@weather[k], (old self).weather_after_move(model, k, has_bit(moving, k)))
  }

  claim identical(@ponds.model, model) and @ponds.has_fresh_rates()
  claim every k in 0..width {
    newts = (old @ponds).newts(k)
    @ponds.newts(k)
      == if has_bit(moving, k) { arrived(model, newts, @sources[k], @route_bits[k]) } else { newts }
  }

  var left = moving
  while left != 0 {
    invariant every k in 0..width {
      if has_bit(left, k) { has_bit(moving, k) }
    }

    invariant every k in 0..width {
      newts = (old @ponds).newts(k)
      is_done = has_bit(moving, k) and not has_bit(left, k)
      @ponds.newts(k)
        == if is_done { arrived(model, newts, @sources[k], @route_bits[k]) } else { newts }
    }

    invariant @has_due_times()
    invariant every k in 0..width {
      is_done = has_bit(moving, k) and not has_bit(left, k)
      identical(@weather[k], (old self).weather_after_move(model, k, is_done))
    }

    k = masks.first_set_bit(left)
    left = masks.clear_first_set_bit(left)
    from = Size(@sources[k])
    to = @routes[from].destination(model, from, @route_bits[k])
    proof unfold arrived(model, @ponds.newts(k), from, @route_bits[k])
    count = @ponds.count(to, k)
    if count < model.patches[to].capacity {
      @ponds.set_count(to, k, count + 1)
    } else {
      @ponds.set_count(from, k, @ponds.count(from, k) + 1)
    }

    proof unfold rules.weather_for_move(model, @weather[k], from, @route_bits[k], @clock[k])
    if with_droughts == 1 and model.dryness(to) > @weather[k].reach {
      @set_weather(k, @weather[k].redrawn(model.dryness(to), @clock[k]))
    }
  }
}

// Takes the toll in each lane that has a drought, and draws its next one.
simd fn Lanes.finish_droughts(edit self, model: Model, drying: u64) {
  proved require identical(@ponds.model, model) and @ponds.has_fresh_rates() and @has_due_times()
  claim never panics except [count_drought]
  claim identical(@ponds.model, model) and @ponds.has_fresh_rates() and @has_due_times()
  claim every k in 0..width { @has_dried(old self, model, k, has_bit(drying, k)) }

  // This works on no wide rows, so it has to ask for a version for AVX-512. That makes a study 6%
  // quicker if every pond dries yearly.
  simd512.enable()
  var left = drying
  while left != 0 {
    invariant identical(@ponds.model, model) and @ponds.has_fresh_rates() and @has_due_times()
    invariant every k in 0..width {
      if has_bit(left, k) { has_bit(drying, k) }
    }

    invariant every k in 0..width {
      @has_dried(old self, model, k, has_bit(drying, k) and not has_bit(left, k))
    }

    k = masks.first_set_bit(left)
    left = masks.clear_first_set_bit(left)
    weather = copy @weather[k]
    reach = dry_ponds(edit @ponds, k, model, weather)
    @set_weather(k, weather.redrawn(reach, @clock[k]))
    count_drought(edit @droughts[k])
  }
}

// This would overflow only after 2^63 droughts, which can't be proved never to come.
inline fn count_drought(edit droughts: Int) { droughts += 1 }

// Takes a drought's toll in one lane, and returns the reach that the next one needs.
inline fn dry_ponds<count_bytes>(
  edit ponds: Ponds<count_bytes>,
  k: Int,
  model: Model,
  weather: Weather,
) -> Dryness {
  proved require 0 <= k < width and identical(ponds.model, model) and ponds.has_fresh_rates()
  claim never panics
  claim identical(ponds.model, model) and ponds.has_fresh_rates()
  claim every j in 0..width { j == k or ponds.newts(j) == (old ponds).newts(j) }
  claim ponds.newts(k) == rules.dried(model, weather, (old ponds).newts(k))
  claim identical(result, rules.reach_before(model, ponds.newts(k), model.patches.size))

  spec before = ponds.newts(k)
  spec after = rules.dried(model, weather, before)
  var reach: Dryness = 0.0
  for pond in 0..model.patches.size {
    invariant identical(ponds.model, model) and ponds.has_fresh_rates()
    invariant every at, count in ponds.newts(k) {
      count == if at < pond { after[at] } else { before[at] }
    }

    invariant identical(reach, rules.reach_before(model, after, pond))

    proof unfold rules.left_by(model, weather, pond, before[pond])
    dryness = model.dryness(pond)
    if dryness == 0.0 { continue }
    count = weather.survivors(model, pond, ponds.count(pond, k))
    ponds.set_count(pond, k, u32(count))
    if count > 0 and dryness > reach { reach = dryness }
  }

  reach
}

// The two have the same newts in each pond, the same numbers of events and droughts, and the same
// clock.
pub spec fn is_plain_run(model: Model, seed: u64, number: Int, outcome: Outcome) -> Bool {
  if plain.run(model, seed, number) returns expected { identical(outcome, expected) }
}
