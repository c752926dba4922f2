// Why each lane's arithmetic comes to what the rules say.
part of lanes

// A lane's clock may stop short of the end of its run, if that's beyond the horizon.
spec fn has_stopped(model: Model, state: State) -> Bool {
  state.is_over(model)
    or (model.years > horizon
      and (state.total_rate(model) > 0.0 or state.weather.due <= model.years))
}

spec fn is_in_range(state: State) -> Bool {
  state.numbers.are_in_range() and 0.0 <= state.clock <= horizon and not (state.weather.due < 0.0)
}

// The lanes subtract a negative wait, where the rules add a positive one.
spec fn lane_event_time(model: Model, state: State) -> F64 {
  state.clock - F64(state.numbers.logarithm / state.total_rate(model))
}

spec fn lane_dries(model: Model, state: State) -> Bool {
  state.weather.due < lane_event_time(model, state)
}

spec fn lane_time(model: Model, state: State) -> F64 {
  if lane_dries(model, state) { state.weather.due } else { lane_event_time(model, state) }
}

// The prover finds this far sooner by itself than among the lanes.
proof fn stopped_clock_stays_stopped(clock: F64, wait: F64) {
  claim if clock.is_nan() { (clock - wait).is_nan() }
}

proof fn quotient_is_negated(logarithm: F32, total: F32) {
  require -100.0 <= logarithm < 0.0, total >= 0.0
  claim -(logarithm / total) == -logarithm / total
}

proof fn subtracting_adds(clock: F64, wait: F32, negated: F32) {
  require -1e31 <= wait < 0.0, negated == -wait
  claim identical(clock - F64(wait), clock + F64(negated))

  prove F64(negated) == -F64(wait)
  prove identical(clock - F64(wait), clock + -F64(wait))
}

proof fn signs_cancel(clock: F64, logarithm: F32, total: F32) {
  require 0.0 <= clock <= horizon, -17.0 <= logarithm <= -5e-8, 1e-29 <= total <= 1e37
  claim identical(clock - F64(logarithm / total), clock + F64(-logarithm / total))
  claim clock - F64(logarithm / total) >= 0.0

  quotient_is_negated(logarithm, total)
  subtracting_adds(clock, logarithm / total, -logarithm / total)
}

proof fn tiny_rate_waits_long(clock: F64, logarithm: F32, total: F32) {
  require 0.0 <= clock <= horizon, -17.0 <= logarithm <= -5e-8, 0.0 < total <= 1e-29
  claim clock - F64(logarithm / total) > horizon and clock + F64(-logarithm / total) > horizon

  prove logarithm / total <= logarithm / 1e-29
  prove logarithm / total <= -2e20
  prove -logarithm / total >= -logarithm / 1e-29
  prove -logarithm / total >= 2e20
}

proof fn no_rate_waits_forever(clock: F64, logarithm: F32, total: F32, years: F64) {
  require 0.0 <= clock <= horizon, -17.0 <= logarithm <= -5e-8, identical(total, F32(0))
  require years.is_finite()
  claim clock - F64(logarithm / total) > horizon and clock + F64(-logarithm / total) > years
}

proof fn target_is_below_total(fraction: F32, total: F32) {
  require rules.is_fraction(fraction), 1e-29 <= total <= 1e37
  claim 0.0 <= fraction * total < total
}

// A lane is late only if its run has stopped. Otherwise its time and its target are sound.
proof fn lateness_is_right(model: Model, state: State) {
  require is_in_range(state)

  spec time = lane_time(model, state)
  spec total = state.total_rate(model)
  claim if time > min(model.years, horizon) {
    has_stopped(model, state)
  } else {
    not state.is_over(model)
      and identical(time, state.next_time(model))
      and 0.0 <= time <= horizon
      and lane_dries(model, state) == state.has_drought_next(model)
      and (lane_dries(model, state) or 0.0 <= state.numbers.picks.pond * total < total)
  }

  rules.starts_rise(model, state.newts, 0, model.patches.size)
  if total >= 1e-29 {
    signs_cancel(state.clock, state.numbers.logarithm, total)
    target_is_below_total(state.numbers.picks.pond, total)
  } else if total > 0.0 {
    tiny_rate_waits_long(state.clock, state.numbers.logarithm, total)
  } else {
    no_rate_waits_forever(state.clock, state.numbers.logarithm, total, model.years)
  }
}

spec fn Draws.stream(self, k: Int) -> Stream {
  require 0 <= k < width

  Stream { a: @a[k], b: @b[k], c: @c[k], d: @d[k] }
}

spec fn Draws.lane(self, k: Int) -> Numbers {
  require 0 <= k < width

  picks = Picks { pond: @pond[k], kind: @kind[k], route: @route[k], rest: @stream(k) }
  Numbers { logarithm: @wait[k], picks }
}

// These are the stream's next numbers, but the first is still a fraction.
spec fn is_drawn(stream: Stream, wait: F32, picks: Picks) -> Bool {
  opaque

  claim if result { rules.is_fraction(wait) }

  rules.is_fraction(wait) and identical(rules.draw(stream), Numbers { logarithm: wait.ln(), picks })
}

spec fn Draws.are_drawn_from(self, stream: Stream, k: Int) -> Bool {
  require 0 <= k < width

  is_drawn(stream, @wait[k], @lane(k).picks)
}

spec fn drawn_in_order(stream: Stream) -> (F32, Picks) {
  var rest = stream
  wait = rest.fraction()
  pond = rest.fraction()
  kind = rest.fraction()
  route = rest.next()
  (wait, Picks { pond, kind, route, rest })
}

proof fn drawing_in_order(stream: Stream) {
  claim is_drawn(stream, drawn_in_order(stream).0, drawn_in_order(stream).1)
}

// The run in one lane.
spec fn Lanes.state(self, k: Int) -> State {
  require 0 <= k < width

  State {
    newts: @ponds.newts(k),
    numbers: @draws.lane(k),
    weather: @weather[k],
    clock: @clock[k],
    events: @steps - @first_step[k] - @droughts[k],
    droughts: @droughts[k],
  }
}

spec fn Lanes.is_sound(self, k: Int) -> Bool {
  require 0 <= k < width

  identical(@due[k], @weather[k].due)
    and (with_droughts == 1 or identical(@weather[k], Weather.calm()))
    and if has_bit(@running, k) {
      is_in_range(@state(k))
    } else {
      @clock[k].is_nan() and is_empty(@ponds.newts(k))
    }
}

spec fn is_empty(newts: [Int]) -> Bool {
  every count in newts { count == 0 }
}

spec fn Lanes.has_waits(self) -> Bool {
  @ponds.has_fresh_rates() and @ponds.has_fresh_starts() and every k in 0..width {
    identical(@total_rates[k], @state(k).total_rate(@ponds.model))
      and identical(@waits[k], @draws.wait[k] / @total_rates[k])
  }
}

spec fn are_routes(routes: [Routes], model: Model) -> Bool {
  routes.size == model.patches.size and every from, its in routes { its.lead_from(model, from) }
}

spec fn has_room(model: Model, newts: [Int], pond: Int) -> Bool {
  newts.size == model.patches.size
    and 0 <= pond < newts.size
    and newts[pond] < model.patches[pond].capacity
}

// The newts once one that has left a pond is in another, or back home.
spec fn arrived(model: Model, newts: [Int], from: Int, bits: u32) -> List<Int> {
  opaque

  if not has_room(model, newts, from) { return newts }
  to = rules.destination(model, from, bits)
  pond = if has_room(model, newts, to) { to } else { from }
  newts.with_item_at(pond, newts[pond] + 1)
}

// A lane's event has been taken, except that a newt that has set out isn't in any pond yet. Or
// else its clock has moved on to a drought, which hasn't yet taken its toll.
spec fn has_taken_event(
  model: Model,
  state: State,
  newts: [Int],
  clock: F64,
  source: Int,
  is_moving: Bool,
  is_drying: Bool,
) -> Bool {
  not state.is_over(model)
    and identical(clock, state.next_time(model))
    and 0.0 <= clock <= horizon
    and is_moving == state.sets_out(model)
    and is_drying == state.has_drought_next(model)
    and (if is_moving {
      has_room(model, newts, source) and source == state.source(model)
    })
    and if is_drying {
      newts == state.newts
    } else {
      state.next_newts(model)
        == if is_moving { arrived(model, newts, source, state.numbers.picks.route) } else { newts }
    }
}

spec fn is_chosen_right(
  model: Model,
  state: State,
  clock: F64,
  pond: Int,
  count: Int,
  is_moving: Bool,
  is_drying: Bool,
) -> Bool {
  // With no events to choose from, the pond may be one that only fills up the last group.
  newts = if 0 <= pond < state.newts.size {
    state.newts.with_item_at(pond, count)
  } else {
    state.newts
  }

  count <= room_in(model, pond)
    and has_taken_event(model, state, newts, clock, pond, is_moving, is_drying)
}

// The count that an event leaves in its pond, and whether it's a move, in the lanes' arithmetic.
spec fn lane_count(terms: Terms, death: F32, count: u32, fraction: F32) -> u32 {
  birth = terms.birth_rate(to_float(count))
  choice = fraction * (birth + death + terms.leaving)
  if count == 0 { 0 } else if choice < birth { count +% 1 } else { count -% 1 }
}

spec fn lane_sets_out(terms: Terms, death: F32, count: u32, fraction: F32) -> Bool {
  staying = terms.birth_rate(to_float(count)) + death
  fraction * (staying + terms.leaving) >= staying
}

proof fn choice_is_right(
  model: Model,
  state: State,
  pond: Int,
  count: u32,
  new_count: u32,
  is_moving: Bool,
) {
  require rules.fits(model.patches, state.newts), state.numbers.are_in_range()
  require not state.has_drought_next(model)
  require 0 <= pond < state.newts.size, pond == state.source(model), count == state.newts[pond]

  spec terms = terms_in(model, pond)

  require new_count == lane_count(terms, model.death, count, state.numbers.picks.kind)
  require is_moving == lane_sets_out(terms, model.death, count, state.numbers.picks.kind)

  spec newts = state.newts.with_item_at(pond, new_count)
  claim new_count <= room_in(model, pond) and is_moving == state.sets_out(model)
  claim if is_moving { has_room(model, newts, pond) }
  claim state.next_newts(model)
    == if is_moving { arrived(model, newts, pond, state.numbers.picks.route) } else { newts }

  spec patch = model.patches[pond]
  spec birth = terms.birth_rate(to_float(count))
  spec staying = birth + model.death
  spec choice = state.numbers.picks.kind * (staying + terms.leaving)
  prove count > 0
  prove identical(to_float(count), F32(Int(count)))
  prove identical(birth, patch.birth_rate(F32(Int(count))))
  rules.birth_rate_is_bounded(patch, count)
  rules.kind_has_a_rate(patch, model.death, count, state.numbers.picks.kind)
  prove birth <= staying and 0.0 <= staying + terms.leaving <= 1e21
  prove choice >= 0.0
  unfold rules.kind_of(patch, model.death, count, state.numbers.picks.kind)
  unfold state.next_newts(model)
  unfold arrived(model, newts, pond, state.numbers.picks.route)
}

spec fn Lanes.has_due_times(self) -> Bool {
  every k in 0..width { identical(@due[k], @weather[k].due) }
}

spec fn Lanes.weather_after_move(self, model: Model, k: Int, has_moved: Bool) -> Weather {
  require 0 <= k < width

  if not has_moved { return @weather[k] }
  rules.weather_for_move(model, @weather[k], @sources[k], @route_bits[k], @clock[k])
}

// A lane has had the drought that was due in it before, or else it's as it was.
spec fn Lanes.has_dried(
  self,
  before: Lanes<count_bytes, with_droughts>,
  model: Model,
  k: Int,
  is_done: Bool,
) -> Bool {
  require 0 <= k < width, identical(before.ponds.model, model)

  (newts, weather) = (before.ponds.newts(k), before.weather[k])
  if not is_done {
    return @ponds.newts(k) == newts
      and identical(@weather[k], weather)
      and @droughts[k] == before.droughts[k]
  }

  after = rules.dried(model, weather, newts)
  reach = rules.reach_before(model, after, model.patches.size)
  @ponds.newts(k) == after
    and identical(@weather[k], weather.redrawn(reach, before.clock[k]))
    and @droughts[k] == before.droughts[k] + 1
}

// What's true between steps.
spec fn Lanes.is_ready(self, model: Model) -> Bool {
  (with_droughts == 1 or not model.has_droughts())
    and identical(@ponds.model, model)
    and @ponds.has_fresh_rates()
    and are_routes(@routes, model)
    and every k in 0..width { @is_sound(k) }
}

spec fn Lanes.has_ended(self, k: Int, model: Model) -> Bool {
  require 0 <= k < width

  has_bit(@running, k)
    and has_stopped(model, @state(k))
    and identical(@due[k], @weather[k].due)
    and identical(@total_rates[k], @state(k).total_rate(model))
}

spec fn Lanes.keeps_other_lanes(self, before: Lanes<count_bytes, with_droughts>, k: Int) -> Bool {
  every j in 0..width {
    j == k
      or (identical(@state(j), before.state(j))
        and has_bit(@running, j) == has_bit(before.running, j))
  }
}

// Each occupied lane has got partway through its run, or to the end of it if the lane is free.
spec fn Lanes.are_running(
  self,
  occupants: [Int?; width],
  free: u64,
  model: Model,
  seed: u64,
) -> Bool {
  every k in 0..width {
    match occupants[k] {
      some(number) => has_bit(@running, k)
        and rules.is_on_course(model, Stream(seed, number), @state(k))
        and if has_bit(free, k) { @has_ended(k, model) }
      none => not has_bit(@running, k)
    }
  }
}

// Each run before `next` is either in one lane or has been passed on, and no other run is either.
spec fn are_handed_out(occupants: [Int?; width], first: Int, next: Int) -> Bool {
  (every pass_on(number, _, _) returned _ { number < next })
    and (every number in first..next {
      pass_on(number) called or any k in 0..width { occupants[k] == number }
    })
    and every k in 0..width {
      if occupants[k] is some(number) {
        first <= number < next
          and pass_on(number) never called
          and every j in 0..width { j == k or occupants[j] != number }
      }
    }
}
