// What follows from the rules of a run.
part of rules

pub proof fn birth_rate_is_bounded(patch: Patch, count: Int) {
  require 0 <= count <= patch.capacity
  claim 0.0 <= patch.birth_rate(F32(count)) <= 1e14
  claim if count == patch.capacity or patch.fertility == 0.0 { patch.birth_rate(F32(count)) == 0.0 }

  prove 0.0 <= F32(patch.capacity) - F32(count) <= 2e7
}

// No rounding lets an event happen whose rate is 0.
pub proof fn kind_has_a_rate(patch: Patch, death: Intensity, count: Int, fraction: F32) {
  require 0 <= count <= patch.capacity, 0.0 < fraction < 1.0
  claim if kind_of(patch, death, count, fraction) is :birth {
    count < patch.capacity and patch.fertility != 0.0
  }

  claim if kind_of(patch, death, count, fraction) is :death { death != 0.0 }
}

pub proof fn drought_is_fair(model: Model, weather: Weather, newts: [Int]) {
  require fits(model.patches, newts)
  claim is_fair_drought(model, weather, newts, dried(model, weather, newts))
}

pub proof fn newts_are_accounted_for(model: Model, stream: Stream, steps: Int) {
  claim accounts_for_newts(model, state_after(model, stream, steps).newts)

  if steps > 0 {
    newts_are_accounted_for(model, stream, steps - 1)
    spec state = state_after(model, stream, steps - 1)
    spec after = dried(model, state.weather, state.newts)
    prove after.sum() <= state.newts.sum()
    prove if not model.has_droughts() { after == state.newts }
    spec pond = state.source(model)
    if pond >= 0 {
      kind_has_a_rate(model.patches[pond], model.death, state.newts[pond], state.numbers.picks.kind)
    }
  }
}

proof fn reach_is_enough(model: Model, newts: [Int], end: Int) {
  require fits(model.patches, newts), 0 <= end <= newts.size
  claim every pond in 0..end {
    if newts[pond] > 0 { model.dryness(pond) <= reach_before(model, newts, end) }
  }

  decreases end

  if end > 0 { reach_is_enough(model, newts, end - 1) }
}

pub proof fn pond_rate_is_bounded(patch: Patch, death: Intensity, count: Int) {
  claim 0.0 <= pond_rate(patch, death, count) <= 1e29
  claim if count == 0 { pond_rate(patch, death, count) == 0.0 }

  if 0 <= count <= patch.capacity {
    birth_rate_is_bounded(patch, count)
    prove 0.0 <= patch.birth_rate(F32(count)) + death + patch.leaving <= 1e21
  }
}

// A sum of rates. It's never -0, and it's never infinite, since a large one swallows what's added.
pub spec fn is_total(sum: F32) -> Bool { identical(sum, F32(0)) or 0.0 < sum <= 1e37 }

proof fn adding_keeps_total(sum: F32, rate: F32) {
  require is_total(sum), 0.0 <= rate <= 1e29
  claim is_total(sum + rate) and sum + rate >= sum
  claim if rate == 0.0 { identical(sum + rate, sum) }
}

pub proof fn starts_rise(model: Model, newts: [Int], low: Int, high: Int) {
  require 0 <= low <= high
  claim is_total(rate_before(model, newts, high))
  claim rate_before(model, newts, low) <= rate_before(model, newts, high)
  claim if low >= newts.size {
    identical(rate_before(model, newts, low), rate_before(model, newts, high))
  }

  decreases high

  if high > 0 {
    starts_rise(model, newts, min(low, high - 1), high - 1)
    if high <= min(model.patches.size, newts.size) {
      spec rate = pond_rate(model.patches[high - 1], model.death, newts[high - 1])
      pond_rate_is_bounded(model.patches[high - 1], model.death, newts[high - 1])
      adding_keeps_total(rate_before(model, newts, high - 1), rate)
    }
  }
}

// A pond's rate, which is 0 beyond the last pond.
pub spec fn rate_of(model: Model, pond: Int, count: Int) -> F32 {
  if 0 <= pond < model.patches.size {
    pond_rate(model.patches[pond], model.death, count)
  } else {
    0.0
  }
}

// It makes no difference which sign a rate of 0 has.
pub proof fn next_start(model: Model, newts: [Int], pond: Int, rate: F32) {
  require newts.size == model.patches.size, pond >= 0
  require rate == rate_of(model, pond, newts.get(pond) else 0)
  claim identical(rate_before(model, newts, pond) + rate, rate_before(model, newts, pond + 1))

  spec start = rate_before(model, newts, pond)
  starts_rise(model, newts, 0, pond)
  if pond < newts.size {
    spec exact = pond_rate(model.patches[pond], model.death, newts[pond])
    pond_rate_is_bounded(model.patches[pond], model.death, newts[pond])
    adding_keeps_total(start, exact)
  }
}

// A pond that has the target within its own rate has newts, and is the one that the rules choose.
pub proof fn target_is_in(model: Model, newts: [Int], target: F32, pond: Int, end: Int) {
  require fits(model.patches, newts), pond >= 0, end <= newts.size
  require rate_before(model, newts, pond) <= target < rate_before(model, newts, pond + 1)
  claim pond < newts.size
  claim if pond < end { pond_at(model, newts, target, end) == pond }
  decreases max(end, 0)

  if end > pond + 1 {
    starts_rise(model, newts, pond + 1, end - 1)
    target_is_in(model, newts, target, pond, end - 1)
  } else {
    starts_rise(model, newts, 0, pond)
    pond_rate_is_bounded(model.patches[pond], model.death, newts[pond])
    adding_keeps_total(
      rate_before(model, newts, pond),
      pond_rate(model.patches[pond], model.death, newts[pond]),
    )
  }
}

// The run with this stream gets to this state.
pub spec fn is_on_course(model: Model, stream: Stream, state: State) -> Bool {
  state.events >= 0
    and state.droughts >= 0
    and identical(state, state_after(model, stream, state.events + state.droughts))
}

pub proof fn starts_on_course(model: Model, stream: Stream) {
  claim is_on_course(model, stream, first_state(model, stream))
}

pub proof fn stays_on_course(model: Model, stream: Stream, state: State) {
  require is_on_course(model, stream, state)
  claim state.is_over(model) or is_on_course(model, stream, state.next(model))
}

proof fn stays_over(model: Model, stream: Stream, end: Int, later: Int) {
  require end <= later, state_after(model, stream, end).is_over(model)
  claim identical(state_after(model, stream, later), state_after(model, stream, end))
  decreases later - end

  if end < later { stays_over(model, stream, end, later - 1) }
}

pub proof fn ends_one_way(model: Model, stream: Stream, one: Outcome, other: Outcome) {
  require ends_as(model, stream, one), ends_as(model, stream, other)
  claim identical(one, other)

  spec steps = one.events + one.droughts
  spec others = other.events + other.droughts
  stays_over(model, stream, min(steps, others), max(steps, others))
}

proof fn first_newts_start_at_zero(model: Model, newts: [Int], target: F32, end: Int) {
  require fits(model.patches, newts), 0 <= end <= newts.size, target >= 0.0
  claim pond_at(model, newts, target, end) >= 0 or rate_before(model, newts, end) == 0.0
  decreases end

  if end > 0 { first_newts_start_at_zero(model, newts, target, end - 1) }
}

// With no newts the wait is endless, so an event that comes in time has a pond to happen in.
pub proof fn due_event_has_a_pond(model: Model, state: State) {
  require fits(model.patches, state.newts), state.numbers.are_in_range()
  require 0.0 <= state.clock <= model.years, not state.is_over(model)
  require not state.has_drought_next(model)
  claim state.source(model) >= 0 and 0.0 <= state.next_time(model) <= model.years

  spec total = state.total_rate(model)
  starts_rise(model, state.newts, 0, model.patches.size)
  prove -state.numbers.logarithm / total >= 0.0
  prove total > 0.0
  first_newts_start_at_zero(model, state.newts, state.numbers.picks.pond * total, state.newts.size)
}
