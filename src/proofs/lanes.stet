// Why each lane's arithmetic comes to what the rules say.
part of lanes

// A lane's clock may stop short of the end of its run, if that's beyond the horizon.
spec fn has_stopped(model: Model, state: State) -> Bool {
  state.is_over(model) or (model.years > horizon and state.total_rate(model) > 0.0)
}

spec fn is_in_range(state: State) -> Bool {
  state.numbers.are_in_range() and 0.0 <= state.clock <= horizon
}

// The lanes subtract a negative wait, where the rules add a positive one.
spec fn lane_time(model: Model, state: State) -> F64 {
  state.clock - F64(state.numbers.logarithm / state.total_rate(model))
}

proof fn quotient_is_negated(logarithm: F32, total: F32) {
  require -100.0 <= logarithm < 0.0, total >= 0.0
  claim -(logarithm / total) == -logarithm / total
}

proof fn subtracting_adds(clock: F64, wait: F32, negated: F32) {
  require -1e31 <= wait < 0.0, negated == -wait
  claim identical(clock - F64(wait), clock + F64(negated))

  prove F64(negated) == -F64(wait)
  prove F64(negated) > 0.0
  prove identical(F64(negated), -F64(wait))
  prove identical(clock - F64(wait), clock + -F64(wait))
}

proof fn signs_cancel(clock: F64, logarithm: F32, total: F32) {
  require 0.0 <= clock <= horizon, -17.0 <= logarithm <= -5e-8, 1e-29 <= total <= 1e37
  claim identical(clock - F64(logarithm / total), clock + F64(-logarithm / total))
  claim clock - F64(logarithm / total) >= 0.0

  quotient_is_negated(logarithm, total)
  prove -1e31 <= logarithm / total < 0.0
  subtracting_adds(clock, logarithm / total, -logarithm / total)
}

proof fn tiny_rate_waits_long(clock: F64, logarithm: F32, total: F32) {
  require 0.0 <= clock <= horizon, -17.0 <= logarithm <= -5e-8, 0.0 < total <= 1e-29
  claim clock - F64(logarithm / total) > horizon and clock + F64(-logarithm / total) > horizon

  prove logarithm / total <= logarithm / 1e-29
  prove logarithm / total <= -2e20
  prove -logarithm / total >= -logarithm / 1e-29
  prove -logarithm / total >= 2e20
}

proof fn no_rate_waits_forever(clock: F64, logarithm: F32, total: F32, years: F64) {
  require 0.0 <= clock <= horizon, -17.0 <= logarithm <= -5e-8, identical(total, F32(0))
  require years.is_finite()
  claim clock - F64(logarithm / total) > horizon and clock + F64(-logarithm / total) > years
}

proof fn target_is_below_total(fraction: F32, total: F32) {
  require rules.is_fraction(fraction), 1e-29 <= total <= 1e37
  claim 0.0 <= fraction * total < total
}

// A lane is late only if its run has stopped. Otherwise its time and its target are sound.
proof fn lateness_is_right(model: Model, state: State) {
  require is_in_range(state)

  spec time = lane_time(model, state)
  spec total = state.total_rate(model)
  claim if time > min(model.years, horizon) {
    has_stopped(model, state)
  } else {
    not state.is_over(model)
      and identical(time, state.next_time(model))
      and 0.0 <= time <= horizon
      and 0.0 <= state.numbers.picks.pond * total < total
  }

  rules.starts_rise(model, state.newts, 0, model.patches.size)
  if total >= 1e-29 {
    signs_cancel(state.clock, state.numbers.logarithm, total)
    target_is_below_total(state.numbers.picks.pond, total)
  } else if total > 0.0 {
    tiny_rate_waits_long(state.clock, state.numbers.logarithm, total)
  } else {
    no_rate_waits_forever(state.clock, state.numbers.logarithm, total, model.years)
  }
}
