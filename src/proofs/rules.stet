// What follows from the rules of a run.
part of rules

pub proof fn birth_rate_is_bounded(patch: Patch, count: Int) {
  require 0 <= count <= patch.capacity
  claim 0.0 <= patch.birth_rate(F32(count)) <= 1e28
  claim if count == patch.capacity or patch.fertility == 0.0 { patch.birth_rate(F32(count)) == 0.0 }

  prove F32(count) <= F32(patch.capacity)
  prove 0.0 <= F32(patch.capacity) - F32(count) <= 2e7
}

// No rounding lets an event happen whose rate is 0.
pub proof fn kind_has_a_rate(patch: Patch, death: Intensity, count: Int, fraction: F32) {
  require 0 <= count <= patch.capacity, 0.0 < fraction < 1.0
  claim if kind_of(patch, death, count, fraction) is :birth {
    count < patch.capacity and patch.fertility != 0.0
  }

  claim if kind_of(patch, death, count, fraction) is :death { death != 0.0 }

  birth_rate_is_bounded(patch, count)
  unfold kind_of(patch, death, count, fraction)
  spec birth = patch.birth_rate(F32(count))
  prove birth + death + patch.leaving >= 0.0
  prove fraction * (birth + death + patch.leaving) >= 0.0
  prove if death == 0.0 { birth + death == birth }
}

pub proof fn newts_are_accounted_for(model: Model, stream: Stream, events: Int) {
  claim accounts_for_newts(model, state_after(model, stream, events).newts)

  unfold state_after(model, stream, events)
  if events > 0 {
    newts_are_accounted_for(model, stream, events - 1)
    spec state = state_after(model, stream, events - 1)
    spec pond = state.source(model)
    unfold state.next_newts(model)
    if pond >= 0 {
      kind_has_a_rate(model.patches[pond], model.death, state.newts[pond], state.numbers.picks.kind)
    }
  }
}
