// What a run does, event by event, in terms that claims can use. None of this is compiled.
//
// The plain and the vector version are each proved to follow it, which is how they're known to
// agree. It's kept apart from both, so that a slip in one of them can't change it too.
part proofs/rules

import ./model { Intensity, Model, Outcome, Patch }
import ./reserve { Dryness }
import ./stream { Stream, logarithm_is_in_range, to_fraction }
import ./weather { Weather }

// The four random numbers of one event. The first decides when it comes.
pub spec data Numbers { logarithm: F32, picks: Picks }

// The other three decide what it is. `rest` is the stream after them.
pub spec data Picks { pond: F32, kind: F32, route: u32, rest: Stream }

// A run between two steps, each of which is an event or a drought. The numbers are for the next
// event, and go unused if a drought comes first.
pub spec data State {
  newts: List<Int>,
  numbers: Numbers,
  weather: Weather,
  clock: F64,
  events: Int,
  droughts: Int,
}

pub spec type Kind = birth | death | move

// Every pond is somewhere between empty and full.
pub spec fn fits(patches: [Patch], newts: [Int]) -> Bool {
  newts.size == patches.size and every pond, count in newts { 0 <= count <= patches[pond].capacity }
}

pub spec fn Numbers.are_in_range(self) -> Bool {
  -17.0 <= @logarithm <= -5e-8 and is_fraction(@picks.pond) and is_fraction(@picks.kind)
}

pub spec fn is_fraction(number: F32) -> Bool { 5.9e-8 <= number <= 0.999_999_94 }

pub spec fn draw(stream: Stream) -> Numbers {
  opaque

  claim result.are_in_range()

  var rest = stream
  wait = rest.next()
  proof logarithm_is_in_range(wait)
  Numbers { logarithm: to_fraction(wait).ln(), picks: pick(rest) }
}

pub spec fn pick(stream: Stream) -> Picks {
  opaque

  claim is_fraction(result.pond) and is_fraction(result.kind)

  var rest = stream
  pond = rest.next()
  kind = rest.next()
  route = rest.next()
  Picks { pond: to_fraction(pond), kind: to_fraction(kind), route, rest }
}

// The rate of all events in a pond that holds `count` newts.
pub spec fn pond_rate(patch: Patch, death: F32, count: Int) -> F32 {
  opaque

  if count < 0 or count > patch.capacity { return 0.0 }
  F32(count) * (patch.birth_rate(F32(count)) + death + patch.leaving)
}

// Where a pond's rate starts, when they're all laid end to end. Past the last pond, it's the total.
pub spec fn rate_before(model: Model, newts: [Int], pond: Int) -> F32 {
  if pond <= 0 { return 0.0 }
  earlier = rate_before(model, newts, pond - 1)
  if pond > model.patches.size or pond > newts.size { return earlier }
  earlier + pond_rate(model.patches[pond - 1], model.death, newts[pond - 1])
}

// The last pond before `end` that has newts and starts at or before the target, or -1.
pub spec fn pond_at(model: Model, newts: [Int], target: F32, end: Int) -> Int {
  claim result == -1 or (0 <= result < min(end, newts.size) and newts[result] > 0)

  if end <= 0 or end > newts.size { return -1 }
  if newts[end - 1] > 0 and rate_before(model, newts, end - 1) <= target { return end - 1 }
  pond_at(model, newts, target, end - 1)
}

// What happens in a pond. Its rates of birth, death and setting out are laid end to end.
pub spec fn kind_of(patch: Patch, death: F32, count: Int, fraction: F32) -> Kind {
  opaque

  require 0 <= count <= patch.capacity

  birth = patch.birth_rate(F32(count))
  choice = fraction * (birth + death + patch.leaving)
  if choice < birth { :birth } else if choice < birth + death { :death } else { :move }
}

// The rate of setting out from one pond for any of those before `to`.
pub spec fn leaving_before(model: Model, from: Int, to: Int) -> F32 {
  require 0 <= from < model.patches.size

  if to <= 0 { return 0.0 }
  earlier = leaving_before(model, from, to - 1)
  if to - 1 == from or to > model.patches.size { return earlier }
  earlier + model.move_rate(model.patches[from].place, model.patches[to - 1].place)
}

// The last other pond before `end` whose rate starts at or before the target, or else `from`.
pub spec fn route_at(model: Model, from: Int, target: F32, end: Int) -> Int {
  require 0 <= from < model.patches.size
  claim result == from or 0 <= result < end

  if end <= 0 { return from }
  if end - 1 != from and leaving_before(model, from, end - 1) <= target { return end - 1 }
  route_at(model, from, target, end - 1)
}

pub spec fn destination(model: Model, from: Int, bits: u32) -> Int {
  require 0 <= from < model.patches.size
  claim 0 <= result < model.patches.size

  route_at(model, from, to_fraction(bits) * model.patches[from].leaving, model.patches.size)
}

// A newt that finds the other pond full goes home.
pub spec fn moved(patches: [Patch], newts: [Int], from: Int, to: Int) -> List<Int> {
  require newts.size == patches.size, 0 <= from < newts.size, 0 <= to < newts.size
  claim result.sum() == newts.sum()

  if newts[to] >= patches[to].capacity { return newts }
  left = newts.with_item_at(from, newts[from] - 1)
  left.with_item_at(to, left[to] + 1)
}

// How many of a pond's newts the drought that's due leaves.
pub spec fn left_by(model: Model, weather: Weather, pond: Int, count: Int) -> Int {
  opaque

  require 0 <= pond < model.patches.size, 0 <= count <= model.patches[pond].capacity
  claim 0 <= result <= count

  if not weather.would_dry(model.dryness(pond)) { return count }
  weather.after_toll(model.toll, pond, count)
}

pub spec fn dried(model: Model, weather: Weather, newts: [Int]) -> List<Int> {
  opaque

  require fits(model.patches, newts)
  claim fits(model.patches, result)
  claim every pond in 0..newts.size { result[pond] == left_by(model, weather, pond, newts[pond]) }

  range_list(0, newts.size).map(pond => left_by(model, weather, pond, newts[pond]))
}

// A drought adds no newt to any pond, and so moves none. It leaves alone a pond that never dries.
// And if it takes a newt from one pond, then every pond that dries as often or more pays the toll.
pub spec fn is_fair_drought(model: Model, weather: Weather, before: [Int], after: [Int]) -> Bool {
  fits(model.patches, before)
    and fits(model.patches, after)
    and every pond, patch in model.patches {
      after[pond] <= before[pond]
        and if after[pond] < before[pond] {
          patch.dryness > 0.0 and model.toll > 0 and every other, its in model.patches {
            if its.dryness >= patch.dryness {
              after[other] == weather.after_toll(model.toll, other, before[other])
            }
          }
        }
    }
}

// The largest dryness among the ponds before `end` that have newts.
pub spec fn reach_before(model: Model, newts: [Int], end: Int) -> Dryness {
  if end <= 0 or end > model.patches.size or end > newts.size { return 0.0 }
  earlier = reach_before(model, newts, end - 1)
  if newts[end - 1] > 0 and model.dryness(end - 1) > earlier {
    model.dryness(end - 1)
  } else {
    earlier
  }
}

// The weather once a newt has set out, which is the only way for an empty pond to get one.
pub spec fn weather_for_move(
  model: Model,
  weather: Weather,
  from: Int,
  bits: u32,
  now: F64,
) -> Weather {
  opaque

  if from < 0 or from >= model.patches.size { return weather }
  dryness = model.dryness(destination(model, from, bits))
  if dryness > weather.reach { weather.redrawn(dryness, now) } else { weather }
}

pub spec fn State.total_rate(self, model: Model) -> F32 {
  rate_before(model, @newts, model.patches.size)
}

// When the next event would come.
pub spec fn State.event_time(self, model: Model) -> F64 {
  @clock + F64(-@numbers.logarithm / @total_rate(model))
}

pub spec fn State.has_drought_next(self, model: Model) -> Bool { @weather.due < @event_time(model) }

pub spec fn State.next_time(self, model: Model) -> F64 {
  if @has_drought_next(model) { @weather.due } else { @event_time(model) }
}

pub spec fn State.is_over(self, model: Model) -> Bool { @next_time(model) > model.years }

// The pond in which the next event happens.
pub spec fn State.source(self, model: Model) -> Int {
  pond_at(model, @newts, @numbers.picks.pond * @total_rate(model), model.patches.size)
}

// Whether the next step is that a newt sets out.
pub spec fn State.sets_out(self, model: Model) -> Bool {
  pond = @source(model)
  not @has_drought_next(model)
    and pond >= 0
    and fits(model.patches, @newts)
    and kind_of(model.patches[pond], model.death, @newts[pond], @numbers.picks.kind) is :move
}

pub spec fn State.next_newts(self, model: Model) -> List<Int> {
  opaque

  claim if fits(model.patches, @newts) { fits(model.patches, result) }
  claim if @sets_out(model) { result.sum() == @newts.sum() }

  if not fits(model.patches, @newts) { return @newts }
  if @has_drought_next(model) { return dried(model, @weather, @newts) }

  pond = @source(model)
  if pond < 0 { return @newts }
  (patch, count) = (model.patches[pond], @newts[pond])
  match kind_of(patch, model.death, count, @numbers.picks.kind) {
    :birth => @newts.with_item_at(pond, min(count + 1, patch.capacity))
    :death => @newts.with_item_at(pond, count - 1)
    :move => moved(model.patches, @newts, pond, destination(model, pond, @numbers.picks.route))
  }
}

pub spec fn State.next_weather(self, model: Model) -> Weather {
  if @has_drought_next(model) {
    @weather.redrawn(reach_before(model, @next_newts(model), model.patches.size), @next_time(model))
  } else if @sets_out(model) {
    weather_for_move(model, @weather, @source(model), @numbers.picks.route, @next_time(model))
  } else {
    @weather
  }
}

pub spec fn State.next(self, model: Model) -> State {
  State {
    newts: @next_newts(model),
    numbers: draw(@numbers.picks.rest),
    weather: @next_weather(model),
    clock: @next_time(model),
    events: if @has_drought_next(model) { @events } else { @events + 1 },
    droughts: if @has_drought_next(model) { @droughts + 1 } else { @droughts },
  }
}

pub spec fn first_state(model: Model, stream: Stream) -> State {
  newts = model.patches.map(patch => Int(patch.newts))
  State {
    newts,
    numbers: draw(stream),
    weather: Weather(model, stream),
    clock: 0.0,
    events: 0,
    droughts: 0,
  }
}

// A run after some steps. If it's over sooner, then it stays as it ended.
pub spec fn state_after(model: Model, stream: Stream, steps: Int) -> State {
  opaque

  claim fits(model.patches, result.newts)
  claim result.numbers.are_in_range()

  if steps <= 0 { return first_state(model, stream) }
  earlier = state_after(model, stream, steps - 1)
  if earlier.is_over(model) { earlier } else { earlier.next(model) }
}

pub spec fn State.matches(self, outcome: Outcome) -> Bool {
  @newts == outcome.newts
    and @events == outcome.events
    and @droughts == outcome.droughts
    and identical(@clock, outcome.clock)
}

// This is how the run with this stream ends.
pub spec fn ends_as(model: Model, stream: Stream, outcome: Outcome) -> Bool {
  end = state_after(model, stream, outcome.events + outcome.droughts)
  end.is_over(model) and end.matches(outcome)
}

// Without deaths or droughts no newt is lost, and without births none is gained, however they move.
pub spec fn accounts_for_newts(model: Model, newts: [Int]) -> Bool {
  at_first = model.patches.map(patch => Int(patch.newts)).sum()
  (if model.death == 0.0 and not model.has_droughts() { newts.sum() >= at_first })
    and if every patch in model.patches { patch.fertility == 0.0 } { newts.sum() <= at_first }
}

// Droughts are drawn only up to the weather's reach, which never leaves out a pond that has newts.
pub proof fn no_drought_is_left_out(model: Model, stream: Stream, steps: Int) {
  spec state = state_after(model, stream, steps)
  claim every pond, count in state.newts {
    if count > 0 and model.toll > 0 { model.patches[pond].dryness <= state.weather.reach }
  }

  if steps > 0 {
    no_drought_is_left_out(model, stream, steps - 1)
    spec earlier = state_after(model, stream, steps - 1)
    reach_is_enough(model, earlier.next_newts(model), model.patches.size)
  }
}

// If nothing dries, or the toll is 0, every step is an event.
pub proof fn calm_runs_have_no_droughts(model: Model, stream: Stream, steps: Int) {
  require model.toll == 0 or every patch in model.patches { patch.dryness == 0.0 }

  spec state = state_after(model, stream, steps)
  claim state.droughts == 0 and identical(state.weather, Weather.calm())

  if steps > 0 { calm_runs_have_no_droughts(model, stream, steps - 1) }
}
