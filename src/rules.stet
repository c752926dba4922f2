// What a run does, event by event, in terms that claims can use. None of this is compiled.
//
// The plain and the vector version are each proved to follow it, which is how they're known to
// agree. It's kept apart from both, so that a slip in one of them can't change it too.
part proofs/rules

import ./model { Intensity, Model, Outcome, Patch }
import ./stream { Stream, logarithm_is_in_range, to_fraction }

// The four random numbers of one event. The first decides when it comes.
pub spec data Numbers { logarithm: F32, picks: Picks }

// The other three decide what it is. `rest` is the stream after them.
pub spec data Picks { pond: F32, kind: F32, route: u32, rest: Stream }

// A run between two events. The numbers are for the next one.
pub spec data State { newts: List<Int>, numbers: Numbers, clock: F64, events: Int }

pub spec type Kind = birth | death | move

// Every pond is somewhere between empty and full.
pub spec fn fits(patches: [Patch], newts: [Int]) -> Bool {
  newts.size == patches.size and every pond, count in newts { 0 <= count <= patches[pond].capacity }
}

pub spec fn Numbers.are_in_range(self) -> Bool {
  -17.0 <= @logarithm <= -5e-8 and is_fraction(@picks.pond) and is_fraction(@picks.kind)
}

pub spec fn is_fraction(number: F32) -> Bool { 5.9e-8 <= number <= 0.999_999_94 }

pub spec fn draw(stream: Stream) -> Numbers {
  opaque

  claim result.are_in_range()

  var rest = stream
  wait = rest.next()
  proof logarithm_is_in_range(wait)
  Numbers { logarithm: to_fraction(wait).ln(), picks: pick(rest) }
}

pub spec fn pick(stream: Stream) -> Picks {
  opaque

  claim is_fraction(result.pond) and is_fraction(result.kind)

  var rest = stream
  pond = rest.next()
  kind = rest.next()
  route = rest.next()
  Picks { pond: to_fraction(pond), kind: to_fraction(kind), route, rest }
}

// The rate of all events in a pond that holds `count` newts.
pub spec fn pond_rate(patch: Patch, death: F32, count: Int) -> F32 {
  opaque

  if count < 0 or count > patch.capacity { return 0.0 }
  F32(count) * (patch.birth_rate(F32(count)) + death + patch.leaving)
}

// Where a pond's rate starts, when they're all laid end to end. Past the last pond, it's the total.
pub spec fn rate_before(model: Model, newts: [Int], pond: Int) -> F32 {
  if pond <= 0 { return 0.0 }
  earlier = rate_before(model, newts, pond - 1)
  if pond > model.patches.size or pond > newts.size { return earlier }
  earlier + pond_rate(model.patches[pond - 1], model.death, newts[pond - 1])
}

// The last pond before `end` that has newts and starts at or before the target, or -1.
pub spec fn pond_at(model: Model, newts: [Int], target: F32, end: Int) -> Int {
  claim result == -1 or (0 <= result < min(end, newts.size) and newts[result] > 0)

  if end <= 0 or end > newts.size { return -1 }
  if newts[end - 1] > 0 and rate_before(model, newts, end - 1) <= target { return end - 1 }
  pond_at(model, newts, target, end - 1)
}

// What happens in a pond. Its rates of birth, death and setting out are laid end to end.
pub spec fn kind_of(patch: Patch, death: F32, count: Int, fraction: F32) -> Kind {
  opaque

  require 0 <= count <= patch.capacity

  birth = patch.birth_rate(F32(count))
  choice = fraction * (birth + death + patch.leaving)
  if choice < birth { :birth } else if choice < birth + death { :death } else { :move }
}

// The rate of setting out from one pond for any of those before `to`.
pub spec fn leaving_before(model: Model, from: Int, to: Int) -> F32 {
  require 0 <= from < model.patches.size

  if to <= 0 { return 0.0 }
  earlier = leaving_before(model, from, to - 1)
  if to - 1 == from or to > model.patches.size { return earlier }
  earlier + model.move_rate(model.patches[from].place, model.patches[to - 1].place)
}

// The last other pond before `end` whose rate starts at or before the target, or else `from`.
pub spec fn route_at(model: Model, from: Int, target: F32, end: Int) -> Int {
  require 0 <= from < model.patches.size
  claim result == from or 0 <= result < end

  if end <= 0 { return from }
  if end - 1 != from and leaving_before(model, from, end - 1) <= target { return end - 1 }
  route_at(model, from, target, end - 1)
}

pub spec fn destination(model: Model, from: Int, bits: u32) -> Int {
  require 0 <= from < model.patches.size
  claim 0 <= result < model.patches.size

  route_at(model, from, to_fraction(bits) * model.patches[from].leaving, model.patches.size)
}

// A newt that finds the other pond full goes home.
pub spec fn moved(patches: [Patch], newts: [Int], from: Int, to: Int) -> List<Int> {
  require newts.size == patches.size, 0 <= from < newts.size, 0 <= to < newts.size
  claim result.sum() == newts.sum()

  if newts[to] >= patches[to].capacity { return newts }
  left = newts.with_item_at(from, newts[from] - 1)
  left.with_item_at(to, left[to] + 1)
}

pub spec fn State.total_rate(self, model: Model) -> F32 {
  rate_before(model, @newts, model.patches.size)
}

// When the next event would come.
pub spec fn State.next_time(self, model: Model) -> F64 {
  @clock + F64(-@numbers.logarithm / @total_rate(model))
}

pub spec fn State.is_over(self, model: Model) -> Bool { @next_time(model) > model.years }

// The pond in which the next event happens.
pub spec fn State.source(self, model: Model) -> Int {
  pond_at(model, @newts, @numbers.picks.pond * @total_rate(model), model.patches.size)
}

// Whether the next event is that a newt sets out.
pub spec fn State.sets_out(self, model: Model) -> Bool {
  pond = @source(model)
  pond >= 0
    and fits(model.patches, @newts)
    and kind_of(model.patches[pond], model.death, @newts[pond], @numbers.picks.kind) is :move
}

pub spec fn State.next_newts(self, model: Model) -> List<Int> {
  opaque

  claim if fits(model.patches, @newts) { fits(model.patches, result) }
  claim if @sets_out(model) { result.sum() == @newts.sum() }

  pond = @source(model)
  if pond < 0 or not fits(model.patches, @newts) { return @newts }
  (patch, count) = (model.patches[pond], @newts[pond])
  match kind_of(patch, model.death, count, @numbers.picks.kind) {
    :birth => @newts.with_item_at(pond, min(count + 1, patch.capacity))
    :death => @newts.with_item_at(pond, count - 1)
    :move => moved(model.patches, @newts, pond, destination(model, pond, @numbers.picks.route))
  }
}

pub spec fn State.next(self, model: Model) -> State {
  State {
    newts: @next_newts(model),
    numbers: draw(@numbers.picks.rest),
    clock: @next_time(model),
    events: @events + 1,
  }
}

pub spec fn first_state(model: Model, stream: Stream) -> State {
  newts = model.patches.map(patch => Int(patch.newts))
  State { newts, numbers: draw(stream), clock: 0.0, events: 0 }
}

// A run after some events. If it's over sooner, then it stays as it ended.
pub spec fn state_after(model: Model, stream: Stream, events: Int) -> State {
  opaque

  claim fits(model.patches, result.newts)
  claim result.numbers.are_in_range()

  if events <= 0 { return first_state(model, stream) }
  earlier = state_after(model, stream, events - 1)
  if earlier.is_over(model) { earlier } else { earlier.next(model) }
}

pub spec fn State.matches(self, outcome: Outcome) -> Bool {
  @newts == outcome.newts and @events == outcome.events and identical(@clock, outcome.last_event)
}

// This is how the run with this stream ends.
pub spec fn ends_as(model: Model, stream: Stream, outcome: Outcome) -> Bool {
  end = state_after(model, stream, outcome.events)
  end.is_over(model) and end.matches(outcome)
}

// Without deaths no newt is lost, and without births none is gained, however they move.
pub spec fn accounts_for_newts(model: Model, newts: [Int]) -> Bool {
  at_first = model.patches.map(patch => Int(patch.newts)).sum()
  (if model.death == 0.0 { newts.sum() >= at_first })
    and if every patch in model.patches { patch.fertility == 0.0 } { newts.sum() <= at_first }
}
