// Gillespie's direct method, one run at a time. The lanes are compared with this, and both are
// proved to follow rules.stet, which says what a run is.
import ./model { Model, Outcome, Patch }
import ./reserve { Dryness }
import ./rules { State, fits }
import ./stream { Stream }
import ./weather { Weather }

type Event = birth(pond: Size) | death(pond: Size) | move(from: Size, to: Size)

// Returns the outcomes of `count` of a seed's runs, starting with number `first`.
pub fn simulate(model: Model, seed: u64, first: Size, count: Size) -> List<Outcome> {
  List.filled_by(count, i => run(model, seed, first + i))
}

pub fn run(model: Model, seed: u64, number: Int) -> Outcome {
  claim fits(model.patches, result.newts)
  claim rules.accounts_for_newts(model, result.newts)
  claim rules.ends_as(model, Stream(seed, number), result)

  var stream = Stream(seed, number)
  var newts = model.patches.map(patch => Int(patch.newts)), events = 0, clock = 0.0
  var weather = Weather(model, stream), droughts = 0
  spec start = stream
  loop {
    spec state = State { newts, numbers: rules.draw(stream), weather, clock, events, droughts }

    invariant fits(model.patches, newts) and events >= 0 and 0.0 <= clock <= model.years
    invariant droughts >= 0 and not (weather.due < 0.0)
    invariant identical(state, rules.state_after(model, start, events + droughts))

    spec before = state
    var total_rate = F32(0)
    for pond, patch in model.patches {
      invariant identical(total_rate, rules.rate_before(model, newts, pond))

      total_rate += pond_rate(model, patch, newts[pond])
    }

    proof unfold rules.draw(stream)
    next_time = clock + waiting_time(total_rate, stream.fraction())
    prove identical(next_time, before.event_time(model))
    if weather.due < next_time {
      if weather.due > model.years { break }

      skip_event(edit stream)
      droughts += 1
      clock = weather.due
      weather = weather.redrawn(dry_ponds(model, weather, edit newts), clock)
      prove newts == before.next_newts(model)
      continue
    }

    if next_time > model.years { break }

    proof rules.due_event_has_a_pond(model, before)
    event = choose_event(model, newts, total_rate, edit stream)
    apply(model.patches, edit newts, event)
    prove newts == before.next_newts(model)
    events += 1
    clock = next_time
    if event is :move(_, to) and model.dryness(to) > weather.reach {
      weather = weather.redrawn(model.dryness(to), clock)
    }

    prove identical(weather, before.next_weather(model))
  }

  proof rules.newts_are_accounted_for(model, start, events + droughts)
  Outcome { newts, events, droughts, clock }
}

// The years until the next event. It's infinite if nothing can happen, as when no newts are left.
inline fn waiting_time(total_rate: F32, fraction: F32) -> F64 { F64(-fraction.ln() / total_rate) }

// A drought takes the place of an event, whose other three numbers go unused.
fn skip_event(edit stream: Stream) {
  claim stream == rules.pick(old stream).rest

  _ = (stream.next(), stream.next(), stream.next())
}

// Takes the toll of the drought that's due, and returns the reach that the next one needs.
fn dry_ponds(model: Model, weather: Weather, edit newts: [Int]) -> Dryness {
  proved require fits(model.patches, newts)
  claim newts == rules.dried(model, weather, old newts)
  claim identical(result, rules.reach_before(model, newts, newts.size))
  claim rules.is_fair_drought(model, weather, old newts, newts)

  var reach: Dryness = 0.0
  for pond in 0..newts.size {
    newts[pond] = weather.survivors(model, pond, newts[pond])
    if newts[pond] > 0 and model.dryness(pond) > reach { reach = model.dryness(pond) }
  }

  reach
}

fn pond_rate(model: Model, patch: Patch, newts: Int) -> F32 {
  proved require 0 <= newts <= patch.capacity
  claim identical(result, rules.pond_rate(patch, model.death, newts))

  F32(newts) * (patch.birth_rate(F32(newts)) + model.death + patch.leaving)
}

// Always draws three numbers: for the pond, for what happens there, and for where a newt goes.
fn choose_event(model: Model, newts: [Int], total_rate: F32, edit stream: Stream) -> Event {
  proved require fits(model.patches, newts)
  spec picks = rules.pick(old stream)
  spec source = rules.pond_at(model, newts, picks.pond * total_rate, newts.size)
  proved require source >= 0
  claim never panics
  claim is_possible(result, newts)
  claim stream == picks.rest

  // A newt that sets out becomes a move, and nothing else does.
  claim match rules.kind_of(model.patches[source], model.death, newts[source], picks.kind) {
    :birth => result is :birth(pond) and pond == source
    :death => result is :death(pond) and pond == source
    :move => result is :move(from, to)
      and from == source
      and to == rules.destination(model, source, picks.route)
  }

  pond = choose_pond(model, newts, stream.fraction() * total_rate)
  patch = model.patches[pond]
  birth = patch.birth_rate(F32(newts[pond]))
  choice = stream.fraction() * (birth + model.death + patch.leaving)
  destination = choose_destination(model, pond, stream.fraction() * patch.leaving)
  if choice < birth { return :birth(pond) }
  if choice < birth + model.death { return :death(pond) }
  :move(pond, destination)
}

// The ponds' rates are laid end to end, and the last pond to start at or before `target` is chosen.
// Empty ponds are passed over by their count and not by their rate, so no rounding can choose one.
fn choose_pond(model: Model, newts: [Int], target: F32) -> Size {
  proved require fits(model.patches, newts) and rules.pond_at(model, newts, target, newts.size) >= 0
  claim never panics
  claim result < newts.size and newts[result] > 0
  claim result == rules.pond_at(model, newts, target, newts.size)

  var chosen: Size? = none, start = F32(0)
  for pond, patch in model.patches {
    invariant identical(start, rules.rate_before(model, newts, pond))
    invariant rules.pond_at(model, newts, target, pond) == (chosen.map(at => Int(at)) else -1)

    if newts[pond] > 0 and start <= target { chosen = pond }
    start += pond_rate(model, patch, newts[pond])
  }

  chosen else panic("an event was due, so some pond has a newt")
}

// Returns `from` if there's no other pond.
pub fn choose_destination(model: Model, from: Size, target: F32) -> Size {
  claim result < model.patches.size
  claim result == rules.route_at(model, from, target, model.patches.size)

  home = model.patches[from].place
  var chosen = from, start = F32(0)
  for to, patch in model.patches {
    invariant identical(start, rules.leaving_before(model, from, to))

    if to == from { continue }
    if start <= target { chosen = to }
    start += model.move_rate(home, patch.place)
  }

  chosen
}

fn apply(patches: [Patch], edit newts: [Int], event: Event) {
  proved require fits(patches, newts) and is_possible(event, newts)
  claim fits(patches, newts)
  claim newts == match event {
    :birth(pond) =>
      (old newts).with_item_at(pond, min((old newts)[pond] + 1, patches[pond].capacity))
    :death(pond) => (old newts).with_item_at(pond, (old newts)[pond] - 1)
    :move(from, to) => rules.moved(patches, old newts, from, to)
  }

  claim if event is :move(_, _) { newts.sum() == (old newts).sum() }

  match event {
    :birth(pond) => if newts[pond] < patches[pond].capacity { newts[pond] += 1 }
    :death(pond) => newts[pond] -= 1
    // A newt that finds the other pond full goes home.
    :move(from, to) => if newts[to] < patches[to].capacity {
      newts[from] -= 1
      newts[to] += 1
    }
  }
}

// Nothing happens without a newt for it to happen to.
spec fn is_possible(event: Event, newts: [Int]) -> Bool {
  match event {
    :birth(pond) | :death(pond) => pond < newts.size and newts[pond] > 0
    :move(from, to) => from < newts.size and newts[from] > 0 and to < newts.size
  }
}
