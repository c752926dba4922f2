// Gillespie's direct method, one run at a time. This says what a run is.
import ./model { Model, Outcome, Patch, waiting_time }
import ./stream { Stream }

type Event = birth(pond: Size) | death(pond: Size) | move(from: Size, to: Size)

// Returns the outcomes of `count` of a seed's runs, starting with number `first`.
pub fn simulate(model: Model, seed: u64, first: Size, count: Size) -> List<Outcome> {
  List.filled_by(count, i => run(model, seed, first + i))
}

pub fn run(model: Model, seed: u64, number: Int) -> Outcome {
  claim fits(model.patches, result.newts)

  var stream = Stream(seed, number)
  var newts = model.patches.map(patch => Int(patch.newts)), events = 0, clock = 0.0
  loop {
    var total_rate = F32(0)
    for pond, patch in model.patches { total_rate += pond_rate(model, patch, newts[pond]) }
    next_time = clock + waiting_time(total_rate, stream.fraction())
    if next_time > model.years { break }

    event = choose_event(model, newts, total_rate, edit stream)
    apply(model.patches, edit newts, event)
    events += 1
    clock = next_time
  }

  Outcome { newts, events, last_event: clock }
}

fn pond_rate(model: Model, patch: Patch, newts: Int) -> F32 {
  F32(newts) * (patch.birth_rate(F32(newts)) + model.death + patch.leaving)
}

// Always draws three numbers: for the pond, for what happens there, and for where a newt goes.
fn choose_event(model: Model, newts: [Int], total_rate: F32, edit stream: Stream) -> Event {
  claim is_possible(result, newts)

  pond = choose_pond(model, newts, stream.fraction() * total_rate)
  patch = model.patches[pond]
  birth = patch.birth_rate(F32(newts[pond]))
  choice = stream.fraction() * (birth + model.death + patch.leaving)
  destination = choose_destination(model, pond, stream.fraction() * patch.leaving)
  if choice < birth { return :birth(pond) }
  if choice < birth + model.death { return :death(pond) }
  :move(pond, destination)
}

// The ponds' rates are laid end to end, and the last pond to start at or before `target` is chosen.
// Empty ponds are passed over by their count and not by their rate, so no rounding can choose one.
fn choose_pond(model: Model, newts: [Int], target: F32) -> Size {
  claim result < newts.size and newts[result] > 0

  var chosen: Size? = none, start = F32(0)
  for pond, patch in model.patches {
    if newts[pond] > 0 and start <= target { chosen = pond }
    start += pond_rate(model, patch, newts[pond])
  }

  chosen else panic("an event was due, so some pond has a newt")
}

// Returns `from` if there's no other pond.
pub fn choose_destination(model: Model, from: Size, target: F32) -> Size {
  claim result < model.patches.size

  home = model.patches[from].place
  var chosen = from, start = F32(0)
  for to, patch in model.patches {
    if to == from { continue }
    if start <= target { chosen = to }
    start += model.move_rate(home, patch.place)
  }

  chosen
}

fn apply(patches: [Patch], edit newts: [Int], event: Event) {
  proved require fits(patches, newts) and is_possible(event, newts)
  claim fits(patches, newts)
  claim if event is :move(_, _) { newts.sum() == (old newts).sum() }

  match event {
    :birth(pond) => if newts[pond] < patches[pond].capacity { newts[pond] += 1 }
    :death(pond) => newts[pond] -= 1
    // A newt that finds the other pond full goes home.
    :move(from, to) => if newts[to] < patches[to].capacity {
      newts[from] -= 1
      newts[to] += 1
    }
  }
}

pub spec fn fits(patches: [Patch], newts: [Int]) -> Bool {
  newts.size == patches.size and every pond, count in newts { 0 <= count <= patches[pond].capacity }
}

// Nothing happens without a newt for it to happen to.
spec fn is_possible(event: Event, newts: [Int]) -> Bool {
  match event {
    :birth(pond) | :death(pond) | :move(pond, _) => pond < newts.size and newts[pond] > 0
  }
}
