// Gillespie's direct method, with a run in each lane of a vector.
//
// Each `for k in 0..width` is meant to become a few vector instructions, so an `if` in one chooses
// between values and never skips work.
import ./model { Model, Outcome, Patch, Place, waiting_time }
import ./plain
import ./stream { Stream }

const width = 16

type Floats = [F32; width]
type Ints = [i32; width]

// Stands for no pond: where a newborn comes from, and where a dead newt goes.
const nowhere = -1

// One Stream in each lane.
type Streams { a: [u32; width], b: [u32; width], c: [u32; width], d: [u32; width] }

type Lanes {
  newts: List<Ints>,  // a row for each pond
  streams: Streams,
  clock: [F64; width],
  events: [Int; width],
  running: Ints,  // 1 while a lane's run goes on, and 0 once it's masked out
}

// The pond where each lane's next event happens, and what's known of it.
data Sources { pond: Ints, birth: Floats, leaving: Floats, x: Floats, y: Floats }

// Returns the outcomes of `count` of a seed's runs, starting with number `first`. A lane whose run
// has ended is given the next one, and stays masked out once there are no more.
pub fn simulate(model: Model, seed: u64, first: Size, count: Size) -> List<Outcome> {
  tested claim same as plain.simulate

  var lanes = Lanes(model), started: Size = 0
  var outcomes = List.filled(count, Outcome { newts: [], events: 0, last_event: 0.0 })
  var occupants: [Size?; width] = [none; width]  // which outcome each lane is working on
  loop {
    for k, edit occupant in occupants {
      if lanes.running[k] != 0 { continue }
      if occupant.take() is some(finished) { outcomes[finished] = lanes.outcome(k) }
      if started < count {
        lanes.start(k, model, Stream(seed, first + started))
        occupant = started
        started += 1
      }
    }

    if occupants.all(occupant => occupant is none) { return outcomes }
    lanes.advance(model)
  }
}

fn Lanes.new(model: Model) -> Lanes {
  Lanes {
    newts: List.filled(model.patches.size, [i32(0); width]),
    streams: Streams { a: [0; width], b: [0; width], c: [0; width], d: [0; width] },
    clock: [0.0; width],
    events: [0; width],
    running: [0; width],
  }
}

fn Lanes.start(edit self, k: Int, model: Model, stream: Stream) {
  for pond, patch in model.patches { @newts[pond][k] = i32(patch.newts) }
  @streams.put(k, stream)
  @clock[k] = 0.0
  @events[k] = 0
  @running[k] = 1
}

fn Lanes.outcome(self, k: Int) -> Outcome {
  Outcome { newts: @newts.map(row => Int(row[k])), events: @events[k], last_event: @clock[k] }
}

// Takes an event in every running lane, again and again, until one of the runs ends.
simd fn Lanes.advance(edit self, model: Model) {
  var starts = List.filled(model.patches.size, [F32(0); width])
  loop {
    total = add_up_rates(model, @newts, edit starts)
    waits = @streams.fractions()
    var any_ended = i32(0)
    for k in 0..width {
      next_time = @clock[k] + waiting_time(total[k], waits[k])
      ended = if next_time > model.years { @running[k] } else { 0 }
      @running[k] ^= ended
      @clock[k] = if @running[k] != 0 { next_time } else { @clock[k] }
      @events[k] +%= Int(@running[k])
      any_ended |= ended
    }

    sources = choose_sources(model, @newts, starts, times(@streams.fractions(), total))
    choices = @streams.fractions()
    destinations = choose_destinations(model, sources, times(@streams.fractions(), sources.leaving))
    var from = [i32(0); width], to = [i32(0); width]
    for k in 0..width {
      staying = sources.birth[k] + model.death
      choice = choices[k] * (staying + sources.leaving[k])
      is_birth = choice < sources.birth[k]
      from[k] = if is_birth | (@running[k] == 0) { nowhere } else { sources.pond[k] }
      other = if choice < staying { i32(nowhere) } else { destinations[k] }
      to[k] = if @running[k] == 0 { nowhere } else if is_birth { sources.pond[k] } else { other }
    }

    transfer(model.patches, edit @newts, from, to)
    if any_ended != 0 { return }
  }
}

inline fn add_up_rates(model: Model, newts: [Ints], edit starts: [Floats]) -> Floats {
  var total = [F32(0); width]
  for pond, patch in model.patches {
    starts[pond] = total
    row = newts[pond]
    for k in 0..width {
      count = F32(row[k])
      total[k] += count * (patch.birth_rate(count) + model.death + patch.leaving)
    }
  }

  total
}

inline fn choose_sources(
  model: Model,
  newts: [Ints],
  starts: [Floats],
  targets: Floats,
) -> Sources {
  var ponds = [i32(nowhere); width]
  var birth = [F32(0); width]
  var leaving = [F32(0); width]
  var x = [F32(0); width]
  var y = [F32(0); width]
  for pond, patch in model.patches {
    row = newts[pond]
    start = starts[pond]
    number = i32(pond)
    for k in 0..width {
      is_chosen = (row[k] > 0) & (start[k] <= targets[k])
      ponds[k] = if is_chosen { number } else { ponds[k] }
      birth[k] = if is_chosen { patch.birth_rate(F32(row[k])) } else { birth[k] }
      leaving[k] = if is_chosen { patch.leaving } else { leaving[k] }
      x[k] = if is_chosen { patch.place.x } else { x[k] }
      y[k] = if is_chosen { patch.place.y } else { y[k] }
    }
  }

  Sources { pond: ponds, birth, leaving, x, y }
}

inline fn choose_destinations(model: Model, sources: Sources, targets: Floats) -> Ints {
  var chosen = sources.pond, start = [F32(0); width]
  for pond, patch in model.patches {
    number = i32(pond)
    for k in 0..width {
      is_other = sources.pond[k] != number
      rate = model.move_rate(Place { x: sources.x[k], y: sources.y[k] }, patch.place)
      chosen[k] = if is_other & (start[k] <= targets[k]) { number } else { chosen[k] }
      start[k] = if is_other { start[k] + rate } else { start[k] }
    }
  }

  chosen
}

inline fn transfer(patches: [Patch], edit newts: [Ints], from: Ints, to: Ints) {
  var amount = [i32(1); width]
  for pond, patch in patches {
    number = i32(pond)
    row = newts[pond]
    capacity = i32(patch.capacity)
    for k in 0..width {
      amount[k] = if (to[k] == number) & (row[k] >= capacity) { 0 } else { amount[k] }
    }
  }

  for pond, edit row in newts {
    number = i32(pond)
    for k in 0..width {
      row[k] = row[k]
        +% (if to[k] == number { amount[k] } else { 0 })
        -% (if from[k] == number { amount[k] } else { 0 })
    }
  }
}

inline fn times(a: Floats, b: Floats) -> Floats {
  var products = [F32(0); width]
  for k in 0..width { products[k] = a[k] * b[k] }
  products
}

inline fn Streams.put(edit self, k: Int, stream: Stream) {
  (@a[k], @b[k], @c[k], @d[k]) = (stream.a, stream.b, stream.c, stream.d)
}

inline fn Streams.fractions(edit self) -> Floats {
  var fractions = [F32(0); width]
  for k in 0..width {
    var stream = Stream { a: @a[k], b: @b[k], c: @c[k], d: @d[k] }
    fractions[k] = stream.fraction()
    @put(k, stream)
  }

  fractions
}
