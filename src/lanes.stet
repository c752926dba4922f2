// Gillespie's direct method, with a run in each lane of a vector.
//
// Each `for k in 0..width` is meant to become a few vector instructions, so an `if` in one chooses
// between values and never skips work.
import masks
import ./model { Model, Outcome, Patch, waiting_time }
import ./plain
import ./routes { Routes }
import ./stream { Stream }

// Two AVX-512 vectors, or four of AVX2's. Each stage of an event waits for the one before it, so a
// single vector would leave the processor idle.
const width = 32

type Floats = [F32; width]
type Ints = [i32; width]

// Stands in for the number of a pond.
const nowhere = -1

// One Stream in each lane.
type Streams { a: [u32; width], b: [u32; width], c: [u32; width], d: [u32; width] }

type Lanes {
  newts: List<Ints>,  // a row for each pond
  streams: Streams,
  clock: [F64; width],
  events: [Int; width],
  running: Ints,  // 1 while a lane's run goes on, and 0 once it's masked out
}

// The pond where each lane's next event happens, and what's known of it.
data Sources { pond: Ints, birth: Floats, leaving: Floats }

// Every event takes a newt from one pond to another. A newborn comes from nowhere, a dead newt goes
// nowhere, and a lane that's masked out has nowhere for both.
data Events { from: Ints, to: Ints }

// Returns the outcomes of `count` of a seed's runs, starting with number `first`.
pub fn simulate(model: Model, seed: u64, first: Size, count: Size) -> List<Outcome> {
  tested claim same as plain.simulate

  var outcomes = List.filled(count, Outcome { newts: [], events: 0, last_event: 0.0 })
  each_run(model, seed, first, count, (number, outcome) => { outcomes[number - first] = outcome })
  outcomes
}

// Passes on each of those runs' number and outcome as it ends, so that none has to be kept. A lane
// whose run has ended is given the next one, and stays masked out once there are no more.
pub fn each_run(model: Model, seed: u64, first: Size, count: Size, handle: fn(Int, Outcome)) {
  routes = List.filled_by(model.patches.size, from => Routes(model, from))
  var lanes = Lanes(model), started: Size = 0
  var occupants: [Size?; width] = [none; width]  // which run each lane is working on
  loop {
    invariant fits(model.patches, lanes.newts)

    for k, edit occupant in occupants {
      if lanes.running[k] != 0 { continue }
      if occupant.take() is some(finished) { handle(first + finished, lanes.outcome(k)) }
      if started < count {
        lanes.start(k, model, Stream(seed, first + started))
        occupant = started
        started += 1
      }
    }

    if occupants.all(occupant => occupant is none) { return }
    lanes.advance(model, routes)
  }
}

fn Lanes.new(model: Model) -> Lanes {
  claim fits(model.patches, result.newts)

  Lanes {
    newts: List.filled(model.patches.size, [i32(0); width]),
    streams: Streams { a: [0; width], b: [0; width], c: [0; width], d: [0; width] },
    clock: [0.0; width],
    events: [0; width],
    running: [0; width],
  }
}

fn Lanes.start(edit self, k: Int, model: Model, stream: Stream) {
  proved require fits(model.patches, @newts)
  claim fits(model.patches, @newts)

  for pond, patch in model.patches { @newts[pond][k] = i32(patch.newts) }

  @streams.put(k, stream)
  @clock[k] = 0.0
  @events[k] = 0
  @running[k] = 1
}

fn Lanes.outcome(self, k: Int) -> Outcome {
  Outcome { newts: @newts.map(row => Int(row[k])), events: @events[k], last_event: @clock[k] }
}

// Takes an event in every running lane, again and again, until one of the runs ends.
simd fn Lanes.advance(edit self, model: Model, routes: [Routes]) {
  proved require fits(model.patches, @newts)
  claim fits(model.patches, @newts)

  var starts = List.filled(model.patches.size, [F32(0); width])
  loop {
    total_rates = add_up_rates(model, @newts, edit starts)
    has_one_ended = @wait(total_rates, model.years)
    sources = choose_sources(model, @newts, starts, times(@streams.fractions(), total_rates))
    choices = @streams.fractions()
    events = choose_events(model, routes, sources, choices, @streams.next(), @running)
    apply(model.patches, edit @newts, events)
    if has_one_ended { return }
  }
}

// Lays the ponds' rates end to end, notes where each starts, and returns their total.
inline fn add_up_rates(model: Model, newts: [Ints], edit starts: [Floats]) -> Floats {
  var total = [F32(0); width]
  for pond, patch in model.patches {
    starts[pond] = total
    row = newts[pond]
    for k in 0..width {
      count = F32(row[k])
      total[k] += count * (patch.birth_rate(count) + model.death + patch.leaving)
    }
  }

  total
}

// Moves each clock on to its next event, or masks the lane out if that would come too late. Returns
// true if it masked any out.
inline fn Lanes.wait(edit self, total_rates: Floats, years: F64) -> Bool {
  fractions = @streams.fractions()
  var any_ended = i32(0)
  for k in 0..width {
    next_time = @clock[k] + waiting_time(total_rates[k], fractions[k])
    ended = if next_time > years { @running[k] } else { 0 }
    any_ended |= ended
    @running[k] ^= ended
    @clock[k] = if @running[k] != 0 { next_time } else { @clock[k] }
    @events[k] +%= Int(@running[k])  // To wrap would take centuries.
  }

  any_ended != 0
}

// Chooses the last pond with newts that starts at or before the target. Its details are picked up
// on the way, since looking them up afterward would take a load for each lane.
inline fn choose_sources(
  model: Model,
  newts: [Ints],
  starts: [Floats],
  targets: Floats,
) -> Sources {
  claim has_newts_to_give(newts, result.pond)

  var chosen = [i32(nowhere); width], birth = [F32(0); width], leaving = [F32(0); width]
  for pond, patch in model.patches {
    (number, row, start) = (i32(pond), newts[pond], starts[pond])
    for k in 0..width {
      is_chosen = (row[k] > 0) & (start[k] <= targets[k])
      chosen[k] = if is_chosen { number } else { chosen[k] }
      birth[k] = if is_chosen { patch.birth_rate(F32(row[k])) } else { birth[k] }
      leaving[k] = if is_chosen { patch.leaving } else { leaving[k] }
    }
  }

  Sources { pond: chosen, birth, leaving }
}

// Chooses among a birth, a death and a move, by their shares of a newt's rate.
inline fn choose_events(
  model: Model,
  routes: [Routes],
  sources: Sources,
  choices: Floats,
  route_bits: [u32; width],
  running: Ints,
) -> Events {
  claim every k in 0..width {
    result.from[k] == nowhere or result.from[k] == sources.pond[k]
  }

  var from = [i32(0); width], to = [i32(0); width], moving = [i32(0); width]
  for k in 0..width {
    staying = sources.birth[k] + model.death
    choice = choices[k] * (staying + sources.leaving[k])
    is_birth = choice < sources.birth[k]
    is_masked = running[k] == 0
    from[k] = if is_masked | is_birth { nowhere } else { sources.pond[k] }
    to[k] = if is_masked | (not is_birth) { nowhere } else { sources.pond[k] }
    moving[k] = if choice < staying { 0 } else { running[k] }
  }

  // Most events aren't moves, so only the lanes that need a destination look one up.
  var movers = u64(masks.bitmask_x32(k => moving[k] != 0))
  while movers != 0 {
    k = masks.first_set_bit(movers)
    movers = masks.clear_first_set_bit(movers)
    home = Size(from[k])
    to[k] = i32(routes[home].destination(model, home, route_bits[k]))
  }

  Events { from, to }
}

// Carries out each lane's event, unless it would put a newt in a full pond.
inline fn apply(patches: [Patch], edit newts: [Ints], events: Events) {
  proved require fits(patches, newts) and has_newts_to_give(newts, events.from)
  claim fits(patches, newts)

  // Migration never changes the total.
  claim every k in 0..width {
    if 0 <= events.from[k] < newts.size and 0 <= events.to[k] < newts.size {
      lane_total(newts, k) == lane_total(old newts, k)
    }
  }

  var amount = [i32(1); width]
  for pond, patch in patches {
    invariant every k in 0..width {
      to = events.to[k]
      amount[k] == if 0 <= to < pond and newts[to][k] >= patches[to].capacity { 0 } else { 1 }
    }

    (number, row, capacity) = (i32(pond), newts[pond], i32(patch.capacity))
    for k in 0..width {
      amount[k] = if (events.to[k] == number) & (row[k] >= capacity) { 0 } else { amount[k] }
    }
  }

  for pond, edit row in newts {
    invariant every p in 0..newts.size {
      every k in 0..width {
        newts[p][k]
          == (old newts)[p][k]
            + if p < pond { change(p, events.from[k], events.to[k], amount[k]) } else { 0 }
      }
    }

    number = i32(pond)
    for k in 0..width {
      arriving = if events.to[k] == number { amount[k] } else { 0 }
      departing = if events.from[k] == number { amount[k] } else { 0 }
      row[k] = row[k] +% arriving -% departing  // Counts stay far from the ends of an i32.
    }
  }

  prove every k in 0..width {
    lane_total(newts, k)
      == lane_total(old newts, k)
        + share(events.to[k], newts.size, amount[k])
        - share(events.from[k], newts.size, amount[k])
  }
}

inline fn times(a: Floats, b: Floats) -> Floats {
  var products = [F32(0); width]
  for k in 0..width { products[k] = a[k] * b[k] }
  products
}

inline fn Streams.put(edit self, k: Int, stream: Stream) {
  (@a[k], @b[k], @c[k], @d[k]) = (stream.a, stream.b, stream.c, stream.d)
}

inline fn Streams.fractions(edit self) -> Floats {
  var fractions = [F32(0); width]
  for k in 0..width {
    var stream = Stream { a: @a[k], b: @b[k], c: @c[k], d: @d[k] }
    fractions[k] = stream.fraction()
    @put(k, stream)
  }

  fractions
}

inline fn Streams.next(edit self) -> [u32; width] {
  var bits = [u32(0); width]
  for k in 0..width {
    var stream = Stream { a: @a[k], b: @b[k], c: @c[k], d: @d[k] }
    bits[k] = stream.next()
    @put(k, stream)
  }

  bits
}

// In every lane, each pond is somewhere between empty and full.
spec fn fits(patches: [Patch], newts: [Ints]) -> Bool {
  newts.size == patches.size and every pond, row in newts {
    every k in 0..width { 0 <= row[k] <= patches[pond].capacity }
  }
}

spec fn has_newts_to_give(newts: [Ints], ponds: Ints) -> Bool {
  every k in 0..width {
    ponds[k] == nowhere or (0 <= ponds[k] < newts.size and newts[ponds[k]][k] > 0)
  }
}

spec fn lane_total(newts: [Ints], k: Int) -> Int {
  require 0 <= k < width

  newts.sum(row => Int(row[k]))
}

// What an event adds to one pond.
spec fn change(pond: Int, from: Int, to: Int, amount: Int) -> Int {
  (if pond == to { amount } else { 0 }) - (if pond == from { amount } else { 0 })
}

// What an event's arrival at `pond`, or its departure, counts for in the total. Nowhere counts
// for 0.
spec fn share(pond: Int, ponds: Int, amount: Int) -> Int {
  if 0 <= pond < ponds { amount } else { 0 }
}
