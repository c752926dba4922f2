// Works out a small reserve's future with no random numbers, by following the probability of every
// state. It's written from README.md's words and shares no arithmetic with the simulations, so it
// catches a mistake that the plain and the vector version both make.
import ./model { Species }
import ./reserve { Pond }

// The newts in each pond.
pub type State = List<Int>

data Transition { next: State, rate: F64 }

fn transitions(ponds: [Pond], species: Species, state: State) -> List<Transition> {
  var all = List<Transition>()
  for i, pond in ponds {
    if state[i] == 0 { continue }
    newts = F64(state[i])
    all.push(Transition { next: changed(state, i, -1), rate: newts * species.death })
    if state[i] < pond.capacity {
      rate = newts * species.birth * (1.0 - newts / F64(pond.capacity))
      all.push(Transition { next: changed(state, i, 1), rate })
    }

    for j, other in ponds {
      if j == i or state[j] == other.capacity { continue }
      distance = (pond.x - other.x).hypot(pond.y - other.y)
      rate = newts * species.migration / (1.0 + (distance / species.range).powi(4))
      all.push(Transition { next: changed(changed(state, i, -1), j, 1), rate })
    }
  }

  // The droughts that dry the ponds with one dryness, but not those with the next dryness down.
  var lower = 0.0
  for dryness in ponds.map(pond => pond.dryness).sorted_by(dryness => dryness) {
    if dryness == lower { continue }
    all.append(droughts(ponds, species, state, dryness, (dryness - lower) / 100.0))
    lower = dryness
  }

  all
}

// All that can come of drying the ponds that have at least this dryness, taken a newt at a time.
fn droughts(
  ponds: [Pond],
  species: Species,
  state: State,
  least: F64,
  rate: F64,
) -> List<Transition> {
  dying = F64(species.toll) / 100.0
  var rates = Map.of_pairs([(state, rate)])
  for i, pond in ponds {
    if pond.dryness < least { continue }
    for _ in 0..state[i] {
      var next = Map<State, F64>()
      for so_far, its_rate in rates {
        next.get_or_insert(so_far, 0.0) += its_rate * (1.0 - dying)
        next.get_or_insert(changed(so_far, i, -1), 0.0) += its_rate * dying
      }

      rates = next
    }
  }

  rates.map((next, its_rate) => Transition { next, rate: its_rate })
}

fn changed(state: State, pond: Int, change: Int) -> State {
  List.filled_by(state.size, i => if i == pond { state[i] + change } else { state[i] })
}

// Returns the probability of each state after some years. This is uniformization: a clock ticks at
// random, faster than any state changes, and each tick takes a transition or does nothing.
pub fn chances(ponds: [Pond], species: Species, years: F64) -> Map<State, F64> {
  fastest_newt = species.birth + species.death + species.migration * F64(ponds.size)
  tick_rate =
    F64(ponds.sum(pond => pond.capacity)) * fastest_newt + ponds.sum(pond => pond.dryness) / 100.0
  var after_ticks = Map.of_pairs([(ponds.map(pond => Int(pond.newts)), 1.0)])
  var answer = Map<State, F64>(), ticks = 0, weight = (-tick_rate * years).exp(), covered = 0.0
  while covered < 1.0 - 1e-9 {
    var next = Map<State, F64>()
    for state, chance in after_ticks {
      answer.get_or_insert(state, 0.0) += weight * chance
      next.get_or_insert(state, 0.0) += chance
      for transition in transitions(ponds, species, state) {
        flow = chance * transition.rate / tick_rate
        next.get_or_insert(state, 0.0) -= flow
        next.get_or_insert(transition.next, 0.0) += flow
      }
    }

    after_ticks = next
    covered += weight
    ticks += 1
    weight *= tick_rate * years / F64(ticks)
  }

  answer
}

pub fn survival(ponds: [Pond], species: Species, years: F64) -> F64 {
  1.0 - (chances(ponds, species, years).get(List.filled(ponds.size, 0)) else 0.0)
}

test "a newt that can't breed survives by the textbook's formula" {
  alone = Pond { name: "", x: 0.0, y: 0.0, capacity: 1, newts: 1 }
  species = Species { birth: 1.0, death: 0.5, migration: 1.0, range: 1.0 }
  expect survival([alone], species, 3.0).is_near((-1.5).exp(), 1e-8)
}

// Reserves with droughts, and the chances that their owner gave for surviving 10 years.
pub fn known_chances() -> List<(List<Pond>, Species, F64)> {
  still = Species { birth: 0.0, death: 0.0, migration: 0.0, range: 300.0 }
  lively = Species { birth: 1.0, death: 0.25, migration: 0.1, range: 300.0 }
  home = Pond { name: "", x: 0.0, y: 0.0, capacity: 10, newts: 6, dryness: 20.0 }
  site = Pond { ..home, x: 100.0, capacity: 8, newts: 0 }
  far = Pond { ..site, x: 2000.0, dryness: 0.0 }
  [
    (
      [Pond { ..home, newts: 1 }, Pond { ..site, newts: 1, dryness: 5.0 }],
      Species { ..still, toll: 100 },
      0.6065,
    ),
    ([Pond { ..home, newts: 3 }], still, 0.2173),
    ([home], lively, 0.2815),
    ([home, site], lively, 0.3239),
    ([home, Pond { ..site, dryness: 0.0 }], lively, 0.7217),
    ([home, far], lively, 0.2821),
    ([Pond { ..home, newts: 4 }, Pond { ..far, newts: 2 }], lively, 0.9111),
  ]
}

test "droughts give the chances that are known" {
  set_time_limit(120s)
  (ponds, species, chance) = each(known_chances())
  expect survival(ponds, species, 10.0).is_near(chance, 0.00005)
}
