// A reserve as the simulation sees it, with the rates of births, deaths and moves.
//
// Both versions use `move_rate`. The lanes work out births and waits in their own way, which is
// proved to round as `birth_rate` and the rules do.
import ./reserve { Capacity, Dryness, Newts, Pond }
import ./toll { Toll }

// The ends of these two ranges are far beyond any newt, and keep every F32 sum of rates finite.
pub type Rate = F64 where 0.0 <= it <= 1e6
pub type Distance = F64 where 1.0 <= it <= 1e9, "must be from 1 to a billion"

pub type Years = F64 where it > 0.0 and it.is_finite(), "must be more than 0"

pub const default_toll = 90

// Rates are for one newt in one year.
pub data Species {
  birth: Rate,  // in an empty pond
  death: Rate,
  migration: Rate,  // to a pond that's right next door
  range: Distance,  // the meters at which migration is halved
  toll: Toll = default_toll,
}

// A rate as the simulation sees it. None is negative, so a running total of them never falls, which
// the fast version's searches rely on. The top is beyond what any reserve could add up to.
pub type Intensity = F32 where 0.0 <= it <= 1e20

// This is multiplied by a capacity and then by a count, so it needs a lower top to stay finite.
pub type Fertility = F32 where 0.0 <= it <= 1e6

// A pond as the simulation sees it.
pub data Patch {
  capacity: Capacity,
  newts: Newts,  // at the start
  place: Place,
  fertility: Fertility,  // a newt's birth rate for each free place in the pond
  leaving: Intensity,    // a newt's rate of setting out, for all other ponds together
  dryness: Dryness,
} where newts <= capacity

// A position, in units of the species' range. Map references are large, so only the difference
// between two of them may be rounded to an F32.
pub data Place { x: F64, y: F64 } where x.is_finite() and y.is_finite()

// All that the runs of one option have in common.
pub data Model {
  patches: List<Patch>,
  death: Intensity,
  migration: Intensity,
  toll: Toll,
  years: Years,
}

// How one run ended.
pub data Outcome {
  newts: List<Int>,  // in each pond
  events: Int,
  droughts: Int,  // those that were drawn, which leaves out most that found only empty ponds
  clock: F64,     // the year of the last event or drawn drought
}

pub fn Outcome.has_survived(self) -> Bool { @newts.any(count => count > 0) }

pub fn Model.new(ponds: [Pond], species: Species, years: Years) -> Model {
  // The claims about runs go by the model's capacities and counts, so those must be the reserve's.
  claim result.patches.size == ponds.size and every at, patch in result.patches {
    patch.capacity == ponds[at].capacity and patch.newts == ponds[at].newts
  }

  claim result.toll == species.toll
    and every at, patch in result.patches { patch.dryness == ponds[at].dryness }

  claim if species.death == 0.0 { result.death == 0.0 }
  claim if species.birth == 0.0 {
    every patch in result.patches { patch.fertility == 0.0 }
  }

  places = ponds.map(pond => Place { x: pond.x / species.range, y: pond.y / species.range })
  var model = Model {
    patches: [],
    death: F32(species.death),
    migration: F32(species.migration),
    toll: species.toll,
    years,
  }

  for from, pond in ponds {
    var leaving = F32(0)
    for to, place in places {
      if to != from { leaving += model.move_rate(places[from], place) }
    }

    model.patches.push(Patch {
      capacity: pond.capacity,
      newts: pond.newts,
      place: places[from],
      fertility: F32(species.birth / F64(pond.capacity)),
      leaving,
      dryness: pond.dryness,
    })
  }

  model
}

// A pond's dryness, or 0 if droughts could kill no newt, so that they aren't simulated at all.
pub inline fn Model.dryness(self, pond: Size) -> Dryness {
  require pond < @patches.size

  if @toll == 0 { 0.0 } else { @patches[pond].dryness }
}

pub fn Model.has_droughts(self) -> Bool { @toll > 0 and @patches.any(patch => patch.dryness > 0.0) }

// One newt's birth rate. Crowding lowers it in a straight line, to 0 in a full pond.
pub inline fn Patch.birth_rate(self, newts: F32) -> F32 { @fertility * (F32(@capacity) - newts) }

// One newt's rate of setting out from one pond for another.
pub inline fn Model.move_rate(self, from: Place, to: Place) -> F32 {
  east = F32(to.x - from.x)
  north = F32(to.y - from.y)
  distance_squared = east * east + north * north
  @migration / (1.0 + distance_squared * distance_squared)
}
