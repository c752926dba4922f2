// Reserves for the tests of several modules.
import ./model { Model, Species }
import ./reserve { Capacity, Coordinate, Dryness, Newts, Pond }
import ./toll

pub const newt = Species { birth: 1.2, death: 0.7, migration: 0.5, range: 100.0 }

pub fn pond(x: Coordinate, y: Coordinate, capacity: Capacity, newts: Newts) -> Pond {
  Pond { name: "pond at {x}", x, y, capacity, newts }
}

// Three small ponds, which are often empty and often full.
pub fn trio() -> List<Pond> {
  [pond(0.0, 0.0, 3, 3), pond(60.0, 0.0, 2, 0), pond(60.0, 110.0, 4, 1)]
}

// The same ponds. The one that starts empty dries most often, and the last never does.
pub fn shallow_trio() -> List<Pond> {
  ponds = trio()
  [Pond { ..ponds[0], dryness: 40.0 }, Pond { ..ponds[1], dryness: 100.0 }, ponds[2]]
}

// A generated reserve is kept small so that its runs are short, and close-knit so that newts move.
pub data Sketch {
  ponds: SketchedPonds,
  birth: Level,
  death: Level,
  migration: Level,
  toll: Harshness,
}

type SketchedPonds = List<SketchedPond> where it.size <= 20
data SketchedPond { x: u8, y: u8, room: Few, newts: Few, depth: Depth }
type Few = Int where 0 <= it <= 5

table Level | rate: model.Rate {
  zero      | 0.0
  tiny      | 1e-44
  low       | 0.3
  high      | 1.7
}

table Depth | dryness: Dryness {
  deep      | 0.0
  middling  | 35.0
  shallow   | 100.0
}

table Harshness | toll: toll.Toll {
  harmless      | 0
  harsh         | 60
  deadly        | 100
}

pub fn Sketch.model(self) -> Model {
  ponds = @ponds.map(p => Pond {
    ..pond(F64(p.x), F64(p.y), max(p.newts + p.room, 1), p.newts),
    dryness: p.depth.dryness,
  })

  species = Species {
    birth: @birth.rate,
    death: @death.rate,
    migration: @migration.rate,
    range: 70.0,
    toll: @toll.toll,
  }

  Model(ponds, species, 2.0)
}
