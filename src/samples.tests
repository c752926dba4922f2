// Reserves for the tests of several modules.
import ./model { Model, Species }
import ./reserve { Capacity, Coordinate, Newts, Pond }

pub const newt = Species { birth: 1.2, death: 0.7, migration: 0.5, range: 100.0 }

pub fn pond(x: Coordinate, y: Coordinate, capacity: Capacity, newts: Newts) -> Pond {
  Pond { name: "pond at {x}", x, y, capacity, newts }
}

// Three small ponds, which are often empty and often full.
pub fn trio() -> List<Pond> {
  [pond(0.0, 0.0, 3, 3), pond(60.0, 0.0, 2, 0), pond(60.0, 110.0, 4, 1)]
}

// A generated reserve is kept small so that its runs are short, and close-knit so that newts move.
pub data Sketch { ponds: SketchedPonds, birth: Level, death: Level, migration: Level }
type SketchedPonds = List<SketchedPond> where it.size <= 20
data SketchedPond { x: u8, y: u8, room: Few, newts: Few }
type Few = Int where 0 <= it <= 5

table Level | rate: model.Rate {
  zero      | 0.0
  tiny      | 1e-44
  low       | 0.3
  high      | 1.7
}

pub fn Sketch.model(self) -> Model {
  ponds = @ponds.map(p => pond(F64(p.x), F64(p.y), max(p.newts + p.room, 1), p.newts))
  species = Species {
    birth: @birth.rate,
    death: @death.rate,
    migration: @migration.rate,
    range: 70.0,
  }

  Model(ponds, species, 2.0)
}
