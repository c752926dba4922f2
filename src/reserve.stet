// A reserve: the ponds that it has, and the sites where one could be dug.

// Rates are worked out in F32, which holds every whole number up to this one.
pub const max_capacity = 16_777_216

pub type Capacity = Int where 1 <= it <= max_capacity
pub type Newts = Int where 0 <= it <= max_capacity

// A position on a flat map, in meters. The range leaves room for any grid on Earth.
pub type Coordinate = F64 where -1e9 <= it <= 1e9, "must be within a billion meters of 0"

// How many times a pond dries out in an average century. The file gives it in the column `dries`.
pub type Dryness = F64 where it == 0.0 or 0.01 <= it <= 100.0, "must be 0, or from 0.01 to 100"

pub data Pond {
  name: Text,
  x: Coordinate,
  y: Coordinate,
  capacity: Capacity,
  newts: Newts,
  dryness: Dryness = 0.0,
} where newts <= capacity

// Each site is the empty pond that digging there would make.
pub data Reserve { ponds: List<Pond>, sites: List<Pond> }
