// Reads a reserve from CSV: the ponds that it has, and the sites where one could be dug.
import csv

// Rates are worked out in F32, which holds every whole number up to this one.
pub const max_capacity = 16_777_216

pub type Capacity = Int where 1 <= it <= max_capacity
pub type Newts = Int where 0 <= it <= max_capacity

// A position on a flat map, in meters. The range leaves room for any grid on Earth.
pub type Coordinate = F64 where -1e9 <= it <= 1e9, "must be within a billion meters of 0"

pub data Pond { name: Text, x: Coordinate, y: Coordinate, capacity: Capacity, newts: Newts }
  where newts <= capacity

// Each site is the empty pond that digging there would make.
pub data Reserve { ponds: List<Pond>, sites: List<Pond> }

pub data InvalidReserve { message: Text }

type Kind = pond | site
data Row { kind: Kind, name: Text, x: Coordinate, y: Coordinate, capacity: Capacity, newts: Newts? }
Row is csv.Csv

pub fn parse(text: Str) -> Reserve {
  reserve = read_rows(text) catch e {
    fail match e {
      csv.ParseError(problem) => InvalidReserve { message: "{problem}" }
      csv.RecordError(problem) => InvalidReserve { message: "{problem}" }
      InvalidReserve(problem) => problem
    }
  }

  if reserve.ponds.all(pond => pond.newts == 0) {
    fail InvalidReserve { message: "no pond has any newts" }
  }

  if reserve.sites.is_empty() {
    fail InvalidReserve { message: "there are no sites to rank" }
  }

  reserve
}

fn read_rows(text: Str) -> Reserve {
  var reserve = Reserve { ponds: [], sites: [] }, names = Set<Text>()
  var reader = csv.named_reader(text, ',')
  while reader.next() {
    // Spreadsheets save an empty row as a line of commas.
    if reader.row.all(cell => cell.is_blank()) { continue }

    row = reader.decode<Row>(csv.RecordOptions { trim_cells: true })
    if row.mistake(names) is some(mistake) {
      fail InvalidReserve { message: "{mistake}, on line {reader.line}" }
    }

    names.add(row.name)
    pond = Pond {
      name: row.name,
      x: row.x,
      y: row.y,
      capacity: row.capacity,
      newts: row.newts else 0,
    }

    match row.kind {
      :pond => reserve.ponds.push(pond)
      :site => reserve.sites.push(pond)
    }
  }

  reserve
}

fn Row.mistake(self, names_taken: Set<Text>) -> Str? {
  if @name.is_blank() { return "the name is blank" }
  if names_taken.has(@name) { return "the name is already in use" }
  match (@kind, @newts) {
    (:pond, none) => "a pond needs a number of newts, even if it's 0"
    (:pond, some(newts)) if newts > @capacity => "there are more newts than the pond's capacity"
    (:site, some(newts)) if newts > 0 => "a site can't have newts before it's dug"
    else => none
  }
}
