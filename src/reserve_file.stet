// Reads a reserve from a CSV file, and refuses one that isn't valid.
import csv
import unicode
import ./reserve { Capacity, Coordinate, Dryness, Newts, Pond, Reserve }
import ./sheet { HiddenRow, Sheet, find_column }

// A reserve that's narrower than this, in both x and y, is taken to be in some larger unit.
const min_span = 10.0

pub data InvalidReserve { message: Text }

type Kind = pond | site

data Row {
  kind: Kind,
  name: Text,
  x: Coordinate,
  y: Coordinate,
  capacity: Capacity,
  newts: Newts?,
  dries: Dryness?,
}

Row is csv.Csv

pub fn parse(text: Str) -> Reserve {
  reserve = read_rows(text) catch e {
    fail match e {
      csv.ParseError(problem) => InvalidReserve { message: "{problem}" }
      csv.RecordError(problem) => InvalidReserve { message: "{problem}" }
      HiddenRow(hidden) => InvalidReserve {
        message: "line {hidden.line} looks like a row, "
          + "but a quotation mark above it makes it part of a cell",
      }
      InvalidReserve(problem) => problem
    }
  }

  if reserve.ponds.all(pond => pond.newts == 0) {
    fail InvalidReserve { message: "no pond has any newts" }
  }

  if reserve.sites.is_empty() {
    fail InvalidReserve { message: "there are no sites to rank" }
  }

  if is_too_small(reserve.ponds + reserve.sites) {
    fail InvalidReserve {
      message: "the reserve is less than {min_span} meters across: "
        + "x and y must be in meters, and not degrees or kilometers",
    }
  }

  reserve
}

// Ponds that all have the very same position were put there on purpose.
fn is_too_small(ponds: [Pond]) -> Bool {
  ponds.any(pond => pond.x != ponds[0].x or pond.y != ponds[0].y)
    and is_narrow(ponds.map(pond => pond.x))
    and is_narrow(ponds.map(pond => pond.y))
}

fn is_narrow(coordinates: [Coordinate]) -> Bool {
  (some(low), some(high)) = (coordinates.min(), coordinates.max()) else return true

  // The file's decimals were rounded as they were read, which leaves 16.4 - 6.4 just short of 10.
  rounding = F64.epsilon() * max(low.abs(), high.abs())
  high - low < min_span - rounding
}

fn read_rows(text: Str) -> Reserve {
  var reserve = Reserve { ponds: [], sites: [] }, names = Set<Text>()
  for_each_row(text, (row, line) => {
    if row.mistake(names) is some(mistake) {
      fail InvalidReserve { message: "{mistake}, on line {line}" }
    }

    names.add(row.name)
    pond = Pond {
      name: row.name,
      x: row.x,
      y: row.y,
      capacity: row.capacity,
      newts: row.newts else 0,
      dryness: row.dries else 0.0,
    }

    match row.kind {
      :pond => reserve.ponds.push(pond)
      :site => reserve.sites.push(pond)
    }
  })

  reserve
}

// Passes on each row that isn't blank, with the line where it starts.
fn for_each_row<E>(text: Str, handle: fn(Row, Int) fails E) {
  repaired = sheet.repair(text)
  var rows = Sheet(repaired, looks_like_row)
  refuse_misnamed_dries(rows.headings())
  rows.refuse_row_hidden_in_header()

  // A repeated heading does no harm until there's a row to take a cell from.
  var has_row = rows.next_row()
  if has_row { refuse_repeats(rows.headings()) }

  while has_row {
    handle(rows.decode<Row>(optional_columns: ["dries"]), rows.line())
    has_row = rows.next_row()
  }
}

// This column may be missing, so a slip in its heading would give a study with no droughts.
fn refuse_misnamed_dries(headings: [Text]) {
  if find_column(headings, "dries") is not none { return }

  for heading in headings {
    words = unicode.split_where(heading, c => not unicode.is_letter(c))
    if words.any(word => word.equals_no_case_ascii("dries")) {
      fail InvalidReserve {
        message: "the heading \"{heading}\" must be just dries, "
          + "with no capitals, other words or unseen characters",
      }
    }
  }
}

// This has to trim more than `find_column` does. A heading that ends in a line break is never the
// column that's read, but it looks just like that column's, so the two count as a repeat.
fn refuse_repeats(headings: [Text]) {
  for name in csv.column_names<Row>() {
    if headings.count(heading => heading.trim() == name) > 1 {
      fail InvalidReserve { message: "two columns are called {name}" }
    }
  }
}

fn looks_like_row(line: Str, headings: [Text]) -> Bool {
  cells = line.split(',').list()
  cells.size >= headings.size
    and find_column(headings, "kind") is some(column)
    and Kind.from_name(unicode.trim(cells[column])) is not none
}

fn Row.mistake(self, names_taken: Set<Text>) -> Str? {
  if is_blank_when_shown(@name) { return "the name is blank" }
  if names_taken.has(@name) { return "the name is already in use" }
  match (@kind, @newts) {
    (:pond, none) => "a pond needs a number of newts, even if it's 0"
    (:pond, some(newts)) if newts > @capacity => "there are more newts than the pond's capacity"
    (:site, some(newts)) if newts > 0 => "a site can't have newts before it's dug"
    else => none
  }
}

// The report's table leaves out these marks of direction.
fn is_blank_when_shown(name: Str) -> Bool {
  unicode
    .split_where(name, c => c is '\u{200e}' | '\u{200f}' | '\u{61c}')
    .all(part => part.is_blank())
}
