pub const header = "kind,name,x,y,capacity,newts\n"

// Returns the complaint about a reserve that has one good pond, and then these lines.
pub fn complaint(lines: Str) -> Text {
  _ = parse("{header}pond,Mill,0,0,10,4\n{lines}") catch e { return e.message }
  "accepted"
}

test "ponds and sites are read in order" {
  text =
    "{header}site,\"Elm, north\",15.5,-2,8,\n,,,,,\npond, Mill ,0,1,10,10\r\nsite,Ash,1,1,3,0\n"
  expect parse(text) == Reserve {
    ponds: [Pond { name: "Mill", x: 0.0, y: 1.0, capacity: 10, newts: 10 }],
    sites: [
      Pond { name: "Elm, north", x: 15.5, y: -2.0, capacity: 8, newts: 0 },
      Pond { name: "Ash", x: 1.0, y: 1.0, capacity: 3, newts: 0 },
    ],
  }
}

test "columns can come in any order, with others among them" {
  reserve =
    parse("name,owner,newts,capacity,y,x,kind\nMill,Ann,2,9,1,70,pond\nAsh,Bo,,3,0,0,site\n")
  expect reserve.ponds == [Pond { name: "Mill", x: 70.0, y: 1.0, capacity: 9, newts: 2 }]
}

test complaint {
  "site,Ash,0,0,5,"        => "accepted"
  ""                       => "there are no sites to rank"
  "site,Mill,0,0,5,"       => "the name is already in use, on line 3"
  "site, ,0,0,5,"          => "the name is blank, on line 3"
  "site,Ash,0,0,5,1"       => "a site can't have newts before it's dug, on line 3"
  "pond,Ash,0,0,5,"        => "a pond needs a number of newts, even if it's 0, on line 3"
  "pond,Ash,0,0,5,6"       => "there are more newts than the pond's capacity, on line 3"
  "pond,Ash,0,0,5,-1"      => "newts: must be 0 to 16777216, on line 3"
  "site,Ash,0,0,0,"        => "capacity: must be 1 to 16777216, on line 3"
  "site,Ash,0,0,16777217," => "capacity: must be 1 to 16777216, on line 3"
  "site,Ash,NaN,0,5,"      => "x: must be within a billion meters of 0, on line 3"
  "site,Ash,0,1e10,5,"     => "y: must be within a billion meters of 0, on line 3"
  "lake,Ash,0,0,5,"        => "kind: must be one of the allowed values (pond, site), on line 3"
  "site,\"Ash,0,0,5,"      => "a quote isn't closed, on line 3"
  "site,Ash,0,0,5"         => "a row has a different number of cells than the header, on line 3"
  "site,Ash,0,0"           => "a row has a different number of cells than the header, on line 3"
}

// Asks the report's own table, so that this holds for whichever characters it leaves out.
fn is_unseen(c: Char) -> Bool {
  "{c}".is_blank() or unicode.format_table([["{c}"]], [:left]).is_blank()
}

test "a name is blank just when it has only blanks and what the table leaves out" {
  kind = each("pond", "site")
  for (low, high) in [(0, 0xff), (0x600, 0x61f), (0x2000, 0x206f), (0xfef0, 0xffff)] {
    for code in low..=high {
      odd = Char.of(u32(code)) else panic("these are all characters")
      for name in ["{odd}", "{odd}\t{odd}", "\u{200e}{odd}\u{200b}", "{odd}A{odd}"] {
        expect complaint("{kind},\"{name.replace("\"", "\"\"")}\",0,0,5,0\nsite,Ash,0,0,5,")
          == if name.chars.all(is_unseen) { "the name is blank, on line 3" } else { "accepted" }
      }
    }
  }
}

test "a reserve with no newts is refused" {
  expect parse(
    each("", header, "{header}pond,Mill,0,0,9,0\nsite,Ash,0,0,5,\n")
  ) fails InvalidReserve { message: "no pond has any newts" }
}

test "a column that's read can't come twice" {
  headings = "kind,name,x,y,capacity,{each("newts", " newts")},{each("newts", " newts")}"
  expect parse("{headings}\npond,Mill,0,0,10,4,1\nsite,Ash,0,0,5,,0\n") fails InvalidReserve {
    message: "two columns are called newts",
  }
}

// A reserve whose pond and site both have this in their `dries` cells.
fn with_dries(cell: Str) -> Text {
  "{header.trim()}, dries\npond,Mill,0,0,10,4,{cell}\nsite,Ash,0,0,5,,{cell}\n"
}

test "ponds and sites may dry never, or from 0.01 to 100 times a century" {
  (cell, dryness) = each(
    ("", 0.0),
    (" ", 0.0),
    ("0", 0.0),
    ("0.0", 0.0),
    ("0.01", 0.01),
    (" 12.5 ", 12.5),
    ("100", 100.0),
  )
  reserve = parse(with_dries(cell))
  expect reserve.ponds[0].dryness == dryness and reserve.sites[0].dryness == dryness
}

test "a dries that isn't 0 or from 0.01 to 100 is refused, with its column and its line" {
  cell = each("sometimes", "20%", "-1", "5e-324", "0.00999", "100.000001", "inf", "NaN")
  message = parse(with_dries(cell)).ponds[0].name catch e { e.message }
  expect message.trim().starts_with("dries: must be ") and message.ends_with(", on line 2")
}

test "dries can't come twice" {
  text = "{header.trim()},dries,dries\npond,Mill,0,0,10,4,1,1\nsite,Ash,0,0,5,,,\n"
  expect parse(text) fails InvalidReserve { message: "two columns are called dries" }
}

// What a heading can be made of. The first three spell the word.
table Piece   | text: Str  | is_letters: Bool {
  lower       | "dries"    | true
  capitalized | "Dries"    | true
  mixed       | "dRIES"    | true
  sun         | "sun"      | true
  accented    | "É"        | true
  chinese     | "池"       | true
  digit       | "1"        | false
  underscore  | "_"        | false
  bracket     | "("        | false
  space       | " "        | false
  tab         | "\t"       | false
  line_break  | "\n"       | false
  form_feed   | "\u{c}"    | false
  no_break    | "\u{a0}"   | false
  zero_width  | "\u{200b}" | false
  mark        | "\u{200f}" | false
}

type Heading = List<Piece> where it.size <= 5

fn spell(heading: [Piece]) -> Text { heading.map(piece => piece.text).join("") }

fn has_the_word(heading: [Piece]) -> Bool {
  heading
    .split_where(piece => not piece.is_letters)
    .any(run => { run is [:lower] | [:capitalized] | [:mixed] })
}

// Checks what becomes of droughts that are given in columns with these headings.
fn expect_no_drought_lost(headings: [Heading]) {
  names = headings.map(heading => ",\"{spell(heading)}\"").join("")
  cells = ",20".repeat(headings.size)
  text = "{header.trim()}{names}\npond,Mill,0,0,10,4{cells}\nsite,Ash,0,0,5,{cells}\n"
  found = "dries {parse(text).ponds[0].dryness}" catch e { e.message }

  if headings.any(heading => is_word_amid(heading, [:space, :tab])) {
    alike =
      headings.count(heading => is_word_amid(heading, [:space, :tab, :line_break, :form_feed]))
    expect found == if alike == 1 { "dries 20" } else { "two columns are called dries" }
  } else if headings.first_where(has_the_word) is some(heading) {
    expect found.contains("\"{spell(heading)}\" must be just dries")
  } else {
    expect found == "dries 0"
  }
}

fn is_word_amid(heading: [Piece], padding: [Piece]) -> Bool {
  heading.filter(piece => not padding.has(piece)) == [:lower]
}

type Headings = List<Heading> where it.size <= 3

test "if a heading has the word dries, droughts are read or the reserve is refused" (
  headings: Headings,
) {
  expect_no_drought_lost(headings)
}

test "no drought is lost, whatever is on either side of the word dries in a heading" {
  for before in Piece.all {
    for after in Piece.all {
      expect_no_drought_lost([[before, after]])
      expect_no_drought_lost([[before, :lower, after]])
      expect_no_drought_lost([[:sun, :lower, before, :mixed, after]])
      expect_no_drought_lost([[before, :lower], [:lower, after]])
    }
  }
}

// A position in millionths of the file's unit, so that the tests' own arithmetic is exact.
data Spot { x: Int, y: Int }

fn six_places(millionths: Int) -> Text {
  sign = if millionths < 0 { "-" } else { "" }
  "{sign}{millionths.abs() / 1_000_000}.{(millionths.abs() % 1_000_000).zero_pad(6)}"
}

// Whether a reserve is refused for its units. Its rows are ponds and sites by turns.
fn has_wrong_units(spots: [Spot]) -> Bool {
  var text = "{header}"
  for at, spot in spots {
    (kind, newts) = if at % 2 == 0 { ("pond", 1) } else { ("site", 0) }
    text.add("{kind},{at},{six_places(spot.x)},{six_places(spot.y)},5,{newts}\n")
  }

  _ = parse(text) catch e {
    expect e.message.contains("must be in meters")
    return true
  }

  false
}

type Meters = Int where 0 <= it < 10_000
type Plots = List<(Meters, Meters)> where it.size <= 6

test "a reserve under 10 km across is read in meters, and in no larger unit" (others: Plots) {
  var plots: List<(Int, Int)> = [(200, 300), (360, 380)]
  for (x, y) in others { plots.push((x, y)) }

  meters = plots.map(((x, y)) => Spot { x: (451_000 + x) * 1_000_000, y: y * 1_000_000 })
  kilometers = meters.map(spot => Spot { x: spot.x / 1000, y: spot.y / 1000 })
  degrees = plots.map(((x, y)) => Spot { x: 1_100_000 + 15 * x, y: 52_300_000 + 9 * y })
  expect not has_wrong_units(meters) and has_wrong_units(kilometers) and has_wrong_units(degrees)
}

table Offset | micrometers: Int {
  level      | 0
  hair       | 1
  back       | -5_000_000
  forward    | 5_000_000
  nearly_ten | 9_999_999
  ten        | 10_000_000
}

type Offsets = List<(Offset, Offset)> where 2 <= it.size <= 5
type Micrometers = Int where -999_999_000_000_000 <= it <= 999_999_000_000_000

test "a reserve is refused just when its rows differ, and no two are 10 meters apart in x or y" (
  east: Micrometers,
  north: Micrometers,
  offsets: Offsets,
) {
  spots = offsets.map(((x, y)) => Spot { x: east + x.micrometers, y: north + y.micrometers })
  gaps = spots.flat_map(a => spots.map(b => max(a.x - b.x, a.y - b.y)))
  expect has_wrong_units(spots) == (gaps.any(gap => gap > 0) and gaps.all(gap => gap < 10_000_000))
}

// In floats, 16.4 - 6.4 is less than 10. That happens where the two ends are rounded differently,
// which is across a power of two.
test "a span of exactly 10 is allowed, however its ends are rounded" {
  (power, sign) = (each(0, 4, 19, 29), each(1, -1))
  for decimeters in 0..100 {
    low = sign * ((1 << power) * 1_000_000 - decimeters * 100_000)
    expect not has_wrong_units([Spot { x: low, y: 0 }, Spot { x: low + sign * 10_000_000, y: 0 }])
    expect has_wrong_units([Spot { x: 0, y: low }, Spot { x: 0, y: low + sign * 9_999_999 }])
  }
}
