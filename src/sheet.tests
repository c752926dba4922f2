// Untidy CSV is tested on whole reserves, since it's their rows that mustn't be lost or changed.
import random
import ./reserve { Pond, Reserve }
import ./reserve_file { InvalidReserve, complaint, header, parse }

// The complaint about a row that's inside a quoted cell.
pub fn hidden_row(line: Int) -> Text {
  "line {line} looks like a row, but a quotation mark above it makes it part of a cell"
}

test "blank rows, spaces around cells and other columns are no reason to refuse a file" {
  (mill, ash) = ("pond,Mill,0,0,10,4", "site,Ash,0,0,5,")
  text = each(
    ",,,,,\n{header}{mill}\n{ash}\n",
    "{header}{mill}\n  \n{ash}\n",
    "{header}{mill}\n,,\n{ash}\n",
    "{header}{mill}\nsite, \"Ash\" , 0, 0, 5,\n",
    "{header.trim()},notes,notes\n{mill},a,b\n{ash},c,d\n",
  )

  expect parse(text) == parse("{header}{mill}\n{ash}\n")
}

test "a column that isn't read can hold a pond's whole outline" {
  outline = "1 2,".repeat(300_000)
  text = "{header.trim()},shape\npond,Mill,0,0,10,4,\"{outline}\"\nsite,Ash,0,0,5,,\n"
  expect parse(text).sites.size == 1
}

// The ways to write a file that mustn't change what it says.
data Layout { has_mark: Bool, has_crlf: Bool, others: List<Other>, rows: [RowLayout; 4] }
data RowLayout { blanks_above: List<Blank>, before: Gap, after: Gap, is_quoted: Bool }

table Gap | text: Str {
  tight   | ""
  space   | " "
  wide    | " \t "
}

table Other | heading: Str | cell: Str {
  notes     | "notes"      | "deep, \"very\""
  survey    | "count"      | "3\n\n,,\n4"
  unnamed   | ""           | "x"
  spaces    | " "          | ""
}

table Blank | text: Str {
  empty     | ""
  spaces    | " \t"
  short     | ", ,"
  full      | ",,,,,"
  long      | ",,,,,,,,,,,, "
  quoted    | "\"\",\" \""
  tall      | "\"\n\",,,,,"
}

fn RowLayout.write(self, cells: [Str]) -> Text {
  written = cells.map(cell => {
    is_quoted = @is_quoted or cell.has(',')
    inner = if is_quoted { "\"{cell.replace("\"", "\"\"")}\"" } else { "{cell}" }
    "{@before.text}{inner}{@after.text}"
  })

  @blanks_above.map(blank => "{blank.text}\n").join("") + written.join(",")
}

// Writes a pond and two sites, of which the last has this name. It has no final line break.
fn Layout.write(self, last_name: Str) -> Text {
  rows: [[Str; 6]; 4] = [
    ["kind", "name", "x", "y", "capacity", "newts"],
    ["pond", "Mill", "1", "2", "10", "4"],
    ["site", "Elm, north", "-30", "4.5", "8", ""],
    ["site", last_name, "5", "6", "7", "0"],
  ]

  var lines = List<Text>()
  for at, row in rows {
    var cells: List<Str> = @others.map(other => if at == 0 { other.heading } else { other.cell })
    cells.extend(row)
    lines.push(@rows[at].write(cells))
  }

  text = (if @has_mark { "\u{feff}" } else { "" }) + lines.join("\n")
  if @has_crlf { text.replace("\n", "\r\n") } else { text }
}

// A survey's last line goes on with the rest of its row, which can put the row's kind under `kind`.
fn Layout.line_like_a_row(self, text: Str) -> Int? {
  at = try text.lines().find_where(line => {
    line.starts_with("4\"") and line.split(',').get(@others.size)?.trim() is some("pond" | "site")
  })

  at + 1
}

test "a reserve is the same however it's laid out, unless a note looks like a row" (
  layout: Layout,
) {
  text = layout.write("Ash")
  if layout.line_like_a_row(text) is some(line) {
    expect parse(text) fails InvalidReserve { message: hidden_row(line) }
    return
  }

  expect parse(text) == Reserve {
    ponds: [Pond { name: "Mill", x: 1.0, y: 2.0, capacity: 10, newts: 4 }],
    sites: [
      Pond { name: "Elm, north", x: -30.0, y: 4.5, capacity: 8, newts: 0 },
      Pond { name: "Ash", x: 5.0, y: 6.0, capacity: 7, newts: 0 },
    ],
  }
}

test "a mistake is reported on the line where its row starts, whatever the layout" (
  layout: Layout,
) {
  text = layout.write("Mill")
  line = 1 + text.count("\n") - layout.others.sum(other => other.cell.count("\n"))
  expected =
    layout.line_like_a_row(text).map(hidden_row) else "the name is already in use, on line {line}"
  expect (parse(text).sites[1].name catch e { e.message }) == expected
}

// A reserve with a column for soil, typed by hand with its columns in any order.
data SoilSurvey { order: u64, gap: Gap, has_crlf: Bool, soils: Soils }
type Soils = List<Soil> where 2 <= it.size <= 6

table Soil     | cell: Str {
  sand         | "sand"
  quoted_ditto | `""""`
  ditto        | `"`
}

// The first row is a pond, and then they're sites and ponds by turns.
fn SoilSurvey.write(self) -> Text {
  var columns = List.filled_by(7, at => at), rng = random.new(@order)
  rng.shuffle(edit columns)
  var rows: List<List<Text>> = [["kind", "name", "x", "y", "capacity", "newts", "soil"]]
  for at, soil in @soils {
    (kind, newts) = if at % 2 == 0 { ("pond", "1") } else { ("site", "") }
    rows.push([kind, "P{at}", "{at * 50}", "0", "5", newts, soil.cell])
  }

  rows
    .map(row => columns.map(column => "{@gap.text}{row[column]}{@gap.text}").join(","))
    .join(if @has_crlf { "\r\n" } else { "\n" })
}

test "every row is read or the reserve is refused, wherever there are ditto marks" (
  survey: SoilSurvey,
) {
  found = {
    reserve = parse(survey.write())
    "{reserve.ponds.size + reserve.sites.size} rows"
  } catch e {
    e.message
  }

  expect found == match survey.soils.find(:ditto) {
    none => "{survey.soils.size} rows"
    some(at) if at == survey.soils.size - 1 => "a quote isn't closed, on line {at + 2}"
    some(at) => hidden_row(at + 3)
  }
}

// Returns the complaint about a reserve with this as line 4, in the middle of a note.
fn complaint_about_note(line: Str) -> Text {
  text =
    "\nname,kind,x,y,capacity,newts,notes\nMill,pond,0,0,10,4,\"a\n{line}\nb\"\nAsh,site,0,0,5,,"
  _ = parse(text) catch e { return e.message }
  "accepted"
}

test complaint_about_note {
  ",site,,,,,"                         => hidden_row(4)
  "Dew,pond,1,2,3,0,deep,cold"         => hidden_row(4)
  "Elm, \t site\u{a0},1,2,3,,"         => hidden_row(4)
  "Elm,site,1,2,3,,\nOak,site,1,2,3,," => hidden_row(4)
  "\n,,,,,,\nElm,site,1,2,3,,"         => hidden_row(6)
  "Elm,site,1,2,3,"                    => "accepted"
  "site,Elm,1,2,3,,"                   => "accepted"
  "Elm,Site,1,2,3,,"                   => "accepted"
  "Elm,pond weed,1,2,3,,"              => "accepted"
}

test "a row that's hidden in a quoted heading is refused" {
  text = "{header.trim()},\"\npond,Dew,0,0,9,2,\"\npond,Mill,0,0,10,4,\nsite,Ash,0,0,5,,\n"
  expect parse(text) fails InvalidReserve { message: hidden_row(2) }
}

test "a hidden row is blamed for the mistakes that it seems to cause" {
  expect complaint(
    each(
      "site,\",0,0,5,\nsite,Ash,0,0,5,\"",
      "site,Ash,0,0,\",\nsite,Elm,0,0,\",",
      "site,Ash,0,0,5,\"\nsite,\"Elm, north\",0,0,5,",
    )
  ) == hidden_row(4)
}
