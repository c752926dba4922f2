// Reads a header and rows from CSV as a spreadsheet saves it or a person types it, with blank rows,
// spaces around cells and stray quotation marks. What the rows mean is up to the caller.
import csv

// A line that looks like a row, but starts inside a quoted cell. Two ditto marks do that, since
// they're valid CSV for one cell that holds all that's between them.
pub data HiddenRow { line: Int }

pub type Sheet {
  lines: List<Str>,
  lines_read: Size = 0,
  reader: csv.LineReader,
  looks_like_row: fn(Str, [Text]) -> Bool,  // given a line and the headings
}

// Makes strict CSV of cells that have spaces around their quotes. Lines keep their numbers.
pub fn repair(text: Str) -> Text {
  csv.repair(text, ',', csv.Leniency { trim_around_quotes: true })
}

// Reads repaired text as far as the end of its header.
pub fn Sheet.new(repaired: Str, take looks_like_row: fn(Str, [Text]) -> Bool) -> Sheet {
  // Columns that aren't read may share a name, and their cells may be of any size.
  reader = csv.named_line_reader_with(csv.Options {
    header_rules: csv.HeaderRules { duplicate_names: :first },
    max_row_bytes: repaired.size + 1,
  })

  var sheet = Sheet { lines: erase_blank_rows(repaired), reader, looks_like_row }
  while sheet.headings().is_empty() and sheet.lines_read < sheet.lines.size {
    _ = sheet.read_line()
  }

  sheet
}

// A reader skips only empty lines, but spreadsheets save an empty row as a line of commas. Such
// lines are emptied and not removed, so that the others keep their numbers.
fn erase_blank_rows(text: Str) -> List<Str> {
  var lines = text.lines(), reader = csv.line_reader(',')
  for at in 0..lines.size {
    if reader.add_line(lines[at]) is :row and reader.row.all(cell => cell.is_blank()) {
      for blank in reader.line - 1..=at { lines[blank] = "" }
    }
  }

  lines
}

// The headings as they were typed. There are none if the header is missing or never ends.
pub fn Sheet.headings(self) -> [Text] { @reader.names }

// This has to agree with `decode`, which trims only spaces and tabs from a heading.
pub fn find_column(headings: [Text], name: Str) -> Int? {
  headings.find_where(heading => heading.trim_chars(padding) == name)
}

const padding = ascii_set(" \t")

// A line can't be compared with the header until that has ended, so its own lines are looked at
// afterward. Call this before the first `next_row`.
pub fn Sheet.refuse_row_hidden_in_header(self) {
  // The reader counts from 1, so this starts at the header's second line.
  for at in @reader.line..@lines_read { @refuse_hidden_row(at) }
}

// Moves on to the next row that isn't blank, or returns false if there's none.
pub fn Sheet.next_row(edit self) -> Bool {
  while @lines_read < @lines.size {
    if @reader.is_mid_row() { @refuse_hidden_row(@lines_read) }
    if @read_line() { return true }
  }

  if @reader.end() is :invalid(kind) { fail csv.ParseError { line: @reader.error_line(), kind } }
  false
}

// The line where the current row starts.
pub fn Sheet.line(self) -> Int { @reader.line }

pub fn Sheet.decode<T: csv.Csv + Owned>(self, optional_columns: [Str]) -> T {
  @reader.decode<T>(csv.RecordOptions { trim_cells: true, allow_missing: optional_columns })
}

// Returns whether the line ended a row.
fn Sheet.read_line(edit self) -> Bool {
  step = @reader.add_line(@lines[@lines_read])
  @lines_read += 1
  match step {
    :need_input => false
    :row => true
    :invalid(kind) => fail csv.ParseError { line: @reader.error_line(), kind }
  }
}

fn Sheet.refuse_hidden_row(self, at: Int) {
  if @looks_like_row(@lines[at], @headings()) { fail HiddenRow { line: at + 1 } }
}
