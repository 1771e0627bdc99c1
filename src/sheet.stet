// Reads a CSV file that has a header, one line at a time.
import csv
import time

// Why a header or a row can't be used.
pub data BadLine { reason: Text }

pub type Sheet { reader: csv.LineReader, names: List<Text> }

// Reads the header. Its names may be in any case.
pub fn Sheet.new(header: [u8]) -> Sheet {
  var sheet = Sheet { reader: csv.line_reader(','), names: [] }
  sheet.split(header)
  sheet.names = sheet.reader.row.map(name => name.trim().lower_ascii())
  sheet
}

// A row never spans lines, so that a stray quote spoils only its own.
fn Sheet.split(edit self, line: [u8]) {
  outcome = match @reader.add_line(line) {
    :need_input => @reader.end()
    other => other
  }

  match outcome {
    :row => {}
    :invalid(kind) => fail BadLine { reason: "{kind.message()}" }
    :need_input => fail BadLine { reason: "the line is empty" }
  }
}

pub fn Sheet.find_column(self, name: Str) -> Int? {
  if @names.count(other => other == name) > 1 {
    fail BadLine { reason: "two columns are called {name}" }
  }

  @names.find_where(other => other == name)
}

pub fn Sheet.column(self, name: Str) -> Int {
  @find_column(name) else fail BadLine { reason: "there's no column called {name}" }
}

// Finds the one column among `names`, each of which stands for a unit, and says which it was.
pub fn Sheet.unit_column(self, names: [Text]) -> (Int, Int) {
  var found = List<(Int, Int)>()
  for unit, name in names {
    if @find_column(name) is some(column) { found.push((column, unit)) }
  }

  [only] = found else fail BadLine { reason: "expected one column out of {names.join(", ")}" }
  only
}

pub fn Sheet.read_row(edit self, line: [u8]) {
  @split(line)
  if @reader.row.size != @names.size {
    fail BadLine { reason: "expected {@names.size} cells, but found {@reader.row.size}" }
  }
}

pub fn Sheet.cell(self, column: Int) -> Str { @reader.row[column].trim() }

pub fn Sheet.filled_cell(self, column: Int) -> Str {
  cell = @cell(column)
  if cell.is_empty() { fail BadLine { reason: "{@names[column]} is empty" } }
  cell
}

pub fn Sheet.bad_cell(self, column: Int, expected: Str) -> BadLine {
  BadLine { reason: "{@names[column]} is \"{@cell(column)}\", which isn't {expected}" }
}

// Reads an RFC 3339 timestamp, or a date and a time of day, which are taken as UTC.
pub fn parse_time(text: Str) -> Moment? {
  if time.parse(text) is some(moment) { return moment }
  date = try time.Date.parse(try text.bytes.slice(0, 10))
  if text.get(10) is not some(' ' | 'T') { return none }
  date.at(try time.TimeOfDay.parse(text.bytes[11..]))
}

test "a time may have an offset, and may leave out its seconds" {
  text = each("2026-03-01T08:30:00Z", "2026-03-01T09:30:00+01:00", "2026-03-01 08:30")
  expect parse_time(text) == Moment.from_seconds(1_772_353_800)
}

expect parse_time(each("", "2026-03-01", "2026-02-30 08:30", "2026-03-01 25:00", "noon")) is none
