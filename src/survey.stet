// The stations along a survey line, and how they're read from CSV.
import csv

// Measurements are kept as whole millionths of a meter or a milligal, so that all that's worked
// out from them can be exact.
pub type Quantity = Decimal(6)

// This is ten times the Earth's gravity in mGal, and a quarter of its circumference in meters.
pub type Measurement = Quantity where -10_000_000 <= it <= 10_000_000

pub data Station {
  distance: Measurement,   // meters along the line
  elevation: Measurement,  // meters
  gravity: Measurement,    // mGal
}

pub type Survey { pub readonly stations: List<Station> }
  claim @stations.size >= 1
  // The stations are in order of distance, and no two share one.
  claim every at in 1..@stations.size { @stations[at - 1].distance < @stations[at].distance }

pub type Column = distance | elevation | gravity

pub type Problem =
  | missing_column(Column)
  | repeated_column(Column)
  | not_a_number(line: Int, Column)
  | out_of_range(line: Int, Column)
  | commented_out(line: Int)
  | no_stations
  | same_distance(Measurement)

pub fn Problem.message(self) -> Text {
  match self {
    :missing_column(column) => "the first line must name a column \"{column.name}\""
    :repeated_column(column) => "two columns are named \"{column.name}\""
    :not_a_number(line, column) => "line {line}: the {column.name} isn't a number"
    :out_of_range(line, column) => "line {line}: the {column.name} is beyond ±10,000,000"
    :commented_out(line) =>
      "line {line}: it begins with #, so delete the row, or quote the name if it's a station's"
    :no_stations => "there are no stations"
    :same_distance(distance) =>
      "two stations are at distance {distance.text().without_trailing_zeros()} m"
  }
}

spec fn has_shared_distance(stations: [Station]) -> Bool {
  any second in 0..stations.size {
    any first in 0..second { stations[first].distance == stations[second].distance }
  }
}

pub fn Survey.new(stations: [Station]) -> Survey {
  claim fails == (stations.is_empty() or has_shared_distance(stations))
  claim if succeeds { is_permutation(result.stations, stations) }

  if stations.is_empty() { fail Problem.no_stations }

  in_order = stations.sorted_by(station => station.distance)
  for at in 1..in_order.size {
    if in_order[at - 1].distance == in_order[at].distance {
      fail Problem.same_distance(in_order[at].distance)
    }
  }

  Survey { stations: in_order }
}

// Whether a line counts. It doesn't if it's blank, or if its cells have only spaces and tabs.
spec fn is_row(line: [u8]) -> Bool {
  line.trim() != "" and any cell in csv.cells_of(line, ',') {
    any byte in cell { byte != ' ' and byte != '\t' }
  }
}

// The cells of each line that counts. A row never runs on into the next line.
spec fn rows_in(lines: [Str]) -> List<List<List<u8>>> {
  lines.filter(line => is_row(line)).map(line => csv.cells_of(line, ','))
}

// Whether the first thing on a line, after any spaces or tabs, is a #.
spec fn is_commented_out(line: [u8]) -> Bool {
  any at, byte in line {
    byte == '#' and every before in line[..at] { before is ' ' | '\t' }
  }
}

// Whether none of the lines below the headings is commented out.
spec fn has_no_comments(lines: [Str]) -> Bool {
  every at, line in lines {
    if is_commented_out(line) { rows_in(lines[..at]).is_empty() }
  }
}

spec fn bytes_of(cells: [Text]) -> List<List<u8>> { cells.map(cell => cell.bytes) }

// Whether the heading at `position` is `name`, and no other is.
spec fn is_only_heading(headings: [List<u8>], position: Int, name: Str) -> Bool {
  0 <= position < headings.size
    and every at, heading in headings { (heading.trim().lower_ascii() == name) == (at == position) }
}

// Whether `row` has `value`, rounded to six places, below the heading `name`.
spec fn has_value(headings: [List<u8>], row: [List<u8>], name: Str, value: Measurement) -> Bool {
  any at in 0..row.size {
    is_only_heading(headings, at, name) and is_written_as(value, row[at])
  }
}

spec fn is_written_as(value: Measurement, cell: [u8]) -> Bool {
  digits = cell.trim()
  if digits.size > Size.max_items() { return false }
  digits.to_float() is some(number) and Quantity.from_float(number, :half_even) == value
}

spec fn is_from_row(station: Station, headings: [List<u8>], row: [List<u8>]) -> Bool {
  row.size == headings.size
    and has_value(headings, row, "distance", station.distance)
    and has_value(headings, row, "elevation", station.elevation)
    and has_value(headings, row, "gravity", station.gravity)
}

// How many cells each row has, and which of them are used.
data Layout { width: Int, distance: Int, elevation: Int, gravity: Int }

spec fn Layout.fits(self, headings: [List<u8>]) -> Bool {
  @width == headings.size
    and is_only_heading(headings, @distance, "distance")
    and is_only_heading(headings, @elevation, "elevation")
    and is_only_heading(headings, @gravity, "gravity")
}

pub fn column_name(heading: Str) -> Text { heading.trim().lower_ascii() }

fn find_column(headings: [Text], column: Column) -> Int {
  // No other heading can get a file refused.
  claim succeeds
    == any at in 0..headings.size { is_only_heading(bytes_of(headings), at, column.name) }
  claim if succeeds { is_only_heading(bytes_of(headings), result, column.name) }

  names = headings.map(heading => column_name(heading))
  at = names.find(column.name) else fail Problem.missing_column(column)
  if names[at + 1..].has(column.name) { fail Problem.repeated_column(column) }
  at
}

fn Layout.new(headings: [Text]) -> Layout {
  claim if succeeds { result.fits(bytes_of(headings)) }

  Layout {
    width: headings.size,
    distance: find_column(headings, :distance),
    elevation: find_column(headings, :elevation),
    gravity: find_column(headings, :gravity),
  }
}

fn read_cell(cell: Str, line: Int, column: Column) -> Measurement {
  claim if succeeds { is_written_as(result, cell) }

  number = cell.trim().to_float() else fail Problem.not_a_number(line, column)
  rounded = Quantity.from_float(number, :half_even) else fail Problem.out_of_range(line, column)
  Measurement.of(rounded) else fail Problem.out_of_range(line, column)
}

fn Layout.read_station(self, row: [Text], line: Size) -> Station {
  claim every headings: List<List<u8>> {
    if succeeds and @fits(headings) { is_from_row(result, headings, bytes_of(row)) }
  }

  // A stray comma would put the numbers under the wrong headings.
  if row.size != @width { fail csv.ParseError { line, kind: :wrong_cell_count } }

  Station {
    distance: read_cell(row[@distance], line, :distance),
    elevation: read_cell(row[@elevation], line, :elevation),
    gravity: read_cell(row[@gravity], line, :gravity),
  }
}

fn is_empty_cell(cell: Text) -> Bool { cell.bytes.all(byte => byte is ' ' | '\t') }

pub type Line =
  | skipped  // it's blank, or its cells are all empty
  | row(List<Text>)
  | malformed(csv.ErrorKind)

// Each line is read alone, so that a quote that's left open can't take in the stations below it.
pub fn read_line(text: Str) -> Line {
  claim match result {
    :skipped => not is_row(text)
    :row(cells) => is_row(text) and bytes_of(cells) == csv.cells_of(text, ',')
    :malformed(_) => true
  }

  // Unlike csv.reader, this doesn't drop a byte-order mark, which may only begin the file.
  var reader = csv.reader_with_blank_lines(text, ',')
  has_cells = reader.next() catch error { return :malformed(error.kind) }
  if not has_cells or text.trim().is_empty() or reader.row.all(is_empty_cell) { return :skipped }
  :row(reader.row)
}

fn begins_with_hash(line: Str) -> Bool {
  claim result == is_commented_out(line)

  line.bytes.first_where(byte => byte is not ' ' | '\t') == '#'
}

// Returns a station for each row, in the file's order.
fn read_stations(text: Str) -> List<Station> {
  spec cells = rows_in(text.lines())
  claim if succeeds { result.size == max(cells.size - 1, 0) }
  claim if succeeds {
    every at in 1..cells.size { is_from_row(result[at - 1], cells[0], cells[at]) }
  }

  // A reading that the user has struck out is never used.
  claim if succeeds { has_no_comments(text.lines()) }

  lines = text.lines()
  var layout: Layout? = none, stations = List<Station>()
  for at, line in lines {
    spec done = rows_in(lines[..at])

    invariant done.size == if layout is none { 0 } else { stations.size + 1 }
    invariant if layout is some(columns) { columns.fits(done[0]) } else { stations.is_empty() }
    invariant every row, station in stations { is_from_row(station, done[0], done[row + 1]) }

    // It could be a comment or a station's name, and either guess might change the pick.
    if layout is not none and begins_with_hash(line) { fail Problem.commented_out(at + 1) }

    match read_line(line) {
      :skipped => {}
      :malformed(kind) => fail csv.ParseError { line: at + 1, kind }
      :row(row) => match layout {
        none => layout = Layout.new(row)
        some(columns) => stations.push(columns.read_station(row, at + 1))
      }
    }
  }

  stations
}

// Reads CSV whose first line names the columns. Any other columns are ignored.
pub fn parse(text: Str) -> Survey {
  // Each row becomes a station, and there are no others.
  claim if succeeds { is_permutation(result.stations, read_stations(text)) }
  claim if read_stations(text) returns stations {
    fails == (stations.is_empty() or has_shared_distance(stations))
  }

  Survey.new(read_stations(text))
}
