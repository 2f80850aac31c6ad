// The stations along a survey line, and how they're read from CSV.
import csv

// Measurements are kept as whole millionths of a meter or a milligal, so that all that's worked
// out from them can be exact.
pub type Quantity = Decimal(6)

// This is ten times the Earth's gravity in mGal, and a quarter of its circumference in meters.
pub type Measurement = Quantity where -10_000_000 <= it <= 10_000_000

pub data Station {
  distance: Measurement,   // meters along the line
  elevation: Measurement,  // meters
  gravity: Measurement,    // mGal
}

pub type Survey { pub readonly stations: List<Station> }
  claim @stations.size >= 1
  // The stations are in order of distance, and no two share one.
  claim every at in 1..@stations.size { @stations[at - 1].distance < @stations[at].distance }

pub type Column = distance | elevation | gravity

pub type Problem =
  | missing_column(Column)
  | not_a_number(line: Int, Column)
  | out_of_range(line: Int, Column)
  | no_stations
  | same_distance(Measurement)

pub fn Problem.message(self) -> Text {
  match self {
    :missing_column(column) => "the first line must name a column \"{column.name}\""
    :not_a_number(line, column) => "line {line}: the {column.name} isn't a number"
    :out_of_range(line, column) => "line {line}: the {column.name} is beyond ±10,000,000"
    :no_stations => "there are no stations"
    :same_distance(distance) =>
      "two stations are at distance {distance.text().without_trailing_zeros()} m"
  }
}

spec fn has_shared_distance(stations: [Station]) -> Bool {
  any second in 0..stations.size {
    any first in 0..second { stations[first].distance == stations[second].distance }
  }
}

pub fn Survey.new(stations: [Station]) -> Survey {
  claim fails == (stations.is_empty() or has_shared_distance(stations))
  claim if succeeds { is_permutation(result.stations, stations) }

  if stations.is_empty() { fail Problem.no_stations }

  in_order = stations.sorted_by(station => station.distance)
  for at in 1..in_order.size {
    if in_order[at - 1].distance == in_order[at].distance {
      fail Problem.same_distance(in_order[at].distance)
    }
  }

  Survey { stations: in_order }
}

fn read_cell(row: csv.Reader, column: Column) -> Measurement {
  cell = row.get(column.name) else fail Problem.missing_column(column)
  number = cell.trim().to_float() else fail Problem.not_a_number(row.line, column)
  rounded = Quantity.from_float(number, :half_even) else fail Problem.out_of_range(row.line, column)
  Measurement.of(rounded) else fail Problem.out_of_range(row.line, column)
}

// Reads CSV whose first line names the columns. Any other columns are ignored.
pub fn parse(text: Str) -> Survey {
  var rows = csv.named_reader(text, ','), stations = List<Station>()
  rows.rename_columns(name => name.trim().lower_ascii())
  while rows.next() {
    stations.push(Station {
      distance: read_cell(rows, :distance),
      elevation: read_cell(rows, :elevation),
      gravity: read_cell(rows, :gravity),
    })
  }

  Survey.new(stations)
}
