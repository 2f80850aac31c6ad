// Surveys for the tests, and a textbook model of the sums in plain floats.
import ./regional { Gradient, Trend }
import ./sample_files
import ./survey { Quantity, Measurement, Station, Survey }

// Places (elevation, gravity) pairs 100 m apart.
pub fn survey_of(readings: [(Measurement, Measurement)]) -> Survey {
  var stations = List<Station>()
  for at, (elevation, gravity) in readings {
    stations.push(Station { distance: Quantity.units(at * 100_000_000), elevation, gravity })
  }

  Survey.new(stations) catch _ { panic("a sample has stations") }
}

fn parsed(file: Str) -> Survey {
  survey.parse(file) catch _ { panic("it's a survey") }
}

pub fn hill() -> Survey { parsed(sample_files.hill) }

pub fn flank() -> Survey { parsed(sample_files.flank) }

// A hill of exactly 2500 kg/m³, with no noise, and with gravity given in full.
pub fn perfect_hill() -> Survey {
  survey_of([
    (1000, 979_800),
    (1100, 979_779.6225),
    (1040, 979_791.849),
    (1020, 979_795.9245),
    (1080, 979_783.698),
    (1060, 979_787.7735),
  ])
}

// Adds `gradient` × distance to each reading. The distances have to be whole meters.
pub fn tilted(line: Survey, gradient: Gradient) -> Survey {
  stations = line.stations.map(station => Station {
    ..station,
    gravity: station.gravity + Quantity.units(gradient.units * station.distance.to_int(:down)),
  })

  Survey.new(stations) catch _ { panic("it has the same distances") }
}

// Readings that are small enough for the model's floats to be accurate. Each is taken `offset`
// meters past its own 100 m mark.
pub data Reading { meters: u8, tenths_of_milligal: u8, offset: Offset }
pub type Offset = Int where 0 <= it < 100
pub type Readings = List<Reading> where it.size >= 1

pub fn small_survey(readings: Readings) -> Survey {
  var stations = List<Station>()
  for at, reading in readings {
    stations.push(Station {
      distance: Quantity.units((at * 100 + reading.offset) * 1_000_000),
      elevation: Quantity.units(Int(reading.meters) * 1_000_000),
      gravity: Quantity.units(Int(reading.tenths_of_milligal) * 100_000),
    })
  }

  Survey.new(stations) catch _ { panic("a sample has stations") }
}

pub fn float(quantity: Quantity) -> F64 { F64(quantity.units) / 1e6 }

// What's left of `values` after their least-squares line against distance. The floats' error is far
// below the least that a small survey can leave.
fn less_own_line(line: Survey, values: [F64]) -> List<F64> {
  xs = deviations(line.stations.map(station => float(station.distance)))
  ys = deviations(values)
  slope = if xs.size == 1 { 0.0 } else { dot(xs, ys) / dot(xs, xs) }
  left = List.filled_by(xs.size, at => ys[at] - slope * xs[at])
  if left.all(value => value.abs() < 1e-9) { left.map(_ => 0.0) } else { left }
}

pub fn model_anomalies(line: Survey, density: F64, trend: Trend = :given(0)) -> List<F64> {
  gradient = if trend is :given(given) { F64(given) } else { 0.0 }
  anomalies = line.stations.map(station => {
    height = float(station.elevation)
    float(station.gravity)
      + 0.3086 * height
      - 0.04193 * (density / 1000.0) * height
      - gradient * float(station.distance) / 1000.0
  })

  if trend is :fitted { less_own_line(line, anomalies) } else { anomalies }
}

fn model_heights(line: Survey, trend: Trend) -> List<F64> {
  heights = line.stations.map(station => float(station.elevation))
  if trend is :fitted { less_own_line(line, heights) } else { deviations(heights) }
}

fn deviations(values: [F64]) -> List<F64> {
  mean = values.sum() / F64(values.size)
  values.map(value => value - mean)
}

fn dot(a: [F64], b: [F64]) -> F64 {
  var total = 0.0
  for at, value in a { total += value * b[at] }
  total
}

pub fn model_correlation(line: Survey, density: F64, trend: Trend = :given(0)) -> F64 {
  anomalies = deviations(model_anomalies(line, density, trend))
  heights = model_heights(line, trend)
  if dot(heights, heights) == 0.0 or dot(anomalies, anomalies) == 0.0 { return 0.0 }
  dot(anomalies, heights) / (dot(anomalies, anomalies) * dot(heights, heights)).sqrt()
}

// The density and the flatness of the curve's minimum, by a least-squares fit of the free-air
// anomaly to the elevation. Returns none if no relief is left, or there are too few stations.
pub fn model_minimum(line: Survey, trend: Trend = :given(0)) -> (F64, F64)? {
  heights = model_heights(line, trend)
  fewest = if trend is :fitted { 7 } else { 6 }
  if heights.size < fewest or dot(heights, heights) == 0.0 { return none }

  density =
    dot(deviations(model_anomalies(line, 0.0, trend)), heights) / dot(heights, heights) / 0.00004193
  left_over = deviations(model_anomalies(line, density, trend))
  (density, (dot(left_over, left_over) / dot(heights, heights)).sqrt() / 0.00004193)
}

// The slope of the anomaly's least-squares line, in mGal/km.
pub fn model_gradient(line: Survey, density: F64) -> F64 {
  xs = deviations(line.stations.map(station => float(station.distance) / 1000.0))
  dot(xs, deviations(model_anomalies(line, density))) / dot(xs, xs)
}
