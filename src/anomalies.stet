// The picked profile as CSV, for modeling software.
import ./assessment { Assessment }
import ./panel { Point }
import ./plot
import ./survey { Quantity, Station, Survey }

fn number(value: Quantity) -> Text { value.text().without_trailing_zeros() }

fn row(station: Station, anomaly: Quantity) -> Text {
  "{number(station.distance)},{number(station.elevation)},{number(anomaly)}\n"
}

// The headings, and then a row for each of the first `count` stations.
spec fn table_of(stations: [Station], profile: [Point], count: Int) -> [u8] {
  if count <= 0 or count > min(stations.size, profile.size) {
    return "distance,elevation,anomaly\n".bytes
  }

  table_of(stations, profile, count - 1) + row(stations[count - 1], profile[count - 1].y).bytes
}

// Returns none if no density was picked.
pub fn text(line: Survey, assessment: Assessment) -> Text? {
  claim if succeeds { (result is none) == (assessment.picked_density() is none) }
  claim if succeeds and result is some(saved) {
    plot.picked_profile(line, assessment) returns some(points)
      and saved.bytes == table_of(line.stations, points, line.stations.size)
  }

  profile = try plot.picked_profile(line, assessment)
  var output = "distance,elevation,anomaly\n"
  for at, station in line.stations { output.add(row(station, profile[at].y)) }
  output
}
