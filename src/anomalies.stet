// The picked profile as CSV, for modeling software.
import ./axis { Point }
import ./profile { Profile }
import ./survey { Quantity, Station, Survey }

fn number(value: Quantity) -> Text { value.text().without_trailing_zeros() }

fn row(station: Station, anomaly: Quantity) -> Text {
  "{number(station.distance)},{number(station.elevation)},{number(anomaly)}\n"
}

// The headings, and then a row for each of the first `count` stations.
spec fn table_of(stations: [Station], points: [Point], count: Int) -> [u8] {
  if count <= 0 or count > min(stations.size, points.size) {
    return "distance,elevation,anomaly\n".bytes
  }

  table_of(stations, points, count - 1) + row(stations[count - 1], points[count - 1].y).bytes
}

pub fn text(line: Survey, picked: Profile) -> Text {
  proved require picked.points.size == line.stations.size
  claim result.bytes == table_of(line.stations, picked.points, line.stations.size)

  var output = "distance,elevation,anomaly\n"
  for at, station in line.stations { output.add(row(station, picked.points[at].y)) }
  output
}
