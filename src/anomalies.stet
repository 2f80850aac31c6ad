// The picked profile as CSV, for modeling software.
import ./axis { Value }
import ./profile { Profile }
import ./survey { Quantity, Station, Survey }

fn number(value: Quantity) -> Text { value.text().without_trailing_zeros() }

fn row(station: Station, anomaly: Quantity) -> Text {
  "{number(station.distance)},{number(station.elevation)},{number(anomaly)}\n"
}

// The headings, and then a row for each of the first `count` stations.
spec fn table_of(stations: [Station], anomalies: [Value], count: Int) -> [u8] {
  if count <= 0 or count > min(stations.size, anomalies.size) {
    return "distance,elevation,anomaly\n".bytes
  }

  table_of(stations, anomalies, count - 1) + row(stations[count - 1], anomalies[count - 1]).bytes
}

pub fn text(line: Survey, picked: Profile) -> Text {
  proved require picked.anomalies.size == line.stations.size
  claim result.bytes == table_of(line.stations, picked.anomalies, line.stations.size)

  var output = "distance,elevation,anomaly\n"
  for at, station in line.stations { output.add(row(station, picked.anomalies[at])) }
  output
}
