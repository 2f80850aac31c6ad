// The picked profile as CSV, for modeling software.
import ./plot
import ./survey { Quantity, Station, Survey }
import ./verdict { Assessment }

fn number(value: Quantity) -> Text { value.text().without_trailing_zeros() }

fn row(station: Station, anomaly: Quantity) -> Text {
  "{number(station.distance)},{number(station.elevation)},{number(anomaly)}\n"
}

// Returns none if no density was picked.
pub fn text(line: Survey, assessment: Assessment) -> Text? {
  profile = try plot.picked_profile(line, assessment)
  var output = "distance,elevation,anomaly\n"
  for at, station in line.stations { output.add(row(station, profile[at].y)) }
  output
}
