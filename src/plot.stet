// The SVG picture of a survey and its assessment.
import markup
import ./assessment { Assessment }
import ./axis { Axis, Point, Value }
import ./colors
import ./panel { Frame, Panel }
import ./profile { Profile, are_profiles }
import ./report
import ./survey { Quantity, Survey }
import ./trials { Density }
import ./verdict { Trial }

const style: Html = embed "style.html"

const profiles_frame = Frame { left: 96, top: 126, right: 800, bottom: 492 }
const topography_frame = Frame { left: 96, top: 506, right: 800, bottom: 660 }
const correlations_frame = Frame { left: 906, top: 126, right: 1086, bottom: 660 }

// The percentage of a vertical axis's values that's left clear above and below them.
const margin = 6

// In pixels: the title's baseline, and how far each later one is below the one above it.
data Spacing { title: F64, headline: F64, reason: F64, further: F64 }

// The more closing lines there are, the closer they're set, so that the panels never move. A line
// reaches up to 1 em above its baseline and 0.25 em below, and the last must clear the panels' top
// labels by ending above 118. With the sizes in style.html, five lines only just do.
table spacing(line_count: Int) -> Spacing {
  5    => Spacing { title: 14.0, headline: 27.5, reason: 20.0, further: 17.5 }
  4    => Spacing { title: 21.0, headline: 28.0, reason: 21.0, further: 19.0 }
  else => Spacing { title: 32.0, headline: 30.0, reason: 25.0, further: 21.0 }
}

// The gap above the closing line at position `at`.
fn Spacing.above(self, at: Int) -> F64 {
  match at {
    0 => @headline
    1 => @reason
    else => @further
  }
}

fn heading_line(class: Str, baseline: F64, words: Str) -> Html {
  "<text class='{class}' x='96' y='{baseline}'>{words}</text>\n"
}

// A title, and then the report's closing lines.
fn heading(assessment: Assessment) -> Html {
  lines = report.closing_lines(assessment)
  gaps = spacing(lines.size)
  var baseline = gaps.title
  var parts: List<Html> = [heading_line("heading", baseline, "Nettleton density profiles")]
  for at, line in lines {
    baseline += gaps.above(at)
    parts.push(heading_line(line.style.name, baseline, line.words))
  }

  Html.join(parts)
}

fn distance_axis(line: Survey) -> Axis {
  claim every station in line.stations { result.contains(station.distance) }

  Axis.covering(line.stations.map(station => Value(station.distance)), 0)
}

fn profile_title(density: Density) -> Html { "<title>{trials.label(density)} kg/m³</title>" }

fn plain_line(panel: Panel, points: [Point], density: Density, color: Str) -> Html {
  proved require every point in points { panel.contains(point) }

  path = panel.polyline(points)
  "<polyline class='profile' stroke='{color}' points='{path}'>{profile_title(density)}</polyline>\n"
}

fn highlighted_line(panel: Panel, points: [Point], density: Density) -> Html {
  proved require every point in points { panel.contains(point) }

  path = panel.polyline(points)
  """
    <polyline class='halo' points='{path}'/>
    <polyline class='picked' points='{path}'>{profile_title(density)}</polyline>

    """
}

fn anomaly_title(assessment: Assessment) -> Text {
  if assessment.trend is none { return "Bouguer anomaly, from the lowest station (mGal)" }
  "Bouguer anomaly, trend removed, from the lowest station (mGal)"
}

fn profiles_panel(line: Survey, assessment: Assessment, take profiles: List<Profile>) -> Html {
  proved require are_profiles(profiles, line, assessment)

  // Only the pick is highlighted, and that's the profile whose anomalies are saved.
  claim before highlighted_line(_, points, density) {
    assessment.picked_density() == density
      and profile.picked(profiles, assessment) is some(saved)
      and points == saved.points
  }

  // Every other line is the profile of the density in its title.
  claim before plain_line(_, points, density, _) {
    assessment.picked_density() != density
      and any own in profiles { own.density == density and own.points == points }
  }

  // No trial is left out.
  claim if succeeds {
    every trial in assessment.trials {
      highlighted_line(density: trial.density) called or plain_line(density: trial.density) called
    }
  }

  panel = Panel {
    frame: profiles_frame,
    x: distance_axis(line),
    y: Axis.covering(profiles.flat_map(curve => curve.points.map(point => point.y)), margin),
  }

  // The pick is drawn last, so that nothing hides it.
  var others = List<Html>(), picked = List<Html>()
  for at, Profile { density, points } in profiles {
    if assessment.picked_density() == density {
      picked.push(highlighted_line(panel, points, density))
    } else {
      others.push(plain_line(panel, points, density, colors.trial(at, profiles.size)))
    }
  }

  // On a long line, the profiles take as much memory as their text, so they go before it's joined.
  _ = take profiles
  """
    {panel.x_grid(10, has_labels: false)}{panel.y_grid(10)}{panel.border()}
    {others}{picked}
    {panel.y_title(anomaly_title(assessment))}
    """
}

fn ground_gradient() -> Html {
  var stops = List<Html>()
  for percent in 0..=100 by 10 {
    stops.push("<stop offset='{percent}%' stop-color='{colors.ground(F32(percent) / 100.0)}'/>")
  }

  "<linearGradient id='ground' x1='0' y1='1' x2='0' y2='0'>{stops}</linearGradient>"
}

fn topography_panel(line: Survey) -> Html {
  // The surface goes through every station, in order.
  claim any Panel.polyline(_, points) returned _ {
    points.size == line.stations.size and every at, station in line.stations {
      points[at].x == station.distance and points[at].y == station.elevation
    }
  }

  points = line.stations.map(station => Point { x: station.distance, y: station.elevation })
  panel = Panel {
    frame: topography_frame,
    x: distance_axis(line),
    y: Axis.covering(points.map(point => point.y), 2 * margin),
  }

  surface = panel.polyline(points)
  (left, _) = panel.place(points[0])
  (right, _) = panel.place(points[points.size - 1])
  floor = panel.frame.bottom
  """
    {panel.x_grid(10, has_labels: true)}{panel.y_grid(5)}
    {ground_gradient()}
    <marker id='station' overflow='visible'><circle r='1.5' fill='#5a4632'/></marker>
    <polygon class='ground' points='{left},{floor} {surface} {right},{floor}'/>
    {panel.border()}
    <polyline class='surface' points='{surface}'/>
    {panel.x_title("Distance (m)")}{panel.y_title("Elevation (m)")}
    """
}

fn correlation_point(trial: Trial) -> Point {
  Point {
    x: Quantity.units(trial.correlation.units.abs() * 100),
    y: Quantity.units(trial.density.units * 1000),
  }
}

// Each trial's |r|, in its profile's color, so this is also the key. Density runs down the page,
// as the profiles do.
fn correlations_panel(assessment: Assessment) -> Html {
  points = assessment.trials.map(correlation_point)
  panel = Panel {
    frame: correlations_frame,
    x: Axis.covering(points.map(point => point.x) + [0, 1], 0),
    y: Axis.covering(points.map(point => point.y), margin / 2),
    is_y_downward: true,
  }

  left = panel.frame.left
  var others = List<Html>(), picked = List<Html>()
  for at, trial in assessment.trials {
    (x, y) = panel.place(points[at])
    if assessment.picked_density() == trial.density {
      picked.push("<line class='picked-stem' x1='{left}' y1='{y}' x2='{x}' y2='{y}'/>\n")
      picked.push("<circle class='picked-dot' cx='{x}' cy='{y}' r='7'/>\n")
    } else {
      color = colors.trial(at, points.size)
      others.push("<line class='stem' stroke='{color}' x1='{left}' y1='{y}' x2='{x}' y2='{y}'/>\n")
      others.push("<circle class='dot' fill='{color}' cx='{x}' cy='{y}' r='4'/>\n")
    }
  }

  """
    {panel.x_grid(5, has_labels: true)}{panel.y_grid(15)}{panel.border()}
    <polyline class='curve' points='{panel.polyline(points)}'/>
    {others}{picked}
    {panel.x_title("|Correlation with elevation|")}{panel.y_title("Trial density (kg/m³)")}
    """
}

// Takes the profiles, so that they can be freed as soon as they're drawn.
pub fn svg(line: Survey, assessment: Assessment, take profiles: List<Profile>) -> Text {
  proved require are_profiles(profiles, line, assessment)

  picture: Html = """
    <svg xmlns='http://www.w3.org/2000/svg' width='1120' height='720' viewBox='0 0 1120 720'>
    <title>Nettleton density profiles. {report.headline(assessment)}</title>
    {style}
    <rect width='1120' height='720' fill='white'/>
    {heading(assessment)}
    {profiles_panel(line, assessment, profiles)}
    {topography_panel(line)}
    {correlations_panel(assessment)}
    </svg>

    """
  picture.xml()
}
