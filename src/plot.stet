// The SVG picture of a survey and its assessment.
import markup
import ./axis { Axis, Value }
import ./colors
import ./panel { Frame, Panel, Point }
import ./report
import ./survey { Survey }
import ./verdict { Assessment }

const style: Html = embed "style.html"

const topography_frame = Frame { left: 96, top: 506, right: 800, bottom: 660 }

// The percentage of a vertical axis's values that's left clear above and below them.
const margin = 6

fn heading(assessment: Assessment) -> Html {
  warning: Html = if report.warning(assessment) is some(line) {
    "<text class='warning' x='96' y='108'>{line}</text>\n"
  } else {
    ""
  }

  """
    <text class='heading' x='96' y='32'>Nettleton density profiles</text>
    <text class='headline' x='96' y='62'>{report.headline(assessment)}</text>
    <text class='reason' x='96' y='87'>{report.reason(assessment)}</text>
    {warning}
    """
}

fn distance_axis(line: Survey) -> Axis {
  claim every station in line.stations { result.contains(station.distance) }

  Axis.covering(line.stations.map(station => Value(station.distance)), 0)
}

fn ground_gradient() -> Html {
  var stops = List<Html>()
  for percent in 0..=100 by 10 {
    stops.push("<stop offset='{percent}%' stop-color='{colors.ground(F32(percent) / 100.0)}'/>")
  }

  "<linearGradient id='ground' x1='0' y1='1' x2='0' y2='0'>{stops}</linearGradient>"
}

fn topography(line: Survey) -> Html {
  points = line.stations.map(station => Point { x: station.distance, y: station.elevation })
  panel = Panel {
    frame: topography_frame,
    x: distance_axis(line),
    y: Axis.covering(points.map(point => point.y), 2 * margin),
  }

  surface = panel.polyline(points)
  (left, _) = panel.place(points[0])
  (right, _) = panel.place(points[points.size - 1])
  floor = panel.frame.bottom
  """
    {panel.x_grid(10, has_labels: true)}{panel.y_grid(5)}
    {ground_gradient()}
    <marker id='station' overflow='visible'><circle r='1.5' fill='#5a4632'/></marker>
    <polygon class='ground' points='{left},{floor} {surface} {right},{floor}'/>
    {panel.border()}
    <polyline class='surface' points='{surface}'/>
    {panel.x_title("Distance (m)")}{panel.y_title("Elevation (m)")}
    """
}

pub fn svg(line: Survey, assessment: Assessment) -> Text {
  picture: Html = """
    <svg xmlns='http://www.w3.org/2000/svg' width='1120' height='720' viewBox='0 0 1120 720'>
    <title>Nettleton density profiles. {report.headline(assessment)}</title>
    {style}
    <rect width='1120' height='720' fill='white'/>
    {heading(assessment)}
    {topography(line)}
    </svg>

    """
  picture.xml()
}
