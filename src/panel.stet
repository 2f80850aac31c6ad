// A rectangle of the picture with two axes. Data only gets coordinates through here.
import markup
import ./axis { Axis, Coordinate, Intervals, Point, Value }
import ./survey { Quantity }

pub data Frame { left: Coordinate, top: Coordinate, right: Coordinate, bottom: Coordinate }
  where left < right and top < bottom

pub data Panel { frame: Frame, x: Axis, y: Axis, is_y_downward: Bool = false }

pub spec fn Panel.contains(self, point: Point) -> Bool {
  @x.contains(point.x) and @y.contains(point.y)
}

// The panel's two scales. The claims put both the data and the labels on them.
pub spec fn Panel.shows_x(self, value: Quantity, at: Coordinate) -> Bool {
  @x.is_to_scale(value, at, @frame.left, @frame.right)
}

pub spec fn Panel.shows_y(self, value: Quantity, at: Coordinate) -> Bool {
  if @is_y_downward { return @y.is_to_scale(value, at, @frame.top, @frame.bottom) }
  @y.is_to_scale(value, at, @frame.bottom, @frame.top)
}

fn Panel.place_y(self, value: Quantity) -> Coordinate {
  proved require @y.contains(value)

  Frame { top, bottom, .. } = @frame
  if @is_y_downward { @y.place(value, top, bottom) } else { @y.place(value, bottom, top) }
}

pub fn Panel.place(self, point: Point) -> (Coordinate, Coordinate) {
  proved require @contains(point)
  claim @frame.left <= result.0 <= @frame.right
  claim @frame.top <= result.1 <= @frame.bottom
  claim @shows_x(point.x, result.0) and @shows_y(point.y, result.1)

  (@x.place(point.x, @frame.left, @frame.right), @place_y(point.y))
}

// Returns the points as the `points` of a polyline or a polygon.
pub fn Panel.polyline(self, points: [Point]) -> Text {
  proved require every point in points { @contains(point) }

  var text = ""
  for point in points {
    (x, y) = @place(point)
    if not text.is_empty() { text.push(' ') }
    text.add("{x},{y}")
  }

  text
}

pub fn Panel.border(self) -> Html {
  Frame { left, top, right, bottom } = @frame
  "<rect class='border' x='{left}' y='{top}' width='{right - left}' height='{bottom - top}'/>\n"
}

type Tick { value: Quantity, label: Text, at: Coordinate }
  claim @label == @value.text().without_trailing_zeros()

fn Tick.new(value: Quantity, at: Coordinate) -> Tick {
  Tick { value, label: value.text().without_trailing_zeros(), at }
}

fn Panel.x_ticks(self, intervals: Intervals) -> List<Tick> {
  claim every tick in result { @shows_x(tick.value, tick.at) }

  @x.ticks(intervals).map(value => Tick.new(value, @x.place(value, @frame.left, @frame.right)))
}

fn Panel.y_ticks(self, intervals: Intervals) -> List<Tick> {
  claim every tick in result { @shows_y(tick.value, tick.at) }

  @y.ticks(intervals).map(value => Tick.new(value, @place_y(value)))
}

// Grid lines at x's ticks. A panel that shares the axis of the one below it needs no labels.
pub fn Panel.x_grid(self, intervals: Intervals, has_labels: Bool) -> Html {
  Frame { top, bottom, .. } = @frame
  var parts = List<Html>()
  for Tick { label, at: x, .. } in @x_ticks(intervals) {
    parts.push("<line class='grid' x1='{x}' y1='{top}' x2='{x}' y2='{bottom}'/>\n")
    if has_labels {
      parts.push("<text class='x-tick' x='{x}' y='{bottom + 18}'>{label}</text>\n")
    }
  }

  Html.join(parts)
}

pub fn Panel.y_grid(self, intervals: Intervals) -> Html {
  Frame { left, right, .. } = @frame
  var parts = List<Html>()
  for Tick { label, at: y, .. } in @y_ticks(intervals) {
    parts.push("<line class='grid' x1='{left}' y1='{y}' x2='{right}' y2='{y}'/>\n")
    parts.push("<text class='y-tick' x='{left - 7}' y='{y}' dy='4'>{label}</text>\n")
  }

  Html.join(parts)
}

pub fn Panel.x_title(self, title: Str) -> Html {
  middle = (@frame.left + @frame.right).div(2, :down)
  "<text class='axis-title' x='{middle}' y='{@frame.bottom + 42}'>{title}</text>\n"
}

pub fn Panel.y_title(self, title: Str) -> Html {
  middle = (@frame.top + @frame.bottom).div(2, :down)
  "<text class='axis-title' transform='rotate(-90)' x='{-middle}' y='{@frame.left - 66}'>{title}</text>\n"
}
