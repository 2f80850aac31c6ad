// Reads a finished SVG as a person would, knowing only what's in its text.

// Returns the elements whose class is `class`. Each is on a line of its own.
pub fn elements(picture: Str, class: Str) -> List<Text> {
  picture.lines().filter(line => line.contains("class='{class}'")).map(line => "{line}")
}

pub fn attribute(element: Str, name: Str) -> Text {
  (_, some(rest)) = element.cut_text(" {name}='") else panic("there's no {name} in {element}")
  rest.cut('\'').0
}

fn to_number(text: Str) -> F64 { text.to_float() else panic("{text} isn't a number") }

pub fn number(element: Str, name: Str) -> F64 { to_number(attribute(element, name)) }

// Returns the words of a text element, or of a shape's title.
pub fn words(element: Str) -> Text {
  (_, some(inner)) = element.cut_text("</").0.cut_last('>') else panic("{element} has no words")
  inner.replace("&#39;", "'")
}

// Returns the text elements that are drawn before any panel, from the top down.
pub fn heading(picture: Str) -> List<Text> {
  before_panels = picture.cut_text("<line ").0
  before_panels.lines().filter(line => line.starts_with("<text ")).map(line => "{line}")
}

pub fn points(element: Str) -> List<(F64, F64)> {
  attribute(element, "points").words().map(pair => {
    (x, some(y)) = pair.cut(',') else panic("a point has a comma")
    (to_number(x), to_number(y))
  })
}

// Returns the points of each shape whose class is `class`.
pub fn shapes(picture: Str, class: Str) -> List<List<(F64, F64)>> {
  elements(picture, class).map(element => points(element))
}

pub data Label { value: F64, pixel: F64 }

// The labels along one axis, from the least to the greatest.
pub data Scale { labels: List<Label> } where labels.size >= 2

// Whether someone who measures from the first and last labels would read `value` at `pixel`.
pub fn Scale.reads(self, pixel: F64, value: F64) -> Bool {
  (first, last) = (@labels[0], @labels[@labels.size - 1])
  pixels_per_unit = (last.pixel - first.pixel) / (last.value - first.value)
  expected = first.pixel + (value - first.value) * pixels_per_unit

  // Coordinates have two places, and measuring beyond the labels multiplies their error. Values
  // have six.
  (pixel - expected).abs() <= 0.1 + 1e-6 * pixels_per_unit.abs()
}

// Whether the values rise down the page, or to the right.
pub fn Scale.is_forward(self) -> Bool { @labels[0].pixel < @labels[@labels.size - 1].pixel }

fn scale(texts: [Text], coordinate: Str) -> Scale {
  labels =
    texts.map(text => Label { value: to_number(words(text)), pixel: number(text, coordinate) })
  Scale { labels: labels.sorted_by(label => label.value) }
}

// How far outside a panel its labels may be, in pixels.
const reach = 30.0

// The scale of the labels that are just left of a panel's `border`.
pub fn scale_beside(picture: Str, border: Str) -> Scale {
  (left, top) = (number(border, "x"), number(border, "y"))
  texts = elements(picture, "y-tick").filter(text => {
    left - reach < number(text, "x") < left
      and top <= number(text, "y") <= top + number(border, "height")
  })

  scale(texts, "y")
}

// The scale of the labels that are just below a panel's `border`.
pub fn scale_below(picture: Str, border: Str) -> Scale {
  (left, bottom) = (number(border, "x"), number(border, "y") + number(border, "height"))
  texts = elements(picture, "x-tick").filter(text => {
    left <= number(text, "x") <= left + number(border, "width")
      and bottom < number(text, "y") < bottom + reach
  })

  scale(texts, "x")
}
