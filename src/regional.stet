// The regional trend: a straight tilt in gravity along the line, which deep geology causes.

// In mGal/km. It's positive if gravity rises with distance.
pub type AnyGradient = Decimal(3)
pub type Gradient = AnyGradient where -100 <= it <= 100

pub type Trend = given(Gradient) | fitted

pub Trend is Shown, FromText {
  misfit = "has to be \"fit\", or a number from -100 to 100 with at most 3 decimal places"

  fn text(self) -> Text {
    :given(gradient) = self else return "fit"
    gradient.text().without_trailing_zeros()
  }

  fn read(text: Str) -> Trend? {
    if text == "fit" { return :fitted }
    :given(try Gradient.of(try AnyGradient.read(text)))
  }
}

// Without --trend, the sums are those of --trend 0.
pub fn or_zero(trend: Trend?) -> Trend { trend else :given(0) }
