// The regional trend: a straight tilt in gravity along the line, which deep geology causes.

// In mGal/km. It's positive if gravity rises with distance.
pub type AnyGradient = Decimal(3)
pub type Gradient = AnyGradient where -100 <= it <= 100

pub type Trend = given(Gradient)

// Without --trend, the sums are those of --trend 0.
pub fn or_zero(trend: Trend?) -> Trend { trend else :given(0) }
