// Files of stations for the tests. The rock in each has a density of 2400 kg/m³, and the readings
// have a few hundredths of a milligal of noise.

// It has enough stations for a pick, but not for a fit.
pub const hill = """
  distance,elevation,gravity
  0,100,50.02
  100,120,45.82
  200,160,37.52
  300,130,43.79
  400,105,48.94
  500,123,45.218
  """

pub const five_stations = """
  distance,elevation,gravity
  0,100,50.01
  100,112,47.48
  200,135,42.74
  300,150,39.59
  400,128,44.20
  """

pub const six_stations = "{five_stations}\n500,106,48.74\n"

// A hill with no trend, and enough stations for a fit to agree.
pub const named_stations = """
  station,distance,elevation,gravity
  S1,0,100,59.21
  S2,100,110,57.11
  S3,200,135,51.94
  S4,300,160,46.71
  S5,400,150,48.82
  S6,500,125,53.99
  S7,600,105,58.17
  S8,700,101,58.98

  """

// A hill that's mostly one flank, on a trend of 0.8 mGal/km.
pub const flank = """
  distance,elevation,gravity
  0,100,59.21
  200,102,58.93
  400,108,57.88
  600,121,55.32
  800,143,50.89
  1000,168,45.88
  1200,180,43.51
  1400,171,45.57
  """

// A hill on a trend of 1.5 mGal/km, with too few stations for a fit.
pub const short_tilted_hill = """
  distance,elevation,gravity
  0,100,59.21
  200,109,57.61
  400,131,53.38
  600,150,49.70
  800,147,50.62
  1000,126,55.32
  """

// The whole of that hill. Its minimum is shallow until the trend is removed.
pub const tilted_hill = "{short_tilted_hill}\n1200,107,59.53\n1400,101,61.11\n"

// A hillside on a trend of -0.75 mGal/km.
pub const even_slope = """
  distance,elevation,gravity
  0,100,59.21
  200,110,56.95
  400,120,54.76
  600,130,52.51
  800,140,50.27
  1000,150,48.07
  """

pub const nearly_even_slope = """
  distance,elevation,gravity
  0,100,59.21
  200,110.2,56.91
  400,119.9,54.78
  600,130.1,52.49
  800,139.8,50.32
  1000,150,48.07
  1200,160.1,45.78
  """

// A hillside on a trend of 1 mGal/km.
pub const tilted_even_slope = """
  distance,elevation,gravity
  0,100,59.22
  200,110,57.31
  400,120,55.45
  600,130,53.57
  800,140,51.66
  1000,150,49.82
  1200,160,47.92
  1400,170,46.06
  1600,180,44.15
  1800,190,42.30
  2000,200,40.40
  """
