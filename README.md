# Nettleton density profile plot

Finds the density for a gravity survey's terrain slab correction. It draws a Bouguer profile for each trial density above the topography, as SVG, and highlights the one that correlates least with elevation. If that minimum is too shallow to trust, it says so and picks nothing.

## Running it

    stet build -o tmp/nettleton
    tmp/nettleton examples/ridge.csv -o tmp/ridge.svg --start 2200 --step 100 --count 5

```
density  correlation
   2200       0.9793
   2300       0.9255
   2400       0.0547  <- picked
   2500      -0.9192
   2600      -0.9783

Picked 2400 kg/m³
Its correlation is 0.0547. The flatness, 41.861 kg/m³, is within the tolerance of 200 kg/m³.
```

The examples are made-up surveys. This one has too little relief, and is declined:

    tmp/nettleton examples/plain.csv -o tmp/plain.svg --start 1800 --step 100 --count 13

- **Stations** are CSV, in any order. The first line names the columns `distance` (m), `elevation` (m) and `gravity` (mGal, absolute or relative, and already corrected for drift, tide and latitude). Other columns are ignored.
- **The anomaly** is gravity + (0.3086 − 0.00004193 × density) × elevation. It's plotted relative to the lowest station, which doesn't affect the correlation.
- **`--tolerance`** is the greatest flatness to accept, and is 200 kg/m³ by default. The flatness is how far the density must move from the correlation curve's minimum for |r| to reach 0.71. Noisy readings and low relief make it larger.
- **The exit code** is 0 if a density was picked, 1 if none was, 2 for bad input, and 3 if the plot or the report couldn't be written. The plot is saved for both 0 and 1.

## What's proved
- The trials are exactly start, start + step and so on, `count` of them, and none is past the last. Given a valid start, step and count, the range is refused only if it ends above 10,000,000 kg/m³.
- The stations that were read are all kept, and put in order of distance. They're rejected exactly when there are none, or two share a distance.
- A picked density is one of the trials, and no other trial has a smaller absolute correlation, by the textbook formula in exact arithmetic.
- No density is picked if the flatness that's reported exceeds the tolerance, if there are fewer than three stations, or if the ground is level. It declines for no other reason. Working out the flatness is only tested.
- The anomaly that's worked out for a station is within half a millionth of a milligal of the formula's.
- Every value that's given coordinates is inside its axis's range, and lands inside its panel. Writing those coordinates into the SVG is only tested.

## What's only tested
- The flatness and the printed correlations, against a plain model on generated surveys.
- Reading the CSV and the options, the report's words, the warning about a minimum outside the trials, and the exit codes.
- That the SVG has every profile, to scale, with the right one highlighted.
- That the stations are never overwritten, and that a failed run leaves the old plot or a whole new one.

Overflow is checked at run time where it isn't proved. The picture is built in memory: a million stations with 13 trials took 2 s and 450 MB.
