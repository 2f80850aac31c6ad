# Nettleton density profile plot

Finds the density for a gravity survey's terrain slab correction. It draws a Bouguer profile for each trial density above the topography, as SVG, and highlights the one that correlates least with elevation. If that minimum is too shallow to trust, or no trial is near it, it says so and picks nothing.

## Running it

    stet build -o tmp/nettleton
    tmp/nettleton examples/ridge.csv -o tmp/ridge.svg --start 2200 --step 100 --count 5

```
density  correlation
   2200       0.9793
   2300       0.9255
   2400       0.0547  <- picked
   2500      -0.9192
   2600      -0.9783

Picked 2400 kg/m³
Its correlation is 0.0547. The flatness, 41.861 kg/m³, is within the tolerance of 200 kg/m³.
```

The examples are made-up surveys. This one has too little relief, and is declined:

    tmp/nettleton examples/plain.csv -o tmp/plain.svg --start 1800 --step 100 --count 13

This one has a regional trend. Without `--trend` it picks 2600, and warns that a fit disagrees.

    tmp/nettleton examples/flank.csv -o tmp/flank.svg --start 2300 --step 100 --count 4 --trend fit

```
density  correlation
   2300       0.9275
   2400      -0.2147  <- picked
   2500      -0.9461
   2600      -0.9846

Picked 2400 kg/m³
Its correlation is -0.2147. The flatness, 37.012 kg/m³, is within the tolerance of 200 kg/m³.
Trend removed: 0.802 mGal/km, fitted at the picked density.
```

Add `--anomalies tmp/anomalies.csv` to that run, and it also saves the picked profile as numbers:

```
distance,elevation,anomaly
0,100,0
200,102,-0.024387
400,108,0.013098
600,121,-0.003642
800,143,-0.018669
1000,168,0.010208
1200,180,-0.024499
1400,171,0.003465
```

- **Stations** are CSV in UTF-8, in any order. The first line names the columns `distance` (m), `elevation` (m) and `gravity` (mGal, absolute or relative, and already corrected for drift, tide and latitude). Other columns are ignored, and so are blank lines and rows of empty cells. A quoted cell must close on the line where it opens, so a file is rejected if it has a lone `"` as a ditto mark, or a note of two lines. There are no comments: a file is rejected if a line below the headings begins with `#`, after any spaces or tabs. Delete that row, or quote the name, as in `"#3"`.
- **The anomaly** is gravity + (0.3086 − 0.00004193 × density) × elevation. It's plotted relative to the lowest station, which doesn't affect the correlation.
- **`--trend NUMBER`** takes that gradient × distance off every anomaly. It's in mGal/km, from -100 to 100 with three decimal places at most, and is positive if gravity rises with distance. Unless it's 0, the report ends with advice if a fit would move the minimum or rescue a shallow one.
- **`--trend fit`** takes each trial's own least-squares line off its anomaly, and the elevations' line off them, and correlates what's left. A fit needs a hill or a valley, and seven stations. On an even slope, a trend looks just like a wrong density, so give it as a number. A fit removes only a straight trend, and a curved one can still move the pick.
- **Without `--trend`,** nothing is removed, but the report ends with advice if a fit would move the minimum or rescue a shallow one, or can't check the pick. `--trend 0` gives the same answer with no advice.
- **`--anomalies FILE`** saves a line for each station, in order of distance, with its distance and elevation as read, and the highlighted profile's value in mGal: at the picked density, with any trend removed, and measured from the lowest station. Numbers are rounded to six places, with no trailing zeros. FILE can't be the plot. If no density is picked, FILE is neither made nor changed, and standard error says "no anomalies saved". The plot is saved first, and if the anomalies then can't be, there's no report.
- **A file that's already there** is replaced without asking, unless it holds stations. If `--out` or `--anomalies` names an ordinary file whose headings include `gravity`, the run is rejected and saves nothing, whatever that file's rows are like. A file of stations that has a title above its headings, has semicolons for commas or is in UTF-16 isn't recognized, and is replaced.
- **`--count`** may be 10000 at most.
- **`--tolerance`** is the greatest flatness to accept, and the furthest that a pick may be from the minimum. It's 200 kg/m³ by default. The flatness is how far the density must move from the correlation curve's minimum for |r| to reach 0.71. Noisy readings and low relief make it larger. The noise is judged from the readings themselves, so a pick takes at least six stations.
- **One station can decide the pick.** If it holds nearly all of the relief, a misreading there moves the pick, and hardly shows in the flatness.
- **The exit code** is 0 if a density was picked, 1 if none was, 2 for bad input, and 3 if the plot, the anomalies or the report couldn't be written. It's 102 if memory ran out. The plot is saved for both 0 and 1. With `--anomalies`, 0 means that both files were saved whole.

## What's proved
The proofs cover runs that finish, and take the claims of Stet's own libraries as given. The textbook formulas that they're about are in src/definitions.stet. A pick is proved to follow from your readings, but noise or a trend can still put it far from the rock's true density.

It's only tested that a well-formed file is accepted, and that a fit of an ordinary size isn't rejected as too large to plot.

**The input**
- The trials are exactly start, start + step and so on, `count` of them, and none is past the last. Given a valid start, step and count, the range is refused only if it ends above 10,000,000 kg/m³.
- If a file is accepted, each line below the headings becomes one station, with the numbers under its `distance`, `elevation` and `gravity` headings, and there are no other stations. Only blank lines are skipped, and rows whose cells hold nothing but spaces and tabs. Turning a cell's text into a number is only tested.
- No file is accepted if a line below its headings begins with `#`, after any spaces or tabs.
- The stations are put in order of distance. Once the rows are read, they're rejected exactly when there are none, or two share a distance.

**The verdict**

With a trend, all of this is about what's left once it's removed.
- Each trial's correlation is Pearson's r for those stations, to the nearest 0.0001. The flatness and the curve's minimum are those stations' too, to the nearest 0.001 kg/m³.
- A picked density is one of the trials, and no other trial has a smaller absolute correlation, in exact arithmetic.
- A picked density rests on at least six stations, or seven with a fit, and is within the tolerance of the rounded minimum.
- No density is picked if there are fewer stations than that, if the ground is exactly level, if a fit is asked for and the ground is exactly a straight slope, if the flatness exceeds the tolerance, or if no trial is within the tolerance of the minimum. It declines for no other reason, and the verdict's reason is the first of these that's true.
- If a density is picked, then all the densities with an |r| of at most √½ (0.71), tried or not, are within twice the tolerance of each other.
- The warning about a missed minimum comes exactly when a density is picked and the curve's minimum is outside the trials.

**The trend**
- A fit takes off the least-squares lines, at every density. The trend that's reported is the slope of the picked density's line, to the nearest 0.001 mGal/km.
- With a fit and two stations or more, adding a straight gradient to the readings changes neither the verdict nor the exact values behind the correlations and the profiles. The tilted readings must need no more than the six decimal places that are kept. That the finished plots differ only in the reported trend is only tested.
- Advice to fit a trend comes only without `--trend` or with a given trend other than 0, and only if a fit would have enough stations and a flatness within the tolerance. Then it's given in just two cases: the minimum is too shallow, or it's sharp enough, whether or not a trial is near it, and the fit moves it by more than both 50 kg/m³ and the fit's flatness.
- Without `--trend`, a pick gets the warning that a fit can't check it exactly when there's no such fit. So a pick with no warning about a trend was checked by a fit, which agreed. That doesn't rule out a curved trend, and a given trend that a fit can't check gets no warning.
- The verdict, the profiles and the saved anomalies follow from the readings and the options alone, whatever the advice.

Writing those numbers, reasons and warnings into the report and the plot's heading is only tested.

**The plot**
- Every trial gets a line, which is highlighted exactly when its density was picked.
- A line's points are every station's anomaly at that density, in order, to the nearest millionth of a milligal. They have the same trend removed as the correlation has, and are measured from the lowest station, or from one of them if several tie.
- The ground's line is made from every station's distance and elevation.
- Every value that's given coordinates is inside its axis's range, lands inside its panel, and is to scale within 0.01 pixel. Each of a panel's labels is worked out from a value that's placed on the same scale.

Putting those lines, labels and coordinates together as SVG is only tested, and so is that the profiles line up with the ground below them.

**The anomalies**
- The file has the headings, and then one row for each station, in order. Each row is made from that station and its value on the highlighted line.

Writing a row is only tested: that it has the right three numbers, in the right columns, as plain decimals.

**The run**
- What's assessed is the file, the range, the tolerance and the trend in the options. The plot and the anomalies that are saved, and the report that's printed, are all made from that one assessment.
- Only the plot and the anomalies are ever saved, and a rejected run saves neither.
- Neither is saved without a check that the file it replaces holds no stations, and isn't the one that this run read. The anomalies are also checked not to be the plot. That the checks find a `gravity` heading, and catch a link or a plot that's new in this run, is only tested.
- The anomalies are saved only if they were asked for, a density is picked and the plot has been saved.
- With `--anomalies`, a run that picks a density and ends with no error has saved both files in full.

The exit code is only tested, and so is that a run that can't save its files prints no report.

## What's only tested
- The finished SVG. On generated surveys, every line and dot is measured against the axes' labels and compared with a plain model. That's the only check of what the correlation panel shows.
- The finished report and the exit code, against the same model, on generated files.
- That a file gives the same stations whatever its other columns, their order, its spacing, its blank lines and its empty rows.
- That the flatness's formula agrees with the curvature of r², as dual numbers measure it.
- That a quote that's left open gets the file rejected, with its line.
- Reading the options, the messages for bad input, the colors, that the plot's heading fits and clears the panels, that a fitted profile beyond ±10^12 mGal gets the run rejected, and which of two tied trials is picked.
- That a failed or interrupted run leaves the old plot or a whole new one, and the same for the anomalies.
- That a run is rejected if `--out` or `--anomalies` names a file of stations, or if they name the same file, and that any other file is replaced.

## What's checked at run time
Overflow and indexes are checked where they aren't proved, and the limits in package.stet keep a run to the files that it names.

The picture is built in memory, and grows with stations × trials. A million stations with 13 trials took 3 s and 450 MB, and a thousand with 10000 trials took 2 s and 540 MB. With `--trend fit`, each takes about twice as long, in the same memory. Saving a million stations' anomalies adds under a second.
