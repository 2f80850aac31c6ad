# Nettleton density profile plot

This command helps a geophysicist choose the rock density for a gravity survey's terrain slab correction. The right density leaves a Bouguer anomaly that doesn't follow the hills. So the command tries a range of densities, draws the anomaly for each one above the topography, and picks the one that correlates least with elevation. If the survey can't be trusted to tell them apart, it says why and picks nothing.

## Running it
Build the program, and then run it on one of the made-up surveys in examples/.

    stet build -o tmp/nettleton
    tmp/nettleton examples/ridge.csv -o tmp/ridge.svg --start 2200 --step 100 --count 5

That tries five densities, from 2200 to 2600 kg/m³. It saves the plot as tmp/ridge.svg, with the pick in red, and prints this report:

```
density  correlation
   2200       0.9793
   2300       0.9255
   2400       0.0547  <- picked
   2500      -0.9192
   2600      -0.9783

Picked 2400 kg/m³
Its correlation is 0.0547. The flatness, 41.861 kg/m³, is within the tolerance of 200 kg/m³.
```

The correlation is Pearson's r between the anomaly and the elevation. The anomaly is gravity + (0.3086 − 0.00004193 × density) × elevation, and it's plotted relative to the lowest station, which doesn't affect r. The *minimum* is the density at which r is zero, which needn't be a trial, and the *flatness* is how far the density must move from there for |r| to reach 0.71. Noisy readings and low relief make it larger. The noise is judged from the readings themselves, so a pick takes at least six stations.

This survey has too little relief, so no density is picked:

    tmp/nettleton examples/plain.csv -o tmp/plain.svg --start 1800 --step 100 --count 13

### The options
Every run needs the file of stations and the first four options.
- `-o FILE`, or `--out FILE`, is where the plot is saved, as SVG.
- `--start DENSITY` is the first density to try, in kg/m³.
- `--step DENSITY` is the gap from each trial density to the next, in kg/m³.
- `--count N` is how many densities to try, from 1 to 10000.
- `--tolerance DENSITY` is the greatest flatness to accept, and the furthest that a pick may be from the minimum. It's 200 kg/m³ by default.
- `--trend NUMBER` or `--trend fit` removes a regional trend, as described below.
- `--anomalies FILE` also saves the picked profile as CSV.

The exit code is 0 if a density was picked, and 1 if none was. The plot is saved either way. The code is 2 for bad input, 3 if the plot, the anomalies or the report couldn't be written, and 102 if memory ran out.

### The file of stations
Stations are CSV in UTF-8, in any order. The first line names the columns `distance` (m), `elevation` (m) and `gravity` (mGal). Gravity may be absolute or relative, and must already be corrected for drift, tide and latitude. Other columns are ignored, and so are blank lines and rows whose cells hold only spaces or tabs.

A quoted cell must close on the line where it opens, so a file is rejected if it has a lone `"` as a ditto mark, or a note of two lines. There are no comments: a file is rejected if a line below the headings begins with `#`, after any spaces or tabs. Delete that row, or quote the name, as in `"#3"`.

### Removing a regional trend
Deep geology can tilt gravity along the whole line, which moves the pick. This survey has such a trend. Without `--trend` it picks 2600, and warns that a fit disagrees.

    tmp/nettleton examples/flank.csv -o tmp/flank.svg --start 2300 --step 100 --count 4 --trend fit

```
density  correlation
   2300       0.9275
   2400      -0.2147  <- picked
   2500      -0.9461
   2600      -0.9846

Picked 2400 kg/m³
Its correlation is -0.2147. The flatness, 37.012 kg/m³, is within the tolerance of 200 kg/m³.
Trend removed: 0.802 mGal/km, fitted at the picked density.
```

`--trend fit` takes each trial's own least-squares line off its anomaly, and the elevations' line off them, and correlates what's left. It needs seven stations, and a hill or a valley. A run is rejected if a fitted profile goes beyond ±10^12 mGal.

`--trend NUMBER` takes that gradient × distance off every anomaly. It's in mGal/km, from -100 to 100 with three decimal places at most, and is positive if gravity rises with distance.

Unless you give `--trend fit` or `--trend 0`, your answer is checked against a fit, and the report may end with advice. A fit is *usable* if it has seven stations, neither level ground nor an even slope, and a flatness within the tolerance. No trial need be near its minimum.
- If your minimum is too shallow and a fit is usable, the report tells you to try `--trend fit`.
- If yours is sharp enough, with a pick or without, it warns when a usable fit *disagrees*. That means that the two minima, as printed, differ by more than 50 kg/m³ and by more than the fit's flatness.
- If you gave no `--trend` and no fit is usable, it warns that a pick couldn't be checked. `--trend 0` gives the same answer with no advice.

### Saving the anomalies
Add `--anomalies tmp/anomalies.csv` to the last run, and it also saves this file:

```
distance,elevation,anomaly
0,100,0
200,102,-0.024387
400,108,0.013098
600,121,-0.003642
800,143,-0.018669
1000,168,0.010208
1200,180,-0.024499
1400,171,0.003465
```

There's a line for each station, in order of distance, with its distance and elevation as read. The anomaly is the highlighted profile's value in mGal: at the picked density, with any trend removed, and measured from the lowest station. Numbers are rounded to six places, with no trailing zeros. The file can't be the plot. If no density is picked, it's neither made nor changed, and standard error says "no anomalies saved".

## Limits to know about
- **A pick follows from your readings, and not from the rock.** Noise or a trend can still put it far from the true density, and a few stations can look sharp by luck.
- **One station can decide the pick.** If it holds nearly all of the relief, a misreading there moves the pick, and hardly shows in the flatness.
- **A fit removes only a straight trend.** A curved one can still move the pick, with no warning.
- **On an even slope, a trend looks just like a wrong density.** A fit can't tell them apart, so give the trend as a number.
- **A given trend that a fit can't check gets no warning,** even if it's wrong.
- **A file that's already there is replaced without asking, unless it holds stations.** If `--out` or `--anomalies` names an ordinary file whose headings include `gravity`, the run is rejected and saves nothing, whatever that file's rows are like. But stations with a title above their headings, with semicolons for commas or in UTF-16 aren't recognized, and are replaced.
- **The picture is built in memory, and grows with stations × trials.** A million stations with 13 trials took about 2 s and 450 MB, and a thousand with 10000 trials took 1 s and 540 MB. With `--trend fit`, each takes two or three times as long, in the same memory. Saving a million stations' anomalies adds under a second, and 25 MB.

## What's proved
The proofs cover runs that finish, and take the claims of Stet's own libraries as given. The textbook formulas that they're about are in src/definitions.stet. `stet prove --thorough` checks them.

**The input**
- The trials are exactly start, start + step and so on, `count` of them, and none is past the last. Given a valid start, step and count, the range is refused only if it ends above 10,000,000 kg/m³.
- If a file is accepted, each line below the headings becomes one station, from the cells under its `distance`, `elevation` and `gravity` headings, and there are no other stations. Only blank lines are skipped, and rows whose cells hold nothing but spaces and tabs.
- No file is accepted if a line below its headings begins with `#`, after any spaces or tabs.
- The stations are put in order of distance. Once the rows are read, they're rejected exactly when there are none, or two share a distance.

**The verdict**

With a trend, all of this is about what's left once it's removed.
- Each trial's correlation is Pearson's r for those stations, to the nearest 0.0001. The flatness and the curve's minimum are those stations' too, to the nearest 0.001 kg/m³.
- A picked density is one of the trials, and no other trial has a smaller absolute correlation, in exact arithmetic.
- A picked density rests on at least six stations, or seven with a fit, and is within the tolerance of the rounded minimum.
- No density is picked if there are fewer stations than that, if the ground is exactly level, if a fit is asked for and the ground is exactly a straight slope, if the flatness exceeds the tolerance, or if no trial is within the tolerance of the minimum. It declines for no other reason, and the verdict's reason is the first of these that's true.
- If a density is picked, then all the densities with an |r| of at most √½ (0.71), tried or not, are within twice the tolerance of each other.
- The warning about a missed minimum comes exactly when a density is picked and the curve's minimum is outside the trials.

**The trend**
- A fit takes off the least-squares lines, at every density. The trend that's reported is the slope of the picked density's line, to the nearest 0.001 mGal/km.
- With a fit and two stations or more, adding a straight gradient to the readings changes neither the verdict nor the exact values behind the correlations and the profiles. The tilted readings must need no more than the six decimal places that are kept.
- Advice is given in exactly the three cases that are listed above. So without `--trend`, a pick with no warning about a trend was checked by a usable fit, which agreed.
- The verdict, the profiles and the saved anomalies follow from the readings and the options alone, whatever the advice.

**The plot**
- Every trial gets a line, which is highlighted exactly when its density was picked.
- A line's points are every station's anomaly at that density, in order, to the nearest millionth of a milligal. They have the same trend removed as the correlation has, and are measured from the lowest station, or from one of them if several tie.
- The ground's line is made from every station's distance and elevation.
- Every value that's given coordinates is inside its axis's range, lands inside its panel, and is to scale within 0.01 pixel. Each of a panel's labels is worked out from a value that's placed on the same scale.

**The run**
- What's assessed is the file, the range, the tolerance and the trend in the options. The plot and the anomalies that are saved, and the report that's printed, are all made from that one assessment.
- The file of anomalies has the headings, and then one row for each station, in order. Each row is made from that station and its value on the highlighted line.
- Only the plot and the anomalies are ever saved, and a rejected run saves neither.
- Neither is saved without a check that the file it replaces holds no stations, and isn't the one that this run read. The anomalies are also checked not to be the plot.
- The anomalies are saved only if they were asked for, a density is picked and the plot has been saved.
- With `--anomalies`, a run that picks a density and ends with no error has saved both files in full.

## What's only tested
`stet test --thorough --scripts` runs the tests. Many compare the program with a plain model of the formulas, on generated surveys.

**The input**
- A well-formed file is accepted, and gives the same stations whatever its other columns, their order, its spacing, its blank lines and its empty rows.
- A cell's text is turned into the right number, and a quote that's left open gets the file rejected, with its line.
- The options are read correctly, and bad input gets the right message.

**The verdict and the report**
- The report and the plot's heading give the right numbers, reasons and warnings, and the exit code matches them.
- The flatness's formula agrees with the curvature of r², as dual numbers measure it.
- Ties and halves go as NOTES.md says: between two trials, between two lowest stations, and in an anomaly's last place.

**The plot**
- The lines, labels and coordinates are put together correctly as SVG. Every line and dot is measured against the axes' labels, which is the only check of what the correlation panel shows.
- The profiles line up with the ground below them, the colors are right, and the heading fits and clears the panels.
- With a fit, adding a straight gradient to the readings changes nothing in the finished plot but the reported trend.
- A fitted profile beyond ±10^12 mGal gets the run rejected, and one of an ordinary size doesn't.

**The files**
- A row of anomalies has the right three numbers, in the right columns, as plain decimals.
- The checks before a save find a `gravity` heading, and catch a link or a plot that's new in this run. So a run is rejected if `--out` or `--anomalies` names a file of stations, or if they name the same file, and any other file is replaced.
- A failed or interrupted run leaves the old plot or a whole new one, and the same goes for the anomalies. A run that can't save its files prints no report.

## What's checked at run time
Overflow and indexes are checked where they aren't proved, and the limits in package.stet keep a run to the files that it names.
