# Notes

## Open questions about the spec
There are none.

## Rules that must always hold
1. The densities tried are the ones that I asked for: they begin at my start, and never go past my last value.
2. Every line of my file below the headings, unless it's blank or all empty cells, becomes one station and is plotted in order of distance, or else the file is rejected. Two stations at the same distance always get it rejected, and so does a line that begins with `#`, after any spaces or tabs.
3. A picked density is one of my trials, no other trial correlates less with elevation, and it's within my tolerance of the curve's minimum. With a trend, this rule and the next go by the one curve that has it removed.
4. I'm never given a density when the minimum is flatter than my tolerance, when the survey can't tell densities apart, or from fewer than six stations, or seven with `--trend fit`. A density is withheld only for the reason that the report gives.
5. With any trend or none, the profiles are the anomalies that were correlated, and every plotted value falls inside its axis.
6. With `--trend fit`, adding a straight gradient to my readings changes no correlation, no verdict and no profile. Only the reported trend moves.
7. Without `--trend`, a pick that has no warning about a trend was checked by a usable fit, which agreed. Advice never changes a verdict, an exit code, a profile or the saved anomalies.
8. The saved anomalies are the highlighted profile's values, for every station, once each. When a run with `--anomalies` exits with 0, I have both them and its plot, whole. If no density is picked, their file is neither made nor changed.
9. A run never replaces a file of stations, whether it's this line's or another's, and a rejected run leaves my last plot and my last anomalies alone.

## Other rules

### Reading the input
- Distances, elevations and gravity are rounded to six decimal places as they're read, and must be within ±10,000,000. Two distances that round to the same number are the same.
- Column names may be in any case, and spaces around a name or a number are ignored. A file that names `distance`, `elevation` or `gravity` twice is rejected, and so is a row with more or fewer cells than there are columns.
- Blank lines and rows of empty cells are skipped above the headings too. Such a row may have any number of cells, in quotes or not.
- Text that isn't UTF-8, a quote inside an unquoted cell and a space outside a quoted one are all rejected, even in a column that isn't used.
- The start, the step and the tolerance may have three decimal places, and can't be negative. The step can't be 0.
- A trend's number is written like a density, so `+0.8`, `8e-1` and `0.8000` are all 0.8. The word `fit` is in lower case.

### The verdict
- The flatness is √(2 / c), where c is the second derivative of r² against density. It's measured at the curve's own minimum, and not at the nearest trial.
- The flatness and the minimum are compared as they're printed, rounded to three places. A flatness, or a trial's distance from the minimum, passes if it equals the tolerance.
- The warning about a minimum outside the trials goes by the exact minimum. If that's less than 0.0005 kg/m³ beyond an end trial, the figure in the warning is that trial's.
- If two trials are equally far from the minimum, the lower is picked, unless only the higher is within the tolerance. If noise-free data gives several trials an |r| of 1, the one nearest the minimum is picked.
- A correlation is shown as 0 if the anomaly or the ground is exactly level, where r has no value. With `--trend fit`, it's 0 if either lies exactly on a straight line. One that rounds to 0 has no minus sign.
- The report and the plot's heading end with the same lines: the verdict's two, the trend that was removed if there's a `--trend`, any warning about a minimum outside the trials, and then any advice.
- A fitted trend has a figure only if a density is picked. That's rounded to three places, with a half going away from zero, and zero has no sign.

### The profiles
- Profiles are measured from the station that's lowest as surveyed, and the ground is drawn as surveyed, whatever the trend. Of stations that tie for lowest, the first by distance is the base.
- Without a fit, an anomaly's last half is rounded up, and not away from zero, so -0.0018725 becomes -0.001872. With `--trend fit`, it's rounded away from zero.
- A lone station gets a plot, but has no profile line to draw.

### Saving
- A file whose line of headings is malformed, by a stray quote, a lone CR or text that isn't UTF-8, still holds stations if `gravity` is one of its cells, with or without quotes.
- An ordinary file that's there but can't be read might hold stations, so it isn't replaced. That counts as a failure to save it, with exit code 3.
- A run is rejected, whatever its verdict would be, if `--anomalies` names the stations or the plot, by any spelling or link, even if there's no plot yet. If such a clash only shows once the plot is saved, as with a link to a plot that wasn't there or stations that have just appeared, the plot stays and no anomalies are saved. A pick then exits with 3.
- The plot is saved, then the anomalies, and then the report is printed. A failure stops the run there, and what's been saved stays, so a new plot can be left beside old anomalies. If no density is picked, it doesn't matter whether the anomalies could have been written.
