# Notes

## Open questions about the spec
- Is a file still one of stations if its line of headings would itself be rejected, for a stray quote, a lone CR or text that isn't UTF-8? For now it's protected, if `gravity` stands between that line's commas, with or without quotes. A file with a title above its headings, with semicolons for commas, or in UTF-16 has no `gravity` heading as stations are read, so it's replaced.

## Rules that must always hold
1. The densities tried are the ones that I asked for: they begin at my start, and never go past my last value.
2. Every station is plotted, in order of distance, and two at the same distance are rejected.
3. A picked density is one of my trials, and no other trial correlates less with elevation. With a trend, that and rules 4 and 8 go by the one curve that has it removed.
4. I'm never given a density when the minimum is flatter than my tolerance, or when the survey can't tell densities apart.
5. With any trend or none, the profiles are the anomalies that were correlated, and every plotted value falls inside its axis.
6. A run never replaces a file of stations, whether it's this line's or another's, and a rejected run leaves my last plot and my last anomalies alone.
7. Every line of my file below the headings, unless it's blank or all empty cells, becomes one station, or else the file is rejected. One that begins with `#`, after any spaces or tabs, always gets it rejected.
8. A picked density is never further from the curve's minimum than my tolerance, and never rests on fewer than six stations, or seven with `--trend fit`.
9. A density is withheld only for the reason that the report gives.
10. With `--trend fit`, adding a straight gradient to my readings changes no correlation, no verdict and no profile. Only the reported trend moves.
11. The saved anomalies are the highlighted profile's values, for every station, once each. If no density is picked, their file is neither made nor changed.
12. When a run with `--anomalies` exits with 0, I have both its plot and its anomalies, whole.
13. Without `--trend`, a pick that has no warning about a trend was checked by a usable fit, which agreed.
14. Advice never changes a verdict, an exit code, a profile or the saved anomalies.

## Other rules
- The flatness is √(2 / c), where c is the second derivative of r² against density. It's measured at the curve's own minimum, and not at the nearest trial.
- A trial's distance is measured to the minimum as it's printed, rounded to three places, and passes if it equals the tolerance.
- If there are several reasons to decline, the report gives the first of these: too few stations, level ground, an even slope (only with `--trend fit`), a shallow minimum, no trial near the minimum.
- If two trials are equally far from the minimum, the lower is picked, unless only the higher is within the tolerance. If noise-free data gives several trials an |r| of 1, the one nearest the minimum is picked.
- Too few stations, level ground or an even slope still get a plot, but no pick. A lone station has no profile line to draw. A file with no stations is rejected.
- A correlation is shown as 0 if the anomaly or the ground is exactly level, where r has no value. With `--trend fit`, it's 0 if either lies exactly on a straight line. One that rounds to 0 has no minus sign.
- A pick that's within the tolerance of a minimum outside the trials gets a warning. The warning goes by the exact minimum. If that's less than 0.0005 kg/m³ beyond an end trial, the figure in the warning is that trial's.
- Distances, elevations and gravity are rounded to six decimal places as they're read, and must be within ±10,000,000. Two distances that round to the same number are the same.
- The start, the step and the tolerance may have three decimal places, and can't be negative. The step can't be 0, and the count is from 1 to 10000. The flatness is rounded to three places before it's compared with the tolerance, and passes if they're equal.
- A trend's number is written like a density, so `+0.8`, `8e-1` and `0.8000` are all 0.8. The word `fit` is in lower case.
- With `--trend`, a line that says what was removed follows the verdict's two, before any warning. A fitted trend has a figure only if a density is picked. That's rounded to three places, with a half going away from zero, and zero has no sign.
- A fit is usable if it would have seven stations, neither level ground nor an even slope, and a flatness within the tolerance. No trial need be near its minimum. It disagrees if its minimum and the run's, as rounded, differ by more than 50 kg/m³ and by more than the fit's rounded flatness.
- Advice is given without `--trend`, or with a given trend other than 0, which is removed from the run's minimum. It's the last line of the report and of the plot's heading. If a usable fit disagrees, a pick gets a warning, and so does a minimum that no trial is near. A minimum that's too shallow gets "Try --trend fit." if a fit is usable. If none is, the only advice is the warning that a fit can't check a pick, and only without `--trend`.
- With a trend, profiles are still measured from the station that's lowest as surveyed, and the ground is drawn as surveyed.
- An axis holds ±10^12 mGal. A run with a fitted profile beyond that is rejected, with exit code 2.
- A run is rejected, whatever its verdict would be, if `--anomalies` names the stations or the plot, by any spelling or link, even if there's no plot yet. If the two only turn out to be one file once the plot is saved, as with a link to a plot that wasn't there, the plot stays and no anomalies are saved. A pick then exits with 3.
- An ordinary file that's there but can't be read might hold stations, so it isn't replaced. That counts as a failure to save it, with exit code 3. So do stations that only appear at `--anomalies` once the plot is saved.
- The plot is saved, then the anomalies, and then the report is printed. A failure stops the run there, and what's been saved stays. So a new plot can be left beside old anomalies, though never with exit code 0. If no density is picked, it doesn't matter whether the anomalies could have been written.
- Column names may be in any case, and spaces around a name or a number are ignored. A file that names `distance`, `elevation` or `gravity` twice is rejected, and so is a row with more or fewer cells than there are columns.
- Blank lines are skipped, even if they have spaces or tabs. So is a row whose cells are all empty, or hold only spaces or tabs, however many there are, whether or not they're in quotes, and above the headings too.
- Text that isn't UTF-8, a quote inside an unquoted cell and a space outside a quoted one are all rejected, even in a column that isn't used.
