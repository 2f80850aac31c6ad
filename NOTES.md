# Notes

## Open questions about the spec
REVIEWS.md has examples of most of these.
- **What is "flatness"?** The spec gives no formula. Here it's √(2 / c), where c is the second derivative of the squared correlation r² against density, since |r| has a corner at its minimum. That makes it a width in kg/m³: move that far from the minimum, and |r| has risen to 0.71. It's measured at the curve's own minimum and not at the nearest trial, so the step can't change the verdict.
- **What if the curve's minimum is outside the trials?** The spec declines only for flatness, so the trial at that end is picked, with a warning that says where the minimum is. Declining might be safer.
- **Is the gravity already corrected?** It's taken to be corrected for drift, tide and latitude. No regional trend is removed, so a trend that follows the slope of the ground biases the pick.
- **Are three stations enough?** The flatness comes from the readings' own scatter, so three or four that line up by luck get a pick, however low the relief. Asking for more stations, or for the meter's accuracy, would stop that.
- **Should a coarse step get a warning?** If the trials straddle the minimum but none is near it, the nearest is picked with no warning, even if its |r| is close to 1.
- **Should `--count` have a limit?** The spec gives none, so there's none, and millions of trials can run out of memory.
- **Should looser CSV be read?** Text that isn't UTF-8, a quote inside an unquoted cell and a space outside a quoted one are all refused, even in a column that isn't used.

## Rules that must always hold
1. The densities tried are the ones that I asked for: they begin at my start, and never go past my last value.
2. Every station is plotted, in order of distance, and two at the same distance are rejected.
3. A picked density is one of my trials, and no other trial correlates less with elevation.
4. I'm never given a density when the minimum is flatter than my tolerance, or when the survey can't tell densities apart.
5. Every plotted value falls inside its axis.
6. A run never overwrites my stations, and a rejected run leaves my last plot alone.
7. Every line of my file below the headings, unless it's blank, becomes one station, or else the file is rejected.

## Other rules
- If two trials are equally far from the minimum, the lower is picked. If noise-free data gives several trials an |r| of 1, the one nearest the minimum is picked.
- One or two stations, or level ground, still get a plot, but no pick. A lone station has no profile line to draw. A file with no stations is rejected.
- A correlation is shown as 0 if the anomaly or the ground is exactly level, where r has no value. One that rounds to 0 has no minus sign.
- The warning goes by the exact minimum. If that's less than 0.0005 kg/m³ beyond an end trial, the figure in the warning is that trial's.
- Distances, elevations and gravity are rounded to six decimal places as they're read, and must be within ±10,000,000. Two distances that round to the same number are the same.
- The start, the step and the tolerance may have three decimal places, and can't be negative. The step can't be 0. The flatness is rounded to three places before it's compared with the tolerance, and passes if they're equal.
- Column names may be in any case, and spaces around a name or a number are ignored. A file that names `distance`, `elevation` or `gravity` twice is rejected, and so is a row with more or fewer cells than there are columns.
- Blank lines are skipped, even if they have spaces or tabs, or are just `""`. A row of two or more empty cells is rejected.
