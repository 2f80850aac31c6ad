# Reviews

## 2027-01-07: independent review

**Tried.** 3,000 generated surveys and ranges, up to every limit, against a model in exact fractions, which agreed each time. Odd CSV, odd numbers and odd options. The output as a link, a pipe, a device and the stations' own file, and a failed write, a closed pipe and a kill. A million stations, a million trials and 200,000 columns. The pictures in a browser, every guard, and three minutes of `stet test --for`.

### Bugs, both fixed
1. **Unused columns could get a survey refused.** `distance,elevation,error,gravity,error` should be read, since README.md says that other columns are ignored. It gave "two columns have the same name". So did `distance, elevation, gravity, , `, though that was read without the spaces.
2. **So could a line of only spaces.** examples/ridge.csv with one added should be read, since NOTES.md says that blank lines are skipped. It gave "a row has a different number of cells than the header".

### For the owner to decide, worst first
The spec allowed each of these, so the review left them. The owner has since had 1 to 5 changed, and kept the rest.
1. **Ditto marks lose stations, with no warning.** Add a note column to ridge.csv, with `granite` in its first row and a lone `"` in the rest. Only 21 of the 41 stations are used, and the exit code is 0. In CSV, each pair of marks quotes the line break and the station between them, and Python reads it the same way.
2. **A small survey can look sharp by luck.** The stations `0,100,50.00`, `100,100.1,49.98` and `200,100.2,49.96` have 20 cm of relief, and give "Picked 2600" with a flatness of 0. Of 500 made-up surveys with 2 m of relief and 0.03 mGal of noise, three stations gave 82 picks, and 20 of those were over 200 kg/m³ wrong with no warning. Four stations gave 10 such picks, and six gave none.
3. **A regional trend moves the pick, with no warning.** A 1 mGal/km trend up a 100 m slope of 2400 kg/m³, 2 km long, gives "Picked 2900" with a flatness of 53.
4. **A pick may correlate strongly, and still exit with 0.** On ridge.csv, `--start 2.2 --step 0.1 --count 4` picks 2.5 with an r of 0.9998, and a warning. `--start 1500 --step 1000 --count 2` picks 2500 with an r of -0.9192, and none.
5. **`--count` has no limit but memory.** A million trials on ridge.csv took 6 s and 1.6 GB, and made an 840 MB plot. Ten billion ended at once with "The program ran out of memory" and exit code 102.
6. **Only strict UTF-8 CSV is read.** A `°` saved as Windows-1252, a bare quote as in `45°12'30"N`, or a space before a quoted cell gets the file refused, even in an unused column. Each message says why.
7. **The plot can't go to a named pipe or `>(command)`.** That exits with 3 and says why. `-o /dev/stdout` works, but the report follows the plot.

## 2027-01-07: second review, after `--trend` and `--anomalies`

**No bug found.**

**Tried.** 6,000 generated runs, with no trend, a given one and a fit, and with values up to the limits. Each report and exit code agreed with a new model in exact fractions, and so did the anomalies of the 1,110 picks. The 23 given cases. Odd line endings, byte-order marks, odd numbers, a file given twice or cut short, and the program's own output as its input. `--anomalies` as the stations or the plot by several spellings, and as a link, a folder, a pipe, a device and standard output. A write that fails halfway, closed outputs, and two runs at once. A million stations and 10000 trials, each with a fit and without, in 6 s and 540 MB at most. Four plots in a browser.

### For the owner to decide, worst first
The spec and the tickets allowed each of these, and the owner has since had 1 changed. The surveys are made up, on rock of 2400 kg/m³, and were run with `--start 1800 --step 100 --count 13`.
1. **A forgotten trend gets no warning where a fit can't check it.** The first six stations of examples/flank.csv give "Picked 2700", with exit code 0 and no warning, though the first seven get one. A 1 mGal/km trend up a 100 m slope, 2 km long, gives "Picked 2900" with no warning, whether the slope is even or has 2 m bumps. So a report with no warning may mean that a fit agrees, or that a fit couldn't tell. Should it say which?
2. **A curved trend moves the pick, with a fit or without.** README.md says so, but the report can't. Stations 200 m apart, with elevations 100, 109, 131, 150, 147, 126, 107 and 101, and gravity 59.20, 57.72, 53.41, 49.59, 50.21, 54.45, 58.14 and 59.00, have a 0.8 mGal bulge under the hill. Both ways give "Picked 2700", with a flatness of about 149 and no warning.
3. **The fewest stations can still look sharp by luck.** Of 500 surveys with up to 5 m of relief and 0.03 mGal of noise, six stations gave 23 picks, and 6 of those were over 200 kg/m³ wrong. Seven with a fit gave 38 picks, with 7 that wrong, and eight with a fit gave 23, with 2.
4. **A plot can sit beside another run's anomalies, and nothing in the CSV shows it.** A decline leaves the old anomalies beside the new plot, as the ticket asks, and says so. But it also happens when two runs save to the same two names at once, and then both exit with 0. Running flank.csv and ridge.csv together left one's plot and the other's anomalies in 62 of 100 tries. Each file was whole.
5. **If two stations tie for lowest, the anomalies are measured from the first by distance.** Neither README.md nor NOTES.md says which. With both ends of a line at 100 m, the first was saved as 0 and the last as 0.1, so a spreadsheet that measures from the last is 0.1 mGal off in every row.
6. **A file that's cut short can be read with no warning,** since its last line needs no line feed. flank.csv less its last two bytes reads 45.57 as 45.5. With `--trend fit` it still picks 2400, but the last anomaly is -0.025701 where it was 0.003465.
7. **The anomalies can't go to a named pipe or `>(command)`,** like the plot. That exits with 3 and says why. `--anomalies /dev/stdout` works, but the report follows the rows. `--anomalies out.csv > out.csv` saves the rows and loses the report, with exit code 0.

## 2027-01-07: third review, where the second didn't look

**No bug found.**

**Tried.**
- **The picture.** 1,500 generated plots, with map coordinates, ground below sea level, fine steps and each kind of trend. Read against its own labels, each agreed with a model in exact fractions, and its key and heading agreed with the report. In a browser, no text was cut off or overlapped in 500 of them, and a plot of 100,000 stations was drawn whole.
- **The same line, surveyed another way.** Each of those surveys again, backwards, shuffled and on other datums. The report never changed, but for the trend's sign.
- **Mistakes in the field.** Feet, kilometers, other units of gravity, swapped columns and a free-air correction made twice. A 0, -999 or -9999 for each elevation and reading of the three examples in turn, which was always declined.
- **Files and options.** 240 runs sent one of four signals, a full disk at each sync and rename, and the stations replaced during 100 runs. No file was left in part, and exit code 0 always came with both. Stations from a pipe, odd and very long file names, control characters in notes, and repeated or misspelled options.

### For the owner to decide, worst first
The spec and the tickets allowed each of these. The owner has since had 2 to 5 changed, and 1 put in README.md. The surveys are made up, and were run with `--start 1800 --step 100 --count 13` unless it says otherwise.
1. **One station can decide the pick, and its error doesn't show in the flatness.** Take stations 100 m apart, with elevations 100, 100.1, 100, 110, 100.1, 100, 99.9 and 100, and gravity 59.20, 59.19, 59.21, 57.12, 59.17, 59.20, 59.23 and 59.19. They give "Picked 2400", with a flatness of 55. Misread the one on the knoll as 57.32, and it's "Picked 2900", with a flatness of 58, no warning and exit code 0. A fit picks the same. Without that station, the flatness is 2960. Should a pick have to survive the loss of any one station?
2. **A given trend is never checked against a fit.** examples/flank.csv is on rock of 2400, with a trend of 0.8. The wrong sign, `--trend -0.8`, gives "Picked 2900". The right trend with the distances in kilometers gives "Picked 2700", and says that 0.8 mGal/km was removed. Both exit with 0 and have no warning, though leaving `--trend` out gets one.
3. **A forgotten trend gets no advice if it moves the minimum away from the trials.** flank.csv with `--start 2200 --step 50 --count 6` says that the correlation is least at 2669.999 and no trial is near, so the range looks wrong. But the range is right: with `--trend fit`, it picks 2400.
4. **A row that's commented out with `#` is still used,** if the first column holds names, as in ridge.csv. `#S3,200,135,42.74` counted as one of six stations, and was saved among the anomalies. The report doesn't say how many stations it used.
5. **The plot or the anomalies can replace another line's stations.** Only this run's are protected. If a file name is forgotten, as in `-o line?.csv` with line1.csv and line2.csv in the folder, line1.csv becomes the plot of line2.csv, with exit code 0. `--anomalies` does the same. Should it refuse to replace a file that has a `gravity` column?
6. **Stations × trials has no limit but memory.** 5,000 stations with 10000 trials and a fit took 15 s and 2.6 GB, and made a 700 MB plot.
7. **Without a fit, an anomaly's last half goes up, and not away from zero.** So 0.0066325 is saved as 0.006633, but -0.0018725 as -0.001872, where a spreadsheet's ROUND gives -0.001873. Such halves are common at 2500 kg/m³ with elevations to 0.1 m. Neither README.md nor NOTES.md gives the rule.
