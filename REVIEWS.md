# Reviews

## 2027-01-07: independent review

**Tried.** 3,000 generated surveys and ranges, up to every limit, against a model in exact fractions, which agreed each time. Odd CSV, odd numbers and odd options. The output as a link, a pipe, a device and the stations' own file, and a failed write, a closed pipe and a kill. A million stations, a million trials and 200,000 columns. The pictures in a browser, every guard, and three minutes of `stet test --for`.

### Bugs, both fixed
1. **Unused columns could get a survey refused.** `distance,elevation,error,gravity,error` should be read, since README.md says that other columns are ignored. It gave "two columns have the same name". So did `distance, elevation, gravity, , `, though that was read without the spaces.
2. **So could a line of only spaces.** examples/ridge.csv with one added should be read, since NOTES.md says that blank lines are skipped. It gave "a row has a different number of cells than the header".

### For the owner to decide, worst first
The spec allowed each of these, so the review left them. The owner has since had 1 to 5 changed, and kept the rest.
1. **Ditto marks lose stations, with no warning.** Add a note column to ridge.csv, with `granite` in its first row and a lone `"` in the rest. Only 21 of the 41 stations are used, and the exit code is 0. In CSV, each pair of marks quotes the line break and the station between them, and Python reads it the same way.
2. **A small survey can look sharp by luck.** The stations `0,100,50.00`, `100,100.1,49.98` and `200,100.2,49.96` have 20 cm of relief, and give "Picked 2600" with a flatness of 0. Of 500 made-up surveys with 2 m of relief and 0.03 mGal of noise, three stations gave 82 picks, and 20 of those were over 200 kg/m³ wrong with no warning. Four stations gave 10 such picks, and six gave none.
3. **A regional trend moves the pick, with no warning.** A 1 mGal/km trend up a 100 m slope of 2400 kg/m³, 2 km long, gives "Picked 2900" with a flatness of 53.
4. **A pick may correlate strongly, and still exit with 0.** On ridge.csv, `--start 2.2 --step 0.1 --count 4` picks 2.5 with an r of 0.9998, and a warning. `--start 1500 --step 1000 --count 2` picks 2500 with an r of -0.9192, and none.
5. **`--count` has no limit but memory.** A million trials on ridge.csv took 6 s and 1.6 GB, and made an 840 MB plot. Ten billion ended at once with "The program ran out of memory" and exit code 102.
6. **Only strict UTF-8 CSV is read.** A `°` saved as Windows-1252, a bare quote as in `45°12'30"N`, or a space before a quoted cell gets the file refused, even in an unused column. Each message says why.
7. **The plot can't go to a named pipe or `>(command)`.** That exits with 3 and says why. `-o /dev/stdout` works, but the report follows the plot.
