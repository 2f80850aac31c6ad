#!/bin/sh
# Runs a very long survey, and the most trials allowed, through the built program, $PROGRAM.
set -e

# Writes $1 stations over hills of density 2400 kg/m³, in reverse order.
survey() {
  awk -v count="$1" 'BEGIN {
    print "distance,elevation,gravity"
    for (i = count; i > 0; i--) {
      height = 500 + 100 * sin(20 * i / count)
      printf "%d,%.3f,%.4f\n", i, height, 979800 - 0.207968 * height + 0.02 * sin(i * i)
    }
  }'
}

survey 200000 > long.csv
"$PROGRAM" long.csv -o long.svg --start 1800 --step 100 --count 13 > out
grep -qx 'Picked 2400 kg/m³' out
[ "$(grep -c "class='profile'" long.svg)" = 12 ]
[ "$(grep "class='surface'" long.svg | tr -cd , | wc -c)" -eq 200000 ]

# After 9,999 steps of 0.1, the last trial is still exact.
survey 20 > short.csv
"$PROGRAM" short.csv -o fine.svg --start 2000 --step 0.1 --count 10000 > out
[ "$(sed -n 10001p out | awk '{ print $1 }')" = 2999.9 ]
[ "$(grep -c "class='profile'" fine.svg)" = 9999 ]
[ "$(tail -n 1 fine.svg)" = '</svg>' ]

# A fit takes the same sizes.
"$PROGRAM" long.csv -o long.svg --start 1800 --step 100 --count 13 --trend fit > out
grep -qx 'Picked 2400 kg/m³' out
grep -qx 'Trend removed: 0 mGal/km, fitted at the picked density.' out
"$PROGRAM" short.csv -o fine.svg --start 2000 --step 0.1 --count 10000 --trend fit > out
[ "$(grep -c "class='profile'" fine.svg)" = 9999 ]

# Every station's anomaly is saved, once and in order, and only the noise is left in it.
for trend in 0 fit; do
  "$PROGRAM" long.csv -o long.svg --start 2400 --step 1 --count 1 --trend $trend --anomalies $trend.csv > out
  awk -F, 'NR > 1 && ($1 != NR - 1 || $3 < -0.041 || $3 > 0.041) { exit 1 }' $trend.csv
  [ "$(wc -l < $trend.csv)" -eq 200001 ]
done

# A cliff of the greatest height sets a slope that takes two far stations beyond what an axis holds.
awk 'BEGIN {
  print "distance,elevation,gravity\n-3000000,-10000000,0\n3000000,10000000,0"
  for (i = 0; i < 100000; i++) {
    printf "%.4f,-10000000,0\n%.4f,10000000,0\n", -10000 - i / 10000, 10000 + i / 10000
  }
}' > cliff.csv
code=0
"$PROGRAM" cliff.csv -o cliff.svg --start 10000000 --step 1 --count 1 --trend fit 2> err || code=$?
[ "$code" = 2 ]
grep -q 'too large to plot' err
[ ! -e cliff.svg ]
