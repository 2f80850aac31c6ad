#!/bin/sh
# Tests the output and exit codes of the built program, $PROGRAM. It runs in an empty folder.
set -e
set -u

# Runs a command, saves what it prints in the files out and err, and checks its exit code.
expect_exit() {
  expected_code=$1
  shift
  code=0
  "$@" > out 2> err || code=$?
  if [ "$code" != "$expected_code" ]; then
    echo "$*: expected exit code $expected_code, but got $code: $(cat err)"
    exit 1
  fi
}

expect_text() {
  grep -qF -- "$2" "$1" || { echo "expected '$2' in $1, but got: $(cat "$1")"; exit 1; }
}

printf 'distance,elevation,gravity\n0,100,50\n100,120,46\n200,105,49.02\n' > line.csv
printf '300,100,50\n400,120,46\n500,105,49.02\n' >> line.csv
expect_exit 0 "$PROGRAM" line.csv -o plot.svg --start 2200 --step 100 --count 4
expect_text out 'Picked 2500 kg/m³'
expect_text plot.svg 'Picked 2500 kg/m³'

expect_exit 1 "$PROGRAM" line.csv -o plot.svg --start 2200 --step 100 --count 4 --tolerance 0
expect_text out 'too shallow to trust'
expect_text plot.svg 'too shallow to trust'

# A link to the stations isn't written through.
cp line.csv before.csv
ln -s line.csv link.svg
expect_exit 2 "$PROGRAM" line.csv -o link.svg --start 2200 --step 100 --count 4
cmp line.csv before.csv

# Nor are the stations replaced when it's they that are named by a link.
expect_exit 2 "$PROGRAM" link.svg -o line.csv --start 2200 --step 100 --count 4
cmp line.csv before.csv

with_anomalies() {
  "$PROGRAM" line.csv -o "$1" --start 2200 --step 100 --count 4 --anomalies "$2"
}

expect_exit 0 with_anomalies plot.svg anomalies.csv
expect_text anomalies.csv '100,120,0.0755'

# The anomalies replace neither the stations nor the plot, under any other name.
cp plot.svg before.svg
ln line.csv hard.csv
ln -s plot.svg to-plot.csv
for name in link.svg hard.csv to-plot.csv "$PWD/plot.svg"; do
  expect_exit 2 with_anomalies plot.svg "$name"
  cmp line.csv before.csv
  cmp plot.svg before.svg
done

# Nor do they replace a plot that isn't there yet.
ln -s . here
expect_exit 2 with_anomalies new.svg here/new.svg
[ ! -e new.svg ]

# A link that leads nowhere is only seen through once the plot is saved.
ln -s first.svg to-first.csv
expect_exit 3 with_anomalies first.svg to-first.csv
expect_text err "the anomalies weren't saved: --anomalies is the same file as --out"
cmp first.svg before.svg
ln -s second.csv to-second.svg
expect_exit 3 with_anomalies to-second.svg second.csv
cmp second.csv before.svg

# The plot is still saved if the anomalies' path can't even be looked up.
ln -s loop.csv loop.csv
expect_exit 3 with_anomalies third.svg loop.csv
expect_text err "the anomalies weren't saved: loop.csv"
[ ! -s out ]
cmp third.svg before.svg

# A plot that's sent to a pipe, which has no full path, doesn't stop the anomalies.
with_anomalies /dev/fd/1 piped.csv | cat > out
cmp piped.csv anomalies.csv

# Another line's stations are kept too, by any name.
cp line.csv other.csv
ln -s other.csv to-other
expect_exit 2 with_anomalies to-other anomalies.csv
expect_text err 'to-other holds stations'
expect_exit 2 with_anomalies plot.svg to-other
expect_text err 'to-other holds stations'
cmp other.csv before.csv

# Looking for stations doesn't stop a plot from going to standard output, as a file or a pipe.
expect_exit 0 with_anomalies /dev/stdout anomalies.csv
expect_text out '</svg>'
expect_text out 'Picked 2500 kg/m³'
with_anomalies /dev/stdout anomalies.csv | cat > piped
cmp piped out

# Nor does it wait for a named pipe.
mkfifo fifo
expect_exit 3 with_anomalies fifo anomalies.csv

# Stations that come from a pipe have no headings to look at, but it isn't written to.
cat line.csv | expect_exit 2 "$PROGRAM" /dev/stdin -o /dev/stdin --start 2200 --step 100 --count 4
expect_text err '--out is the file of stations'
cat line.csv | expect_exit 2 "$PROGRAM" /dev/stdin -o plot.svg --start 2200 --step 100 --count 4 --anomalies /dev/stdin
expect_text err '--anomalies is the file of stations'

# A report that can't be written isn't taken for a verdict.
if [ -w /dev/full ]; then
  expect_exit 3 sh -c '"$@" > /dev/full' - "$PROGRAM" line.csv -o plot.svg --start 2200 --step 100 --count 4
  expect_text err 'the report is incomplete'
fi

expect_exit 2 "$PROGRAM" missing -o plot.svg --start 2200 --step 100 --count 4
expect_text err 'no such file or folder'

expect_exit 0 "$PROGRAM" --help
expect_text out usage
expect_text out 'how many densities to try (1 to 10000)'
expect_text out '--trend NUMBER|fit'
expect_text out 'its gradient in mGal/km (-100 to 100)'
expect_text out '--anomalies FILE'
