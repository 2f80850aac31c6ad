#!/bin/sh
# Tests the output and exit codes of the built program, $PROGRAM. It runs in an empty folder.
set -e
set -u

# Runs a command, saves what it prints in the files out and err, and checks its exit code.
expect_exit() {
  expected_code=$1
  shift
  code=0
  "$@" > out 2> err || code=$?
  if [ "$code" != "$expected_code" ]; then
    echo "$*: expected exit code $expected_code, but got $code: $(cat err)"
    exit 1
  fi
}

expect_text() {
  grep -qF -- "$2" "$1" || { echo "expected '$2' in $1, but got: $(cat "$1")"; exit 1; }
}

printf 'distance,elevation,gravity\n0,100,50\n100,120,46\n200,105,49.02\n' > line.csv
printf '300,100,50\n400,120,46\n500,105,49.02\n' >> line.csv
expect_exit 0 "$PROGRAM" line.csv -o plot.svg --start 2200 --step 100 --count 4
expect_text out 'Picked 2500 kg/m³'
expect_text plot.svg 'Picked 2500 kg/m³'

expect_exit 1 "$PROGRAM" line.csv -o plot.svg --start 2200 --step 100 --count 4 --tolerance 0
expect_text out 'too shallow to trust'
expect_text plot.svg 'too shallow to trust'

# A link to the stations isn't written through.
cp line.csv before.csv
ln -s line.csv link.svg
expect_exit 2 "$PROGRAM" line.csv -o link.svg --start 2200 --step 100 --count 4
cmp line.csv before.csv

# Nor are the stations replaced when it's they that are named by a link.
expect_exit 2 "$PROGRAM" link.svg -o line.csv --start 2200 --step 100 --count 4
cmp line.csv before.csv

# A report that can't be written isn't taken for a verdict.
if [ -w /dev/full ]; then
  expect_exit 3 sh -c '"$@" > /dev/full' - "$PROGRAM" line.csv -o plot.svg --start 2200 --step 100 --count 4
  expect_text err 'the report is incomplete'
fi

expect_exit 2 "$PROGRAM" missing -o plot.svg --start 2200 --step 100 --count 4
expect_text err 'no such file or folder'

expect_exit 0 "$PROGRAM" --help
expect_text out usage
expect_text out 'how many densities to try (1 to 10000)'
expect_text out '--trend NUMBER|fit'
expect_text out 'its gradient in mGal/km (-100 to 100)'
expect_text out '--anomalies FILE'
