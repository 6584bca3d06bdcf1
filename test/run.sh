#!/bin/sh
# Tests the output and exit codes of the built program, $PROGRAM. It runs in an empty folder.
set -eu

# Runs a command, saves what it prints in the files out and err, and checks its exit code.
expect_exit() {
  expected_code=$1
  shift
  code=0
  "$@" > out 2> err || code=$?
  if [ "$code" != "$expected_code" ]; then
    echo "$*: expected exit code $expected_code, but got $code: $(cat err)"
    exit 1
  fi
}

expect_text() {
  grep -qF -- "$2" "$1" || { echo "expected '$2' in $1, but got: $(cat "$1")"; exit 1; }
}

estimate() {
  "$PROGRAM" estimate --rig rig.json --samples samples.csv --stock 120000 "$@"
}

forecast() {
  "$PROGRAM" forecast --rig rig.json --samples samples.csv --stock 118000 --classes 3,4,5,6 \
    --on 2027-02-22 --sea 6,5,5.5,6,9,12,14,15,13,11,9,7 "$@"
}

cp "$(dirname "$0")"/../example/* .

expect_exit 0 estimate sightings.csv --classes 3,4,5,6
diff report.txt out

expect_exit 1 estimate sightings.csv --min-fish 125
expect_text err 'no biomass: fewer than 125 fish'

# Columns with other names are ignored, so every fish loses its mid-body points.
sed '1s/_mid_/_middle_/g' sightings.csv > renamed.csv
expect_exit 0 estimate renamed.csv
expect_text out 'Fish measured  125'
expect_text out 'not checked for a bend (no mid-body point): 125'

# A million sightings: the example's 124 fish, each under 2,000 names.
awk 'NR == 1 { print; next } { for (i = 0; i < 2000; i++) print i "-" $0 }' sightings.csv > large.csv
expect_exit 0 estimate large.csv
expect_text out 'Fish measured  248,000'

expect_exit 0 forecast surveys.csv
diff forecast.txt out
expect_text err '2027-01-18 is withheld: fewer than 100 fish'

expect_exit 0 forecast surveys.csv --target 5
{ cat forecast.txt; printf '\nTarget         5 kg on 2027-02-28\n'; } | diff - out

# The limits in package.stet have to allow a list's recordings, wherever they are.
mkdir lists
ln -s ../murky.csv lists/link.csv
printf '%s\n' date,sightings 2027-01-04,../jan-am.csv "2027-01-04,$PWD/jan-pm.csv" \
  2027-01-18,link.csv 2027-02-01,./../sightings.csv > lists/surveys.csv
expect_exit 0 forecast lists/surveys.csv
diff forecast.txt out

# The million sightings, pooled with the recording that they were copied from.
{ cat surveys.csv; echo 2027-02-01,large.csv; } > large-surveys.csv
expect_exit 0 forecast large-surveys.csv
expect_text out '2027-02-01: 248,124 fish'

expect_exit 3 sh -c '"$PROGRAM" lengths sightings.csv --rig rig.json > /dev/full'

expect_exit 2 "$PROGRAM" lengths missing --rig missing
expect_text err 'no such file or folder'

expect_exit 0 "$PROGRAM" --help
expect_text out usage
