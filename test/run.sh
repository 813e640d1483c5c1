#!/bin/sh
# Tests the output and exit codes of the built program, $PROGRAM. It runs in an empty folder.
set -e

# Runs a command, saves what it prints in the files out and err, and checks its exit code.
expect_exit() {
  expected_code=$1
  shift
  code=0
  "$@" > out 2> err || code=$?
  if [ "$code" != "$expected_code" ]; then
    echo "$*: expected exit code $expected_code, but got $code: $(cat err)"
    exit 1
  fi
}

expect_text() {
  grep -qF -- "$2" "$1" || { echo "expected '$2' in $1, but got: $(cat "$1")"; exit 1; }
}

printf 'id,date,price,condition\na,2026-06-01,300000,good\nb,2026-06-01,310000,good\n' > sales.csv
printf 'month,index\n2026-06,100\n' > index.csv
printf 'condition,factor\ngood,1\n' > factors.csv

comps() {
  "$PROGRAM" --sales sales.csv --index index.csv --factors factors.csv \
    --date 2026-06-15 --condition good "$@"
}

comps_to_full_disk() { comps "$@" > /dev/full; }

expect_exit 0 comps --minimum 2
expect_text out 'Median          305,000.00'

expect_exit 1 comps --minimum 3
expect_text out 'No value: too few sales remain.'

if [ -w /dev/full ]; then
  expect_exit 3 comps_to_full_disk --minimum 2
  expect_text err 'the output is incomplete'
fi

rm sales.csv
expect_exit 2 comps --minimum 2
expect_text err 'no such file or folder'

expect_exit 0 "$PROGRAM" --help
expect_text out usage
expect_text out '--round-to STEP'
