#!/bin/sh
# Tests the output and exit codes of the built program, $PROGRAM. It runs in an empty folder.
set -eu

# Runs a command, saves what it prints in the files out and err, and checks its exit code.
expect_exit() {
  expected_code=$1
  shift
  code=0
  "$@" > out 2> err || code=$?
  if [ "$code" != "$expected_code" ]; then
    echo "$*: expected exit code $expected_code, but got $code: $(cat err)"
    exit 1
  fi
}

expect_text() {
  grep -qF -- "$2" "$1" || { echo "expected '$2' in $1, but got: $(cat "$1")"; exit 1; }
}

printf 'site,compartment,size\nMarket,1,M\n' > doors.csv
printf 'time,site,compartment,event\n2026-03-02T10:00Z,Market,1,deposit\n' > log.csv
expect_exit 0 "$PROGRAM" doors.csv log.csv
expect_text out 'always filled'

echo '2026-03-02T11:00Z,Market,1,deposit' >> log.csv
expect_exit 1 "$PROGRAM" doors.csv log.csv
expect_text err 'line 3: this deposit puts two parcels'

expect_exit 2 "$PROGRAM" doors.csv missing
expect_text err 'no such file or folder'

expect_exit 0 "$PROGRAM" --help
expect_text out usage
