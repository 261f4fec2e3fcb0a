#!/bin/sh
# Tests the output and exit codes of the built program, $PROGRAM. It runs in an empty folder.
set -eu

# Runs a command, saves what it prints in the files out and err, and checks its exit code.
expect_exit() {
  expected_code=$1
  shift
  code=0
  "$@" > out 2> err || code=$?
  if [ "$code" != "$expected_code" ]; then
    echo "$*: expected exit code $expected_code, but got $code: $(cat err)"
    exit 1
  fi
}

expect_text() {
  grep -qF -- "$2" "$1" || { echo "expected '$2' in $1, but got: $(cat "$1")"; exit 1; }
}

expect_exit 0 "$PROGRAM" db init
expect_exit 0 "$PROGRAM" db link car door 4
expect_exit 0 "$PROGRAM" db show door
expect_text out 'used by car x4 always'

# At any hour, one of these zones is on another date than UTC. Midnight may pass during the query.
for zone in EAST-14 WEST+12; do
  before=$(date -u +%F)
  expect_exit 0 env TZ=$zone "$PROGRAM" db total lead
  grep -qxF "lead on $before" out || expect_text out "lead on $(date -u +%F)"
done

expect_exit 1 "$PROGRAM" db link door car 1
expect_text err 'would contain itself'

# A report that couldn't be written mustn't pass for a whole one.
expect_exit 3 sh -c '"$0" db total lead > /dev/full' "$PROGRAM"
expect_text err 'the output is incomplete'

# Nor may a verdict that couldn't be written pass for an answer, whether it's a yes or a no.
expect_exit 0 "$PROGRAM" db declare door lead=3
expect_exit 0 "$PROGRAM" db total lead --limit 12
expect_exit 4 "$PROGRAM" db total lead --limit 11
[ ! -s err ]
for limit in 11 12; do
  expect_exit 3 sh -c '"$0" db total lead --limit "$1" > /dev/full' "$PROGRAM" $limit
  expect_text err 'the output is incomplete'
done

expect_exit 0 "$PROGRAM" --help
expect_text out usage
