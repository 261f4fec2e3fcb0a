#!/bin/sh
# Runs several of the built program, $PROGRAM, at once on a car with 100,000 parts.
set -eu
. "$(dirname "$0")/helpers.sh"
trap 'touch stop; wait' EXIT

awk 'BEGIN {
  print "assembly,component,quantity,from,through" > "links.csv"
  print "part,substance,milligrams" > "parts.csv"
  for (p = 0; p < 100000; p++) {
    printf "car,p%d,1,,\n", p > "links.csv"
    printf "p%d,zinc,1\n", p > "parts.csv"
  }
}'
"$PROGRAM" db init
"$PROGRAM" db load --links links.csv --declarations parts.csv

# Each of these commands waits for four queries at most, which takes about a second.
for flag in --no-save ""; do
  for _ in 1 2 3 4; do
    timeout 200 sh -c 'until [ -e stop ]; do "$0" db total zinc $1 > /dev/null; done' \
      "$PROGRAM" "$flag" &
  done

  sleep 1
  for command in "declare p0 lead=1" compact "total lead" init; do
    timeout 30 "$PROGRAM" db $command > out || { echo "$command didn't get its turn"; exit 1; }
  done

  touch stop
  wait
  rm stop
done

# While a copy is made under flock, commands wait and leave the files alone. The check then sees the
# change that was waiting before it, and isn't held up by the one that was killed.
flock db sh -c '
  ls -l --full-time db > before
  touch copying
  for _ in $(seq 600); do [ -e stop ] || sleep 0.1; done
  ls -l --full-time db > after
  mkdir copy && cp db/* copy' &
until [ -e copying ]; do sleep 0.1; done
"$PROGRAM" db declare p1 lead=70000 &
killed=$!
sleep 1
"$PROGRAM" db declare p0 lead=5000 &
sleep 2
timeout 30 "$PROGRAM" db total lead --no-save --limit 1 > out &
sleep 1
kill -9 $killed
touch stop
wait
cmp before after
expect_line 'car: 5000 mg, complete'
"$PROGRAM" copy total lead --limit 1 > out
expect_line 'car: 1 mg, complete'
