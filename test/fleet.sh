#!/bin/sh
# Runs the built program, $PROGRAM, on many vehicles that share an assembly. Each query takes about
# a second, and would take minutes if it went through the shared parts again for each vehicle.
set -eu

links_header=assembly,component,quantity,from,through

# Each of these prints a platform's links. It has 20,000 basic parts, and 20,000 bolts.
wide() {
  echo platform,bolt,20000,,
  awk 'BEGIN { for (p = 0; p < 20000; p++) printf "platform,p%d,1,,\n", p }'
}

nested() {
  awk 'BEGIN {
    for (s = 0; s < 100; s++) printf "platform,s%d,1,,\n", s
    for (a = 0; a < 20000; a++) {
      printf "s%d,a%d,1,,\na%d,bolt,1,,\na%d,p%d,1,,\n", a % 100, a, a, a, a
    }
  }'
}

# Each of the 100 systems uses all of the 200 modules.
woven() {
  awk 'BEGIN {
    for (s = 0; s < 100; s++) printf "platform,s%d,1,,\n", s
    for (m = 0; m < 200; m++) {
      for (s = 0; s < 100; s++) printf "s%d,m%d,1,,\n", s, m
      printf "m%d,bolt,1,,\n", m
    }
    for (p = 0; p < 20000; p++) printf "m%d,p%d,1,,\n", p % 200, p
  }'
}

total() {
  timeout 30 "$PROGRAM" db total lead > out || { echo "$shape: failed, or took over 30 s"; exit 1; }
}

expect_lines() {
  count=$(grep -c -- "$2" out) || true
  [ "$count" = "$1" ] || { echo "$shape: expected $1 of '$2', but got $count"; exit 1; }
}

awk 'BEGIN {
  print "part,substance,milligrams"
  for (p = 0; p < 20000; p++) printf "p%d,lead,%d\n", p, p
}' > declarations.csv

{
  echo $links_header
  awk 'BEGIN { for (v = 0; v < 50000; v++) printf "v%d,badge%d,1,,\n", v, v }'
} > badges.csv

for shape in wide nested woven; do
  {
    echo $links_header
    awk 'BEGIN { for (v = 0; v < 50000; v++) printf "v%d,platform,1,,\n", v }'
    $shape
  } > links.csv

  rm -rf db
  "$PROGRAM" db init
  "$PROGRAM" db load --links links.csv --declarations declarations.csv

  # The second of these answers from saved levels.
  for _ in 1 2; do
    total
    expect_lines 50000 '^  undeclared: 20000 x bolt$'
    expect_lines 250000 '^  [0-9]* mg: .* x p1999[0-9]$'
  done

  # Every vehicle is under this limit, but none is cleared while its bolts are undeclared.
  code=0
  timeout 30 "$PROGRAM" db total lead --limit 9223372036854775807 > out || code=$?
  [ "$code" = 4 ] || { echo "$shape: expected a limit to exit with 4, but got $code"; exit 1; }
  expect_lines 1 '^limit 9223372036854775807 mg: 0 of 50000 cleared$'
  expect_lines 50000 '^  not cleared: v'

  # Now there are more undeclared parts than vehicles.
  "$PROGRAM" db load --links badges.csv
  total
  expect_lines 100000 '^  undeclared: '
done

# At the other extreme, one vehicle lacks a declaration at each of 100,000 levels.
shape=chain
{
  echo $links_header
  awk 'BEGIN { for (c = 0; c < 100000; c++) printf "c%d,c%d,1,,\nc%d,u%d,1,,\n", c, c + 1, c, c }'
} > links.csv

rm -rf db
"$PROGRAM" db init
"$PROGRAM" db load --links links.csv
total
expect_lines 100001 '^  undeclared: 1 x '
