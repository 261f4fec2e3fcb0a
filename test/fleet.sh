#!/bin/sh
# Runs the built program, $PROGRAM, on many vehicles that share an assembly. Each query takes about
# a second, and would take minutes if it went through the shared parts again for each vehicle.
set -eu

# Loads 50,000 vehicles that each use one platform, and the platform's links from standard input.
load_fleet() {
  rm -rf db
  {
    echo assembly,component,quantity,from,through
    awk 'BEGIN { for (v = 0; v < 50000; v++) printf "v%d,platform,1,,\n", v }'
    cat
  } > links.csv
  "$PROGRAM" db init
  "$PROGRAM" db load --links links.csv
}

declare_lead() {
  { echo part,substance,milligrams; cat; } > declarations.csv
  "$PROGRAM" db load --declarations declarations.csv
}

total() {
  timeout 30 "$PROGRAM" db total lead > out || { echo "$1: failed, or took over 30 s"; exit 1; }
}

expect_lines() {
  count=$(grep -c -- "$2" out) || true
  [ "$count" = "$1" ] || { echo "expected $1 of '$2', but got $count: $(head -9 out)"; exit 1; }
}

awk 'BEGIN {
  for (a = 0; a < 10000; a++) printf "system%d,a%d,1,,\na%d,bolt,4,,\n", a % 100, a, a
  for (s = 0; s < 100; s++) printf "platform,system%d,1,,\n", s
}' | load_fleet
total "one undeclared bolt in every assembly"
expect_lines 50000 '^  undeclared: 40000 x bolt$'

awk 'BEGIN { for (p = 0; p < 30000; p++) printf "platform,p%d,1,,\n", p }' | load_fleet
awk 'BEGIN { for (p = 0; p < 30000; p++) printf "p%d,lead,%d\n", p, p }' | declare_lead
total "a long parts list"
expect_lines 50000 '^  29995 mg: v[0-9]* > 1 x platform > 1 x p29995$'
