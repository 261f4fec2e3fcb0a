#!/bin/sh
# Runs the built program, $PROGRAM, on 200,000 parts whose declarations all have dates of their own,
# and on one part with 50,000 periods.
set -eu
. "$(dirname "$0")/helpers.sh"

# Each part is used always, but is only declared from some day before 2020 through one after 2030.
# All but four of them went lead-free in between, and only those four ever had mercury.
awk 'function day(year, n) { return sprintf("%d-%02d-%02d", year + n % 7, 1 + n % 12, 1 + n % 23) }
BEGIN {
  print "assembly,component,quantity,from,through" > "links.csv"
  print "part,substance,milligrams,from,through" > "whole.csv"
  print "part,substance,milligrams,from,through" > "zinc.csv"
  for (a = 0; a < 2000; a++) printf "car,a%d,1,,\n", a > "links.csv"
  for (p = 0; p < 200000; p++) {
    printf "a%d,p%d,2,,\n", p % 2000, p > "links.csv"
    change = sprintf("%d-%02d", 2021 + p % 5, 1 + p % 11)
    printf "p%d,lead,3,%s,%s-%02d\n", p, day(2010, p), change, 1 + p % 19 > "whole.csv"
    later = sprintf("%s-%02d,%s", change, 2 + p % 19, day(2031, p))
    printf "p%d,lead,%d,%s\n", p, p % 50000 == 3, later > "whole.csv"
    if (p % 50000 == 3) printf "p%d,mercury,5,%s\n", p, later > "whole.csv"
    printf "p%d,zinc,7,2027-01-01,\n", p > "zinc.csv"
  }
}'

"$PROGRAM" db init
"$PROGRAM" db load --links links.csv --declarations whole.csv

# Both plans give this total, and so do the saved levels.
expect_total() {
  "$PROGRAM" db total "$1" --on "$2" --no-save --plan down > down
  for options in "--plan up" ""; do
    "$PROGRAM" db total "$1" --on "$2" $options > out
    cmp down out
  done
  expect_line "car: $3"
}

# The walk up starts from just the parts that have the substance on the day. These twenty queries
# take a fraction of a second, and would take many if each read a row for every part.
timeout 5 sh -c 'for _ in 1 2 3 4 5 6 7 8 9 10; do for substance in mercury lead; do
  "$0" db total $substance --on 2027-01-07 --no-save --explain > $substance || exit 1
done; done' "$PROGRAM" || { echo "a rare substance's queries failed, or were slow"; exit 1; }
cat mercury lead > out
expect_line 'car: 40 mg, complete'
expect_line 'car: 8 mg, complete'
[ "$(grep -c '^plan: worked up, evaluated 6 parts' out)" = 2 ]

expect_total lead 2020-06-01 '1200000 mg, complete'
expect_total lead 2040-01-01 'at least 0 mg, INCOMPLETE'
[ "$(grep -c '^  no declaration on this date: 2 x ' out)" = 200000 ]

"$PROGRAM" db load --declarations zinc.csv --partial
expect_total lead 2027-01-07 '8 mg, complete'
expect_total zinc 2040-01-01 '2800000 mg, complete'
expect_total lead 2040-01-01 'at least 0 mg, INCOMPLETE'
[ "$(grep -c '^  not declared for this substance: 2 x ' out)" = 200000 ]

# One part has another amount in each month, with gaps between them that a partial answer fills.
awk 'BEGIN {
  print "part,substance,milligrams,from,through"
  for (n = 0; n < 50000; n++) {
    month = sprintf("%d-%02d", 2000 + int(n / 12), 1 + n % 12)
    printf "bolt,lead,%d,%s-01,%s-20\n", n, month, month
  }
}' > monthly.csv

rm -rf db
"$PROGRAM" db init
"$PROGRAM" db link car bolt 10
timeout 30 "$PROGRAM" db load --declarations monthly.csv
timeout 30 "$PROGRAM" db declare bolt zinc=4 --partial
expect_total lead 2027-01-07 '3240 mg, complete'
expect_total zinc 2027-01-25 '40 mg, complete'
expect_total lead 2027-01-25 'at least 0 mg, INCOMPLETE'
