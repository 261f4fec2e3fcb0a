#!/bin/sh
# Runs the built program, $PROGRAM, on a million links and on a chain of 100,000 assemblies.
set -eu
. "$(dirname "$0")/helpers.sh"

# There are six levels, and each assembly has ten components. awk works out the first vehicle's
# totals too, which are small enough for its floats to hold exactly.
awk 'BEGIN {
  split("200 3000 10000 30000 60000 200000", sizes)
  print "assembly,component,quantity,from,through" > "links.csv"
  print "part,substance,milligrams" > "declarations.csv"
  for (i = 0; i < sizes[6]; i++) {
    lead[6, i] = i % 50
    mercury[6, i] = (i % 50000 == 3) ? 5 : 0
    printf "p6-%d,%s,%d\n", i, (i % 3) ? "lead" : "Lead", lead[6, i] > "declarations.csv"
    printf "p6-%d,%s,%d\n", i, (i % 3) ? "mercury" : "MERCURY", mercury[6, i] > "declarations.csv"
  }
  for (level = 5; level >= 1; level--) for (i = 0; i < sizes[level]; i++) for (n = 0; n < 10; n++) {
    j = (i * 7 + n * 251) % sizes[level + 1]
    quantity = 1 + (i + n) % 4
    printf "p%d-%d,p%d-%d,%d,2020-01-01,\n", level, i, level + 1, j, quantity > "links.csv"
    lead[level, i] += quantity * lead[level + 1, j]
    mercury[level, i] += quantity * mercury[level + 1, j]
  }
  printf "%.0f %.0f\n", lead[1, 0], mercury[1, 0] > "expected"
}'
read -r lead mercury < expected

"$PROGRAM" fleet init
"$PROGRAM" fleet load --links links.csv --declarations declarations.csv
"$PROGRAM" fleet total lead --on 2027-01-07 --no-save --plan down > down
"$PROGRAM" fleet total lead --on 2027-01-07 --no-save --plan up > up
cmp down up

# The first of these saves its levels, and the second answers from them.
for _ in 1 2; do
  "$PROGRAM" fleet total lead --on 2027-01-07 > out
  cmp down out
done
expect_line "p1-0: $lead mg, complete"

# The vehicles are the top level, and the 1,000 assemblies of the next that it doesn't use.
"$PROGRAM" fleet total lead --on 2027-01-07 --limit 9223372036854775807 > out
{ cat down; echo 'limit 9223372036854775807 mg: 1200 of 1200 cleared'; } | cmp - out

"$PROGRAM" fleet total mercury --on 2027-01-07 --explain > out
expect_line "p1-0: $mercury mg, complete"
grep -q '^plan: worked up' out

"$PROGRAM" fleet withdraw p6-0
"$PROGRAM" fleet compact
"$PROGRAM" fleet total mercury p1-0 --on 2027-01-07 > out
expect_line "p1-0: at least $mercury mg, INCOMPLETE"

awk 'BEGIN {
  print "assembly,component,quantity,from,through"
  for (i = 0; i < 100000; i++) printf "c%d,c%d,1,,\n", i, i + 1
}' > chain.csv

"$PROGRAM" chain init
"$PROGRAM" chain load --links chain.csv
"$PROGRAM" chain total lead > out
expect_line '  undeclared: 1 x c100000'

code=0
"$PROGRAM" chain link c100000 c0 1 2> err || code=$?
[ "$code" = 1 ]
grep -q 'c100000 would contain itself' err

"$PROGRAM" chain declare c100000 lead=7
"$PROGRAM" chain total lead > out
expect_line 'c0: 7 mg, complete'
