#!/bin/sh
# Runs the built program, $PROGRAM, on partial loads in which each substance has its own dates.
set -eu
. "$(dirname "$0")/helpers.sh"

# Prints rows for $1 parts and $2 substances, whose amounts count up from $3. The first substance
# starts on 2026-12-31, and each next one a week earlier. They have no last day, unless $4 says how
# much later each one's is than 2070-01-01, as in "+ & weeks", where & is the substance's number.
rows() {
  seq 0 $(($2 - 1)) > numbers
  sed 's/.*/2026-12-31 - & weeks/' numbers | date -uf - +%F > firsts
  sed -n "${4:+s/.*/2070-01-01 $4/p}" numbers | date -uf - +%F > lasts
  paste -d, firsts lasts | awk -v parts="$1" -v least="$3" '{ days[NR - 1] = $0 } END {
    for (p = 0; p < parts; p++) for (s = 0; s < NR; s++) printf "p%d,s%d,%d,%s\n", p, s, least + s, days[s]
  }'
}

shuffle() { awk 'BEGIN { srand(1) } { print rand(), $0 }' | sort | cut -d' ' -f2; }

load() {
  { echo part,substance,milligrams,from,through; cat; } > rows.csv
  timeout "$1" "$PROGRAM" db load --declarations rows.csv --partial 2> err ||
    { echo "a load failed, or was slow: $(cat err)"; exit 1; }
}

expect_total() {
  "$PROGRAM" db total "$1" "$2" --on "$3" --no-save --plan down > out
  expect_line "$2: $4"
}

# One part with 1,500 substances takes under a second, and would take over half a minute if each row
# rebuilt the periods that it covers. These have no last days, nested ones and staggered ones.
for last in "" "+ & weeks" "- & weeks"; do
  for order in cat tac shuffle; do
    rm -rf db
    "$PROGRAM" db init
    rows 1 1500 0 "$last" | $order | load 15
    rows 1 1500 0 "$last" | shuffle | load 15
    grep -q 'nothing needed to change' err

    # New amounts, under other spellings, replace the old ones.
    rows 1 1500 7 "$last" | tr s S | $order | load 15
    expect_total s1 p0 2026-12-24 '8 mg, complete'
  done
done

rm -rf db
"$PROGRAM" db init
rows 1000 240 0 | load 90
rows 1000 240 0 | tac | load 90
grep -q 'nothing needed to change' err
expect_total s1 p999 2026-12-24 '1 mg, complete'
expect_total s1 p999 2026-12-23 'at least 0 mg, INCOMPLETE'
