#!/bin/sh
# Runs the built program, $PROGRAM, on partial loads in which each substance has its own dates.
set -eu

# Each part has 240 substances. The first starts on 2026-12-31, and each next one a week earlier.
for s in $(seq 0 239); do date -ud "2026-12-31 - $s weeks" +%F; done > days
rows() {
  awk -v parts="$1" '{ day[NR - 1] = $0 } END {
    for (p = 0; p < parts; p++) for (s = 0; s < NR; s++) printf "p%d,s%d,%d,%s,\n", p, s, s, day[s]
  }' days
}

load() {
  { echo part,substance,milligrams,from,through; cat; } > rows.csv
  timeout "$1" "$PROGRAM" db load --declarations rows.csv --partial 2> err ||
    { echo "a load failed, or was slow: $(cat err)"; exit 1; }
}

expect_total() {
  "$PROGRAM" db total "$1" "$2" --on "$3" --no-save --plan down > out
  grep -qxF -- "$2: $4" out || { echo "expected '$4', but got: $(cat out)"; exit 1; }
}

"$PROGRAM" db init
rows 1000 | load 90
expect_total s1 p999 2026-12-24 '1 mg, complete'
expect_total s1 p999 2026-12-23 'at least 0 mg, INCOMPLETE'
