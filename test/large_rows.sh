#!/bin/sh
# Builds packs of 2*10^5 rows with items up to 10^18. A test may take about a second, and each pack
# has at least 7, however tight its comparisons.
set -eu

build() {
  printf 'task t\ninput\n line n q\n columns l m r length q\ngroup 1 points 100\n' > rows.pack
  printf ' %s\n' 'n = 10^18' 'q = 2*10^5' '1 <= l <= m <= r <= n' "$@" >> rows.pack
  timeout 10 "$PROGRAM" rows.pack out
  test "$(wc -l < out/in/t002.in)" -eq 200001
  rm -r out
}

build
build 'r <= l+10'
build 'r >= l+10^18-5'
build 'r = l+1' 'm is distinct'
build 'r <= l+10' 'l is sorted' 'r is sorted'
