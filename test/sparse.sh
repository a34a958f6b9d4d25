#!/bin/sh
# Builds graphs of 10^5 edges on up to 10^9 vertices. Each pack takes about a second.
set -eu

for shapes in simple "simple dag"; do
  cat > sparse.pack <<END
task t
input
  line n m
  graph g vertices n edges m
limits
  2 <= n <= 10^9
  1 <= m <= 10^5
  g is $shapes
group 1 points 30
  n <= 1000
group 2 points 70
case random count 3
END

  timeout 30 "$PROGRAM" sparse.pack "$shapes" > printed
  diff printed - <<'END'
group 1 (30 points): 10 tests
group 2 (70 points): 16 tests
wrote 16 inputs, and left out 0 repeats
END
done
