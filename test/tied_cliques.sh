#!/bin/sh
# These two graphs fit at n = 253 with k = 1796, and next at n = 1580032 with k = 1580033.
set -eu

cat > loose.pack <<'END'
task t
input
  line n m
  graph g vertices n edges m
  line k j
  graph h vertices k edges j
limits
  1 <= n <= 10^7
  1 <= k <= 10^7
  j = m+1580032
  g is complete
  h is complete
group 1 points 100
END

code=0
"$PROGRAM" loose.pack out > summary 2> error || code=$?
test "$code" -eq 1
test ! -s summary
test ! -e out
grep -qF '2^30' error

sed 's/10^7/2000/' loose.pack > tight.pack
"$PROGRAM" tight.pack out > summary
printf 'group 1 (100 points): 2 tests\nwrote 2 inputs, and left out 0 repeats\n' | diff - summary
grep -q 'all at max  n=253 m=31878 k=1796 j=1611910' out/extremes.txt
