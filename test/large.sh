#!/bin/sh
# Builds a pack at the largest sizes that contests use: a million items, vertices and edges.
set -eu

cat > large.pack <<'END'
task big
input
  line n m
  sequence a length n
  graph g vertices n edges m
group 1 points 100
  n <= 10^6
  m <= 10^6
  -10^18 <= a <= 10^18
  a is distinct
  g is simple connected dag
case path count 0
  g is path
case clique count 0
  g is complete
END

"$PROGRAM" large.pack out
test "$(head -n 1 out/in/big002.in)" = "1000000 999999"
test "$(wc -l < out/in/big002.in)" -eq 1000001
test "$(head -n 1 out/in/big003.in)" = "1414 998991"

# The path, typed in as a sample, comes out as it went in.
{ sed '/^case/,$d' large.pack; echo sample; sed 's/^/  /' out/in/big002.in; } > sample.pack
"$PROGRAM" sample.pack sampled
cmp out/in/big002.in sampled/in/big001.in
