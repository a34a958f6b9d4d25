# A list of n heights, and q updates that each set one of them.
task sor
seed 1

input
  line n q
  sequence h length n
  columns place height length q

limits
  1 <= n <= 2*10^5
  0 <= q <= 10^5
  1 <= h <= 10^18
  1 <= place <= n
  1 <= height <= 10^18

group 1 points 20
  n <= 1000
  q <= 1000
group 2 points 30
  h is permutation
  q = 0
group 3 points 50

case almost
  h is distinct nearly_sorted 10
case falling count 0
  h is distinct reversed
case few-values groups 1 3
  h <= 3
