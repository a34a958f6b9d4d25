# A list of n numbers, and q queries that each ask for the sum from place l to place r.
task sum
seed 3

input
  line n q
  sequence a length n
  columns l r length q

limits
  n <= 10^5
  1 <= q <= 10^5
  1 <= a <= 10^9
  1 <= l <= r <= n

group 1 points 20
  n <= 1000
  q <= 1000
group 2 points 20
  r <= l+10
group 3 points 20
  l is sorted
  r is sorted
group 4 points 40

case random
case long count 0
  l+900 <= r
case every-start count 0 groups 1 4
  l is distinct
  l < r

sample
  5 2
  3 1 4 1 5
  2 4
  1 5
