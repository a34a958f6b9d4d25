# There are n towns, joined into a tree by roads that each have a length.
task tow

input
  line n
  tree roads vertices n weights length

limits
  2 <= n <= 1000
  1 <= length <= 100

group 1 points 30
  n <= 5
group 2 points 70

case long-path
  roads is path
