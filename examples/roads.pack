# Shortest routes from town s, in a country with n towns and m roads.
task dro
seed 2027

input
  line n m s
  graph roads vertices n edges m weights length

limits
  2 <= n <= 10^5
  m <= 2*10^5
  1 <= s <= n
  1 <= length <= 10^9
  roads is simple connected

group 1 points 20
  n <= 100
group 2 points 15
  roads is path
group 3 points 25
  length = 1
group 4 points 40

case random count 2
case long-path
  roads is path
case star
  roads is star
  n >= 10
case clique count 0 groups 1 4
  roads is complete
