import random
import ./syntax/parser

// What follows this starts at line 12.
pub const two_groups = """
  task t
  input
    line n m
    graph g vertices n edges m
  limits
    4 <= n <= 50
    g is simple connected
  group 1 points 30
    g is path
  group 2 points 70
    m <= 100

  """

pub fn plans(text: Str) -> List<GroupPlan> { plan_groups(parser.parse(text)) }

pub fn refusal(text: Str) -> Text {
  _ = plans(text) catch Refusal(found) { return found.message }
  "accepted"
}

test "a case skips the groups that rule it out, and those that it doesn't name" {
  found = plans(two_groups + "case star\n g is star\ncase any groups 1")
  expect found.map(plan => plan.cases.map(planned => planned.case.name)) == [["any"], ["star"]]
  expect found.map(plan => plan.skipped.keys()) == [["star"], []]
}

test "a case is refused if a group that it names rules it out" {
  expect refusal(two_groups + "case star groups 1 2\n g is star") == """
    case star in group 1: no input meets all of these:
      line 6: 4 <= n <= 50
      line 9: g is path
      line 13: g is star
    """
}

test "a case is refused if every group rules it out" {
  expect refusal(two_groups + "case dense\n m = 101") == """
    case dense fits no group:
    in group 1, no input meets all of these:
      line 6: 4 <= n <= 50
      line 9: g is path
      line 13: m = 101
    in group 2, no input meets all of these:
      line 11: m <= 100
      line 13: m = 101
    """
}

test "an impossible group is refused" {
  expect refusal(two_groups + "group 3 points 0\n m < 3").starts_with("group 3: no input meets")
}

// Lists each n and k for which a complete graph on k vertices has `gap` more edges than one on n,
// from the largest down. That is, (k - n)(k + n - 1) = 2 gap.
fn clique_sizes(gap: Int) -> List<(Int, Int)> {
  var sizes = List<(Int, Int)>()
  for more in 1..=(2 * gap).isqrt() {
    n = (2 * gap / more - more + 1) / 2
    if n >= 1 and more * (2 * n + more - 1) == 2 * gap { sizes.push((n, n + more)) }
  }

  sizes
}

expect clique_sizes(1_580_032) == [(1_580_032, 1_580_033), (253, 1796)]

test "what is said of tied sizes is true, however far apart their solutions are" {
  set_time_limit(300s)
  most = each(3000, 100_000, 1_000_000_000)
  heading = each("", "case c groups 1", "case c")
  var rng = random.new(each(0..4) + 10 * (most + heading.size))

  // A gap with few odd factors has few solutions.
  gap = rng.between(1, 9) << rng.between(0, 24)
  least = if rng.chance(0.5) { 1 } else { 1 << rng.between(1, 16) }
  text = "task t\ninput\n line n k m j\n graph g vertices n edges m\n graph h vertices k edges j\n"
    + "limits\n g is complete\n h is complete\n j = m + {gap}\n k <= {most}\n"
    + "group 1 points 1\n{heading}\n n >= {least}"

  found = plans(text) catch Refusal(refused) {
    message = refused.message
    if message.contains("2^30") {
      expect most * (most - 1) / 2 > 1 << 30 and not message.contains("fits no group")
      return
    }

    // The listed lines have to clash by themselves.
    expect ["no input meets", "h is", "j = m"].all(part => message.contains(part))
    if message.contains("g is") {
      expect clique_sizes(gap).all(((n, k)) => {
        (n < least and message.contains("n >=")) or (k > most and message.contains("k <="))
      })
    } else {
      expect message.contains("k <=") and most * (most - 1) / 2 < gap
    }

    return
  }

  (n, k) = clique_sizes(gap).first_where(size => size.1 <= most) else panic("nothing fits")
  expect found[0].scope.largest[..2] == [n, k] and n >= least
  expect found[0].cases.all(planned => planned.scope.largest == found[0].scope.largest)
}

test "a case isn't skipped on a search that gave up" {
  set_time_limit(120s)

  // The group's searches each cover half of this range at most, but the case's covers all of it.
  text = "task t\ninput\n line n k m j\n graph g vertices n edges m\n graph h vertices k edges j\n"
    + "limits\n g is simple\n h is complete\n n < k <= 2*10^6\n"
    + "group 1 points 1\n j <= m + 10\ngroup 2 points 1\n k <= 30\ncase c\n n >= 20"
  expect plans(text) fails Refusal {
    message: "case c in group 1: {scope.Problem.unsettled.message()}",
  }
}

test "only pairs that the task or the group compares directly get differences, if they have rows" {
  text = "task t\ninput\n line q\n columns x y z length q\n"
    + "limits\n q <= 5\n -2^63 <= z < y <= x <= 2^63-1\n"
    + "group 1 points 1\n x <= y+3\ngroup 2 points 1\n q = 0\ncase c\n z+5 <= x"
  found = plans(text)
  expect found[0].scope.differences.map(((name, difference)) => "{name} {difference.value}")
    == ["min y-x -3", "max y-x 0", "min z-y -18446744073709551615", "max z-y -1"]
  expect found[1].scope.differences.is_empty()
}
