import ./syntax/parser

// The limits start at line 6.
fn scope(limits: [Str]) -> Scope {
  start = "task t\ninput\n line n m k\n graph g vertices n edges m weights w\nlimits\n "
  description = parser.parse(start + limits.join("\n ") + "\ngroup 1 points 1")
  Scope(description.layout, description.limits)
}

fn problem(limits: [Str]) -> Text {
  _ = scope(limits) catch Problem(found) { return found.message() }
  "accepted"
}

fn roads(shapes: Str) -> Scope {
  scope(["n <= 100", "m <= 300", "1 <= k <= n", "w = 1", "g is {shapes}"])
}

test "the corners of a simple connected graph" {
  found = roads("simple connected")
  expect found.smallest == [1, 0, 1] and found.largest == [100, 300, 100]
  expect found.largest_with_least(0) == [25, 300, 25]
  expect found.largest_with_least(1) == [100, 99, 100]
  expect found.largest_with_least(2) == [100, 300, 1]
}

test "a shape can put a stated limit out of reach" {
  expect roads("tree").largest == [100, 99, 100]
  expect roads("path star").largest == [3, 2, 3]
}

test "random numbers avoid the gaps between complete graphs" (seed: Int) {
  var rng = random.new(seed)
  [n, m, k] = roads("complete").random_numbers(edit rng) else panic("three numbers")
  expect m == n * (n - 1) / 2 and 1 <= k <= n <= 25
}

const no_weights = "no input meets all of these and has an item in `w`:"

test "item limits that leave just the empty sequence are refused" {
  expect problem(["n <= 9", "m <= 10^9", "k = 0", "1 <= w < m", "w is distinct"])
    == "{no_weights}\n  line 9: 1 <= w < m\n  line 10: w is distinct"
  expect problem(["n <= 9", "m <= 9", "k = 0", "1 <= w <= k"])
    == "{no_weights}\n  line 8: k = 0\n  line 9: 1 <= w <= k"
  expect problem(["n <= 9", "m <= 9", "k = 0", "w >= 2", "w is permutation"])
    == "{no_weights}\n  line 9: w >= 2\n  line 10: w is permutation"
}

test "a sequence that the numbers or the shapes make empty may have any item limits" {
  found = scope(["n = 1", "m <= 9", "k = 0", "5 <= w <= 3", each("m <= k", "g is loopless")])
  expect found.largest == [1, 0, 0]
}

test "item limits may be met for only some numbers" {
  found = scope(["n = 1", "m <= 9", "0 <= k <= 5", "1 <= w <= k"])
  expect found.smallest == [1, 0, 0] and found.largest == [1, 9, 5]
}

test "a conflict names only the lines that cause it" {
  expect problem(["n <= 4", "k = 1", "g is connected", "g is simple", "m >= 7", "w = 1"])
    == "no input meets all of these:\n  line 6: n <= 4\n  line 9: g is simple\n  line 10: m >= 7"
}

test "everything needs limits" {
  expect problem(["n <= 4", "m <= 4", "k <= 1", "w = 1"]).starts_with("`k` needs")
  expect problem(["n <= 4", "k = 1", "w = 1"]).starts_with("`m` needs")
  expect problem(["n <= 4", "m <= 4", "k = 1", each("w >= 1", "w <= 1")]).starts_with("`w` needs")
  expect problem(["n <= 4", "g is simple", "-2^63 <= k <= 2^63-1", "w = 1"]) == "accepted"
}

test "a size that can't be built is refused" {
  expect problem(["n <= 2^30+1", "m <= 4", "k = 1", "w = 1"])
    == "`g` could have a size of 1073741825, and at most 2^30 can be built"
}

fn two_graphs(limits: [Str]) -> Scope {
  start = "task t\ninput\n line n m k j\n graph g vertices n edges m\n graph h vertices k edges j\n"
  description = parser.parse(start + "limits\n " + limits.join("\n ") + "\ngroup 1 points 1")
  Scope(description.layout, description.limits)
}

test "sizes that hold each other down are planned quickly" {
  set_time_limit(30s)
  found = two_graphs(["g is simple", "h is complete", "j <= m + 10", "n < k <= 2*10^5"])
  expect found.largest == [10, 45, 11, 55]
  expect [0, 1, 2, 3].all(number => found.largest_with_least(number) == found.largest)
}

test "once a scope is known, choosing numbers in it is quick, however loose the stated limits" {
  set_time_limit(30s)
  shape = each("g is simple", "g is complete")
  tie = each("j = m + 6", "j <= m + 100")
  found = two_graphs([shape, "h is complete", tie, "n < k <= 10^4"])

  var rng = random.new(1)
  for _ in 0..300 {
    [n, m, k, j] = found.random_numbers(edit rng) else panic("four numbers")
    expect n < k and m <= n * (n - 1) / 2 and j == k * (k - 1) / 2 and j <= m + 100
  }
}
