import ./syntax/parser

// What follows this starts at line 12.
const start = """
  task t
  input
    line n m
    graph g vertices n edges m
  limits
    4 <= n <= 50
    g is simple connected
  group 1 points 30
    g is path
  group 2 points 70
    m <= 100

  """

fn plans(rest: Str) -> List<GroupPlan> { plan_groups(parser.parse(start + rest)) }

fn refusal(rest: Str) -> Text {
  _ = plans(rest) catch Refusal(found) { return found.message }
  "accepted"
}

fn inputs(rest: Str, seed: Int) -> List<Input> {
  layout = parser.parse(start).layout
  plans(rest).flat_map(plan => plan.recipes(seed)).map(recipe => recipe.build(layout))
}

test "a group gets its cases and its corners" {
  recipes = plans("case small count 2\n n = 5\n m = 6\ncase star count 0\n g is star")[1].recipes(0)
  expect recipes.map(recipe => "{recipe.origin} {recipe.numbers}") == [
    "group 2: smallest [4, 3]",
    "group 2: case small, random 1 [5, 6]",
    "group 2: case small, random 2 [5, 6]",
    "group 2: case small, largest [5, 6]",
    "group 2: case star, largest [50, 49]",
    "group 2: largest [50, 100]",
    "group 2: largest, least n [15, 100]",
    "group 2: largest, least m [50, 49]",
  ]
}

test "a parameter gets random values at full size" {
  text = "task t\ninput\n line n k\n tree t vertices n\n"
    + "group 1 points 1\n 1 <= k <= n <= 10^6\ncase c count 0"
  recipes = plan_groups(parser.parse(text))[0].recipes(0)
  between = recipes.filter(recipe => 1 < recipe.numbers[1] < 1_000_000)
  expect between.map(recipe => "{recipe.origin} {recipe.numbers[0]}")
    == ["group 1: case c, full size 1000000", "group 1: full size 1000000"]
}

test "a case skips the groups that rule it out, and those that it doesn't name" {
  found = plans("case star\n g is star\ncase any groups 1")
  expect found.map(plan => plan.cases.map(planned => planned.case.name)) == [["any"], ["star"]]
  expect found.map(plan => plan.skipped.keys()) == [["star"], []]
}

test "a case is refused if a group that it names rules it out" {
  expect refusal("case star groups 1 2\n g is star") == """
    case star in group 1: no input meets all of these:
      line 6: 4 <= n <= 50
      line 9: g is path
      line 13: g is star
    """
}

test "a case is refused if every group rules it out" {
  expect refusal("case dense\n m = 101") == """
    case dense fits no group:
    in group 1, no input meets all of these:
      line 6: 4 <= n <= 50
      line 9: g is path
      line 13: m = 101
    in group 2, no input meets all of these:
      line 11: m <= 100
      line 13: m = 101
    """
}

test "an impossible group is refused" {
  expect refusal("group 3 points 0\n m < 3").starts_with("group 3: no input meets")
}

test "the seed decides the tests" (seed: i32) {
  expect inputs("", seed) == inputs("", seed) and inputs("", seed) != inputs("", Int(seed) + 1)
}

test "adding a case leaves the other tests as they were" {
  after = inputs("case new\ncase old", 5)
  expect inputs("case old", 5).all(input => after.has(input))
}

test "a parameter gets a random value when the size is a constant" {
  text = "task t\ninput\n line s\n tree t vertices 1000\ngroup 1 points 1\n 1 <= s <= 1000"
  expect plan_groups(parser.parse(text))[0].recipes(0).any(recipe => 1 < recipe.numbers[0] < 1000)
}

test "in any layout, each group and case gets a full-size test with random parameters" {
  (names, size, limit) = each(
    ("p q", "9", ""),
    ("p q n", "n", "n = 9"),
    ("p q n", "n", "n <= 9"),
    ("p q n", "n + 1", "n <= 9"),
  )
  (part, items) = each(
    ("tree t vertices {size}", ""),
    ("graph g vertices 3 edges {size}", ""),
    ("sequence a length {size}", "a = 1"),
    ("columns a length {size}", "a = 1"),
  )
  text = "task t\ninput\n line {names}\n {part}\nlimits\n {limit}\n {items}\n"
    + " 0 <= p <= 10^9\n 0 <= q <= 10^9\ngroup 1 points 1\ncase c count 0"
  plan = plan_groups(parser.parse(text))[0]
  random_ones = plan.recipes(0).filter(recipe => {
    recipe.numbers[..2].all(value => 0 < value < 1_000_000_000)
      and recipe.numbers[2..].all(value => value == 9)
  })

  expect random_ones.map(recipe => recipe.origin)
    == ["group 1: case c, full size", "group 1: full size"]
}
