import ./plan { plans, two_groups }
import ./syntax/parser

fn inputs(rest: Str, seed: Int) -> List<Input> {
  layout = parser.parse(two_groups).layout
  plans(two_groups + rest).flat_map(plan => list(plan, seed)).map(recipe => recipe.build(layout))
}

test "a group gets its cases and its corners" {
  cases = "case small count 2\n n = 5\n m = 6\ncase star count 0\n g is star"
  recipes = list(plans(two_groups + cases)[1], 0)
  expect recipes.map(recipe => "{recipe.origin} {recipe.numbers}") == [
    "group 2: smallest [4, 3]",
    "group 2: case small, random 1 [5, 6]",
    "group 2: case small, random 2 [5, 6]",
    "group 2: case small, largest [5, 6]",
    "group 2: case star, largest [50, 49]",
    "group 2: largest [50, 100]",
    "group 2: largest, least n [15, 100]",
    "group 2: largest, least m [50, 49]",
  ]
}

test "a parameter gets random values at full size" {
  text = "task t\ninput\n line n k\n tree t vertices n\n"
    + "group 1 points 1\n 1 <= k <= n <= 10^6\ncase c count 0"
  recipes = list(plans(text)[0], 0)
  between = recipes.filter(recipe => 1 < recipe.numbers[1] < 1_000_000)
  expect between.map(recipe => "{recipe.origin} {recipe.numbers[0]}")
    == ["group 1: case c, full size 1000000", "group 1: full size 1000000"]
}

test "a parameter gets a random value when the size is a constant" {
  text = "task t\ninput\n line s\n tree t vertices 1000\ngroup 1 points 1\n 1 <= s <= 1000"
  expect list(plans(text)[0], 0).any(recipe => 1 < recipe.numbers[0] < 1000)
}

test "in any layout, each group and case gets a full-size test with random parameters" {
  (names, size, limit) = each(
    ("p q", "9", ""),
    ("p q n", "n", "n = 9"),
    ("p q n", "n", "n <= 9"),
    ("p q n", "n + 1", "n <= 9"),
  )
  (part, items) = each(
    ("tree t vertices {size}", ""),
    ("graph g vertices 3 edges {size}", ""),
    ("sequence a length {size}", "a = 1"),
    ("columns a length {size}", "a = 1"),
  )
  text = "task t\ninput\n line {names}\n {part}\nlimits\n {limit}\n {items}\n"
    + " 0 <= p <= 10^9\n 0 <= q <= 10^9\ngroup 1 points 1\ncase c count 0"
  plan = plans(text)[0]
  random_ones = list(plan, 0).filter(recipe => {
    recipe.numbers[..2].all(value => 0 < value < 1_000_000_000)
      and recipe.numbers[2..].all(value => value == 9)
  })

  expect random_ones.map(recipe => recipe.origin)
    == ["group 1: case c, full size", "group 1: full size"]
}

test "the seed decides the tests" (seed: i32) {
  expect inputs("", seed) == inputs("", seed) and inputs("", seed) != inputs("", Int(seed) + 1)
}

test "adding a case leaves the other tests as they were" {
  after = inputs("case new\ncase old", 5)
  expect inputs("case old", 5).all(input => after.has(input))
}

test "a random binary tree changes nothing else in its test, and no other test" {
  (shapes, is_open) = each(
    ("binary", true),
    ("binary dag", true),
    ("binary path", false),
    ("binary star", false),
    ("binary caterpillar", false),
    ("tree", false),
  )
  description = parser.parse(
    "task t\ninput\n line n p\n tree t vertices n weights w\n tree u vertices n\n"
      + "group 1 points 1\n 1 <= p <= n <= 500\n 1 <= w <= 9\n t is {shapes}\ncase c count 2"
  )

  for recipe in list(plan.plan_groups(description)[0], 0) {
    input = recipe.build(description.layout)
    balanced = Recipe { ..recipe, binary_tree: :balanced }.build(description.layout)
    expect input.sequences == balanced.sequences and input.graphs[1] == balanced.graphs[1]
    expect (input != balanced) == (is_open and recipe.origin.contains("random"))
  }
}
