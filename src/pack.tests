import sim
import tasks
import ./graphs { Shape }
import ./syntax/parser

const two_groups = "task abc\ninput\n line n\ngroup 1 points 30\n n <= 5\ngroup 2 points 70"

test "each different input is written once, and the numbering has no gaps" (values: List<u8>) {
  var pack = Pack(parser.parse(two_groups), [])
  files = values.filter_map(value => pack.add("", Input { numbers: [value] }))

  expect files.map(file => file.text) == Set.of(values).map(value => "{value}\n")
  for at, file in files { expect file.name == "in/abc{(at + 1).zero_pad(3)}.in" }
}

test "the numbering goes on past three digits" {
  var pack = Pack(parser.parse(two_groups), [])
  files = List.filled_by(1001, n => n).filter_map(n => pack.add("", Input { numbers: [n] }))
  expect files[998..].map(file => file.name) == ["in/abc999.in", "in/abc1000.in", "in/abc1001.in"]
}

test "a test keeps all its origins, and joins all its groups" {
  var pack = Pack(parser.parse(two_groups), [])
  for (origin, n) in [("a", 6), ("b", 5), ("c", 6)] { _ = pack.add(origin, Input { numbers: [n] }) }

  expect pack.tests_in(0).map(test => test.origins) == [["b"]]
  expect pack.tests_in(1).map(test => test.origins) == [["a", "c"], ["b"]]
}

const every_part = """
  task all
  input
    line n m k
    sequence a length k
    graph g vertices n edges m weights w
    tree t vertices n + 1
  limits
    n <= 9
    m <= 20
    k <= 12
    -3 <= a <= 15
    1 <= w <= 12
  """

const some_limits = "n >= 3, n < k, k <= n, m = k, m > n + 2, m <= 4, k = 0, a > 1, a < n, "
  + "a <= k - 2, a = 2, w <= m, w >= 11, w is distinct, w is permutation, a is distinct, "
  + "a is permutation, a is sorted, a is reversed, a is constant, a is nearly_sorted 3, "
  + "g is simple, g is connected, g is dag, g is complete, g is cycle, g is tree, g is star, "
  + "g is loopless, t is path, t is star, t is binary, t is caterpillar, t is complete"

test "any description is refused, or gives every group a test at each of its extremes" (seed: Int) {
  choices = some_limits.split(',').list()
  var text = "seed {seed}\n{every_part}"
  for heading in ["group 1 points 1", "group 2 points 1", "case x"] {
    text.add("\n{heading}")
    for _ in 0..Sim.below(5) { text.add("\n {choices[Sim.below(choices.size)]}") }
  }

  description = parser.parse(text)
  plans = plan.plan_groups(description) catch plan.Refusal(_) { return }
  var texts = Set<Text>()
  pack = generate(description, plans, file => {
    expect not texts.has(file.text)
    texts.add(file.text)
  })

  for at, extreme in pack.extremes {
    expect pack.tests_in(extreme.group).any(test => test.extremes.has(at))
  }
}

type ManyVertices = Int where 1_000_000 < it <= graphs.max_size
type FewEdges = Int where 3 <= it <= 40

// The files have a few kilobytes in all, so anything that keeps even a byte for each vertex fails.
test "whatever the shapes, memory follows the files and not the number of vertices" (
  vertices: ManyVertices,
  edges: FewEdges,
) {
  // Every test is built with some of the shapes, and judged for them all.
  var text = "task t\ninput\n line n m\n graph g vertices n edges m\n"
    + "limits\n n <= {vertices}\n m <= {edges}\ngroup any points 1\n"
    + "sample\n {vertices} 1\n {vertices} 1\ncase both count 0\n g is simple dag\n"
  for shape in Shape.all {
    text.add("group {shape.name} points 1\n g is {shape.name}\n")
  }

  description = parser.parse(text)
  largest = tasks.isolated(limits: tasks.Limits { memory: 1_000_000 }, () => {
    pack = generate(description, plan.plan_groups(description), _ => {})
    pack.tests.values().count(test => test.numbers == [vertices, edges])
  })

  expect largest >= 5
}
