type Vertices = Int where 3 <= it <= 30

fn built(
  seed: Int,
  vertices: Count,
  edges: Count,
  shapes: [Shape],
  binary_tree: BinaryTree = :balanced,
) -> Graph {
  var rng = random.new(seed)
  build(edit rng, Request { vertices, edges, shapes, binary_tree })
}

test "each shape is built" (seed: Int, vertices: Vertices, shape: Shape) {
  edges = match shape {
    :complete => vertices * (vertices - 1) / 2
    :cycle => vertices
    else => vertices - 1
  }

  graph = built(seed, vertices, edges, [shape])
  expect graph.vertices == vertices and graph.edges.size == edges and graph.has_shape(shape)
}

test "a simple connected dag is built at every density" {
  edges = each(9..=45)
  shapes: List<Shape> = [:simple, :connected, :dag]
  graph = built(edges, 10, edges, shapes)
  expect graph.edges.size == edges and shapes.all(shape => graph.has_shape(shape))
}

test "a path doesn't show in its labels, its order or its directions" {
  edges = built(1, 1000, 999, [:path]).edges
  expect edges.count(edge => (edge.from - edge.to).abs() == 1) < 20
  touching = edges.chunks(2).filter(pair => Set.of(pair.flat_map(e => [e.from, e.to])).size == 3)
  expect touching.size < 20
  expect Set.of(edges.map(edge => edge.from)).size < 900
}

test "all 16 trees on four vertices are about equally likely" {
  var counts = Map<List<(Int, Int)>, Int>()
  for seed in 0..3200 {
    counts.increment(built(seed, 4, 3, [:tree]).edges.map(edge => edge.ends()).sorted())
  }

  expect counts.size == 16 and counts.all((_, count) => 150 <= count <= 250)
}

// Over many seeds, each outcome should come up 100 times, give or take four standard deviations.
fn is_uniform<K: Key + Copy + Owned>(outcomes: Int, outcome_of: fn(Int) -> K) -> Bool {
  var counts = Map<K, Int>()
  for seed in 0..100 * outcomes { counts.increment(outcome_of(seed)) }
  counts.size == outcomes and counts.all((_, count) => 60 <= count <= 140)
}

// Allows four standard deviations of a fair coin.
fn is_about_half(count: Int, total: Int) -> Bool { (2 * count - total).pow(2) <= 16 * total }

test "every way to write a star is about equally likely" {
  // There are 4 centers, 6 orders of the leaves, and 8 ways to turn the edges.
  expect is_uniform(4 * 6 * 8, seed => built(seed, 4, 3, [:star]).edges)
}

test "a tree's leaves don't show in its labels, its order or its directions" {
  edges = built(each(1..=3), 1023, 1022, [each(:binary, :caterpillar, :tree)]).edges
  var degrees = Map<Size, Int>()
  for end in edges.flat_map(edge => [edge.from, edge.to]) { degrees.increment(end) }
  leaves = degrees.keys().filter(vertex => degrees[vertex] == 1)

  // As built, leaves have high labels, and are the second ends of the last edges.
  early = edges[..511].count(edge => degrees[edge.from] == 1 or degrees[edge.to] == 1)
  expect is_about_half(leaves.count(leaf => leaf < 511), leaves.size)
  expect is_about_half(early, leaves.size)
  expect is_about_half(edges.count(edge => degrees[edge.from] == 1), leaves.size)
}

test "any vertex is as likely to be the root of a binary tree" {
  expect is_uniform(7, seed => {
    ends = built(seed, 7, 6, [:binary]).edges.flat_map(edge => [edge.from, edge.to])
    ends.filter(vertex => ends.count(end => end == vertex) == 2)
  })
}

test "every topological order of a dag is about equally likely" {
  // A complete dag has just one order, which its set of arrows gives.
  expect is_uniform(24, seed => {
    built(seed, 4, 6, [:complete, :dag]).edges.map(edge => (edge.from, edge.to)).sorted()
  })
}

test "a dag's arrows lead to lower labels as often as to higher ones" {
  edges = built(1, 1000, 999, [:dag, each(:path, :binary, :connected, :simple, :loopless)]).edges
  expect is_about_half(edges.count(edge => edge.from < edge.to), edges.size)
}

test "a dag's edges aren't listed in topological order" {
  // There are 24 orders of the vertices along the path, and 6 of its edges.
  expect is_uniform(24 * 6, seed => built(seed, 4, 3, [:path, :dag]).edges)
}

test "a connected graph's first edges aren't its spanning tree" {
  graph = built(1, 100, each(300, 4000), [:connected, each(:simple, :loopless, :dag)])
  expect not Graph { ..graph, edges: graph.edges[..99] }.has_shape(:connected)
}

test "a dag's directions don't show which end of an edge is the parent" {
  edges = built(1, 1000, 999, [:dag, each(:tree, :star, :binary)]).edges

  // As built, every vertex but the root is the second end of exactly one edge.
  expect Set.of(edges.map(edge => edge.to)).size < 999
}

test "whatever the shapes, any edge may point either way that they allow" {
  set_time_limit(120s)
  shape = each(Shape.all)
  shapes: List<Shape> = if each(false, true) { [shape, :dag] } else { [shape] }
  if shapes == [:path, :dag] { return }  // That's one long chain, which has its own test above.

  count = match shape {
    :complete => 6
    :cycle => 4
    else => 3
  }

  var outcomes = Set<List<Edge>>()
  for seed in 0..10_000 { outcomes.add(in_order(built(seed, 4, count, shapes).edges)) }

  for edges in outcomes {
    for at, edge in edges {
      var turned = copy edges
      turned[at] = Edge { from: edge.to, to: edge.from }
      graph = Graph { vertices: 4, edges: in_order(turned) }
      expect outcomes.has(graph.edges) == shapes.all(wanted => graph.has_shape(wanted))
    }
  }
}

fn in_order(edges: [Edge]) -> List<Edge> { edges.sorted_by(edge => (edge.from, edge.to)) }

test "a random binary tree has its other shapes too" (seed: Int, vertices: Vertices) {
  for shape in [Shape.dag, :simple, :path, :caterpillar] {
    graph = built(seed, vertices, vertices - 1, [:binary, shape], binary_tree: :random)
    expect graph.has_shape(:binary) and graph.has_shape(shape)
  }
}

// Writes the tree below a vertex as nested brackets, in a way that doesn't depend on its labels.
fn outline(edges: [Edge], vertex: Int, parent: Int) -> Text {
  children = edges
    .filter(edge => edge.from == vertex or edge.to == vertex)
    .map(edge => edge.from + edge.to - vertex)
    .filter(other => other != parent)
  "({children.map(child => outline(edges, child, vertex)).sorted().join("")})"
}

test "any tree with at most three edges at each vertex can come up" {
  set_time_limit(120s)

  // The numbers of such trees are OEIS A000672.
  (vertices, count) =
    each((1, 1), (2, 1), (3, 1), (4, 2), (5, 2), (6, 4), (7, 6), (8, 11), (9, 18), (10, 37))
  var found = Set<Text>()
  for seed in 0..3000 {
    edges = built(seed, vertices, vertices - 1, [:binary], binary_tree: :random).edges
    found.add(List.filled_by(vertices, root => outline(edges, root, root)).sorted()[0])
  }

  expect found.size == count
}

test "a sparse graph's labels are spread evenly, and don't show its directions or its order" {
  vertices = each(1_000_001, graphs.max_size)
  shapes: List<Shape> = each([], [:simple], [:loopless, :dag])
  graph = built(1, vertices, 4000, shapes)
  expect graph.vertices == vertices and graph.edges.size == 4000
  expect shapes.all(shape => graph.has_shape(shape))

  ends = graph.edges.flat_map(edge => [edge.from, edge.to])
  for tenth in 0..10 {
    expect 690 <= ends.count(end => end * 10 / vertices == tenth) <= 910
  }

  expect is_about_half(ends.count(end => end % 2 == 0), 8000)
  expect is_about_half(ends[..4000].count(end => end < vertices / 2), 4000)
  expect is_about_half(graph.edges.count(edge => edge.from < edge.to), 4000)
}
