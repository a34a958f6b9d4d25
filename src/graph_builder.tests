type Vertices = Int where 3 <= it <= 30

fn built(seed: Int, vertices: Count, edges: Count, shapes: [Shape]) -> Graph {
  var rng = random.new(seed)
  build(edit rng, Request { vertices, edges, shapes })
}

test "each shape is built" (seed: Int, vertices: Vertices, shape: Shape) {
  edges = match shape {
    :complete => vertices * (vertices - 1) / 2
    :cycle => vertices
    else => vertices - 1
  }

  graph = built(seed, vertices, edges, [shape])
  expect graph.vertices == vertices and graph.edges.size == edges and graph.has_shape(shape)
}

test "a simple connected dag is built at every density" {
  edges = each(9..=45)
  shapes: List<Shape> = [:simple, :connected, :dag]
  graph = built(edges, 10, edges, shapes)
  expect graph.edges.size == edges and shapes.all(shape => graph.has_shape(shape))
}

test "a path doesn't show in its labels, its order or its directions" {
  edges = built(1, 1000, 999, [:path]).edges
  expect edges.count(edge => (edge.from - edge.to).abs() == 1) < 20
  touching = edges.chunks(2).filter(pair => Set.of(pair.flat_map(e => [e.from, e.to])).size == 3)
  expect touching.size < 20
  expect Set.of(edges.map(edge => edge.from)).size < 900
}

test "all 16 trees on four vertices are about equally likely" {
  var counts = Map<List<(Int, Int)>, Int>()
  for seed in 0..3200 {
    counts.increment(built(seed, 4, 3, [:tree]).edges.map(edge => edge.ends()).sorted())
  }

  expect counts.size == 16 and counts.all((_, count) => 150 <= count <= 250)
}
