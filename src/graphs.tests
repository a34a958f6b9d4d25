// Names every shape of a graph whose edges are written as pairs of digits, as in "01 12".
fn shapes(vertices: Count, pairs: Str) -> Text {
  edges = pairs.words().map(pair => Edge { from: pair[0] - '0', to: pair[1] - '0' })
  graph = Graph { vertices, edges }
  Shape.all.filter(shape => graph.has_shape(shape)).map(shape => shape.name).join(" ")
}

test "kinds of tree" {
  tree = "loopless simple connected dag tree"
  expect shapes(1, "") == "loopless simple connected complete dag tree path star caterpillar binary"
  expect shapes(4, "20 31 03") == "{tree} path caterpillar binary"
  expect shapes(5, "20 12 23 42") == "{tree} star caterpillar"
  expect shapes(7, "01 12 03 34 05 56") == "{tree} binary"
  expect shapes(8, "01 12 03 34 05 56 07") == tree
}

test "the right number of edges doesn't make a tree, a cycle or a complete graph" {
  expect shapes(4, "01 12 20") == "loopless simple"
  expect shapes(6, "01 12 20 34 45 53") == "loopless simple"
  expect shapes(3, "01 12 12") == "loopless connected dag"
}

test "an edge repeats its reverse" { expect shapes(2, "01 10") == "loopless connected" }

test "a loop" { expect shapes(2, "01 11") == "connected" }

test "only a dag depends on direction" {
  expect shapes(3, "01 12 20") == "loopless simple connected complete cycle"
  expect shapes(3, "01 12 02") == "loopless simple connected complete cycle dag"
}

// Lists every walk along the arrows that visits no vertex twice.
fn routes(vertices: Count, arrows: [Edge]) -> List<List<Size>> {
  var found = List<List<Size>>(), at = 0
  for vertex in 0..vertices { found.push([vertex]) }
  while at < found.size {
    route = copy found[at]
    for arrow in arrows {
      if route.last() == arrow.from and not route.has(arrow.to) { found.push(route + [arrow.to]) }
    }

    at += 1
  }

  found
}

fn can_close(route: [Size], arrows: [Edge]) -> Bool {
  arrows.has(Edge { from: route[route.size - 1], to: route[0] })
}

// The claims define most shapes by counting the edges at each vertex. This walks the graph instead.
fn check_by_walking(graph: Graph) {
  edges = graph.edges
  both_ways = edges + edges.map(edge => Edge { from: edge.to, to: edge.from })
  walks = routes(graph.vertices, both_ways)
  tours = walks.filter(walk => walk.size == graph.vertices)
  is_connected = Set.of(walks.filter(walk => walk[0] == 0).join([])).size == graph.vertices
  is_tree = is_connected and edges.size == graph.vertices - 1
  is_ring = graph.vertices == edges.size >= 3 and tours.any(tour => can_close(tour, both_ways))
  has_spine = walks.any(walk => edges.all(edge => walk.has(edge.from) or walk.has(edge.to)))

  expect graph.has_shape(:connected) == is_connected
  expect graph.has_shape(:path) == (is_tree and not tours.is_empty())
  expect graph.has_shape(:cycle) == is_ring
  expect graph.has_shape(:caterpillar) == (is_tree and has_spine)
  expect graph.has_shape(:dag)
    == routes(graph.vertices, edges).all(walk => not can_close(walk, edges))
}

fn check_with_more_edges(graph: Graph, first_code: Int, room: Int) {
  check_by_walking(graph)
  if room == 0 { return }

  for code in first_code..graph.vertices * graph.vertices {
    edge = Edge { from: code / graph.vertices, to: code % graph.vertices }
    check_with_more_edges(Graph { ..graph, edges: graph.edges + [edge] }, code, room - 1)
  }
}

test "walking agrees on every graph of up to 4 vertices and 4 edges" {
  check_with_more_edges(Graph { vertices: each(1..=4), edges: [] }, 0, room: 4)
}

fn check_with_more_leaves(tree: Graph, room: Int) {
  check_by_walking(tree)
  if room == 0 { return }

  for parent in 0..tree.vertices {
    edges = tree.edges + [Edge { from: parent, to: tree.vertices }]
    check_with_more_leaves(Graph { vertices: tree.vertices + 1, edges }, room - 1)
  }
}

// The smallest tree that isn't a caterpillar has 7.
test "walking agrees on every tree of up to 7 vertices" {
  check_with_more_leaves(Graph { vertices: 1, edges: [] }, room: 6)
}

test "a cycle is confirmed only if it has every arrow" {
  graph = Graph { vertices: 3, edges: [0, 1, 2].map(from => Edge { from, to: (from + 1) % 3 }) }
  expect graph.confirms_cycle([1, 2, 0])
  expect not graph.confirms_cycle([2, 1, 0]) and not graph.confirms_cycle([0, 1])
  expect not graph.confirms_cycle([])
}

test "spreading a graph over a billion vertices keeps its loops, repeats and cycles" (
  pairs: List<(u8, u8)>,
) {
  edges = pairs.map(((from, to)) => Edge { from: from % 9, to: to % 9 })
  small = Graph { vertices: 9, edges }
  spread = Graph {
    vertices: max_size,
    edges: edges.map(edge => Edge { from: far_vertex(edge.from), to: far_vertex(edge.to) }),
  }

  for shape in Shape.all {
    expect spread.has_shape(shape)
      == (shape is :loopless | :simple | :dag and small.has_shape(shape))
  }
}

fn far_vertex(vertex: Size) -> Size { max_size - 1 - vertex * 100_000_007 }
