// Builds a random graph that has several shapes at once.
//
// Until its directions are shuffled, every edge leads from its lower end to its higher one. So each
// pair has one spelling, and a path is a chain.
import random { Rng }
import ./draws
import ./graphs { Count, Edge, Graph, Shape }

// Up to this many vertices, even a sparse graph has them all shuffled, so that its seed gives the
// same test as it always has.
const always_shuffled = 1_000_000

// Which tree a `binary` graph is, if its other shapes leave that open.
pub type BinaryTree = balanced | random

pub data Request {
  vertices: Count,
  edges: Count,
  shapes: List<Shape>,
  binary_tree: BinaryTree = :balanced,
}

// The request has to be one that some graph meets.
pub fn build(edit rng: Rng, request: Request) -> Graph {
  var edges = request.skeleton(edit rng)
  if edges.size < request.edges { request.fill(edit rng, edit edges) }

  // allow(slow-guard): it's one pass over the edges, once for each graph.
  graph = Graph { vertices: request.vertices, edges }
  if graph.vertices <= always_shuffled or not graph.is_sparse() {
    return request.disguise(edit rng, graph.edges, List.filled_by(graph.vertices, vertex => vertex))
  }

  compact = graph.without_isolated()
  labels = draws.different(edit rng, 0, graph.vertices - 1, compact.vertices)
  request.disguise(edit rng, compact.edges, labels)
}

// A solution mustn't be able to learn the construction from the labels, or from the edges' order or
// directions. There's a label for each vertex that the edges may name.
fn Request.disguise(self, edit rng: Rng, take edges: List<Edge>, take labels: List<Int>) -> Graph {
  rng.shuffle(edit labels)
  rng.shuffle(edit edges)
  @shuffle_directions(edit rng, edit edges, labels.size)
  for edit edge in edges { edge = Edge { from: labels[edge.from], to: labels[edge.to] } }

  Graph { vertices: @vertices, edges }
}

fn random_order(edit rng: Rng, vertices: Count) -> List<Int> {
  var order = List.filled_by(vertices, vertex => vertex)
  rng.shuffle(edit order)
  order
}

// A dag that's a path is left as one chain, which is how a coach asks for the deepest dag.
fn Request.shuffle_directions(self, edit rng: Rng, edit edges: [Edge], vertices: Count) {
  if not @shapes.has(:dag) {
    for edit edge in edges {
      if rng.below(2) == 0 { swap(edit edge.from, edit edge.to) }
    }
  } else if not @shapes.has(:path) {
    ranks = random_order(edit rng, vertices)
    for edit edge in edges {
      if ranks[edge.from] > ranks[edge.to] { swap(edit edge.from, edit edge.to) }
    }
  }
}

// Returns the edges that connect the graph, if it has to be connected. Where two shapes are asked
// for, the earlier one here also has the later at every size that allows both.
fn Request.skeleton(self, edit rng: Rng) -> List<Edge> {
  if @shapes.has(:path) {
    path(@vertices)
  } else if @shapes.has(:cycle) {
    path(@vertices) + [Edge { from: 0, to: @vertices - 1 }]
  } else if @shapes.has(:star) {
    tree(@vertices, _ => 0)
  } else if @shapes.has(:caterpillar) {
    caterpillar(edit rng, @vertices, is_binary: @shapes.has(:binary))
  } else if @shapes.has(:binary) {
    match @binary_tree {
      :balanced => tree(@vertices, vertex => (vertex - 1) / 2)
      :random => random_binary_tree(rng, @vertices)
    }
  } else if @shapes.has(:tree) or @shapes.has(:connected) {
    // This is Aldous's algorithm, which makes all trees equally likely once they're relabelled.
    tree(@vertices, vertex => min(rng.below(@vertices), vertex - 1))
  } else {
    []
  }
}

fn tree(vertices: Count, parent_of: fn(Int) -> Int) -> List<Edge> {
  List.filled_by(vertices - 1, at => Edge { from: parent_of(at + 1), to: at + 1 })
}

fn path(vertices: Count) -> List<Edge> { tree(vertices, vertex => vertex - 1) }

fn caterpillar(edit rng: Rng, vertices: Count, is_binary: Bool) -> List<Edge> {
  spine = vertices.ceil_div(2)
  tree(vertices, vertex => {
    if vertex < spine { vertex - 1 } else if is_binary { vertex - spine } else { rng.below(spine) }
  })
}

// This is Aldous's algorithm with two places for a child at each vertex. Each vertex draws one of
// the places that are still free. If that's not an earlier vertex's second place, it becomes the
// first child of the vertex before it.
fn random_binary_tree(source: Rng, vertices: Count) -> List<Edge> {
  // The shape has its own stream, so that the rest of the input doesn't depend on it.
  var ahead = copy source
  var rng = random.new(ahead.next()), with_one_child = List<Int>()
  tree(vertices, vertex => {
    place = rng.below(2 * vertices - (vertex - 1))
    if place < with_one_child.size { return with_one_child.swap_remove(place) }

    with_one_child.push(vertex - 1)
    vertex - 1
  })
}

// Adds random edges until there are as many as requested.
fn Request.fill(self, edit rng: Rng, edit edges: List<Edge>) {
  if @shapes.has(:simple) or @shapes.has(:complete) { return @fill_simple(edit rng, edit edges) }

  allows_loops = not @shapes.has(:loopless) and not @shapes.has(:dag)
  while edges.size < @edges {
    edge = random_edge(edit rng, @vertices)
    if allows_loops or edge.from != edge.to { edges.push(edge) }
  }
}

fn Request.fill_simple(self, edit rng: Rng, edit edges: List<Edge>) {
  var taken = Set.of(edges)

  // While at most half of the pairs are taken, guessing soon finds a free one.
  if @edges <= @vertices * (@vertices - 1) / 4 {
    while taken.size < @edges {
      edge = random_edge(edit rng, @vertices)
      if edge.from != edge.to { taken.add(edge) }
    }

    edges = taken.keys()
    return
  }

  var free = List<Edge>()
  for to in 0..@vertices {
    for from in 0..to {
      if not taken.has(Edge { from, to }) { free.push(Edge { from, to }) }
    }
  }

  rng.shuffle(edit free)
  edges.extend(free[..@edges - edges.size])
}

fn random_edge(edit rng: Rng, vertices: Count) -> Edge {
  one = rng.below(vertices)
  other = rng.below(vertices)
  Edge { from: min(one, other), to: max(one, other) }
}
