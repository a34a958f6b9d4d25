// Graphs, the shapes that one can be promised to have, and the test for each.
import graph as algorithms

part proofs/graphs

// This is the most vertices or edges that the graph library can hold.
pub const max_size = 1 << 30

pub type Count = Int where 0 <= it <= max_size

// Vertices are numbered from 0. Only the shape `dag` looks at which end of an edge is which.
pub data Edge { from: Size, to: Size }

pub data Graph { vertices: Count, edges: List<Edge> }
  where vertices >= 1, every edge in edges { edge.from < vertices and edge.to < vertices }

pub type Shape =
  | loopless
  | simple
  | connected
  | complete
  | cycle
  | dag
  | tree
  | path
  | star
  | caterpillar
  | binary

// Returns the same pair for an edge and its reverse.
pub fn Edge.ends(self) -> (Int, Int) {
  claim result == if @from <= @to { (@from, @to) } else { (@to, @from) }

  (min(@from, @to), max(@from, @to))
}

spec fn Graph.has_no_loop_or_repeat(self) -> Bool {
  @edges.all(edge => edge.from != edge.to) and @edges.all_distinct(edge => edge.ends())
}

spec fn Graph.joins(self, low: Int, high: Int) -> Bool {
  any edge in @edges { edge.ends() == (low, high) }
}

spec fn Graph.joins_every_pair(self) -> Bool {
  every high in 0..@vertices {
    every low in 0..high { @joins(low, high) }
  }
}

spec fn none_cross(edges: [Edge], sides: [Bool]) -> Bool {
  every edge in edges { sides.get(edge.from) == sides.get(edge.to) }
}

// The vertices can't be split into two sides without an edge that crosses between them.
spec fn Graph.is_in_one_piece(self) -> Bool {
  every sides: [Bool] {
    if sides.size == @vertices and none_cross(@edges, sides) {
      every vertex in 0..@vertices { sides[vertex] == sides[0] }
    }
  }
}

spec fn Graph.forms_tree(self) -> Bool { @edges.size == @vertices - 1 and @is_in_one_piece() }

// A loop counts twice.
spec fn degree_of(vertex: Int, edges: [Edge]) -> Int {
  edges.count(edge => edge.from == vertex) + edges.count(edge => edge.to == vertex)
}

spec fn touches_all(vertex: Int, edges: [Edge]) -> Bool {
  every edge in edges { edge.from == vertex or edge.to == vertex }
}

// The edges that are left when every leaf is plucked.
spec fn inner_edges(edges: [Edge]) -> [Edge] {
  edges.filter(edge => degree_of(edge.from, edges) > 1 and degree_of(edge.to, edges) > 1)
}

spec fn Graph.has_arrow(self, from: Int, to: Int) -> Bool {
  any edge in @edges { edge.from == from and edge.to == to }
}

// An edge leads from each stop to the next, and from the last one back to the first.
spec fn Graph.is_round_trip(self, stops: [u32]) -> Bool {
  stops.size > 0
    and every at in 0..stops.size { @has_arrow(stops[at], stops.get(at + 1) else stops[0]) }
}

spec fn Graph.has_round_trip(self) -> Bool {
  any stops: [u32] { @is_round_trip(stops) }
}

pub fn Graph.has_shape(self, shape: Shape) -> Bool {
  claim if shape is :loopless {
    result == every edge in @edges { edge.from != edge.to }
  }

  claim if shape is :simple { result == @has_no_loop_or_repeat() }
  claim if shape is :connected { result == @is_in_one_piece() }
  claim if shape is :complete { result == (@has_no_loop_or_repeat() and @joins_every_pair()) }
  claim if shape is :cycle {
    result
      == (@vertices >= 3
        and @is_in_one_piece()
        and every vertex in 0..@vertices { degree_of(vertex, @edges) == 2 })
  }

  claim if shape is :dag { result == not @has_round_trip() }
  claim if shape is :tree { result == @forms_tree() }
  claim if shape is :path {
    result == (@forms_tree() and every vertex in 0..@vertices { degree_of(vertex, @edges) <= 2 })
  }

  claim if shape is :star {
    result == (@forms_tree() and any center in 0..@vertices { touches_all(center, @edges) })
  }

  claim if shape is :caterpillar {
    result
      == (@forms_tree()
        and every vertex in 0..@vertices { degree_of(vertex, inner_edges(@edges)) <= 2 })
  }

  claim if shape is :binary {
    result == (@forms_tree() and every vertex in 0..@vertices { degree_of(vertex, @edges) <= 3 })
  }

  match shape {
    :loopless => @is_loopless()
    :simple => @is_simple()
    :connected => @is_connected()
    :complete => @is_complete()
    :cycle => @is_cycle()
    :dag => @is_dag()
    :tree => @is_tree()
    :path => @is_tree() and @degrees().all(degree => degree <= 2)
    :star => @is_star()
    :caterpillar => @is_tree() and @without_leaves().degrees().all(degree => degree <= 2)
    :binary => @is_tree() and @degrees().all(degree => degree <= 3)
  }
}

// Most of a sparse graph's vertices have no edge, and there may be a billion. So nothing may take
// time or memory for each of them.
pub fn Graph.is_sparse(self) -> Bool { @vertices > 10 * @edges.size }

// Drops the vertices that have no edge, and renumbers the rest. Vertex 0 always stays, since a
// Graph needs a vertex even if it has no edges. The builder draws a label for each vertex that's
// kept, so keeping any more or fewer would change the tests that a seed gives.
pub fn Graph.without_isolated(self) -> Graph {
  claim result.has_round_trip() == @has_round_trip()

  var kept = Set<Size>()
  kept.add(0)
  for edge in @edges {
    kept.add(edge.from)
    kept.add(edge.to)
  }

  edges = @edges.map(edge => Edge { from: place(kept, edge.from), to: place(kept, edge.to) })
  compact = Graph { vertices: kept.size, edges }
  proof renumbering_keeps_round_trips(self, compact, kept.keys())
  compact
}

fn place(kept: Set<Size>, vertex: Size) -> Size {
  kept.position(vertex) else panic("each end of an edge is kept")
}

spec fn Graph.without_edge(self, at: Int) -> Graph {
  require 0 <= at < @edges.size

  Graph { vertices: @vertices, edges: @edges.without(at) }
}

// A solution that searches a tree never comes back to a vertex. There's no loop or repeated edge,
// and no way around any edge.
pub proof fn a_tree_has_no_cycle(graph: Graph) {
  claim if graph.forms_tree() {
    graph.has_no_loop_or_repeat()
      and every at in 0..graph.edges.size { not graph.without_edge(at).is_in_one_piece() }
  }

  if graph.forms_tree() {
    prove every at in 0..graph.edges.size {
      not graph.without_edge(at).is_in_one_piece()
        and graph.edges[at].from != graph.edges[at].to
        and every earlier in 0..at { graph.edges[earlier].ends() != graph.edges[at].ends() }
    } by {
      a_tree_needs_this_edge(graph, at)
    }
  }
}

fn Graph.is_loopless(self) -> Bool { @edges.all(edge => edge.from != edge.to) }

fn Graph.is_simple(self) -> Bool {
  claim result == @has_no_loop_or_repeat()

  @is_loopless() and Set.of(@edges.map(edge => edge.ends())).size == @edges.size
}

fn Graph.is_complete(self) -> Bool {
  claim result == (@has_no_loop_or_repeat() and @joins_every_pair())

  proof counting_edges_finds_a_missing_pair(self)
  @edges.size == @vertices * (@vertices - 1) / 2 and @is_simple()
}

// Ask this before any check that takes time or memory for each vertex. If it holds, there's at most
// one more vertex than there are edges, so a sparse graph never gets that far.
fn Graph.could_be_connected(self) -> Bool {
  claim if @is_in_one_piece() { result }

  proof one_piece_takes_enough_edges(self)
  @edges.size >= @vertices - 1
}

fn Graph.is_cycle(self) -> Bool {
  @vertices >= 3
    and @could_be_connected()  // `degrees` lists every vertex.
    and @degrees().all(degree => degree == 2)
    and @is_connected()
}

fn Graph.is_connected(self) -> Bool {
  claim result == @is_in_one_piece()

  if not @could_be_connected() { return false }  // `roots` lists every vertex.

  var pieces = algorithms.UnionFind.new()
  for at, edge in @edges {
    invariant every done in @edges[..at] {
      pieces.smallest_in_set(done.from) == pieces.smallest_in_set(done.to)
    }

    invariant every sides: [Bool], vertex: Int {
      if none_cross(@edges, sides) {
        sides.get(pieces.smallest_in_set(vertex)) == sides.get(vertex)
      }
    }

    _ = pieces.union(edge.from, edge.to)
  }

  roots = pieces.labels(@vertices)

  // No edge leaves the piece of vertex 0, so any vertex outside it shows a split.
  prove none_cross(@edges, roots.map(root => root == 0))
  roots.all(root => root == 0)
}

fn Graph.is_tree(self) -> Bool { @edges.size == @vertices - 1 and @is_connected() }

fn Graph.is_star(self) -> Bool {
  claim result == (@forms_tree() and any center in 0..@vertices { touches_all(center, @edges) })

  // With no loop to count twice, a vertex's degree is the number of edges that touch it.
  proof a_tree_has_no_cycle(self)
  @is_tree() and @degrees().has(@vertices - 1)
}

// The search for a cycle takes memory for each vertex, and those without an edge are on none.
fn Graph.is_dag(self) -> Bool {
  claim result == not @has_round_trip()

  if @is_sparse() { @without_isolated().has_no_directed_cycle() } else { @has_no_directed_cycle() }
}

fn Graph.has_no_directed_cycle(self) -> Bool {
  claim result == not @has_round_trip()

  arrows = @edges.map(edge => (Int(edge.from), Int(edge.to)))
  directed = algorithms.Graph.from_edges(@vertices, arrows) else panic("more than max_size edges")
  order = directed.reverse_toposort() catch algorithms.Cycle(cycle) {
    // The library proves that its order is right, but claims nothing of its cycle.
    if not @confirms_cycle(cycle.nodes) {
      panic("the graph library found a cycle that isn't there")
    }

    return false
  }

  proof an_order_rules_out_round_trips(self, order)
  true
}

// Keeps a set of the cycle's steps and not of the edges, which may be far more.
fn Graph.confirms_cycle(self, stops: [u32]) -> Bool {
  claim result == @is_round_trip(stops)

  steps =
    List.filled_by(stops.size, at => Edge { from: stops[at], to: stops.get(at + 1) else stops[0] })
  prove every at in 0..stops.size {
    @edges.has(steps[at]) == @has_arrow(stops[at], stops.get(at + 1) else stops[0])
  }

  var missing = Set.of(steps)
  for at, edge in @edges {
    invariant every step: Edge {
      missing.has(step) == (steps.has(step) and not @edges[..at].has(step))
    }

    _ = missing.swap_remove(edge)
  }

  not stops.is_empty() and missing.is_empty()
}

fn Graph.degrees(self) -> List<Int> {
  claim result.size == @vertices
  claim every vertex in 0..@vertices { result[vertex] == degree_of(vertex, @edges) }

  var degrees = List.filled(@vertices, 0)
  for edge in @edges {
    degrees[edge.from] += 1
    degrees[edge.to] += 1
  }

  degrees
}

// Drops the edges that lead to leaves, and keeps every vertex.
fn Graph.without_leaves(self) -> Graph {
  claim result.vertices == @vertices and result.edges == inner_edges(@edges)

  degrees = @degrees()
  edges = @edges.filter(edge => degrees[edge.from] > 1 and degrees[edge.to] > 1)
  Graph { vertices: @vertices, edges }
}
