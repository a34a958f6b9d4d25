// The graph theory behind the claims in graphs.stet.
part of graphs

// Names a vertex's piece by one of its members. Each edge merges the pieces at its two ends.
spec fn leader_of(vertex: Int, edges: [Edge]) -> Int {
  last = edges.last() else return vertex
  earlier = edges[..edges.size - 1]
  leader = leader_of(vertex, earlier)
  if leader == leader_of(last.from, earlier) { leader_of(last.to, earlier) } else { leader }
}

proof fn neighbors_share_a_leader(edges: [Edge]) {
  claim every edge in edges { leader_of(edge.from, edges) == leader_of(edge.to, edges) }

  if edges.size > 0 { neighbors_share_a_leader(edges[..edges.size - 1]) }
}

proof fn a_leader_leads_itself(vertex: Int, edges: [Edge]) {
  claim leader_of(leader_of(vertex, edges), edges) == leader_of(vertex, edges)

  if edges.last() is some(last) {
    a_leader_leads_itself(vertex, edges[..edges.size - 1])
    a_leader_leads_itself(last.to, edges[..edges.size - 1])
  }
}

proof fn an_edge_deposes_one_leader_at_most(vertices: Count, edges: [Edge]) {
  claim range_list(0, vertices).count(vertex => leader_of(vertex, edges) == vertex)
    >= vertices - edges.size

  if edges.last() is some(last) {
    earlier = edges[..edges.size - 1]
    an_edge_deposes_one_leader_at_most(vertices, earlier)
    a_leader_leads_itself(last.to, earlier)
    deposed = leader_of(last.from, earlier)
    if 0 <= deposed < vertices {
      count_differs_at(
        range_list(0, vertices),
        deposed,
        vertex => leader_of(vertex, edges) == vertex,
        vertex => leader_of(vertex, earlier) == vertex,
      )
    } else {
      count_same(
        range_list(0, vertices),
        vertex => leader_of(vertex, edges) == vertex,
        vertex => leader_of(vertex, earlier) == vertex,
      )
    }
  }
}

proof fn one_piece_takes_enough_edges(graph: Graph) {
  claim if graph.is_in_one_piece() { graph.edges.size >= graph.vertices - 1 }

  if graph.is_in_one_piece() {
    vertices = range_list(0, graph.vertices)
    leader = leader_of(0, graph.edges)
    neighbors_share_a_leader(graph.edges)
    sides = vertices.map(vertex => leader_of(vertex, graph.edges) == leader)
    prove none_cross(graph.edges, sides)
    prove every vertex in 0..graph.vertices { sides[vertex] == sides[0] }
    prove every vertex in 0..graph.vertices {
      sides[vertex] and leader_of(vertex, graph.edges) == leader
    }

    an_edge_deposes_one_leader_at_most(graph.vertices, graph.edges)
    if 0 <= leader < graph.vertices {
      count_differs_at(
        vertices,
        leader,
        vertex => leader_of(vertex, graph.edges) == vertex,
        _ => false,
      )
    }
  }
}

proof fn a_tree_needs_this_edge(tree: Graph, at: Int) {
  require tree.forms_tree(), 0 <= at < tree.edges.size
  claim not tree.without_edge(at).is_in_one_piece()
  claim tree.edges[at].from != tree.edges[at].to
  claim every earlier in 0..at { tree.edges[earlier].ends() != tree.edges[at].ends() }

  // The other edges are too few to connect it, as they would if this were a loop or a repeat.
  one_piece_takes_enough_edges(tree.without_edge(at))
}

spec fn all_pairs(vertices: Count) -> [(Int, Int)] {
  claim 2 * result.size == vertices * (vertices - 1)
  claim every pair in result { 0 <= pair.0 < pair.1 < vertices }
  claim result.all_distinct(pair => pair)
  claim every high in 0..vertices {
    every low in 0..high { result.has((low, high)) }
  }

  if vertices == 0 { return [] }
  all_pairs(vertices - 1) + range_list(0, vertices - 1).map(low => (low, vertices - 1))
}

proof fn counting_edges_finds_a_missing_pair(graph: Graph) {
  claim if graph.has_no_loop_or_repeat() {
    graph.joins_every_pair() == (graph.edges.size == graph.vertices * (graph.vertices - 1) / 2)
  }

  if graph.has_no_loop_or_repeat() {
    pairs = all_pairs(graph.vertices)
    pigeonhole(graph.edges, edge => edge.ends(), pairs)
    if graph.joins_every_pair() {
      joined = graph.edges.map(edge => edge.ends())
      prove every pair in pairs { joined.has(pair) } by { prove graph.joins(pair.0, pair.1) }
      pigeonhole(pairs, pair => pair, joined)
    }
  }
}

// Each vertex of `order` comes after all that it points to.
spec fn Graph.points_back_in(self, order: [u32]) -> Bool {
  every at in 0..order.size {
    every edge in @edges {
      if edge.from == order[at] {
        any earlier in 0..at { order[earlier] == edge.to }
      }
    }
  }
}

proof fn no_stop_can_come_first(graph: Graph, stops: [u32], order: [u32], count: Int) {
  require graph.is_round_trip(stops), graph.points_back_in(order), 0 <= count <= order.size
  claim every at in 0..count { not stops.has(order[at]) }

  if count > 0 { no_stop_can_come_first(graph, stops, order, count - 1) }
}

proof fn an_order_rules_out_round_trips(graph: Graph, order: [u32]) {
  require graph.points_back_in(order), every vertex in 0..graph.vertices { order.has(u32(vertex)) }
  claim not graph.has_round_trip()

  prove every stops: [u32] { not graph.is_round_trip(stops) } by {
    if graph.is_round_trip(stops) {
      no_stop_can_come_first(graph, stops, order, order.size)
      prove stops[0] < graph.vertices
    }
  }
}

proof fn renaming_keeps_a_round_trip(graph: Graph, renamed: Graph, name_of: fn(Int) -> u32) {
  require every edge in graph.edges { renamed.has_arrow(name_of(edge.from), name_of(edge.to)) }
  claim if graph.has_round_trip() { renamed.has_round_trip() }

  prove every stops: [u32] {
    if graph.is_round_trip(stops) { renamed.has_round_trip() }
  } by {
    if graph.is_round_trip(stops) {
      prove renamed.is_round_trip(stops.map(stop => name_of(stop)))
    }
  }
}

// Each vertex of `compact` stands for the one at that place in `kept`.
proof fn renumbering_keeps_round_trips(graph: Graph, compact: Graph, kept: [Size]) {
  require compact.edges.size == graph.edges.size
  require every at, edge in graph.edges {
    kept.find(edge.from) == compact.edges[at].from and kept.find(edge.to) == compact.edges[at].to
  }

  claim compact.has_round_trip() == graph.has_round_trip()

  renaming_keeps_a_round_trip(
    graph,
    compact,
    vertex => u32.wrap(kept.find_where(v => v == vertex) else 0),
  )
  renaming_keeps_a_round_trip(compact, graph, at => u32.wrap(kept.get(at) else 0))
}
