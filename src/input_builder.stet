// Builds a whole input, by passing each part's demands to the builder for that kind of part.
import random { Rng }
import ./demands { Demands, GraphDemand, SequenceDemand }
import ./graph_builder { BinaryTree }
import ./graphs { Graph }
import ./layout { Difference, Input }
import ./sequence_builder { Values }
import ./tie_builder

// The numbers have to be one of the demands' solutions, with sizes that can be built.
pub fn build(
  edit rng: Rng,
  demands: Demands,
  numbers: [Int],
  values: Values,
  binary_tree: BinaryTree,
  difference: Difference? = none,
) -> Input {
  var input = Input { numbers, sequences: List.filled(demands.sequences.size, List<Int>()) }
  for at, sequence in demands.sequences {
    if demands.tie_of(at) is none {
      input.sequences[at] = build_sequence(edit rng, sequence, numbers, values)
    }
  }

  for tie in demands.ties {
    length = demands.row_count(tie, numbers)
    if length == 0 { continue }

    is_in_this_tie = difference is some(wanted) and tie.sequences.has(wanted.from)

    // allow(slow-guard): it only loops over the tie's shapes, once for each test.
    rows = tie_builder.build(edit rng, tie_builder.Request {
      length,
      space: demands.row_space(tie, numbers),
      shapes: demands.column_shapes(tie),
      values,
      difference: if is_in_this_tie { difference } else { none },
    })

    for column, at in tie.sequences { input.sequences[at] = rows.map(row => row[column]) }
  }

  input.graphs = demands.graphs.map(graph => build_graph(edit rng, graph, numbers, binary_tree))
  input
}

fn build_sequence(
  edit rng: Rng,
  demand: SequenceDemand,
  numbers: [Int],
  values: Values,
) -> List<Int> {
  length = Int(demand.slot.length.value(numbers))
  if length == 0 { return [] }

  (low, high) = demand.value_range(numbers) else panic("a sequence without limits was built")

  // allow(slow-guard): it only loops over the sequence's shapes, once for each test.
  sequence_builder.build(edit rng, sequence_builder.Request {
    length,
    low,
    high,
    shapes: demand.shapes,
    values,
  })
}

fn build_graph(
  edit rng: Rng,
  demand: GraphDemand,
  numbers: [Int],
  binary_tree: BinaryTree,
) -> Graph {
  graph_builder.build(edit rng, graph_builder.Request {
    vertices: Int(demand.slot.vertices.value(numbers)),
    edges: Int(demand.slot.edges.value(numbers)),
    shapes: demand.shapes,
    binary_tree,
  })
}
