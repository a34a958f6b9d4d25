// Turns demands into constraints on an input's numbers, to find which numbers allow them.
import ./demands { Demands, GraphDemand, SequenceDemand }
import ./layout { Amount }
import ./sequences
import ./solver { Constraint, Curve, Space, Term }

// Returns exactly the numbers for which some input meets the demands, or none if there are none.
// Each tie's shapes have to be a mix that's supported.
pub fn solve(demands: Demands) -> Space? {
  constraints = demands.number_limits.map(limit => at_most(term(limit.smaller), term(limit.larger)))
    + demands.sequences.flat_map(sequence => for_sequence(sequence))
    + demands.graphs.flat_map(graph => for_graph(graph))
  solver.solve(demands.numbers.size, constraints)
}

fn for_sequence(sequence: SequenceDemand) -> List<Constraint> {
  length = term(sequence.slot.length)
  is_distinct = sequence.shapes.has(:distinct)
  var constraints: List<Constraint> = [at_most(constant(0), length)]

  if sequence.lows.max() is some(low) {
    values_needed = if is_distinct {
      length
    } else {
      term(sequence.slot.length, curve: :at_most_one)
    }

    for high in sequence.highs {
      constraints.push(
        at_most(values_needed, term(high.amount, 1 - low - high.gap, :at_least_zero))
      )
    }
  }

  if is_distinct {
    for longest in sequence.shapes.filter_map(shape => longest_if_distinct(sequence, shape)) {
      constraints.push(at_most(length, constant(longest)))
    }
  }

  constraints
}

fn longest_if_distinct(sequence: SequenceDemand, shape: sequences.Shape) -> Int? {
  match shape {
    :constant => 1
    :sorted if sequence.shapes.has(:reversed) => 1
    // Reversing puts every item out of place, apart from the middle one of an odd number.
    :nearly_sorted(most) if sequence.shapes.has(:reversed) => most | 1
    else => none
  }
}

fn for_graph(graph: GraphDemand) -> List<Constraint> {
  vertices = term(graph.slot.vertices)
  edges = term(graph.slot.edges)
  tree_edges = term(graph.slot.vertices, -1)
  pairs = term(graph.slot.vertices, curve: :pairs)

  var constraints: List<Constraint> = [at_most(constant(1), vertices), at_most(constant(0), edges)]
  for shape in graph.shapes {
    constraints.append(match shape {
      :loopless | :dag => [at_most(term(graph.slot.edges, curve: :at_most_one), tree_edges)]
      :simple => [at_most(edges, pairs)]
      :connected => [at_most(tree_edges, edges)]
      :complete => equal(edges, pairs)
      :cycle => equal(edges, vertices) + [at_most(constant(3), vertices)]
      :tree | :path | :star | :caterpillar | :binary => equal(edges, tree_edges)
    })
  }

  if graph.shapes.has(:star) {
    if graph.shapes.has(:path) { constraints.push(at_most(edges, constant(2))) }
    if graph.shapes.has(:binary) { constraints.push(at_most(edges, constant(3))) }
  }

  constraints
}

fn term(amount: Amount, plus: i128 = 0, curve: Curve = :straight) -> Term {
  Term { number: amount.number, offset: plus + amount.offset, curve }
}

fn constant(value: Int) -> Term { Term { offset: value } }

fn at_most(smaller: Term, larger: Term) -> Constraint { Constraint { smaller, larger } }

fn equal(one: Term, other: Term) -> List<Constraint> { [at_most(one, other), at_most(other, one)] }
