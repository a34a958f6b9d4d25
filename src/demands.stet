// Gathers what a list of limits asks of each part of an input, works out which numbers allow that,
// and builds an input for such numbers.
import random { Rng }
import ./graph_builder { BinaryTree }
import ./graphs
import ./layout { Amount, Comparison, Difference, GraphSlot, Input, Layout, SequenceSlot }
import ./limits { Limit }
import ./rows { RowSpace }
import ./sequence_builder { Values }
import ./sequences
import ./solver { Constraint, Curve, Space, Term }
import ./tie_builder
import ./ties { Tie }

// Says that `item + gap <= amount`. The gap comes from the comparisons that carried the limit here.
pub data High { amount: Amount, gap: i128 = 0 }

pub data SequenceDemand {
  slot: SequenceSlot,
  lows: List<i128> = [],
  highs: List<High> = [],
  shapes: List<sequences.Shape> = [],
}

pub data GraphDemand { slot: GraphSlot, shapes: List<graphs.Shape> = [] }

pub data Demands {
  numbers: List<Text>,
  comparisons: List<Constraint> = [],
  sequences: List<SequenceDemand>,
  item_comparisons: List<Comparison> = [],
  ties: List<Tie> = [],
  graphs: List<GraphDemand>,
}

pub fn Demands.new(layout: Layout, limits: [Limit]) -> Demands {
  var demands = Demands {
    numbers: layout.numbers,
    sequences: layout.sequences.map(slot => SequenceDemand { slot }),
    graphs: layout.graphs.map(slot => GraphDemand { slot }),
  }

  for rule in limits.flat_map(limit => limit.rules) {
    match rule {
      :at_most(smaller, larger) => demands.comparisons.push(at_most(term(smaller), term(larger)))
      :items_at_least(sequence, low) => demands.sequences[sequence].lows.push(low)
      :items_at_most(sequence, amount) => demands.sequences[sequence].highs.push(High { amount })
      :items_compared(comparison) => demands.item_comparisons.push(comparison)
      :sequence_is(sequence, shape) => demands.sequences[sequence].add_shape(shape)
      :graph_is(graph, shape) => demands.graphs[graph].shapes.push(shape)
    }
  }

  for tie in ties.find(demands.item_comparisons) { demands.add_tie(tie) }
  demands
}

// Carries limits through the tie. After that, any item within one sequence's limits is part of some
// row, so each sequence can be solved for as if it stood alone.
fn Demands.add_tie(edit self, tie: Tie) {
  stated = tie.sequences.map(sequence => @sequences[sequence])
  for from, smaller in tie.sequences {
    for to, larger in tie.sequences {
      if from != to and tie.gap(from, to) is some(gap) {
        for low in stated[from].lows { @sequences[larger].lows.push(low + gap) }
        for high in stated[to].highs { @sequences[smaller].highs.push(High { ..high, gap }) }
      }
    }
  }

  if tie.is_contradictory {
    @comparisons.push(at_most(term(stated[0].slot.length), constant(0)))
  }

  @ties.push(tie)
}

// A permutation is just distinct items from 1 to its length.
fn SequenceDemand.add_shape(edit self, shape: sequences.Shape) {
  @shapes.push(shape)
  if shape is :permutation {
    @shapes.push(:distinct)
    @lows.push(1)
    @highs.push(High { amount: @slot.length })
  }
}

pub fn Demands.require_item(edit self, sequence: Size) {
  @comparisons.push(at_most(constant(1), term(@sequences[sequence].slot.length)))
}

// Returns exactly the numbers for which some input meets the demands, or none if there are none.
// Each tie's shapes have to be a mix that's supported.
pub fn Demands.solve(self) -> Space? {
  constraints = @comparisons
    + @sequences.flat_map(sequence => sequence.constraints())
    + @graphs.flat_map(graph => graph.constraints())
  solver.solve(@numbers.size, constraints)
}

fn SequenceDemand.constraints(self) -> List<Constraint> {
  length = term(@slot.length)
  is_distinct = @shapes.has(:distinct)
  var constraints: List<Constraint> = [at_most(constant(0), length)]

  if @lows.max() is some(low) {
    values_needed = if is_distinct { length } else { term(@slot.length, curve: :at_most_one) }
    for high in @highs {
      constraints.push(
        at_most(values_needed, term(high.amount, 1 - low - high.gap, :at_least_zero))
      )
    }
  }

  if is_distinct {
    for longest in @shapes.filter_map(shape => @longest_if_distinct(shape)) {
      constraints.push(at_most(length, constant(longest)))
    }
  }

  constraints
}

fn SequenceDemand.longest_if_distinct(self, shape: sequences.Shape) -> Int? {
  match shape {
    :constant => 1
    :sorted if @shapes.has(:reversed) => 1
    // Reversing puts every item out of place, apart from the middle one of an odd number.
    :nearly_sorted(most) if @shapes.has(:reversed) => most | 1
    else => none
  }
}

fn GraphDemand.constraints(self) -> List<Constraint> {
  vertices = term(@slot.vertices)
  edges = term(@slot.edges)
  tree_edges = term(@slot.vertices, -1)
  pairs = term(@slot.vertices, curve: :pairs)

  var constraints: List<Constraint> = [at_most(constant(1), vertices), at_most(constant(0), edges)]
  for shape in @shapes {
    constraints.append(match shape {
      :loopless | :dag => [at_most(term(@slot.edges, curve: :at_most_one), tree_edges)]
      :simple => [at_most(edges, pairs)]
      :connected => [at_most(tree_edges, edges)]
      :complete => equal(edges, pairs)
      :cycle => equal(edges, vertices) + [at_most(constant(3), vertices)]
      :tree | :path | :star | :caterpillar | :binary => equal(edges, tree_edges)
    })
  }

  if @shapes.has(:star) {
    if @shapes.has(:path) { constraints.push(at_most(edges, constant(2))) }
    if @shapes.has(:binary) { constraints.push(at_most(edges, constant(3))) }
  }

  constraints
}

fn term(amount: Amount, plus: i128 = 0, curve: Curve = :straight) -> Term {
  Term { number: amount.number, offset: plus + amount.offset, curve }
}

fn constant(value: Int) -> Term { Term { offset: value } }

fn at_most(smaller: Term, larger: Term) -> Constraint { Constraint { smaller, larger } }

fn equal(one: Term, other: Term) -> List<Constraint> { [at_most(one, other), at_most(other, one)] }

fn High.value(self, numbers: [Int]) -> i128 { @amount.value(numbers) - @gap }

// Returns whether the items have a lower and an upper limit, within 64 bits. A limit that's only
// carried past the far end of Int counts, and leaves no room for an item.
pub fn SequenceDemand.is_limited(self, numbers: [Int]) -> Bool {
  @lows.any(low => low >= Int.min_value())
    and @highs.any(high => high.value(numbers) <= Int.max_value())
    and @highs.all(high => high.amount.value(numbers) >= Int.min_value())
}

// Returns the lowest and the highest value that an item may have, or none if one isn't an Int.
pub fn SequenceDemand.value_range(self, numbers: [Int]) -> (Int, Int)? {
  high = try @highs.map(limit => limit.value(numbers)).min()
  (try Int.of(try @lows.max()), try Int.of(high))
}

// The numbers have to be one of the solutions, with sizes that can be built.
pub fn Demands.build(
  self,
  edit rng: Rng,
  numbers: [Int],
  values: Values,
  binary_tree: BinaryTree,
  difference: Difference? = none,
) -> Input {
  var input = Input { numbers, sequences: List.filled(@sequences.size, List<Int>()) }
  for at, sequence in @sequences {
    if @tie_of(at) is none {
      input.sequences[at] = sequence.build(edit rng, numbers, values)
    }
  }

  for tie in @ties {
    var request = @tie_request(tie, numbers) else continue
    request.values = values
    if difference is some(wanted) and tie.sequences.has(wanted.from) { request.difference = wanted }

    // allow(slow-guard): it only loops over the tie's shapes, once for each test.
    rows = tie_builder.build(edit rng, request)
    for column, at in tie.sequences { input.sequences[at] = rows.map(row => row[column]) }
  }

  input.graphs = @graphs.map(graph => graph.build(edit rng, numbers, binary_tree))
  input
}

fn Demands.tie_of(self, sequence: Size) -> read Tie? {
  @ties.first_where(tie => tie.sequences.has(sequence))
}

// Returns none if these numbers leave the tie no rows.
fn Demands.tie_request(self, tie: Tie, numbers: [Int]) -> tie_builder.Request? {
  columns = tie.sequences.map(sequence => @sequences[sequence])
  length = Int(columns[0].slot.length.value(numbers))
  if length == 0 { return none }

  ranges = columns.map(column => {
    column.value_range(numbers) else panic("a sequence without limits was built")
  })

  space = RowSpace {
    tie,
    lowest: ranges.map(range => range.0),
    highest: ranges.map(range => range.1),
  }

  tie_builder.Request { length, space, shapes: columns.map(column => column.shapes) }
}

// Names the least and the greatest difference that a row can have with these numbers, for each pair
// of sequences that are compared directly and aren't empty.
pub fn Demands.extreme_differences(self, numbers: [Int]) -> List<(Text, Difference)> {
  pairs = Set.of(@item_comparisons.map(comparison => {
    (min(comparison.smaller, comparison.larger), max(comparison.smaller, comparison.larger))
  }))

  var found = List<(Text, Difference)>()
  for (from, to) in pairs.keys().sorted() {
    tie = @tie_of(from) else panic("a compared sequence is in a tie")
    request = @tie_request(tie, numbers) else continue
    least = request.space.least_difference(tie.column_of(from), tie.column_of(to))
    greatest = -request.space.least_difference(tie.column_of(to), tie.column_of(from))

    name = "{@sequences[to].slot.name}-{@sequences[from].slot.name}"
    found.push(("min {name}", Difference { from, to, value: least }))
    found.push(("max {name}", Difference { from, to, value: greatest }))
  }

  found
}

fn SequenceDemand.build(self, edit rng: Rng, numbers: [Int], values: Values) -> List<Int> {
  length = Int(@slot.length.value(numbers))
  if length == 0 { return [] }

  (low, high) = @value_range(numbers) else panic("a sequence without limits was built")
  sequence_builder.build(edit rng, sequence_builder.Request {
    length,
    low,
    high,
    shapes: @shapes,
    values,
  })
}

fn GraphDemand.build(self, edit rng: Rng, numbers: [Int], binary_tree: BinaryTree) -> graphs.Graph {
  vertices = Int(@slot.vertices.value(numbers))
  edges = Int(@slot.edges.value(numbers))
  graph_builder.build(edit rng, graph_builder.Request {
    vertices,
    edges,
    shapes: @shapes,
    binary_tree,
  })
}
