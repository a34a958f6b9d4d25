// Gathers what a list of limits asks of each part of an input.
import ./graphs
import ./layout { Amount, Comparison, GraphSlot, Layout, SequenceSlot }
import ./limits { Limit }
import ./rows { RowSpace }
import ./sequences
import ./ties { Tie }

// Says that `smaller <= larger`.
pub data NumberLimit { smaller: Amount, larger: Amount }

// Says that `item + gap <= amount`. The gap comes from the comparisons that carried the limit here.
pub data High { amount: Amount, gap: i128 = 0 }

pub data SequenceDemand {
  slot: SequenceSlot,
  lows: List<i128> = [],
  highs: List<High> = [],
  shapes: List<sequences.Shape> = [],
}

pub data GraphDemand { slot: GraphSlot, shapes: List<graphs.Shape> = [] }

pub data Demands {
  numbers: List<Text>,
  number_limits: List<NumberLimit> = [],
  sequences: List<SequenceDemand>,
  comparisons: List<Comparison> = [],
  ties: List<Tie> = [],
  graphs: List<GraphDemand>,
}

pub fn Demands.new(layout: Layout, limits: [Limit]) -> Demands {
  var demands = Demands {
    numbers: layout.numbers,
    sequences: layout.sequences.map(slot => SequenceDemand { slot }),
    graphs: layout.graphs.map(slot => GraphDemand { slot }),
  }

  for rule in limits.flat_map(limit => limit.rules) {
    match rule {
      :at_most(smaller, larger) => demands.number_limits.push(NumberLimit { smaller, larger })
      :items_at_least(sequence, low) => demands.sequences[sequence].lows.push(low)
      :items_at_most(sequence, amount) => demands.sequences[sequence].highs.push(High { amount })
      :items_compared(comparison) => demands.comparisons.push(comparison)
      :sequence_is(sequence, shape) => demands.sequences[sequence].add_shape(shape)
      :graph_is(graph, shape) => demands.graphs[graph].shapes.push(shape)
    }
  }

  for tie in ties.find(demands.comparisons) { demands.add_tie(tie) }
  demands
}

// Carries limits through the tie. After that, any item within one sequence's limits is part of some
// row, so each sequence can be solved for as if it stood alone.
fn Demands.add_tie(edit self, tie: Tie) {
  stated = tie.sequences.map(sequence => @sequences[sequence])
  for from, smaller in tie.sequences {
    for to, larger in tie.sequences {
      if from != to and tie.gap(from, to) is some(gap) {
        for low in stated[from].lows { @sequences[larger].lows.push(low + gap) }
        for high in stated[to].highs { @sequences[smaller].highs.push(High { ..high, gap }) }
      }
    }
  }

  if tie.is_contradictory {
    @number_limits.push(NumberLimit {
      smaller: stated[0].slot.length,
      larger: Amount { offset: 0 },
    })
  }

  @ties.push(tie)
}

// A permutation is just distinct items from 1 to its length. It's spelled out here, so that neither
// the constraints nor the builders have to know of it.
fn SequenceDemand.add_shape(edit self, shape: sequences.Shape) {
  if shape is :permutation {
    @shapes.push(:distinct)
    @lows.push(1)
    @highs.push(High { amount: @slot.length })
  } else {
    @shapes.push(shape)
  }
}

pub fn Demands.require_item(edit self, sequence: Size) {
  length = @sequences[sequence].slot.length
  @number_limits.push(NumberLimit { smaller: Amount { offset: 1 }, larger: length })
}

fn High.value(self, numbers: [Int]) -> i128 { @amount.value(numbers) - @gap }

// Returns whether the items have a lower and an upper limit, within 64 bits. A limit that's only
// carried past the far end of Int counts, and leaves no room for an item.
pub fn SequenceDemand.is_limited(self, numbers: [Int]) -> Bool {
  @lows.any(low => low >= Int.min_value())
    and @highs.any(high => high.value(numbers) <= Int.max_value())
    and @highs.all(high => high.amount.value(numbers) >= Int.min_value())
}

// Returns the lowest and the highest value that an item may have, or none if one isn't an Int.
pub fn SequenceDemand.value_range(self, numbers: [Int]) -> (Int, Int)? {
  high = try @highs.map(limit => limit.value(numbers)).min()
  (try Int.of(try @lows.max()), try Int.of(high))
}

pub fn Demands.tie_of(self, sequence: Size) -> read Tie? {
  @ties.first_where(tie => tie.sequences.has(sequence))
}

pub fn Demands.column_shapes(self, tie: Tie) -> List<List<sequences.Shape>> {
  tie.sequences.map(sequence => @sequences[sequence].shapes)
}

pub fn Demands.row_count(self, tie: Tie, numbers: [Int]) -> Int {
  Int(@sequences[tie.sequences[0]].slot.length.value(numbers))
}

// The numbers have to give the tie at least one row.
pub fn Demands.row_space(self, tie: Tie, numbers: [Int]) -> RowSpace {
  ranges = tie.sequences.map(sequence => {
    @sequences[sequence].value_range(numbers) else panic("a sequence without limits was built")
  })

  RowSpace { tie, lowest: ranges.map(range => range.0), highest: ranges.map(range => range.1) }
}
