import ./layout { Amount, Layout, SequenceSlot }
import ./limits { Limit, Rule }
import ./sequences { Shape }

// Builds an input of one sequence, with items from -3 to 255, and returns those.
fn built(seed: Int, length: Size, shapes: [Shape], values: Values = :spread) -> List<Int> {
  layout = Layout { sequences: [SequenceSlot { name: "a", length: Amount { offset: length } }] }
  range: List<Rule> = [:items_at_least(0, -3), :items_at_most(0, Amount { offset: 255 })]
  rules = range + shapes.map(shape => Rule.sequence_is(0, shape))
  demands = Demands(layout, [Limit { line: 1, text: "", rules }])

  var rng = random.new(seed)
  build(edit rng, demands, [], values, :balanced).sequences[0]
}

test "each shape is built, within its range" (seed: Int, length: u8, shape: Shape, values: Values) {
  items = built(seed, length, [shape], values)
  expect items.size == length and items.all(item => -3 <= item <= 255)
  expect sequences.has_shape(items, shape)
}

test "a nearly sorted permutation has all the disorder that it may" (seed: Int) {
  shapes: List<Shape> = [:nearly_sorted(9), :permutation, :nearly_sorted(5)]
  items = built(seed, 40, shapes)
  expect shapes.all(shape => sequences.has_shape(items, shape))
  expect not sequences.has_shape(items, :nearly_sorted(4))
}
