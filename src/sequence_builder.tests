fn built(seed: Int, request: Request) -> List<Int> {
  var rng = random.new(seed)
  build(edit rng, request)
}

test "each shape is built, within its range" (seed: Int, length: u8, shape: Shape, values: Values) {
  items = built(seed, Request { length, low: -3, high: 255, shapes: [shape], values })
  expect items.size == length and items.all(item => -3 <= item <= 255)
  expect sequences.has_shape(items, shape)
}

test "extreme values are as extreme as the shapes allow" (seed: Int) {
  request = Request { length: 3, low: 1, high: 99, shapes: [], values: :highest }
  expect built(seed, request) == [99, 99, 99]
  expect built(seed, Request { ..request, shapes: [:distinct, :reversed] }) == [99, 98, 97]
  expect built(seed, Request { ..request, shapes: [:distinct, :sorted], values: :lowest })
    == [1, 2, 3]
}

test "a nearly sorted permutation has all the disorder that it may" (seed: Int) {
  shapes: List<Shape> = [:nearly_sorted(9), :permutation, :nearly_sorted(5)]
  items = built(seed, Request { length: 40, low: 1, high: 99, shapes })
  expect shapes.all(shape => sequences.has_shape(items, shape))
  expect not sequences.has_shape(items, :nearly_sorted(4))
}

test "a sequence with no shape is in no order" {
  items = built(1, Request { length: 100, low: 1, high: 1000, shapes: [] })
  expect not sequences.has_shape(items, each(:reversed, :nearly_sorted(90)))
}
