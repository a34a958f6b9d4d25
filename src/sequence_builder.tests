fn built(seed: Int, request: Request) -> List<Int> {
  var rng = random.new(seed)
  build(edit rng, request)
}

test "extreme values are as extreme as the shapes allow" (seed: Int) {
  request = Request { length: 3, low: 1, high: 99, shapes: [], values: :highest }
  expect built(seed, request) == [99, 99, 99]
  expect built(seed, Request { ..request, shapes: [:distinct, :reversed] }) == [99, 98, 97]
  expect built(seed, Request { ..request, shapes: [:distinct, :sorted], values: :lowest })
    == [1, 2, 3]
}

test "a sequence with no shape is in no order" {
  items = built(1, Request { length: 100, low: 1, high: 1000, shapes: [] })
  expect not sequences.has_shape(items, each(:reversed, :nearly_sorted(90)))
}
