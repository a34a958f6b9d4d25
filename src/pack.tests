import ./syntax/parser

const two_groups = "task abc\ninput\n line n\ngroup 1 points 30\n n <= 5\ngroup 2 points 70"

test "each different input is written once, and the numbering has no gaps" (values: List<u8>) {
  var pack = Pack(parser.parse(two_groups))
  files = values.filter_map(value => pack.add("", Input { numbers: [value] }))

  expect files.map(file => file.text) == Set.of(values).map(value => "{value}\n")
  for at, file in files { expect file.name == "in/abc{(at + 1).zero_pad(3)}.in" }
}

test "a test keeps all its origins, and joins all its groups" {
  var pack = Pack(parser.parse(two_groups))
  for (origin, n) in [("a", 6), ("b", 5), ("c", 6)] { _ = pack.add(origin, Input { numbers: [n] }) }

  expect pack.tests_in(0).map(test => test.origins) == [["b"]]
  expect pack.tests_in(1).map(test => test.origins) == [["a", "c"], ["b"]]
}
