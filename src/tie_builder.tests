import ./layout { Comparison }

// Asks for 3000 rows with 1 <= l <= m <= r <= 10^5.
fn chain(shapes: [List<Shape>]) -> Request {
  tie = ties.find([0, 1].map(smaller => Comparison { smaller, larger: smaller + 1, gap: 0 }))[0]
  Request { length: 3000, space: RowSpace { tie, lowest: [1; 3], highest: [100_000; 3] }, shapes }
}

fn built(request: Request) -> List<Row> {
  var rng = random.new(1)
  rows = build(edit rng, request)
  expect rows.size == request.length and rows.all(row => 1 <= row[0] <= row[1] <= row[2] <= 100_000)
  for column, shapes in request.shapes {
    expect shapes.all(shape => sequences.has_shape(rows.map(row => row[column]), shape))
  }

  rows
}

fn falls(rows: [Row], column: Size) -> Int {
  List.filled_by(rows.size - 1, at => at).count(at => rows[at][column] > rows[at + 1][column])
}

const mixes: List<List<List<Shape>>> = [
  [[], [], []],
  [[:sorted], [], []],
  [[:distinct], [], []],
  [[], [], [:distinct, :reversed]],
  [[], [], [:nearly_sorted(5)]],
  [[:sorted], [], [:sorted]],
]

test "shapes don't push rows toward either end, or order a column that has none" {
  rows = built(chain(each(mixes)))
  for column in 0..3 {
    expect (rows.sum(row => row[column]) / rows.size - 25_000 * (column + 1)).abs() < 1500
  }

  expect 1400 < falls(rows, 1) < 1600
}

test "the columns beside a constant one are still random" {
  rows = built(chain([[], [:constant], []]))
  expect 1400 < falls(rows, each(0, 2)) < 1600
}

test "extreme items are as extreme as the shapes and the comparisons allow" {
  request = Request { ..chain([[], [:distinct, :sorted], []]), length: 2 }
  expect built(Request { ..request, values: :lowest }) == [[1, 1, 1], [1, 2, 2]]
  expect built(Request { ..request, values: :highest })
    == [[99_999, 99_999, 100_000], [100_000, 100_000, 100_000]]
}

test "every row has a difference that's asked for, or some row if there are shapes" {
  shapes = each(mixes + [[[:constant], [], []]])
  value = each(0, 500, 99_999)
  rows = built(Request {
    ..chain(shapes),
    length: 300,
    difference: Difference { from: 0, to: 2, value },
  })

  needed = if shapes == mixes[0] { 300 } else { 1 }
  expect rows.count(row => row[2] - row[0] == value) >= needed
  expect Set.of(rows.map(row => row[1])).size > 250
}

test "a difference names sequences by their places in the layout, and not by their columns" {
  tie = ties.find([Comparison { smaller: 7, larger: 4, gap: 0 }])[0]
  space = RowSpace { tie, lowest: [1, 1], highest: [9, 9] }
  difference = Difference { from: 7, to: 4, value: 8 }
  var rng = random.new(1)
  expect build(edit rng, Request { length: 1, space, shapes: [[], []], difference }) == [[9, 1]]
}
