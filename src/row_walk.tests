import ./layout { Comparison }
import ./ties

const huge = 1_000_000_000_000_000_000

fn space_of(comparisons: [(Size, Size, i128)], lowest: [Int], highest: [Int]) -> RowSpace {
  found =
    ties.find(comparisons.map(((smaller, larger, gap)) => Comparison { smaller, larger, gap }))
  RowSpace { tie: found[0], lowest, highest }
}

// Draws 4000 rows, in walks of `count` each.
fn many_rows(space: RowSpace, count: Size) -> List<Row> {
  var rng = random.new(1), drawn = List<Row>()
  while drawn.size < 4000 { drawn.append(draw(edit rng, space, count)) }
  drawn
}

fn averages(drawn: [Row], column: Size, share: F64) -> Bool {
  (drawn.sum(row => F64(row[column])) / F64(drawn.size) / F64(huge) - share).abs() < 0.015
}

test "ranges favour neither end, even in a test with one row" {
  drawn = many_rows(space_of([(0, 1, 0)], [1, 1], [huge, huge]), each(1, 4000))
  expect drawn.all(row => 1 <= row[0] <= row[1] <= huge)
  expect averages(drawn, 0, 1.0 / 3.0) and averages(drawn, 1, 2.0 / 3.0)
}

test "short ranges fall all over a long line, and have every length" {
  drawn = many_rows(space_of([(0, 1, 0), (1, 0, -10)], [1, 1], [huge, huge]), 4000)
  for tenth in 0..10 {
    expect 320 < drawn.count(row => row[0] / (huge / 10) == tenth) < 480
  }

  for length in 0..=10 {
    expect 290 < drawn.count(row => row[1] - row[0] == length) < 440
  }
}

test "close columns spread as one, within a loose chain" {
  // a <= b = c <= d <= b+1000, and d <= e.
  space = space_of(
    [(0, 1, 0), (1, 2, 0), (2, 1, 0), (2, 3, 0), (3, 1, -1000), (3, 4, 0)],
    [0; 5],
    [huge; 5],
  )
  drawn = many_rows(space, 4000)
  expect averages(drawn, 0, 0.25) and averages(drawn, 2, 0.5) and averages(drawn, 4, 0.75)
}

test "each row of a small space is as likely as any other" {
  // These are the 10 ways to choose three of five numbers.
  var counts = Map<Row, Int>()
  for row in many_rows(space_of([(0, 1, 1), (1, 2, 1)], [-4, -3, -2], [-2, -1, 0]), 4000) {
    counts.increment(row)
  }

  expect counts.size == 10 and counts.all((_, count) => 330 < count < 470)
}

test "a column can slide across all of Int" {
  space = space_of([(0, 1, 0), (1, 0, 0)], [Int.min_value(); 2], [Int.max_value(); 2])
  expect 1850 < many_rows(space, 4000).count(row => row[0] == row[1] and row[0] < 0) < 2150
}
