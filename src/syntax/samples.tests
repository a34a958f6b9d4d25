import ./parser

const every_part = """
  task t
  group 1 points 100
  input
    line n m
    graph g vertices n edges m weights w
    line k q
    sequence a length k
    columns x y length q+1

  """

// Below `every_part` and a heading, these are lines 10 to 16.
const typed: List<Text> = ["3 2", "1 2 7", "3 2 5", "3 1", "-4 0 12", "8 9", "6 5"]

fn described(lines: [Text]) -> Text { every_part + "sample\n  " + lines.join("\n  ") + "\n" }

// Returns the samples' files, or the mistake.
fn outcome(text: Str) -> Text {
  parsed = parser.parse(text) catch e { return e.message }
  parsed.samples.map(sample => parsed.layout.render(sample.input)).join("and\n")
}

fn outcome_with(line: Int, text: Str) -> Text {
  var lines = copy typed
  lines[line - 10] = text
  outcome(described(lines))
}

test "each number of a sample goes to its own part" {
  edges: List<Edge> = [Edge { from: 0, to: 1 }, Edge { from: 2, to: 1 }]
  input = Input {
    numbers: [3, 2, 3, 1],
    sequences: [[7, 5], [-4, 0, 12], [8, 6], [9, 5]],
    graphs: [Graph { vertices: 3, edges }],
  }

  expect parser.parse(described(typed)).samples == [Sample { line: 9, input }]
}

test "a sample's file is what was typed" (
  edges: List<(u8, u8, Int)>,
  items: List<Int>,
  rows: List<(Int, Int)>,
) {
  var lines: List<Text> = ["256 {edges.size}"]
  for (from, to, weight) in edges { lines.push("{Int(from) + 1} {Int(to) + 1} {weight}") }
  lines.push("{items.size} {rows.size - 1}")
  lines.push(items.map(item => "{item}").join(" "))
  for (x, y) in rows { lines.push("{x} {y}") }

  expect outcome(described(lines)) == lines.join("\n") + "\n"
}

test "comments, blank lines and extra spaces are ignored, and an empty sequence has no line" {
  text = every_part + "sample # one\n\t1   0 \n\n# k, q\n  # a is empty\n 0\t0#\n     5 6  # x y"
  expect outcome(text.replace("\n", each("\n", "\r\n"))) == "1 0\n0 0\n\n5 6\n"
}

test "a number is a plain decimal integer of 64 bits" {
  ends = "-9223372036854775808 9223372036854775807"
  expect outcome_with(16, ends).ends_with("\n{ends}\n")
  expect outcome_with(16, "007 -0").ends_with("\n7 0\n")

  word = each(
    "2.5 10^9 2*3 1e3 0x1 1_000 1,2 +5 - --5 1-2 n −5".words().list()
      + "9223372036854775808 -9223372036854775809".words().list()
  )
  expect outcome_with(16, "1 {word}")
    == "line 16: `{word}` isn't a plain decimal integer of 64 bits"
}

test "a line with too few or too many numbers is at fault" {
  (line, count, names) = each((10, 2, "n m"), (12, 3, "g"), (14, 3, "a"), (15, 2, "x y"))
  found = count + each(-1, 1)
  expect outcome_with(line, "1 ".repeat(found))
    == "line {line}: expected {count} numbers for `{names}`, and not {found}"
}

test "an edge's ends have to be vertices of its graph" {
  end = each(0, 4, -1, Int.min_value(), Int.max_value())
  expect outcome_with(12, each("{end} 1 5", "1 {end} 5"))
    == "line 12: `g` has no vertex {end}, only 1 to 3"
}

test "a line too many is at fault, and for a missing one the heading is" {
  next = each("", "# 1 2", "sample", "sample 2", "case random", "group", "limits", "task t")
  expect outcome(described(typed) + "\n 1 1\n 1 1\n" + each(next, "nonsense"))
    == "line 18: the sample has a line too many"

  (count, names) = each((0, "n m"), (2, "g"), (4, "a"), (6, "x y"))
  expect outcome(described(typed[..count]) + next)
    == "line 9: the sample is missing a line for `{names}`"
}

test "wherever a line at the margin cuts a sample short, it's named, unless it's a heading" {
  at = each(0..typed.size)
  gap = each("", "\n# a comment\n")
  stray = each(copy typed[at], "nonsense", "samples", "\u{a0}1")
  rest = typed[at + 1..].map(line => "\n  {line}").join("")

  before = described(typed[..at]) + gap
  expect outcome(before + stray + each(rest, rest.replace("\n  ", "\n"), ""))
    == "line {before.count("\n") + 1}: a sample's lines must be indented"
}

test "a line at the margin doesn't hide an earlier mistake, or blame a whole sample" {
  expect outcome(described(["3"]) + "1 2 7") == "line 10: expected 2 numbers for `n m`, and not 1"
  expect outcome(described(typed) + "1 1").starts_with("line 17: expected task, seed,")
}

test "a size that no input can have is the fault of its number's line" {
  vertices = each(0, -1, graphs.max_size + 1)
  expect outcome_with(10, "{vertices} 2") == "line 10: `g` can't have {vertices} vertices"
  expect outcome_with(10, "3 -1") == "line 10: `g` can't have -1 edges"
  expect outcome_with(13, "-1 1") == "line 13: `a` can't have -1 items"
  expect outcome_with(13, "3 -2") == "line 13: `x y` can't have -1 rows"
  expect outcome_with(13, "3 {Int.max_value()}")
    == "line 13: `x y` can't have 9223372036854775808 rows"
}

test "a huge size costs no more than the lines that were typed" {
  expect outcome_with(13, "3 1000000000000000000")
    == "line 9: the sample is missing a line for `x y`"
  expect outcome_with(13, "1000000000000000000 1").starts_with("line 14: expected 1")
  expect outcome_with(10, "3 1000000000000000000")
    == "line 13: expected 3 numbers for `g`, and not 2"
}

test "the heading stands alone, anywhere after the input section" {
  start = "task t\ninput\n line n\n"
  expect outcome(start + "sample\n 3\nlimits\n n > 0\nsample\n 1\nsample\n 2\ngroup 1 points 1")
    == "3\nand\n1\nand\n2\n"
  expect outcome(start + "sample 1\n 3") == "line 4: unexpected `1`"
  expect outcome("sample\n 3\n" + start) == "line 1: a sample belongs after the input section"
}
