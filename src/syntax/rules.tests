import /src/layout { GraphSlot }

const n = Amount { number: 0 }

fn rules(text: Str) -> List<Rule> {
  var line = scan.new(text)
  read_rules(edit line, Layout {
    numbers: ["n"],
    sequences: [
      SequenceSlot { name: "a", length: n },
      SequenceSlot { name: "b", length: n },
      SequenceSlot { name: "c", length: Amount { ..n, offset: -1 } },
    ],
    graphs: [GraphSlot { name: "g", vertices: n, edges: n }],
  })
}

fn mistake(text: Str) -> Text {
  _ = rules(text) catch e { return e.message }
  "accepted"
}

fn no_comparison_in(limit: Str) -> Text {
  "expected <=, <, =, > or >= in `{limit}`. Numbers are written like `200000` or `2*10^5`"
}

test "comparisons" {
  five = Amount { offset: 5 }
  expect rules("1 <= a <= n") == [:items_at_least(0, 1), :items_at_most(0, n)]
  expect rules("0 < a < n")
    == [:items_at_least(0, 1), :items_at_most(0, Amount { ..n, offset: -1 })]
  expect rules(each("n >= 5", "n > 4", "4<n")) == [:at_most(five, n)]
  expect rules("n = 5") == [:at_most(n, five), :at_most(five, n)]
}

test "a sequence's name may have a constant added or subtracted" {
  expect rules(each("a+5 <= n", "5 + a <= n", "n > a + 2*2", "a + 6 <= n + 1")) == rules("a <= n-5")
  expect rules(each("1 <= a-2", "a + 1 > 3")) == rules("3 <= a")
  expect rules("a - 10^3 = 1") == rules("a = 1001")
  expect rules("a - 2^63 < 0") == rules("a <= 2^63-1")
  expect mistake(each("a + n <= 5", "2*a <= 5", "1 - a <= 5")).starts_with("an amount is")
  expect mistake("a - 1 <= 2^63-1").contains("64-bit")
  expect mistake("n <= a + 1").contains("has to be a constant")
}

fn compared(smaller: Size, larger: Size, gap: i128) -> Rule {
  :items_compared(Comparison { smaller, larger, gap })
}

test "sequences of the same length may be compared" {
  expect rules("1 <= a <= b <= n")
    == [:items_at_least(0, 1), compared(0, 1, 0), :items_at_most(1, n)]
  expect rules(each("a < b", "b > a", "b >= a+1", "a - 1 <= b - 2")) == [compared(0, 1, 1)]
  expect rules("b = a+10") == [compared(1, 0, -10), compared(0, 1, 10)]
  expect rules("a + 2^63-1 < b - 2^63") == [compared(0, 1, i128(1) << 64)]
  expect mistake("a <= b <= c") == "`b` and `c` can't be compared, as their declared lengths differ"
  expect mistake("a != b") == no_comparison_in("a != b")
  expect mistake("a <= n <= b").contains("has to be a constant")
}

test "shapes" {
  expect rules("g is simple connected") == [:graph_is(0, :simple), :graph_is(0, :connected)]
  expect rules("a is nearly_sorted 3 distinct")
    == [:sequence_is(0, :nearly_sorted(3)), :sequence_is(0, :distinct)]
}

test "mistakes" {
  limit = each("n", "n <= 5, n >= 1", "n != 3", "n <= 1e9")
  expect mistake(limit) == no_comparison_in(limit)
  expect mistake(each("n <= a", "a <= a", "a = n")).contains("has to be a constant")
  expect mistake("g is sorted").contains("isn't a shape of a graph")
  expect mistake("a is tree").contains("isn't a shape of a sequence")
  expect mistake("n is tree") == "`n` isn't declared as a sequence or a graph above"
  expect mistake("g is") == "expected a name"
}

test "wherever a number is written another way, the whole limit is quoted as typed" {
  number = each(
    "200 000|200,000|200.000|200'000|1e5|2E5|2.5|0x10|2·10^5|2×10^5|10⁵|5k|200\u{a0}000".split('|')
      .list()
  )
  limit = each("n <= N", "N >= n", "1<=a<=N", "a  +  N <= b", "1 <= N <= n", "-N < a < 2*N")
    .replace("N", number)
  expect mistake(" \t{limit} ") == no_comparison_in(limit)
}
