// These tests list every small graph and sequence. For every combination of shapes, a request has
// to be refused if none of them meets it, and built correctly if one does.
import random
import ./constraints
import ./graph_builder { BinaryTree }
import ./graphs { Edge, Graph }
import ./input_builder
import ./layout { Input }
import ./limits { Rule }
import ./sequence_builder { Values }

// Returns a bit for each rule that the input obeys.
fn obeyed(input: Input, rules: [Rule]) -> Int {
  var bits = 0
  for at, rule in rules {
    if limits.obeys(input, rule) { bits |= 1 << at }
  }

  bits
}

fn check_every_combination(layout: Layout, always: [Rule], rules: [Rule], all_inputs: [Input]) {
  possible = Set.of(all_inputs.map(input => obeyed(input, rules)))
  var rng = random.new(1)
  for wanted in 0..(1 << rules.size) {
    var limit = Limit { line: 1, text: "", rules: always }
    for at, rule in rules {
      if (wanted >> at) & 1 == 1 { limit.rules.push(rule) }
    }

    demands = Demands(layout, [limit])
    is_possible = possible.any(bits => bits & wanted == wanted)
    expect (constraints.solve(demands) is not none, limit.rules) == (is_possible, limit.rules)
    if not is_possible { continue }

    for values in Values.all {
      for binary_tree in BinaryTree.all {
        input = input_builder.build(edit rng, demands, [], values, binary_tree)
        expect layout.fits(input) and limits.meets_all(input, [limit])
      }
    }
  }
}

// Lists every way to make `length` choices from 0..choices, or just those that never fall.
fn all_lists(length: Int, choices: Int, is_sorted: Bool) -> List<List<Int>> {
  if length == 0 { return [[]] }

  var lists = List<List<Int>>()
  for start in all_lists(length - 1, choices, is_sorted) {
    first = if is_sorted { start.last() else 0 } else { 0 }
    for next in first..choices { lists.push(start + [next]) }
  }

  lists
}

test "a graph is refused only if there is none" {
  set_time_limit(120s)
  vertices = each(1..=5)
  count = each(0..=7)
  if vertices == 5 and count > 5 { return }  // There would be a million graphs.

  inputs = all_lists(count, vertices * vertices, is_sorted: true).map(codes => {
    edges = codes.map(code => Edge { from: code / vertices, to: code % vertices })
    Input { graphs: [Graph { vertices, edges }] }
  })

  slot = GraphSlot {
    name: "g",
    vertices: Amount { offset: vertices },
    edges: Amount { offset: count },
  }

  rules = graphs.Shape.all.map(shape => Rule.graph_is(0, shape))
  check_every_combination(Layout { graphs: [slot] }, [], rules, inputs)
}

test "a sequence is refused only if there is none" {
  set_time_limit(120s)
  length = each(0..=5)
  low = each(0..=2)
  high = each(0..=5)

  inputs = all_lists(length, high - low + 1, is_sorted: false)
    .map(steps => { Input { sequences: [steps.map(step => low + step)] } })
  var shapes: List<sequences.Shape> = [:sorted, :reversed, :constant, :distinct, :permutation]
  for most in 1..=4 { shapes.push(:nearly_sorted(most)) }
  check_every_combination(
    Layout { sequences: [SequenceSlot { name: "a", length: Amount { offset: length } }] },
    [:items_at_least(0, low), :items_at_most(0, Amount { offset: high })],
    shapes.map(shape => Rule.sequence_is(0, shape)),
    inputs,
  )
}

test "limits carry through comparisons, to items and on to numbers" {
  n = Amount { number: 0 }
  layout = Layout {
    numbers: ["n"],
    sequences: ["l", "r"].map(name => SequenceSlot { name, length: Amount { offset: 1 } }),
  }

  rules: List<Rule> = [
    :items_at_least(0, 1),
    :items_compared(Comparison { smaller: 0, larger: 1, gap: 1 }),
    :items_at_most(1, n),
  ]
  demands = Demands(layout, [Limit { line: 1, text: "1 <= l < r <= n", rules }])
  expect demands.sequences.filter_map(sequence => sequence.value_range([9])) == [(1, 8), (2, 9)]
  expect constraints.solve(demands) is some(space) and space.lowest == [2]
}

// Tries every combination of some comparisons and these shapes, on two columns with items in 0..=3.
fn check_pair(length: Size, shapes: [Rule]) {
  columns = all_lists(length, 4, is_sorted: false)
  inputs = columns.flat_map(first => columns.map(second => Input { sequences: [first, second] }))
  slots = ["l", "r"].map(name => SequenceSlot { name, length: Amount { offset: length } })

  var always = List<Rule>(), rules = copy shapes
  for smaller in 0..2 {
    always.append([:items_at_least(smaller, 0), :items_at_most(smaller, Amount { offset: 3 })])
    for gap in -1..=1 {
      rules.push(:items_compared(Comparison { smaller, larger: 1 - smaller, gap: gap + smaller }))
    }
  }

  check_every_combination(Layout { sequences: slots }, always, rules, inputs)
}

test "a pair in which one has shapes is refused only if there is none" {
  set_time_limit(120s)
  shapes: List<sequences.Shape> = [
    :sorted,
    :reversed,
    :constant,
    :distinct,
    :permutation,
    :nearly_sorted(2),
  ]
  shaped = each(0..2)
  check_pair(each(0..=3), shapes.map(shape => Rule.sequence_is(shaped, shape)))
}

test "a pair of sorted sequences is refused only if there is none" {
  check_pair(each(0..=3), [:sequence_is(0, :sorted), :sequence_is(1, :sorted)])
}
