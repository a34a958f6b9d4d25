// Accepts a list of limits that tests can be built for, or says why there can't be any.
import random { Rng }
import ./constraints
import ./demands { Demands }
import ./differences
import ./draws
import ./graphs
import ./layout { Difference, Layout }
import ./limits { Limit }
import ./solver { GaveUp, Space }
import ./tie_builder

pub type Problem =
  | conflict(List<Limit>)
  | no_items(name: Text, clash: List<Limit>)
  | unsupported(shapes: List<Limit>)  // Tied sequences mix shapes, which may well be possible.
  | unlimited(name: Text)
  | too_large(name: Text, size: i128)
  | unsettled  // The solver gave up, so there may be an input that's too large, or none at all.

// The numbers that a list of limits allows. An input can be built for each choice of them.
pub type Scope {
  pub readonly limits: List<Limit>,
  pub readonly demands: Demands,
  pub readonly smallest: List<Int>,
  pub readonly largest: List<Int>,
  pub readonly differences: List<(Text, Difference)>,  // The extreme ones, such as `max r-l`.
  space: Space,
  sizes: List<Size>,  // The numbers that count items, vertices or edges.
}

pub fn Scope.new(layout: Layout, limits: [Limit]) -> Scope {
  claim if succeeds { result.limits == limits }

  settle(layout, limits) catch GaveUp(_) { fail Problem.unsettled }
}

fn settle(layout: Layout, limits: [Limit]) -> Scope {
  claim if succeeds { result.limits == limits }

  demands = Demands(layout, limits)

  // This comes first, so that a mix is never called impossible.
  check_is_supported(demands, limits)
  var space = constraints.solve(demands) else fail Problem.conflict(narrow_conflict(layout, limits))

  var smallest = List<Int>(), largest = List<Int>()
  for number, name in layout.numbers {
    smallest.push(Int.of(space.lowest[number]) else fail Problem.unlimited(name))
    highest = Int.of(space.find_highest(number)) else fail Problem.unlimited(name)
    largest.push(highest)

    // Ruling out a value can take a step for each one above it, so spare later searches that.
    space.cap(number, highest)
  }

  for sequence in demands.sequences {
    if not sequence.is_limited(largest) { fail Problem.unlimited(sequence.slot.name) }
  }

  var sizes = List<Size>()
  for (name, amount) in layout.sizes() {
    size = amount.value(largest)
    if size > graphs.max_size { fail Problem.too_large(name, size) }
    if amount.number is some(number) { sizes.push_unique(number) }
  }

  if find_item_clash(layout, limits, largest) is some(problem) { fail problem }

  // Raising a number never rules out a row, so the largest numbers allow every row that any do.
  extremes = differences.find_extremes(demands, largest)
  Scope { limits, demands, smallest, largest, differences: extremes, space, sizes }
}

fn check_is_supported(demands: Demands, limits: [Limit]) {
  for tie in demands.ties {
    if tie_builder.supports(demands.column_shapes(tie)) { continue }

    fail Problem.unsupported(limits.filter(limit => {
      limit.rules.any(rule => rule is :sequence_is(sequence, _) and tie.sequences.has(sequence))
    }))
  }
}

// Looks for a sequence that's always empty, though the numbers and shapes would let it have an
// item.
fn find_item_clash(layout: Layout, limits: [Limit], largest: [Int]) -> Problem? {
  numbers_and_shapes = limits.map(limit => {
    Limit { ..limit, rules: limit.rules.filter(rule => rule.limited_sequences().is_empty()) }
  })

  var first: Problem? = none
  for sequence, slot in layout.sequences {
    if slot.length.value(largest) > 0 { continue }
    if not is_possible(layout, numbers_and_shapes, item_in: sequence) { continue }

    // One column's limits empty those beside it too, so name the sequence whose own limits clash.
    clash = narrow_conflict(layout, limits, item_in: sequence)
    problem = Problem.no_items(slot.name, clash)
    if clash.any(limit => limit.rules.any(rule => rule.limited_sequences().has(sequence))) {
      return problem
    }

    if first is none { first = problem }
  }

  first
}

// Returns whether some input meets the limits, and has an item in the sequence if one is given.
fn is_possible(layout: Layout, limits: [Limit], item_in: Size?) -> Bool {
  var demands = Demands(layout, limits)
  if item_in is some(sequence) { demands.require_item(sequence) }
  constraints.solve(demands) is not none
}

// Drops limits that can't all hold, until each one that's left is needed for the conflict. A
// limit also stays if the solver gives up without it.
fn narrow_conflict(layout: Layout, limits: [Limit], item_in: Size? = none) -> List<Limit> {
  var needed = copy limits
  for at in reverse 0..limits.size {
    others = needed[..at] + needed[at + 1..]
    is_needed = is_possible(layout, others, item_in) catch GaveUp(_) { true }
    if not is_needed { needed = others }
  }

  needed
}

// The message may have several lines.
pub fn Problem.message(self) -> Text {
  match self {
    :conflict([]) => "no input has the sizes that the input section gives"
    :conflict(limits) => "no input meets all of these:{list_lines(limits)}"
    :no_items(name, clash) =>
      "no input meets all of these and has an item in `{name}`:{list_lines(clash)}"
    :unsupported(shapes) => "this mix of shapes is not supported. Among sequences that "
      + "comparisons tie together, one may have any shapes, or several may be just `sorted`:"
      + list_lines(shapes)
    :unlimited(name) => "`{name}` needs a lower and an upper limit, within 64 bits"
    :too_large(name, size) => "`{name}` could have a size of {size}, and at most 2^30 can be built"
    :unsettled => "the limits leave room for a graph with more than 2^30 edges, which can't be "
      + "built, and it can't be settled quickly whether one fits, so give tighter limits"
  }
}

fn list_lines(limits: [Limit]) -> Text {
  limits.map(limit => "\n  line {limit.line}: {limit.text}").join("")
}

// Makes every other size as large as it can be, then this number as small as they allow, and then
// the rest large. For a graph's m that gives a sparse graph, and for its n a dense one.
pub fn Scope.largest_with_least(self, number: Size) -> List<Int> {
  var space = copy @space
  for size in @sizes {
    if size != number { space.maximize(size) }
  }

  space.minimize(number)
  for other in 0..@largest.size { space.maximize(other) }
  space.lowest.map(value => Int(value))
}

// A parameter is a number that isn't a size.
pub fn Scope.has_parameters(self) -> Bool { @sizes.size < @largest.size }

// Sizes are chosen first, so that a parameter such as k <= n doesn't skew them.
pub fn Scope.random_numbers(self, edit rng: Rng, is_full_size: Bool = false) -> List<Int> {
  var order = copy @sizes, space = copy @space
  if is_full_size {
    for size in @sizes { space.maximize(size) }
  }

  for number in 0..@largest.size { order.push_unique(number) }
  for number in order {
    floor = draws.between(edit rng, Int(space.lowest[number]), Int(space.highest(number)))
    space.raise(number, floor)
    space.minimize(number)
  }

  space.lowest.map(value => Int(value))
}
