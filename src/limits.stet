// The limits of a task, a group or a case, and whether an input meets them.
import ./graphs
import ./layout { Amount, Input }
import ./sequences

pub type Rule =
  | at_most(smaller: Amount, larger: Amount)
  | items_at_least(sequence: Size, low: Int)
  | items_at_most(sequence: Size, high: Amount)
  | sequence_is(sequence: Size, shape: sequences.Shape)
  | graph_is(graph: Size, shape: graphs.Shape)

// One line of the description. `1 <= n <= 9` has two rules.
pub data Limit { line: Int, text: Text, rules: List<Rule> }

// Returns the sequence whose items the rule limits from below or above, if it does.
pub fn Rule.limited_sequence(self) -> Size? {
  match self {
    :items_at_least(sequence, _) | :items_at_most(sequence, _) => sequence
    :at_most(_, _) | :sequence_is(_, _) | :graph_is(_, _) => none
  }
}

// Judges an input by its contents alone, whatever it was built for.
pub fn obeys(input: Input, rule: Rule) -> Bool {
  claim result == match rule {
    :at_most(smaller, larger) => smaller.value(input.numbers) <= larger.value(input.numbers)
    :items_at_least(sequence, low) => not any item in input.sequences[sequence] { item < low }
    :items_at_most(sequence, high) => not any item in input.sequences[sequence] {
      item > high.value(input.numbers)
    }
    :sequence_is(sequence, shape) => sequences.is_shaped(input.sequences[sequence], shape)
    :graph_is(graph, shape) => input.graphs[graph].has_shape(shape)
  }

  match rule {
    :at_most(smaller, larger) => smaller.value(input.numbers) <= larger.value(input.numbers)
    :items_at_least(sequence, low) => input.sequences[sequence].all(item => item >= low)
    :items_at_most(sequence, high) => {
      highest = high.value(input.numbers)
      input.sequences[sequence].all(item => item <= highest)
    }
    :sequence_is(sequence, shape) => sequences.has_shape(input.sequences[sequence], shape)
    :graph_is(graph, shape) => input.graphs[graph].has_shape(shape)
  }
}

pub fn meets_all(input: Input, limits: [Limit]) -> Bool {
  claim if every limit in limits {
    every rule in limit.rules { obeys(input, rule) returns _ }
  } {
    result == every limit in limits {
      every rule in limit.rules { obeys(input, rule) }
    }
  }

  limits.all(limit => limit.rules.all(rule => obeys(input, rule)))
}
