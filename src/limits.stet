// The limits of a task, a group or a case, and whether an input meets them.
import ./graphs
import ./layout { Amount, Comparison, Difference, Input }
import ./sequences

pub type Rule =
  | at_most(smaller: Amount, larger: Amount)
  | items_at_least(sequence: Size, low: Int)
  | items_at_most(sequence: Size, high: Amount)
  | items_compared(Comparison)
  | sequence_is(sequence: Size, shape: sequences.Shape)
  | graph_is(graph: Size, shape: graphs.Shape)

// One line of the description. `1 <= n <= 9` has two rules.
pub data Limit { line: Int, text: Text, rules: List<Rule> }

// Returns the sequences whose items the rule limits from below or above.
pub fn Rule.limited_sequences(self) -> List<Size> {
  match self {
    :items_at_least(sequence, _) | :items_at_most(sequence, _) => [sequence]
    :items_compared(comparison) => [comparison.smaller, comparison.larger]
    :at_most(_, _) | :sequence_is(_, _) | :graph_is(_, _) => []
  }
}

// Judges an input by its contents alone, whatever it was built for.
pub fn obeys(input: Input, rule: Rule) -> Bool {
  claim result == match rule {
    :at_most(smaller, larger) => smaller.value(input.numbers) <= larger.value(input.numbers)
    :items_at_least(sequence, low) => not any item in input.sequences[sequence] { item < low }
    :items_at_most(sequence, high) => not any item in input.sequences[sequence] {
      item > high.value(input.numbers)
    }
    :items_compared(comparison) => every row, item in input.sequences[comparison.smaller] {
      input.sequences.get(comparison.larger) is some(others)
        and others.get(row) is some(other)
        and item + comparison.gap <= other
    }
    :sequence_is(sequence, shape) => sequences.is_shaped(input.sequences[sequence], shape)
    :graph_is(graph, shape) => input.graphs[graph].has_shape(shape)
  }

  match rule {
    :at_most(smaller, larger) => smaller.value(input.numbers) <= larger.value(input.numbers)
    :items_at_least(sequence, low) => input.sequences[sequence].all(item => item >= low)
    :items_at_most(sequence, high) => {
      highest = high.value(input.numbers)
      input.sequences[sequence].all(item => item <= highest)
    }
    :items_compared(comparison) => holds_in_every_row(input, comparison)
    :sequence_is(sequence, shape) => sequences.has_shape(input.sequences[sequence], shape)
    :graph_is(graph, shape) => input.graphs[graph].has_shape(shape)
  }
}

fn holds_in_every_row(input: Input, comparison: Comparison) -> Bool {
  for row in 0..input.sequences[comparison.smaller].size {
    if input.difference(comparison.smaller, comparison.larger, row) < comparison.gap {
      return false
    }
  }

  true
}

pub fn has_row_with(input: Input, difference: Difference) -> Bool {
  claim result == any row, item in input.sequences[difference.from] {
    input.sequences.get(difference.to) is some(others)
      and others.get(row) is some(other)
      and other - item == difference.value
  }

  for row in 0..input.sequences[difference.from].size {
    if input.difference(difference.from, difference.to, row) == difference.value { return true }
  }

  false
}

pub fn meets_all(input: Input, limits: [Limit]) -> Bool {
  claim if every limit in limits {
    every rule in limit.rules { obeys(input, rule) returns _ }
  } {
    result == every limit in limits {
      every rule in limit.rules { obeys(input, rule) }
    }
  }

  limits.all(limit => limit.rules.all(rule => obeys(input, rule)))
}
