// Reads a limit, such as `1 <= k < n` or `g is simple connected`.
import scan { Scanner }
import /src/graphs
import /src/layout { Amount, Comparison, Layout, SequenceSlot }
import /src/limits { Rule }
import /src/sequences
import ./amounts { Operand, name_chars, read_name, read_operand }

pub fn read_rules(edit line: Scanner, layout: Layout) -> List<Rule> {
  var ahead = line
  name = ahead.eat_word(name_chars)
  if not ahead.eat_keyword("is", name_chars) { return read_comparisons(edit line, layout) }

  line = ahead
  var rules = List<Rule>()
  loop {
    if layout.find_graph(name) is some(graph) {
      rules.push(:graph_is(graph, read_graph_shape(edit line)))
    } else if layout.find_sequence(name) is some(sequence) {
      rules.push(:sequence_is(sequence, read_sequence_shape(edit line)))
    } else {
      fail line.error("`{name}` isn't declared as a sequence or a graph above")
    }

    if line.skip_to_token() is none { return rules }
  }
}

fn read_graph_shape(edit line: Scanner) -> graphs.Shape {
  name = read_name(edit line)
  graphs.Shape.from_name(name) else {
    known = graphs.Shape.all.map(shape => shape.name).join(", ")
    fail line.error("`{name}` isn't a shape of a graph. Those are: {known}")
  }
}

fn read_sequence_shape(edit line: Scanner) -> sequences.Shape {
  name = read_name(edit line)
  match name {
    "sorted" => :sorted
    "reversed" => :reversed
    "constant" => :constant
    "distinct" => :distinct
    "permutation" => :permutation
    "nearly_sorted" => :nearly_sorted(amounts.read_count(edit line))
    else => {
      known = "sorted, reversed, constant, distinct, permutation, nearly_sorted K"
      fail line.error("`{name}` isn't a shape of a sequence. Those are: {known}")
    }
  }
}

fn read_comparisons(edit line: Scanner, layout: Layout) -> List<Rule> {
  var rules = List<Rule>(), left = read_operand(edit line, layout)
  loop {
    sign = ["<=", ">=", "<", ">", "="].first_where(sign => line.eat_token(sign))
      else fail no_comparison(line)
    right = read_operand(edit line, layout)
    if left is :items(one, _) and right is :items(other, _) {
      check_same_length(line, layout.sequences[one], layout.sequences[other])
    }

    gap = if sign.ends_with("=") { 0 } else { 1 }
    if not sign.starts_with(">") { rules.push(ordered(line, left, right, gap)) }
    if not sign.starts_with("<") { rules.push(ordered(line, right, left, gap)) }

    if line.skip_to_token() is none { return rules }
    left = right
  }
}

// The usual cause is a number such as `200 000` or `1e5`, of which only the start was read.
fn no_comparison(line: Scanner) -> scan.ParseError {
  line.error(
    "expected <=, <, =, > or >= in `{line.text.trim()}`. "
      + "Numbers are written like `200000` or `2*10^5`"
  )
}

fn check_same_length(line: Scanner, one: SequenceSlot, other: SequenceSlot) {
  if one.length != other.length {
    fail line.error(
      "`{one.name}` and `{other.name}` can't be compared, as their declared lengths differ"
    )
  }
}

// Returns the rule that `smaller + gap <= larger`.
fn ordered(line: Scanner, smaller: Operand, larger: Operand, gap: i128) -> Rule {
  match (smaller, larger) {
    (:amount(low), :amount(high)) => :at_most(amounts.shifted(line, low, gap), high)
    (:items(sequence, offset), :amount(high)) =>
      :items_at_most(sequence, amounts.shifted(line, high, -gap - offset))
    (:amount(low), :items(sequence, offset)) if low.number is none =>
      :items_at_least(sequence, amounts.shifted(line, low, gap - offset).offset)
    (:items(low, low_offset), :items(high, high_offset)) if low != high => :items_compared(
      Comparison { smaller: low, larger: high, gap: gap + low_offset - high_offset }
    )
    else => fail line.error(
      "the lower limit of a sequence's items has to be a constant, or another sequence"
    )
  }
}
