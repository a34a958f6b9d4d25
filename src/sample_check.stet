// Finds a sample that no group would score, and says what each group has against it.
import ./description { Description }
import ./layout { Input }
import ./limits { meets_all, obeys }
import ./scope { Scope }

// Returns the message that refuses the first such sample. There's a scope for each group.
pub fn find_misfit(description: Description, scopes: [Scope]) -> Text? {
  claim if result is none {
    every sample in description.samples {
      meets_all(sample.input, description.limits)
        and any group in description.groups { meets_all(sample.input, group.limits) }
    }
  }

  for at, sample in description.samples {
    if not description.groups_of(sample.input).is_empty() { continue }

    var message = "line {sample.line}: sample {at + 1} fits no group:"
    for place, group in description.groups {
      message.add("\nin group {group.name}, {objection_to(sample.input, scopes[place])}")
    }

    return message
  }

  none
}

// Says why an input isn't in the scope.
fn objection_to(input: Input, scope: Scope) -> Text {
  excess = find_excess(input, scope)
  for limit in scope.limits {
    for rule in limit.rules {
      // Blaming a shape would send the coach to mend the edges, which can't help while a number is
      // too large. With `m <= 20`, no edges connect 50 vertices, so it's n that has to change.
      if excess is not none and rule is :graph_is(_, _) { continue }
      if not obeys(input, rule) { return "it breaks line {limit.line}: {limit.text}" }
    }
  }

  number = excess else panic("the input meets all of the group's limits")
  "`{scope.demands.numbers[number]}` can be at most {scope.largest[number]}"
}

// Finds a number that's larger than in any input of the scope.
fn find_excess(input: Input, scope: Scope) -> Size? {
  for number, largest in scope.largest {
    if input.numbers[number] > largest { return number }
  }

  none
}
