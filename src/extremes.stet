// The extremes of a group: how far its limits, taken together, let each part of an input go.
import ./layout { Input }
import ./limits { Limit, meets_all }
import ./plan { GroupPlan }

pub type Target =
  | number(number: Size, value: Int)
  | item(sequence: Size, value: Int)
  | corner(numbers: List<Int>, limits: List<Limit>)

pub data Extreme { group: Size, name: Text, target: Target }

pub fn list(plans: [GroupPlan]) -> List<Extreme> {
  var extremes = List<Extreme>()
  for group, plan in plans {
    for (name, target) in targets(plan) { extremes.push(Extreme { group, name, target }) }
  }

  extremes
}

fn targets(plan: GroupPlan) -> List<(Text, Target)> {
  scope = plan.scope
  var found = List<(Text, Target)>()
  for number, name in scope.demands.numbers {
    found.push(("min {name}", :number(number, scope.smallest[number])))
    found.push(("max {name}", :number(number, scope.largest[number])))
  }

  for at, sequence in scope.demands.sequences {
    if sequence.slot.length.value(scope.largest) == 0 { continue }  // It never has any items.

    (low, high) = sequence.value_range(scope.largest) else panic("a Scope limits every sequence")
    found.push(("min {sequence.slot.name}", :item(at, low)))
    found.push(("max {sequence.slot.name}", :item(at, high)))
  }

  if scope.largest.size > 1 { found.push(("all at max", :corner(scope.largest, []))) }
  for planned in plan.cases {
    found.push(("largest {planned.case.name}", :corner(planned.scope.largest, planned.case.limits)))
  }

  found
}

pub fn Target.is_reached_by(self, input: Input) -> Bool {
  match self {
    :number(number, value) => input.numbers[number] == value
    :item(sequence, value) => input.sequences[sequence].has(value)
    :corner(numbers, limits) => input.numbers == numbers and meets_all(input, limits)
  }
}
