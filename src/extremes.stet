// The extremes of a group: how far its limits, taken together, let each part of an input go.
import ./layout { Difference, Input }
import ./limits { Limit, has_row_with, meets_all }
import ./plan { GroupPlan }

pub type Target =
  | number(number: Size, value: Int)
  | item(sequence: Size, value: Int)
  | difference(Difference)
  | corner(numbers: List<Int>, limits: List<Limit>)

pub data Extreme { group: Size, name: Text, target: Target }

pub fn list(plans: [GroupPlan]) -> List<Extreme> {
  // Each row is under the group that it was worked out for, and none is left out.
  claim every extreme in result {
    extreme.group < plans.size and targets(plans[extreme.group]).has((extreme.name, extreme.target))
  }

  claim every group, plan in plans {
    every (name, target) in targets(plan) { result.has(Extreme { group, name, target }) }
  }

  var extremes = List<Extreme>()
  for group, plan in plans {
    for (name, target) in targets(plan) { extremes.push(Extreme { group, name, target }) }
  }

  extremes
}

fn targets(plan: GroupPlan) -> List<(Text, Target)> {
  // There's a row for both ends of each number and difference, and one for each case, with that
  // case's limits.
  claim every number, name in plan.scope.demands.numbers {
    plan.scope.smallest.get(number) is some(low)
      and result.has(("min {name}", :number(number, low)))
      and plan.scope.largest.get(number) is some(high)
      and result.has(("max {name}", :number(number, high)))
  }

  claim every (name, difference) in plan.scope.differences {
    result.has((name, :difference(difference)))
  }

  claim if plan.scope.largest.size > 1 {
    result.has(("all at max", :corner(plan.scope.largest, [])))
  }

  claim every planned in plan.cases {
    result.has(("largest {planned.case.name}", :corner(planned.scope.largest, planned.case.limits)))
  }

  scope = plan.scope
  var found = List<(Text, Target)>()
  for number, name in scope.demands.numbers {
    found.push(("min {name}", :number(number, scope.smallest[number])))
    found.push(("max {name}", :number(number, scope.largest[number])))
  }

  for at, sequence in scope.demands.sequences {
    if sequence.slot.length.value(scope.largest) == 0 { continue }  // It never has any items.

    (low, high) = sequence.value_range(scope.largest) else panic("a Scope limits every sequence")
    found.push(("min {sequence.slot.name}", :item(at, low)))
    found.push(("max {sequence.slot.name}", :item(at, high)))
  }

  for (name, difference) in scope.differences { found.push((name, :difference(difference))) }
  if scope.largest.size > 1 { found.push(("all at max", :corner(scope.largest, []))) }
  for planned in plan.cases {
    found.push(("largest {planned.case.name}", :corner(planned.scope.largest, planned.case.limits)))
  }

  found
}

pub fn Target.is_reached_by(self, input: Input) -> Bool {
  claim if self is :number(number, value) { result == (input.numbers.get(number) == value) }
  claim if self is :item(sequence, value) {
    result == any item in input.sequences[sequence] { item == value }
  }

  claim if self is :difference(difference) { result == has_row_with(input, difference) }

  // The right size isn't enough: a large path is never listed as the largest star.
  claim if self is :corner(numbers, limits) {
    result == (input.numbers == numbers and meets_all(input, limits))
  }

  match self {
    :number(number, value) => input.numbers[number] == value
    :item(sequence, value) => input.sequences[sequence].has(value)
    :difference(difference) => has_row_with(input, difference)
    :corner(numbers, limits) => input.numbers == numbers and meets_all(input, limits)
  }
}
