// Lists the tests that a group gets, and builds each one from its recipe.
import random { Rng }
import sha256
import ./graph_builder { BinaryTree }
import ./input_builder
import ./layout { Difference, Input, Layout }
import ./limits { has_row_with, meets_all }
import ./plan { GroupPlan }
import ./scope { Scope }
import ./sequence_builder { Values }

const few_items = 10

// All that is needed to build one test.
pub data Recipe {
  origin: Text,
  scope: Scope,
  numbers: List<Int>,
  values: Values,
  binary_tree: BinaryTree = :balanced,
  difference: Difference? = none,
  rng: Rng,
}

// Names and seeds the recipes of one group.
data Maker { group: Text, seed: Int }

spec fn has_recipe(recipes: [Recipe], scope: Scope, numbers: [Int]) -> Bool {
  any recipe in recipes {
    recipe.scope.limits == scope.limits and recipe.numbers == numbers
  }
}

spec fn has_difference_recipes(recipes: [Recipe], scope: Scope) -> Bool {
  every (_, difference) in scope.differences {
    any recipe in recipes {
      recipe.scope.limits == scope.limits
        and recipe.numbers == scope.largest
        and recipe.difference == difference
    }
  }
}

spec fn has_random_recipe(recipes: [Recipe], scope: Scope, numbers: [Int]) -> Bool {
  any recipe in recipes {
    recipe.scope.limits == scope.limits
      and recipe.numbers == numbers
      and recipe.values is :spread
      and recipe.difference is none
  }
}

// Flat items let a wrong solution through. So where a number is at its least, some test has random
// items, unless those are the smallest input's numbers and no sequence has more than 10.
spec fn has_least_recipe(recipes: [Recipe], scope: Scope, numbers: [Int]) -> Bool {
  is_tiny = every sequence in scope.demands.sequences { sequence.slot.length.value(numbers) <= 10 }
  (numbers == scope.smallest and is_tiny) or has_random_recipe(recipes, scope, numbers)
}

spec fn has_least_recipes(recipes: [Recipe], scope: Scope) -> Bool {
  every number in 0..scope.demands.numbers.size {
    if scope.largest_with_least(number) returns numbers {
      has_least_recipe(recipes, scope, numbers)
    }
  }
}

pub fn list(plan: GroupPlan, seed: Int) -> List<Recipe> {
  // A group gets its smallest and its largest test, and each of its cases gets its largest.
  claim has_recipe(result, plan.scope, plan.scope.smallest)
    and has_recipe(result, plan.scope, plan.scope.largest)
  claim every planned in plan.cases { has_recipe(result, planned.scope, planned.scope.largest) }

  // Each extreme difference gets a test at the group's largest numbers.
  claim has_difference_recipes(result, plan.scope)
  claim has_least_recipes(result, plan.scope)

  maker = Maker { group: plan.name, seed }
  var recipes: List<Recipe> = [maker.recipe("smallest", plan.scope, plan.scope.smallest, :lowest)]
  for planned in plan.cases {
    name = "case {planned.case.name}"
    for count in 1..=planned.case.count {
      recipes.push(
        maker.random_recipe("{name}, random {count}", planned.scope, binary_tree: :random)
      )
    }

    if planned.scope.has_parameters() {
      recipes.push(maker.random_recipe("{name}, full size", planned.scope, is_full_size: true))
    }

    recipes.push(maker.recipe("{name}, largest", planned.scope, planned.scope.largest))
  }

  // The largest test may well be an easy one, since it has k = n, or both ends of a route at n.
  if plan.scope.has_parameters() {
    recipes.push(maker.random_recipe("full size", plan.scope, is_full_size: true))
  }

  recipes + maker.largest_recipes(plan.scope)
}

fn Maker.largest_recipes(self, scope: Scope) -> List<Recipe> {
  claim has_recipe(result, scope, scope.largest) and has_difference_recipes(result, scope)
  claim has_least_recipes(result, scope)

  largest = scope.largest
  var recipes: List<Recipe> = [@recipe("largest", scope, largest)]
  if not scope.demands.sequences.is_empty() {
    recipes.push(@recipe("largest, lowest items", scope, largest, :lowest))
    recipes.push(@recipe("largest, highest items", scope, largest, :highest))
  }

  for (name, difference) in scope.differences {
    recipes.push(@recipe("largest, {name}", scope, largest, difference: difference))
  }

  for number, name in scope.demands.numbers {
    invariant has_random_recipe(recipes, scope, largest)

    numbers = scope.largest_with_least(number)
    if numbers != largest and not smallest_stands_for(scope, numbers) {
      recipes.push(@recipe("largest, least {name}", scope, numbers))
    }
  }

  recipes
}

// The smallest input has the lowest items, which is only good enough while they're few.
fn smallest_stands_for(scope: Scope, numbers: [Int]) -> Bool {
  numbers == scope.smallest
    and scope.demands.sequences.all(sequence => sequence.slot.length.value(numbers) <= few_items)
}

fn Maker.recipe(
  self,
  purpose: Str,
  scope: Scope,
  numbers: [Int],
  values: Values = :spread,
  difference: Difference? = none,
) -> Recipe {
  origin = @origin(purpose)
  rng = @rng_for(origin)
  Recipe { origin, scope, numbers, values, difference, rng }
}

// The numbers are drawn first, and the rest of the test goes on from the same stream.
fn Maker.random_recipe(
  self,
  purpose: Str,
  scope: Scope,
  is_full_size: Bool = false,
  binary_tree: BinaryTree = :balanced,
) -> Recipe {
  origin = @origin(purpose)
  var rng = @rng_for(origin)
  numbers = scope.random_numbers(edit rng, is_full_size)
  Recipe { origin, scope, numbers, values: :spread, binary_tree, rng }
}

fn Maker.origin(self, purpose: Str) -> Text { "group {@group}: {purpose}" }

// A test's randomness comes from its origin and not its position, so that adding a case or a group
// leaves the other tests as they were.
fn Maker.rng_for(self, origin: Str) -> Rng {
  random.new(sha256.sha256("{@seed} {origin}").load_le64(0))
}

// The builders aren't trusted: what they make is judged like any other input.
pub fn Recipe.build(self, layout: Layout) -> Input {
  claim layout.fits(result) and meets_all(result, @scope.limits)
  claim result.numbers == @numbers
  claim if @difference is some(difference) { has_row_with(result, difference) }

  var rng = copy @rng
  input =
    input_builder.build(edit rng, @scope.demands, @numbers, @values, @binary_tree, @difference)
  if not layout.fits(input) or not meets_all(input, @scope.limits) {
    panic("a test breaks the limits that it was built for")
  }

  if @difference is some(difference) and not has_row_with(input, difference) {
    panic("a test lacks the difference that it was built for")
  }

  input
}
