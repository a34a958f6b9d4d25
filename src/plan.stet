// Decides which tests to build. Every refusal comes from here, before any test exists.
import random { Rng }
import sha256
import ./description { Case, Description, Group }
import ./graph_builder { BinaryTree }
import ./input_builder
import ./layout { Difference, Input, Layout }
import ./limits { has_row_with, meets_all }
import ./sample_check
import ./scope { Scope }
import ./sequence_builder { Values }

const few_items = 10

pub data Refusal { message: Text }

pub data CasePlan { case: Case, scope: Scope }

pub data GroupPlan {
  name: Text,
  scope: Scope,
  cases: List<CasePlan> = [],
  skipped: Map<Text, scope.Problem> = Map(),  // The cases that this group's limits rule out.
}

// All that is needed to build one test.
pub data Recipe {
  origin: Text,
  scope: Scope,
  numbers: List<Int>,
  values: Values,
  binary_tree: BinaryTree = :balanced,
  difference: Difference? = none,
  rng: Rng,
}

// No limit of the task, the group or a case is dropped, and nor is a case that names the group.
spec fn GroupPlan.follows(self, description: Description, group: Group) -> Bool {
  @name == group.name
    and @scope.limits == description.limits + group.limits
    and @cases.all(planned => planned.scope.limits == @scope.limits + planned.case.limits)
    and every case in description.cases {
      if case.groups.has(group.name) {
        any planned in @cases { planned.case == case }
      }
    }
}

// Returns a plan for each of the description's groups.
pub fn plan_groups(description: Description) -> List<GroupPlan> {
  claim if succeeds {
    result.size == description.groups.size
      and every at, group in description.groups { result[at].follows(description, group) }
  }

  // No sample breaks a promise of the task, and some group scores each one.
  claim if succeeds {
    every sample in description.samples {
      meets_all(sample.input, description.limits)
        and any group in description.groups { meets_all(sample.input, group.limits) }
    }
  }

  plans = description.groups.map(group => plan_group(description, group))
  for case in description.cases {
    if plans.all(plan => plan.skipped.has(case.name)) {
      reasons = plans.map(plan => "\nin group {plan.name}, {plan.skipped[case.name].message()}")
      fail Refusal { message: "case {case.name} fits no group:{reasons.join("")}" }
    }
  }

  if sample_check.find_misfit(description, plans.map(plan => plan.scope)) is some(message) {
    fail Refusal { message }
  }

  plans
}

fn plan_group(description: Description, group: Group) -> GroupPlan {
  claim if succeeds { result.follows(description, group) }

  group_scope = Scope(description.layout, description.limits + group.limits) catch problem {
    fail Refusal { message: "group {group.name}: {problem.message()}" }
  }

  var plan = GroupPlan { name: group.name, scope: group_scope }
  for case in description.cases {
    is_requested = case.groups.has(group.name)
    if not is_requested and not case.groups.is_empty() { continue }

    case_scope = Scope(description.layout, copy group_scope.limits + case.limits) catch problem {
      // A search that gave up hasn't ruled the case out, and nor have shapes that aren't supported.
      if is_requested or problem is :unsettled | :unsupported(_) {
        fail Refusal { message: "case {case.name} in group {group.name}: {problem.message()}" }
      }

      plan.skipped[case.name] = problem
      continue
    }

    plan.cases.push(CasePlan { case, scope: case_scope })
  }

  plan
}

spec fn has_recipe(recipes: [Recipe], scope: Scope, numbers: [Int]) -> Bool {
  any recipe in recipes {
    recipe.scope.limits == scope.limits and recipe.numbers == numbers
  }
}

spec fn has_difference_recipes(recipes: [Recipe], scope: Scope) -> Bool {
  every (_, difference) in scope.differences {
    any recipe in recipes {
      recipe.scope.limits == scope.limits
        and recipe.numbers == scope.largest
        and recipe.difference == difference
    }
  }
}

spec fn has_random_recipe(recipes: [Recipe], scope: Scope, numbers: [Int]) -> Bool {
  any recipe in recipes {
    recipe.scope.limits == scope.limits
      and recipe.numbers == numbers
      and recipe.values is :spread
      and recipe.difference is none
  }
}

// Flat items let a wrong solution through. So where a number is at its least, some test has random
// items, unless those are the smallest input's numbers and no sequence has more than 10.
spec fn has_least_recipe(recipes: [Recipe], scope: Scope, numbers: [Int]) -> Bool {
  is_tiny = every sequence in scope.demands.sequences { sequence.slot.length.value(numbers) <= 10 }
  (numbers == scope.smallest and is_tiny) or has_random_recipe(recipes, scope, numbers)
}

spec fn has_least_recipes(recipes: [Recipe], scope: Scope) -> Bool {
  every number in 0..scope.demands.numbers.size {
    if scope.largest_with_least(number) returns numbers {
      has_least_recipe(recipes, scope, numbers)
    }
  }
}

pub fn GroupPlan.recipes(self, seed: Int) -> List<Recipe> {
  // A group gets its smallest and its largest test, and each of its cases gets its largest.
  claim has_recipe(result, @scope, @scope.smallest) and has_recipe(result, @scope, @scope.largest)
  claim every planned in @cases { has_recipe(result, planned.scope, planned.scope.largest) }

  // Each extreme difference gets a test at the group's largest numbers.
  claim has_difference_recipes(result, @scope)
  claim has_least_recipes(result, @scope)

  var recipes: List<Recipe> = [@recipe(seed, "smallest", @scope, @scope.smallest, :lowest)]
  for planned in @cases {
    name = "case {planned.case.name}"
    for count in 1..=planned.case.count {
      recipe = @random_recipe(seed, "{name}, random {count}", planned.scope)
      recipes.push(Recipe { ..recipe, binary_tree: :random })
    }

    if planned.scope.has_parameters() {
      recipes.push(@random_recipe(seed, "{name}, full size", planned.scope, is_full_size: true))
    }

    recipes.push(@recipe(seed, "{name}, largest", planned.scope, planned.scope.largest))
  }

  // The largest test may well be an easy one, since it has k = n, or both ends of a route at n.
  if @scope.has_parameters() {
    recipes.push(@random_recipe(seed, "full size", @scope, is_full_size: true))
  }

  recipes + @largest_recipes(seed)
}

fn GroupPlan.random_recipe(
  self,
  seed: Int,
  purpose: Str,
  scope: Scope,
  is_full_size: Bool = false,
) -> Recipe {
  var recipe = @recipe(seed, purpose, scope, [])
  recipe.numbers = scope.random_numbers(edit recipe.rng, is_full_size)
  recipe
}

fn GroupPlan.largest_recipes(self, seed: Int) -> List<Recipe> {
  claim has_recipe(result, @scope, @scope.largest) and has_difference_recipes(result, @scope)
  claim has_least_recipes(result, @scope)

  largest = @scope.largest
  var recipes: List<Recipe> = [@recipe(seed, "largest", @scope, largest)]
  if not @scope.demands.sequences.is_empty() {
    recipes.push(@recipe(seed, "largest, lowest items", @scope, largest, :lowest))
    recipes.push(@recipe(seed, "largest, highest items", @scope, largest, :highest))
  }

  for (name, difference) in @scope.differences {
    recipes.push(Recipe { ..@recipe(seed, "largest, {name}", @scope, largest), difference })
  }

  for number, name in @scope.demands.numbers {
    numbers = @scope.largest_with_least(number)
    if numbers != largest and not @smallest_stands_for(numbers) {
      recipes.push(@recipe(seed, "largest, least {name}", @scope, numbers))
    }
  }

  recipes
}

// The smallest input has the lowest items, which is only good enough while they're few.
fn GroupPlan.smallest_stands_for(self, numbers: [Int]) -> Bool {
  numbers == @scope.smallest
    and @scope.demands.sequences.all(sequence => sequence.slot.length.value(numbers) <= few_items)
}

// A test's randomness comes from its origin and not its position, so that adding a case or a group
// leaves the other tests as they were.
fn GroupPlan.recipe(
  self,
  seed: Int,
  purpose: Str,
  scope: Scope,
  numbers: [Int],
  values: Values = :spread,
) -> Recipe {
  origin = "group {@name}: {purpose}"
  rng = random.new(sha256.sha256("{seed} {origin}").load_le64(0))
  Recipe { origin, scope, numbers, values, rng }
}

// The builders aren't trusted: what they make is judged like any other input.
pub fn Recipe.build(self, layout: Layout) -> Input {
  claim layout.fits(result) and meets_all(result, @scope.limits)
  claim result.numbers == @numbers
  claim if @difference is some(difference) { has_row_with(result, difference) }

  var rng = copy @rng
  input =
    input_builder.build(edit rng, @scope.demands, @numbers, @values, @binary_tree, @difference)
  if not layout.fits(input) or not meets_all(input, @scope.limits) {
    panic("a test breaks the limits that it was built for")
  }

  if @difference is some(difference) and not has_row_with(input, difference) {
    panic("a test lacks the difference that it was built for")
  }

  input
}
