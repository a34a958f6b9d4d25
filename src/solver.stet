// Finds values for an input's numbers that satisfy constraints such as m <= n(n-1)/2.
//
// Each side of a constraint names at most one number, and never falls as that number rises. So the
// minimum and the maximum of two solutions are solutions too: all numbers can be at their lowest at
// once, or at their highest. And the lowest solution needs no search, since a broken constraint can
// only be mended by raising its larger side. A new kind of Term has to keep this true.

// A number that nothing limits ends up at one of these, just outside Int.
const bottom = i128(Int.min_value()) - 1
const top = i128(Int.max_value()) + 1

pub type Curve = straight | at_least_zero | at_most_one | pairs

// Stands for curve(number + offset).
pub data Term { number: Size? = none, offset: i128 = 0, curve: Curve = :straight }

pub data Constraint { smaller: Term, larger: Term }
  where smaller.curve != :at_least_zero, larger.curve != :at_most_one

// A set of solutions, which is never empty.
pub type Space { constraints: List<Constraint>, pub readonly lowest: List<i128> }

// A search ran out of steps. It may have missed a solution, though only one past 2^30 edges.
pub data GaveUp {}

// Returns none if the constraints can't all hold.
pub fn solve(number_count: Size, take constraints: List<Constraint>) -> Space? {
  lowest = try lowest_solution(constraints, List.filled(number_count, bottom))
  Space { constraints, lowest }
}

pub fn Space.find_highest(self, number: Size) -> i128 {
  var low = @lowest[number], high = top
  while low < high {
    // With the cap, no steps are spent on values that are already ruled out.
    var rest = copy self
    rest.cap(number, high)

    middle = high - (high - low) / 2
    match rest.lowest_with(number, middle) {
      some(found) => low = found[number]
      none => high = middle - 1
    }
  }

  low
}

// This, `raise` and `maximize` need a space whose graphs are capped within 2^30 edges.
pub fn Space.highest(self, number: Size) -> i128 {
  @find_highest(number) catch GaveUp(_) { panic("a search gave up within 2^30 edges") }
}

// Keeps the solutions in which the number is at least `floor`, which can't be above its highest.
pub fn Space.raise(edit self, number: Size, floor: i128) {
  raised = @lowest_with(number, floor) catch GaveUp(_) {
    panic("a search gave up within 2^30 edges")
  }

  @lowest = raised else panic("a number was raised above its highest value")
}

pub fn Space.maximize(edit self, number: Size) { @raise(number, @highest(number)) }

// Keeps the solutions in which the number is at its lowest.
pub fn Space.minimize(edit self, number: Size) { @cap(number, @lowest[number]) }

// Keeps the solutions in which the number is at most `ceiling`.
pub fn Space.cap(edit self, number: Size, ceiling: i128) {
  require ceiling >= @lowest[number]

  @constraints.push(Constraint { smaller: Term { number }, larger: Term { offset: ceiling } })
}

fn Space.lowest_with(self, number: Size, floor: i128) -> List<i128>? {
  var floors = @lowest
  floors[number] = max(floors[number], floor)
  lowest_solution(@constraints, floors)
}

fn Term.at(self, value: i128) -> i128 {
  x = value + @offset
  match @curve {
    :straight => x
    :at_least_zero => max(x, 0)
    :at_most_one => min(x, 1)
    // This is x(x-1)/2, halved first so that it fits.
    :pairs => if x < 2 { 0 } else { x / 2 * (x - 1 + x % 2) }
  }
}

fn Term.value(self, numbers: [i128]) -> i128 {
  @at(if @number is some(number) { numbers[number] } else { 0 })
}

// Once such a constraint has been broken, its larger side has to follow its smaller step for step.
fn Constraint.is_linear(self) -> Bool { @smaller.curve == :straight and @larger.curve != :pairs }

// Returns the lowest solution that is nowhere below `numbers`.
fn lowest_solution(constraints: [Constraint], take numbers: List<i128>) -> List<i128>? {
  linear = constraints.filter(constraint => constraint.is_linear())
  curved = constraints.filter(constraint => not constraint.is_linear())

  // A constraint on pairs that is mended 2^16 times is past 2^30 edges, where no graph can be
  // built. And 2^21 rounds, which take under a second, settle most ties up to 10^6 vertices.
  for _ in 0..=max(curved.size << 16, 1 << 21) {
    numbers = try settle_linear(linear, numbers)
    raised = try mend_each(curved, copy numbers)
    if raised == numbers { return numbers }
    numbers = raised
  }

  fail GaveUp {}
}

// As in Bellman-Ford, numbers that still rise after one round for each are on a cycle such as
// n < k <= n, and would rise forever.
fn settle_linear(constraints: [Constraint], take numbers: List<i128>) -> List<i128>? {
  for _ in 0..=numbers.size {
    raised = try mend_each(constraints, copy numbers)
    if raised == numbers { return numbers }
    numbers = raised
  }

  none
}

// Raises the larger side of each broken constraint just enough. Returns none if one can't be
// mended.
fn mend_each(constraints: [Constraint], take numbers: List<i128>) -> List<i128>? {
  for constraint in constraints {
    needed = constraint.smaller.value(numbers)
    if constraint.larger.value(numbers) >= needed { continue }

    number = try constraint.larger.number
    numbers[number] = first_near(numbers[number], value => constraint.larger.at(value) >= needed)
    if numbers[number] > top { return none }
  }

  numbers
}

// Finds the first value from `start` that is high enough, or returns top + 1. The nearer that is,
// the fewer steps it takes.
fn first_near(start: i128, is_high_enough: fn(i128) -> Bool) -> i128 {
  var step: i128 = 1
  while start + step <= top and not is_high_enough(start + step) { step *= 2 }
  first_between(start, min(start + step, top + 1), is_high_enough)
}

// Finds by bisection the first value in `start..end` that is high enough, or returns `end`.
fn first_between(start: i128, end: i128, is_high_enough: fn(i128) -> Bool) -> i128 {
  var low = start, high = end
  while low < high {
    middle = low + (high - low) / 2
    if is_high_enough(middle) { high = middle } else { low = middle + 1 }
  }

  low
}
