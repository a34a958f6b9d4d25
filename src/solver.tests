import sim

const n = Term { number: 0 }
const m = Term { number: 1 }
const pairs_of_n = Term { number: 0, curve: :pairs }

fn at_most(smaller: Term, larger: Term) -> Constraint { Constraint { smaller, larger } }

fn random_term(curves: [Curve]) -> Term {
  number = Sim.below(4)
  Term {
    number: if number < 3 { number } else { none },
    offset: Sim.below(7) - 3,
    curve: curves[Sim.below(curves.size)],
  }
}

type Few = Int where 0 <= it <= 5

test "agrees with trying every value" (count: Few) {
  var constraints = List<Constraint>()
  for _ in 0..count {
    smaller = random_term([:straight, :straight, :at_most_one, :pairs])
    constraints.push(at_most(smaller, random_term([:straight, :straight, :at_least_zero, :pairs])))
  }

  for number in 0..3 {
    constraints.push(at_most(Term { offset: -2 }, Term { number }))
    constraints.push(at_most(Term { number }, Term { offset: 7 }))
  }

  var solutions = List<[i128; 3]>()
  for code in 0..1000 {
    point: [i128; 3] = [code / 100 - 2, code / 10 % 10 - 2, code % 10 - 2]
    if constraints.all(c => c.smaller.value(point) <= c.larger.value(point)) {
      solutions.push(point)
    }
  }

  solved = solve(3, constraints)
  expect (solved is none) == solutions.is_empty()
  space = solved else return
  for number in 0..3 {
    expect solutions.map(point => point[number]).min() == space.lowest[number]
    expect solutions.map(point => point[number]).max() == space.highest(number)
  }
}

test "a contradiction is found without counting through a huge range" {
  expect solve(2, [at_most(Term { ..n, offset: 1 }, m), at_most(m, n)]) is none
}

test "a contradiction among pairs is found within limits, and given up on without them" {
  set_time_limit(120s)
  fewer_pairs = Term { ..pairs_of_n, offset: -1 }
  endless: List<Constraint> = [
    at_most(Term { offset: 2 }, n),
    at_most(pairs_of_n, m),
    at_most(m, fewer_pairs),
  ]
  expect solve(2, endless + [at_most(n, Term { offset: 1_000_000 })]) is none
  expect solve(2, endless) fails GaveUp {}
}

test "choosing one number narrows the others" {
  var space =
    solve(2, [at_most(m, pairs_of_n), at_most(m, Term { offset: 11 })]) else panic("solvable")
  expect space.lowest[0] == bottom and space.highest(0) == top
  space.maximize(1)
  space.minimize(0)
  expect space.lowest == [6, 11] and space.highest(0) == 6
}
