// Random numbers from ranges that may be as wide as all of Int, which `Rng.between` can't take.
import random { Rng }

// Returns a number from `low` to `high`, each equally likely.
pub fn between(edit rng: Rng, low: Int, high: Int) -> Int {
  require low <= high
  claim low <= result <= high

  if i128(high) - low < Int.max_value() { return rng.between(low, high) }
  loop {
    drawn = i128(low) + rng.next()
    if drawn <= high { return Int(drawn) }
  }
}

// Returns `count` different numbers from `low` to `high`, by Floyd's algorithm. Their order isn't
// random.
pub fn different(edit rng: Rng, low: Int, high: Int, count: Size) -> List<Int> {
  require count <= i128(high) - low + 1

  var chosen = Set<Int>()
  for remaining in reverse 0..count {
    top = high - remaining
    drawn = between(edit rng, low, top)
    chosen.add(if chosen.has(drawn) { top } else { drawn })
  }

  chosen.keys()
}

test "the widest range gives both signs" {
  var rng = random.new(1)
  drawn = different(edit rng, Int.min_value(), Int.max_value(), 50)
  expect drawn.size == 50 and drawn.any(item => item < 0) and drawn.any(item => item > 0)
}

test "a range with no room to spare is drawn whole" (seed: Int) {
  var rng = random.new(seed)
  expect different(edit rng, -2, 2, 5).sorted() == [-2, -1, 0, 1, 2]
}
