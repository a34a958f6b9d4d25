// The shapes that a sequence can be promised to have, and the test for each.

pub type Shape =
  | sorted
  | reversed
  | constant
  | distinct
  | permutation
  | nearly_sorted(Size)  // At most this many items are out of place.

pub spec fn is_shaped(items: [Int], shape: Shape) -> Bool {
  match shape {
    :sorted => every at in 1..items.size { items[at - 1] <= items[at] }
    :reversed => every at in 1..items.size { items[at - 1] >= items[at] }
    :constant => every item in items { item == items[0] }
    :distinct => items.all_distinct(item => item)
    :permutation => items.all_distinct(item => item)
      and every item in items { 1 <= item <= items.size }
    :nearly_sorted(most) => count_differences(items, items.sorted()) <= most
  }
}

spec fn count_differences(items: [Int], others: [Int]) -> Int {
  range_list(0, items.size).count(at => items.get(at) != others.get(at))
}

pub fn has_shape(items: [Int], shape: Shape) -> Bool {
  claim result == is_shaped(items, shape)

  match shape {
    :sorted => items.is_sorted()
    :reversed => never_rises(items)
    :constant => items.all(item => item == items[0])
    :distinct => has_no_repeats(items)
    :permutation => items.all(item => 1 <= item <= items.size) and has_no_repeats(items)
    :nearly_sorted(most) => count_misplaced(items) <= most
  }
}

fn never_rises(items: [Int]) -> Bool {
  for at in 1..items.size {
    if items[at - 1] < items[at] { return false }
  }

  true
}

fn has_no_repeats(items: [Int]) -> Bool { Set.of(items).size == items.size }

// Counts the places where sorting would put a different value.
fn count_misplaced(items: [Int]) -> Int {
  claim result == count_differences(items, items.sorted())

  // A sorted sequence has none, even with ties, and any other has some.
  claim (result == 0) == is_shaped(items, :sorted)

  var count = 0
  in_order = items.sorted()
  for at, item in in_order {
    invariant count == range_list(0, at).count(done => items.get(done) != in_order.get(done))

    if items[at] != item { count += 1 }
  }

  count
}
