test "a sequence of no items, or of just 1, has every shape" (shape: Shape) {
  expect has_shape([], shape) and has_shape([1], shape)
}

test "order allows ties" {
  expect has_shape([-1, 2, 2], :sorted) and not has_shape([1, 3, 2], :sorted)
  expect has_shape([2, 2, -1], :reversed) and not has_shape([3, 1, 2], :reversed)
}

test "repeated items" {
  expect has_shape([4, 4, 4], :constant) and not has_shape([4, 4, 5], :constant)
  expect has_shape([9, -9, 0], :distinct) and not has_shape([9, 0, 9], :distinct)
}

test "a permutation has each number from 1 to its length" {
  expect has_shape([2, 3, 1], :permutation)
  expect not has_shape(each([0, 1, 2], [1, 2, 4], [1, 3, 3]), :permutation)
}

test "a nearly sorted sequence has few items out of place" {
  expect has_shape([1, 4, 3, 2, 5], :nearly_sorted(2))
  expect not has_shape([1, 4, 3, 2, 5], :nearly_sorted(1))
  expect count_misplaced([2, 3, 4, 1]) == 4
  expect count_misplaced([2, 2, 2, 1]) == 2
}
