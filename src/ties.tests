fn tied(comparisons: [(Size, Size, i128)]) -> List<Tie> {
  find(comparisons.map(((smaller, larger, gap)) => Comparison { smaller, larger, gap }))
}

test "sequences are tied directly or through others, whichever way they're compared" {
  expect tied([(5, 0, 0), (2, 6, 0), (3, 1, 0), (3, 0, 0)]).map(tie => tie.sequences)
    == [[2, 6], [0, 1, 3, 5]]
}

test "gaps add up along a chain, and the widest one counts" {
  tie = tied([(4, 7, 2), (2, 7, 1), (2, 4, 1), (7, 2, -10)])[0]
  expect tie.gap(0, 2) == 3 and tie.gap(2, 0) == -10 and tie.gap(1, 0) == -8
  expect tied([(0, 1, 0), (0, 2, 0)])[0].gap(1, each(0, 2)) is none
}

test "a cycle is contradictory just if its gaps add up to more than 0" {
  back = each(-4..=0)
  expect tied([(0, 1, 1), (1, 2, 1), (2, 0, back)])[0].is_contradictory == (back > -2)
}

test "columns cluster only if their difference is limited both ways, and the closest first" {
  tie = tied([(0, 1, 0), (1, 0, -1000), (1, 2, 5), (2, 1, -5), (2, 3, 0)])[0]
  expect tie.clusters() == [[0], [1], [2], [3], [1, 2], [0, 1, 2]]
}
