import ./layout { Amount, Comparison }
import ./limits { Rule }

const n = Amount { number: 0 }

fn group(rules: [Rule]) -> Group {
  Group { name: "", points: 0, limits: [Limit { line: 1, text: "", rules }] }
}

fn groups_of(items: [Int]) -> List<Int> {
  description = Description {
    limits: [Limit { line: 1, text: "", rules: [:items_at_least(0, 1)] }],
    groups: [
      group([:at_most(n, Amount { offset: 2 })]),
      group([:items_at_most(0, n), :sequence_is(0, :sorted)]),
      group([]),
    ],
  }

  description.groups_of(Input { numbers: [items.size], sequences: [items] })
}

test "a test that is exactly at the limits is in the group" {
  expect groups_of([1, 2]) == [0, 1, 2]
}

test "one broken rule keeps a test out of a group" {
  expect groups_of([1, 2, 3]) == [1, 2]
  expect groups_of([1, 3]) == [0, 2]
  expect groups_of([2, 1]) == [0, 2]
}

test "a test that breaks the task's limits is in no group" { expect groups_of([0, 1]).is_empty() }

test "one row that breaks a comparison keeps a test out of a group" {
  gaps: List<i128> = [0, 1, i128(1) << 63]
  description = Description {
    groups: gaps.map(gap => group([:items_compared(Comparison { smaller: 0, larger: 1, gap })])),
  }

  expect description.groups_of(Input { sequences: [[5, 1, 3], [6, 2, 9]] }) == [0, 1]
  expect description.groups_of(Input { sequences: [[5, 1, 3], [6, 2, 3]] }) == [0]
  expect description.groups_of(Input { sequences: [[5, 1, 3], [4, 2, 9]] }).is_empty()
  expect description.groups_of(Input { sequences: [[], []] }) == [0, 1, 2]
  expect description.groups_of(Input { sequences: [[-1], [Int.max_value()]] }) == [0, 1, 2]
}
