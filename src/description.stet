// What a coach asks for, and which scoring groups a test belongs to.
import ./layout { Input, Layout }
import ./limits { Limit, meets_all }

pub data Group { name: Text, points: Size, limits: List<Limit> = [] }

// A kind of test. It's built within the limits of each group that it names, or, if it names none,
// of each group that allows it.
pub data Case {
  name: Text,
  count: Size = 1,  // How many tests of random size to build, besides the largest one.
  groups: List<Text> = [],
  limits: List<Limit> = [],
}

// An input that the coach typed, and the line of its heading.
pub data Sample { line: Int, input: Input }

pub data Description {
  task: Text = "",
  seed: Int = 0,
  layout: Layout = Layout {},
  limits: List<Limit> = [],  // These hold in every group.
  groups: List<Group> = [],
  cases: List<Case> = [],
  samples: List<Sample> = [],
}

pub spec fn Description.has_distinct_group_names(self) -> Bool {
  @groups.all_distinct(group => group.name)
}

spec fn has_ordered_rows(input: Input, limits: [Limit]) -> Bool {
  every limit in limits {
    every rule in limit.rules {
      if rule is :items_compared(comparison) {
        input.sequences.get(comparison.smaller) is some(items) and every row, item in items {
          input.sequences.get(comparison.larger) is some(others)
            and others.get(row) is some(other)
            and item + comparison.gap <= other
        }
      }
    }
  }
}

// Returns the positions of the groups that the input belongs to.
pub fn Description.groups_of(self, input: Input) -> List<Int> {
  // A test is in every group whose limits it meets, and in no other.
  claim every at, group in @groups {
    result.has(at) == (meets_all(input, @limits) and meets_all(input, group.limits))
  }

  // No contestant is scored on a test that breaks a promise of its group.
  claim every at in result {
    0 <= at < @groups.size and every limit in @groups[at].limits {
      every rule in limit.rules {
        if limits.obeys(input, rule) returns is_obeyed { is_obeyed }
      }
    }
  }

  // Nor on one with even a single row that breaks a comparison, such as a range that's backward.
  claim every at, group in @groups {
    if result.has(at) {
      has_ordered_rows(input, @limits) and has_ordered_rows(input, group.limits)
    }
  }

  var found = List<Int>()
  if not meets_all(input, @limits) { return found }
  for at, group in @groups {
    if meets_all(input, group.limits) { found.push(at) }
  }

  found
}
