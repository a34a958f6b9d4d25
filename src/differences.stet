// Finds the extreme differences, such as `min r-l`. Each gets a test, and a row of the table.
import ./demands { Demands }
import ./layout { Difference }

// Names the least and the greatest difference that a row can have with these numbers, for each pair
// of sequences that are compared directly and aren't empty.
pub fn find_extremes(demands: Demands, numbers: [Int]) -> List<(Text, Difference)> {
  pairs = Set.of(demands.comparisons.map(comparison => {
    (min(comparison.smaller, comparison.larger), max(comparison.smaller, comparison.larger))
  }))

  var found = List<(Text, Difference)>()
  for (from, to) in pairs.keys().sorted() {
    tie = demands.tie_of(from) else panic("a compared sequence is in a tie")
    if demands.row_count(tie, numbers) == 0 { continue }

    space = demands.row_space(tie, numbers)
    least = space.least_difference(tie.column_of(from), tie.column_of(to))
    greatest = -space.least_difference(tie.column_of(to), tie.column_of(from))

    name = "{demands.sequences[to].slot.name}-{demands.sequences[from].slot.name}"
    found.push(("min {name}", Difference { from, to, value: least }))
    found.push(("max {name}", Difference { from, to, value: greatest }))
  }

  found
}
