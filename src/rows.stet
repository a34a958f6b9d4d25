// The rows that tied sequences may have, once the input's numbers are chosen.
import ./layout { Comparison, Difference }
import ./ties { Column, Tie }

// An item for each column of a tie.
pub type Row = List<Int>

// The rows from `lowest` to `highest` that meet the tie's comparisons. Those two have to meet them.
pub data RowSpace { tie: Tie, lowest: Row, highest: Row }

// Rounding every item the same way keeps the comparisons true.
pub fn RowSpace.middle(self) -> Row {
  List.filled_by(@lowest.size, column => Int((i128(@lowest[column]) + @highest[column]) >> 1))
}

// Returns the lowest row that has this item in the given column.
pub fn RowSpace.lowest_with(self, given: Column, item: Int) -> Row {
  List.filled_by(@lowest.size, column => {
    gap = @tie.gap(given, column) else return @lowest[column]
    Int(max(item + gap, @lowest[column]))
  })
}

pub fn RowSpace.highest_with(self, given: Column, item: Int) -> Row {
  List.filled_by(@highest.size, column => {
    gap = @tie.gap(column, given) else return @highest[column]
    Int(min(item - gap, @highest[column]))
  })
}

// Slides a whole row until it has this item in the given column. Other items stop at their limits,
// which keeps the comparisons true, since the minimum and the maximum of two rows are rows too.
pub fn RowSpace.slide(self, edit row: Row, given: Column, item: Int) {
  distance = i128(item) - row[given]
  for column in 0..row.size {
    row[column] = Int((row[column] + distance).clamp(@lowest[column], @highest[column]))
  }
}

// Either the comparisons keep the two columns apart, or only their limits do.
pub fn RowSpace.least_difference(self, from: Column, to: Column) -> i128 {
  by_limits = i128(@lowest[to]) - @highest[from]
  max(@tie.gap(from, to) else by_limits, by_limits)
}

// Keeps just the rows that have this difference, between two of the tie's sequences. There has to
// be one.
pub fn RowSpace.with_difference(self, difference: Difference) -> RowSpace {
  Difference { from, to, value } = difference
  var space = copy self
  space.tie.add(Comparison { smaller: from, larger: to, gap: value })
  space.tie.add(Comparison { smaller: to, larger: from, gap: -value })
  for smaller in 0..@lowest.size {
    for larger in 0..@lowest.size {
      gap = space.tie.gap(smaller, larger) else continue
      space.lowest[larger] = Int(max(@lowest[smaller] + gap, space.lowest[larger]))
      space.highest[smaller] = Int(min(@highest[larger] - gap, space.highest[smaller]))
    }
  }

  space
}
