// The rows that tied sequences may have, once the input's numbers are chosen.
import ./ties { Tie }

// An item for each column of a tie.
pub type Row = List<Int>

// The rows from `lowest` to `highest` that meet the tie's comparisons. Those two have to meet them.
pub data RowSpace { tie: Tie, lowest: Row, highest: Row }

// Rounding every item the same way keeps the comparisons true.
pub fn RowSpace.middle(self) -> Row {
  List.filled_by(@lowest.size, column => Int((i128(@lowest[column]) + @highest[column]) >> 1))
}
