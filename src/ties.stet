// Finds the sequences that comparisons tie together, and what those comparisons imply.
import ./layout { Comparison }

// A sequence's position within its tie, and so within a row. It isn't its place in the layout.
pub type Column = Size

// A Comparison as it's seen within a tie, where it's between two columns.
pub data Link { smaller: Column, larger: Column, gap: i128 }

// Sequences that comparisons join, directly or through others.
pub type Tie {
  pub readonly sequences: List<Size>,  // Each column's place in the layout.
  pub readonly links: List<Link> = [],
  pub readonly is_contradictory: Bool = false,  // No row can meet them, as with l < r <= l.
  gaps: List<List<i128?>>,
}

pub fn find(comparisons: [Comparison]) -> List<Tie> {
  var sets = List<List<Size>>()
  for comparison in comparisons { _ = join(edit sets, comparison.smaller, comparison.larger) }
  sets.map(sequences => Tie(sequences, comparisons))
}

// Merges the sets of two members, which may be in none yet, and returns the merged set, in order.
fn join(edit sets: List<List<Size>>, one: Size, other: Size) -> List<Size> {
  var joined = Set<Size>.of([one, other])
  for set in sets {
    if set.has(one) or set.has(other) { joined.extend(set) }
  }

  members = joined.keys().sorted()
  sets.retain(set => not joined.has(set[0]))
  sets.push(members)
  members
}

fn Tie.new(sequences: [Size], comparisons: [Comparison]) -> Tie {
  gaps = sequences.map(from => sequences.map(to => if from == to { some(i128(0)) } else { none }))
  var tie = Tie { sequences, gaps }
  for comparison in comparisons {
    if sequences.has(comparison.smaller) { tie.add(comparison) }
  }

  tie
}

pub fn Tie.column_of(self, sequence: Size) -> Column {
  @sequences.find(sequence) else panic("compared sequences are in the same tie")
}

// Returns the least that column `to` minus column `from` can be, going by the comparisons alone.
pub fn Tie.gap(self, from: Column, to: Column) -> i128? { @gaps[from][to] }

pub fn Tie.add(edit self, comparison: Comparison) {
  smaller = @column_of(comparison.smaller)
  larger = @column_of(comparison.larger)
  var gap = comparison.gap
  if @gap(smaller, larger) is some(known) and known >= gap { return }
  if @gap(larger, smaller) is some(back) and gap + back > 0 {
    // Keep as much of the comparison as can hold, since limits still carry through it.
    @is_contradictory = true
    gap = -back
  }

  @links.push(Link { smaller, larger, gap: comparison.gap })
  for from in 0..@sequences.size {
    before = @gap(from, smaller) else continue
    for to in 0..@sequences.size {
      after = @gap(larger, to) else continue
      implied = before + gap + after
      @gaps[from][to] = max(@gap(from, to) else implied, implied)
    }
  }
}

// Lists each column by itself, and then the sets of columns that hold each other close, as l and r
// do in l <= r <= l+10. The closest are joined first.
pub fn Tie.clusters(self) -> List<List<Column>> {
  var pairs = List<(i128, Column, Column)>()
  for one in 0..@sequences.size {
    for other in 0..one {
      if @gap(one, other) is some(forth) and @gap(other, one) is some(back) {
        pairs.push((-back - forth, one, other))
      }
    }
  }

  var clusters = List<List<Column>>(), sets = List<List<Column>>()
  for column in 0..@sequences.size { clusters.push([column]) }
  for (_, one, other) in pairs.sorted() { clusters.push_unique(join(edit sets, one, other)) }
  clusters
}
