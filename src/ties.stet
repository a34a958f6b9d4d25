// Finds the sequences that comparisons tie together, and what those comparisons imply.

// Says that `smaller + gap <= larger` in every row.
pub data Comparison { smaller: Size, larger: Size, gap: i128 }

// Says that `to - from == value` in a row.
pub data Difference { from: Size, to: Size, value: i128 }

// Sequences that comparisons join, directly or through others. Within a tie, each one is a column,
// and is named by its position in `sequences`.
pub type Tie {
  pub readonly sequences: List<Size>,
  pub readonly comparisons: List<Comparison> = [],
  pub readonly is_contradictory: Bool = false,  // No row can meet them, as with l < r <= l.
  gaps: List<List<i128?>>,
}

// These comparisons name sequences by their positions in the layout.
pub fn find(comparisons: [Comparison]) -> List<Tie> {
  var sets = List<List<Size>>()
  for comparison in comparisons { _ = join(edit sets, comparison.smaller, comparison.larger) }
  sets.map(sequences => Tie(sequences, comparisons))
}

// Merges the sets of two members, which may be in none yet, and returns the merged set, in order.
fn join(edit sets: List<List<Size>>, one: Size, other: Size) -> List<Size> {
  var joined = Set<Size>.of([one, other])
  for set in sets {
    if set.has(one) or set.has(other) { joined.extend(set) }
  }

  members = joined.keys().sorted()
  sets.retain(set => not joined.has(set[0]))
  sets.push(members)
  members
}

fn Tie.new(sequences: [Size], comparisons: [Comparison]) -> Tie {
  gaps = sequences.map(from => sequences.map(to => if from == to { some(i128(0)) } else { none }))
  var tie = Tie { sequences, gaps }
  for comparison in comparisons {
    smaller = sequences.find(comparison.smaller) else continue
    tie.add(Comparison { smaller, larger: tie.column_of(comparison.larger), gap: comparison.gap })
  }

  tie
}

pub fn Tie.column_of(self, sequence: Size) -> Size {
  @sequences.find(sequence) else panic("compared sequences are in the same tie")
}

// Returns the least that column `to` minus column `from` can be, going by the comparisons alone.
pub fn Tie.gap(self, from: Size, to: Size) -> i128? { @gaps[from][to] }

pub fn Tie.add(edit self, comparison: Comparison) {
  var gap = comparison.gap
  if @gap(comparison.smaller, comparison.larger) is some(known) and known >= gap { return }
  if @gap(comparison.larger, comparison.smaller) is some(back) and gap + back > 0 {
    // Keep as much of the comparison as can hold, since limits still carry through it.
    @is_contradictory = true
    gap = -back
  }

  @comparisons.push(comparison)
  for from in 0..@sequences.size {
    before = @gap(from, comparison.smaller) else continue
    for to in 0..@sequences.size {
      after = @gap(comparison.larger, to) else continue
      implied = before + gap + after
      @gaps[from][to] = max(@gap(from, to) else implied, implied)
    }
  }
}

// Lists each column by itself, and then the sets of columns that hold each other close, as l and r
// do in l <= r <= l+10. The closest are joined first.
pub fn Tie.clusters(self) -> List<List<Size>> {
  var pairs = List<(i128, Size, Size)>()
  for one in 0..@sequences.size {
    for other in 0..one {
      if @gap(one, other) is some(forth) and @gap(other, one) is some(back) {
        pairs.push((-back - forth, one, other))
      }
    }
  }

  var clusters = List<List<Size>>(), sets = List<List<Size>>()
  for column in 0..@sequences.size { clusters.push([column]) }
  for (_, one, other) in pairs.sorted() { clusters.push_unique(join(edit sets, one, other)) }
  clusters
}
