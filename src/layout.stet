// What an input is made of, and how it's written to a file.
import ./graphs { Graph }

// A constant, or one of the input's numbers plus a constant.
pub data Amount { number: Size? = none, offset: Int = 0 }

pub data SequenceSlot { name: Text, length: Amount }
pub data GraphSlot { name: Text, vertices: Amount, edges: Amount }

// Numbers, sequences and graphs are each named by their position in the Layout's list of them.
pub type Part =
  | line(numbers: List<Size>)
  | sequence(Size)
  | columns(sequences: List<Size>)
  | edges(graph: Size, weights: List<Size>)

pub data Layout {
  numbers: List<Text> = [],
  sequences: List<SequenceSlot> = [],
  graphs: List<GraphSlot> = [],
  parts: List<Part> = [],
}

// The contents of one test, in the same order as its Layout's lists.
pub data Input {
  numbers: List<Int> = [],
  sequences: List<List<Int>> = [],
  graphs: List<Graph> = [],
}

// Says that `smaller + gap <= larger` in every row of two of the Layout's sequences.
pub data Comparison { smaller: Size, larger: Size, gap: i128 }

// Says that `to - from == value` in a row of two of the Layout's sequences.
pub data Difference { from: Size, to: Size, value: i128 }

pub fn Amount.value(self, numbers: [Int]) -> i128 {
  claim result - @offset == if @number is some(number) { numbers[number] } else { 0 }

  if @number is some(number) { i128(numbers[number]) + @offset } else { @offset }
}

// Returns by how much the item of sequence `to` is above that of `from`, in one row.
pub fn Input.difference(self, from: Size, to: Size, row: Size) -> i128 {
  i128(@sequences[to][row]) - @sequences[from][row]
}

pub fn Layout.find_sequence(self, name: Str) -> Size? {
  @sequences.find_where(slot => slot.name == name)
}

pub fn Layout.find_graph(self, name: Str) -> Size? { @graphs.find_where(slot => slot.name == name) }

// Lists each count of vertices, edges or items, with the name of the graph or sequence that has it.
pub fn Layout.sizes(self) -> List<(Text, Amount)> {
  var sizes = List<(Text, Amount)>()
  for slot in @graphs {
    sizes.append([(slot.name, slot.vertices), (slot.name, slot.edges)])
  }

  for slot in @sequences { sizes.push((slot.name, slot.length)) }
  sizes
}

// Returns whether each sequence and graph is as large as the input's own numbers say.
pub fn Layout.fits(self, input: Input) -> Bool {
  spec sequences_fit = every at, slot in @sequences {
    input.sequences.get(at) is some(items) and items.size == slot.length.value(input.numbers)
  }

  spec graphs_fit = every at, slot in @graphs {
    input.graphs.get(at) is some(graph)
      and graph.vertices == slot.vertices.value(input.numbers)
      and graph.edges.size == slot.edges.value(input.numbers)
  }

  claim result == (sequences_fit and graphs_fit)

  for at, slot in @sequences {
    if input.sequences[at].size != slot.length.value(input.numbers) { return false }
  }

  for at, slot in @graphs {
    if input.graphs[at].vertices != slot.vertices.value(input.numbers) { return false }
    if input.graphs[at].edges.size != slot.edges.value(input.numbers) { return false }
  }

  true
}

// Returns the file for an input that fits. Vertices are numbered from 1 there.
pub fn Layout.render(self, input: Input) -> Text {
  var text = ""
  for part in @parts {
    match part {
      :line(numbers) => add_line(edit text, numbers.map(number => input.numbers[number]))
      :sequence(sequence) => add_line(edit text, input.sequences[sequence])
      :columns(sequences) => for row in 0..input.sequences[sequences[0]].size {
        add_line(edit text, sequences.map(sequence => input.sequences[sequence][row]))
      }
      :edges(graph, weights) => for row, edge in input.graphs[graph].edges {
        var items: List<Int> = [edge.from + 1, edge.to + 1]
        for sequence in weights { items.push(input.sequences[sequence][row]) }
        add_line(edit text, items)
      }
    }
  }

  text
}

fn add_line(edit text: Text, items: [Int]) {
  for at, item in items {
    if at > 0 { text.push(' ') }
    text.add_int(item)
  }

  text.push('\n')
}
