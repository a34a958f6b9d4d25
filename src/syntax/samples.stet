// Reads the lines of a `sample` section, which are one whole input.
import /src/description { Sample }
import /src/graphs { Edge, Graph }
import /src/layout { Amount, GraphSlot, Input, Layout, Part }
import ./mistakes { Mistake }
import ./sections { Section }

type Reader {
  section: read Section,
  lines_read: Size = 0,
  input: Input,
  number_lines: List<Int> = [],  // The line that gave each of the input's numbers.
}

// Holds the sample to the layout, and not yet to any limits, which may be given further down.
pub fn read_sample(section: Section, layout: Layout) -> Sample {
  var reader = Reader {
    section,
    input: Input { sequences: List.filled(layout.sequences.size, List<Int>()) },
  }

  for part in layout.parts { reader.read_part(layout, part) }
  if section.lines.get(reader.lines_read) is some(extra) {
    fail Mistake.at(extra.number, "the sample has a line too many")
  }

  Sample { line: section.heading_line.number, input: reader.input }
}

// The parts name the layout's numbers and graphs in order, so each one is pushed to its own place.
fn Reader.read_part(edit self, layout: Layout, part: Part) {
  match part {
    :line(numbers) => {
      names = numbers.map(number => layout.numbers[number]).join(" ")
      @input.numbers.append(@read_numbers(numbers.size, names))
      @number_lines.grow_by(numbers.size, @last_line())
    }
    :sequence(sequence) => {
      slot = layout.sequences[sequence]
      length = @size(slot.length, slot.name, "items")
      if length > 0 {
        @input.sequences[sequence] = @read_numbers(length, slot.name)
      }
    }
    :columns(sequences) => {
      names = sequences.map(sequence => layout.sequences[sequence].name).join(" ")
      for _ in 0..@size(layout.sequences[sequences[0]].length, names, "rows") {
        row = @read_numbers(sequences.size, names)
        @add_row(sequences, row)
      }
    }
    :edges(graph, weights) => @read_graph(layout.graphs[graph], weights)
  }
}

fn Reader.read_graph(edit self, slot: GraphSlot, weights: [Size]) {
  vertices = slot.vertices.value(@input.numbers)
  if not (1 <= vertices <= graphs.max_size) {
    fail @wrong_size(slot.vertices, slot.name, "vertices")
  }

  var edges = List<Edge>()
  for _ in 0..@size(slot.edges, slot.name, "edges") {
    row = @read_numbers(2 + weights.size, slot.name)
    for end in row[..2] {
      if not (1 <= end <= vertices) {
        fail Mistake.at(@last_line(), "`{slot.name}` has no vertex {end}, only 1 to {vertices}")
      }
    }

    edges.push(Edge { from: row[0] - 1, to: row[1] - 1 })
    @add_row(weights, row[2..])
  }

  @input.graphs.push(Graph { vertices: Int(vertices), edges })
}

fn Reader.add_row(edit self, sequences: [Size], row: [Int]) {
  for column, sequence in sequences { @input.sequences[sequence].push(row[column]) }
}

// A mistyped size may be huge, so don't reserve memory by it.
fn Reader.size(self, amount: Amount, name: Str, unit: Str) -> Int {
  if Int.of(amount.value(@input.numbers)) is some(size) and size >= 0 { return size }
  fail @wrong_size(amount, name, unit)
}

fn Reader.wrong_size(self, amount: Amount, name: Str, unit: Str) -> Mistake {
  line = amount.number.map(number => @number_lines[number]) else @section.heading_line.number
  Mistake.at(line, "`{name}` can't have {amount.value(@input.numbers)} {unit}")
}

// Reads the next line, which belongs to the part with these names.
fn Reader.read_numbers(edit self, count: Int, names: Str) -> List<Int> {
  line = @section.lines.get(@lines_read) else fail cut_short(@section, names)
  numbers = line.text.words().map(word => {
    plain_integer(word)
      else fail Mistake.at(line.number, "`{word}` isn't a plain decimal integer of 64 bits")
  })

  if numbers.size != count {
    expected = count.with_noun("number", "numbers")
    fail Mistake.at(line.number, "expected {expected} for `{names}`, and not {numbers.size}")
  }

  @lines_read += 1
  numbers
}

fn cut_short(section: Section, names: Str) -> Mistake {
  if section.stray_line is some(line) {
    return Mistake.at(line, "a sample's lines must be indented")
  }

  Mistake.at(section.heading_line.number, "the sample is missing a line for `{names}`")
}

fn Reader.last_line(self) -> Int { @section.lines[@lines_read - 1].number }

fn plain_integer(word: Str) -> Int? {
  if word.starts_with("+") { none } else { word.to_int() }
}
