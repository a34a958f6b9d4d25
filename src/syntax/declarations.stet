// Reads the lines of the `input` section, each of which declares one part of the layout.
import scan { Scanner }
import /src/layout { Amount, GraphSlot, Layout, SequenceSlot }
import /src/limits { Rule }
import ./amounts { expect_keyword, is_at_name, name_chars, read_name }

// Adds the line's part to the layout, and returns the rules that it implies.
pub fn read_part(edit line: Scanner, edit layout: Layout) -> List<Rule> {
  keyword = read_name(edit line)
  match keyword {
    "line" => {
      var numbers = List<Size>()
      for name in read_names(edit line) {
        check_is_new(line, layout, name)
        numbers.push(layout.numbers.size)
        layout.numbers.push(name)
      }

      layout.parts.push(:line(numbers))
    }
    "sequence" => {
      name = read_name(edit line)
      length = read_size(edit line, layout, "length")
      sequences = add_sequences(line, edit layout, [name], length)
      layout.parts.push(:sequence(sequences[0]))
    }
    "columns" => {
      names = read_column_names(edit line, layout)
      length = read_size(edit line, layout, "length")
      sequences = add_sequences(line, edit layout, names, length)
      layout.parts.push(:columns(sequences))
    }
    "graph" => _ = read_graph(edit line, edit layout, is_tree: false)
    "tree" => return [:graph_is(read_graph(edit line, edit layout, is_tree: true), :tree)]
    else => fail line.error("expected line, sequence, columns, graph or tree")
  }

  []
}

fn read_graph(edit line: Scanner, edit layout: Layout, is_tree: Bool) -> Size {
  name = read_name(edit line)
  check_is_new(line, layout, name)
  vertices = read_size(edit line, layout, "vertices")
  edges = if is_tree {
    amounts.shifted(line, vertices, -1)
  } else {
    read_size(edit line, layout, "edges")
  }

  graph = layout.graphs.size
  layout.graphs.push(GraphSlot { name, vertices, edges })

  names = if line.eat_keyword("weights", name_chars) { read_names(edit line) } else { [] }
  weights = add_sequences(line, edit layout, names, edges)
  layout.parts.push(:edges(graph, weights))
  graph
}

fn read_size(edit line: Scanner, layout: Layout, keyword: Str) -> Amount {
  expect_keyword(edit line, keyword)
  amounts.read_amount(edit line, layout)
}

// Reads at least one name, and all that follow it.
fn read_names(edit line: Scanner) -> List<Text> {
  var names: List<Text> = [read_name(edit line)]
  while is_at_name(edit line) { names.push(read_name(edit line)) }
  names
}

fn read_column_names(edit line: Scanner, layout: Layout) -> List<Text> {
  var names: List<Text> = [read_name(edit line)]
  while is_at_name(edit line) and not is_at_length_keyword(line, layout) {
    names.push(read_name(edit line))
  }

  names
}

// A column may be called `length` too, unless a number is. Then the keyword is the last one.
fn is_at_length_keyword(line: Scanner, layout: Layout) -> Bool {
  var ahead = copy line
  ahead.eat_keyword("length", name_chars)
    and (layout.numbers.has("length") or not ahead.rest.words().has("length"))
}

fn add_sequences(line: Scanner, edit layout: Layout, names: [Text], length: Amount) -> List<Size> {
  var added = List<Size>()
  for name in names {
    check_is_new(line, layout, name)
    added.push(layout.sequences.size)
    layout.sequences.push(SequenceSlot { name, length })
  }

  added
}

fn check_is_new(line: Scanner, layout: Layout, name: Str) {
  if (layout.numbers.find(name) else layout.find_sequence(name) else layout.find_graph(name))
      is not none {
    fail line.error("`{name}` is declared twice")
  }
}
