import ./graphs { Edge }

const n = Amount { number: 0 }
const n_less_one = Amount { number: 0, offset: -1 }

const weighted_tree = Layout {
  numbers: ["n", "k"],
  sequences: [
    SequenceSlot { name: "a", length: n },
    SequenceSlot { name: "w", length: n_less_one },
  ],
  graphs: [GraphSlot { name: "t", vertices: n, edges: n_less_one }],
  parts: [:line([0, 1]), :sequence(0), :edges(0, [1]), :columns([0, 0])],
}

const one_edge = Input {
  numbers: [2, -5],
  sequences: [[7, 8], [40]],
  graphs: [Graph { vertices: 2, edges: [Edge { from: 1, to: 0 }] }],
}

test "every kind of part is written" {
  expect weighted_tree.render(one_edge) == "2 -5\n7 8\n2 1 40\n7 7\n8 8\n"
}

test "an empty sequence is an empty line, and empty columns are no lines" {
  expect Layout { parts: [:sequence(0), :columns([0])] }.render(Input { sequences: [[]] }) == "\n"
}

test "sizes have to agree with the numbers" {
  expect weighted_tree.fits(one_edge)
  expect not weighted_tree.fits(Input { ..one_edge, sequences: [[7, 8], []] })
  wrong = each(Graph { vertices: 2, edges: [] }, Graph { ..one_edge.graphs[0], vertices: 3 })
  expect not weighted_tree.fits(Input { ..one_edge, graphs: [wrong] })
}
