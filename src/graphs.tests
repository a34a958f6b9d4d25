// Names every shape of a graph whose edges are written as pairs of digits, as in "01 12".
fn shapes(vertices: Count, pairs: Str) -> Text {
  edges = pairs.words().map(pair => Edge { from: pair[0] - '0', to: pair[1] - '0' })
  graph = Graph { vertices, edges }
  Shape.all.filter(shape => graph.has_shape(shape)).map(shape => shape.name).join(" ")
}

test "kinds of tree" {
  tree = "loopless simple connected dag tree"
  expect shapes(1, "") == "loopless simple connected complete dag tree path star caterpillar binary"
  expect shapes(4, "20 31 03") == "{tree} path caterpillar binary"
  expect shapes(5, "20 12 23 42") == "{tree} star caterpillar"
  expect shapes(7, "01 12 03 34 05 56") == "{tree} binary"
  expect shapes(8, "01 12 03 34 05 56 07") == tree
}

test "the right number of edges doesn't make a tree, a cycle or a complete graph" {
  expect shapes(4, "01 12 20") == "loopless simple"
  expect shapes(6, "01 12 20 34 45 53") == "loopless simple"
  expect shapes(3, "01 12 12") == "loopless connected dag"
}

test "an edge repeats its reverse" { expect shapes(2, "01 10") == "loopless connected" }

test "a loop" { expect shapes(2, "01 11") == "connected" }

test "only a dag depends on direction" {
  expect shapes(3, "01 12 20") == "loopless simple connected complete cycle"
  expect shapes(3, "01 12 02") == "loopless simple connected complete cycle dag"
}
