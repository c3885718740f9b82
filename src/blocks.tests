// A triangle and a pair of trails that meet at c, and a spur with a ring at its end.
const park = """
  junction a b c d e alone
  trail ab a b 1
  trail bc b c 1
  trail ca c a 1
  trail high c d 1
  trail low c d 1
  trail spur d e 1
  trail ring e e 1
  """

fn blocks_with(line: Str) -> List<Text> {
  network = Network.parse("{park}\n{line}")
  to_search(network)
    .map(
      block => block.edges
        .flat_map(edge => edge.trails.map(at => copy network.trails[at].name))
        .sorted()
        .join(" ")
    )
    .sorted()
}

test "a network splits at the junctions that join its parts, and spurs are dropped" {
  expect blocks_with("") == ["ab bc ca", "high low", "ring"]
  expect blocks_with("trail ea e a 1") == ["ab bc ca ea high low spur", "ring"]
}

test "closures are left out" {
  expect blocks_with("close low") == ["ab bc ca", "ring"]
  expect blocks_with("close c") == ["ring"]
}

test "a block has to have every place that a walk must pass" {
  expect blocks_with("pass c") == ["ab bc ca", "high low"]
  expect blocks_with("pass c high") == ["high low"]
  expect blocks_with("pass e") == ["ring"]
  expect blocks_with(each("pass a d", "pass alone", "pass spur", "pass a\nclose a")).is_empty()
}

test "a chain of trails becomes one edge, which is required if a place along it is" {
  block = to_search(Network.parse("{park}\ntrail ea e a 1\npass {each("b", "bc")}"))[0]
  expect block.vertices.size == 3 and block.edges.size == 5
  expect block.edges
      .filter(edge => edge.is_required)
      .map(edge => (edge.trails.sorted(), edge.length))
    == [([0, 1], 2)]
}
