// A triangle and a pair of trails that meet at c, and a spur with a ring at its end.
const park = """
  junction a b c d e alone
  trail ab a b 1
  trail bc b c 1
  trail ca c a 1
  trail high c d 1
  trail low c d 1
  trail spur d e 1
  trail ring e e 1
  """

fn blocks_with(line: Str) -> List<Text> {
  network = Network.parse("{park}\n{line}")
  to_search(network)
    .map(block => block.edges.map(edge => copy network.trails[edge.trail].name).sorted().join(" "))
    .sorted()
}

test "a network splits at the junctions that join its parts, and spurs are dropped" {
  expect blocks_with("") == ["ab bc ca", "high low", "ring"]
  expect blocks_with("trail ea e a 1") == ["ab bc ca ea high low spur", "ring"]
}

test "closures are left out" {
  expect blocks_with("close low") == ["ab bc ca", "ring"]
  expect blocks_with("close c") == ["ring"]
}

test "a block has to have every place that a walk must pass" {
  expect blocks_with("pass c") == ["ab bc ca", "high low"]
  expect blocks_with("pass c high") == ["high low"]
  expect blocks_with("pass e") == ["ring"]
  expect blocks_with(each("pass a d", "pass alone", "pass spur", "pass a\nclose a")).is_empty()
}
