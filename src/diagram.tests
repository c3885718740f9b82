import ./blocks
import ./model
import ./network { Network }

// Sweeps a square grid a row at a time.
fn grid_diagram(side: Int, bytes: Int) -> Diagram {
  block = blocks.to_search(Network.parse(model.grid(side, side).text()))[0]
  order: List<Size> = List.filled_by(block.edges.size, at => at)
  var budget = Budget { bytes_left: bytes }
  Diagram.build(
    plan.steps(block, order.sorted_by(at => block.edges[at].trails.max() else 0)),
    edit budget,
  )
}

fn Diagram.path_count(self) -> Int {
  var paths: List<Int> = [0, 1]
  for layer in reverse @layers {
    paths = [0, 1] + layer.nodes.map(node => paths[node.skip] + paths[node.walk])
  }

  paths[first_node]
}

test "merging states lets a few thousand nodes hold a million loops" {
  diagram = grid_diagram(6, 1 << 20)
  expect diagram.path_count() == 1_222_363
  expect diagram.layers.sum(layer => layer.nodes.size) < 5000
}

test "a diagram that outgrows its budget is refused" {
  expect grid_diagram(6, 10_000) fails :out_of_memory
}
