import ./model
import ./order
import ./requests { blocks_of, plenty }

// Sweeps a square grid a row at a time.
fn grid_diagram(side: Int, bytes: Int) -> Diagram {
  block = blocks_of(model.grid(side, side))[0]
  edges: List<Size> = List.filled_by(block.edges.size, at => at)
  var budget = Budget { bytes_left: bytes }
  steps = plan.steps(block, edges.sorted_by(at => block.edges[at].trails.max() else 0))
  Diagram.build(steps, steps.map(step => step.edge.length), Int.max_value(), edit budget)
}

test "merging states lets a few hundred nodes hold a million loops" {
  diagram = grid_diagram(6, 1 << 20)
  expect diagram.total() == 1_222_363
  expect diagram.bands.sum(band => band.node_count()) < 700
}

test "a diagram that outgrows its budget is refused" {
  expect grid_diagram(6, 10_000) fails :out_of_memory
}

test "a finished diagram has paid for all that it holds, and little more" (seed: u64) {
  (park, tight) = model.tight_request(seed, 6, 5)
  max_length = each(tight, 3 * tight, Int.max_value())
  for block in blocks_of(park) {
    var budget = copy plenty
    steps = plan.steps(block, order.edges_outward(block, 0))
    built = Diagram.build(steps, steps.map(step => step.edge.length), max_length, edit budget)
    records = built.bands.sum(band => 1 + band.parts.size)
    links = built.bands.sum(band => band.link_count())
    in_lists = 6 * links + built.bands.sum(band => {
      8 * band.lengths.size
        + 16 * (band.node_count() - first_node)
        + 4 * band.parts.sum(part => part.exits.size)
    })

    expect 128 * records
      <= plenty.bytes_left - budget.bytes_left - in_lists
      <= 256 * records + links
  }
}

fn lengths_from(bands: [Band], node: Size) -> List<Int> {
  if node < first_node {
    return if node == loop_closed { [0] } else { [] }
  }

  part = bands[0].parts[bands[0].part_with(node)]
  found = part.links_of(node).flat_map(link => {
    rests = lengths_from(bands[1..], Int(part.exits[link.exit()]))
    rests.map(rest => rest + bands[0].lengths[link.choices])
  })

  expect bands[0].shortest_rests[node] == (found.map(length => u64(length)).min() else endless)
  found
}

test "there's a path of the right length for each loop that's short enough" (seed: u64) {
  park = model.random_park(seed)
  max_length = each(Int.max_value(), model.random_range(park.loops(), seed).1)
  var lengths = List<Int>(), budget = copy plenty
  for block in blocks_of(park) {
    steps = plan.steps(block, List<Size>.filled_by(block.edges.size, at => at))
    built = Diagram.build(steps, steps.map(step => step.edge.length), max_length, edit budget)
    found = lengths_from(built.bands, first_node)
    expect Int(built.total()) == found.size
    lengths.append(found)
  }

  expect lengths.filter(length => length <= max_length).sorted()
    == park.loops().map(found => found.length).filter(length => length <= max_length).sorted()
}
