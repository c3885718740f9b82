import ./blocks
import ./model
import ./network { Network }
import ./plan

fn Forks.lengths_from(self, link: Link) -> List<Int> {
  rest: List<Int> = match link.fork {
    0 => []
    1 => [0]
    else => @lengths_from(@all[link.fork].skip) + @lengths_from(@all[link.fork].walk)
  }

  rest.map(length => length + link.length * @unit)
}

test "the forks have a path of the right length for each loop" (seed: u64) {
  park = model.random_park(seed)
  var lengths = List<Int>(), budget = Budget { bytes_left: 1 << 30 }
  for block in blocks.to_search(Network.parse(park.text())) {
    order: List<Size> = List.filled_by(block.edges.size, at => at)
    source = Diagram.build(plan.steps(block, order), edit budget)
    forks = Forks.of(source, edit budget)
    found = forks.lengths_from(forks.root)
    expect Int(forks.total(budget)) == found.size
    lengths.append(found)
  }

  expect lengths.sorted() == park.loops().map(expected => expected.length).sorted()
}
