import random
import ./diagram { Diagram }
import ./limits { Budget }
import ./model { Park }
import ./network { Network }
import ./plan

fn blocks_of(park: Park) -> List<Block> { blocks.to_search(Network.parse(park.text())) }

test "every edge is considered once" (seed: u64) {
  for block in blocks_of(model.random_park(seed)) {
    expect edges(block).sorted() == List.filled_by(block.edges.size, at => at)
  }
}

fn node_count(block: Block, order: [Size]) -> Int {
  var budget = Budget { bytes_left: 1 << 24 }
  Diagram.build(plan.steps(block, order), edit budget).layers.sum(layer => layer.nodes.size)
}

test "a shuffled grid needs no more states than a sweep by rows" {
  var park = model.grid(8, 5), rng = random.new(1)
  tidy = blocks_of(park)[0]
  by_rows: List<Size> = List.filled_by(tidy.edges.size, at => at)
  rng.shuffle(edit park.trails)
  shuffled = blocks_of(park)[0]
  expect node_count(shuffled, edges(shuffled))
    <= node_count(tidy, by_rows.sorted_by(at => tidy.edges[at].trails.max() else 0))
}
