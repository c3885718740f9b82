import random
import ./model
import ./requests { blocks_of, network_of }

fn usable_within(block: Block, high: Int) -> List<Bool> {
  usable_edges(block, block.edges.map(edge => edge.length), high)
}

fn keeps_every_loop(park: model.Park, high: Int) -> Bool {
  var kept: u64 = 0
  for block in blocks_of(park) {
    for at, is_usable in usable_within(block, high) {
      if is_usable { kept |= model.trail_bits(block.edges[at].trails) }
    }
  }

  park.loops(high).all(found => found.trails & ~kept == 0)
}

test "no trail of a qualifying loop is ruled out" (seed: u64) {
  park = model.random_park(seed)
  expect keeps_every_loop(park, model.random_range(park.loops(), seed).1)
}

test "with many places and no length to spare, no loop's trail is ruled out" (seed: u64) {
  (park, high) = model.tight_request(seed, 5, 4)
  expect keeps_every_loop(park, high)
}

// Floyd and Warshall's shortest paths between all the vertices.
fn all_distances(block: Block) -> List<List<i128>> {
  size = block.vertices.size
  var between = List.filled_by(size, a => List.filled_by(size, b => i128(Int(a != b)) << 70))
  for edge in block.edges {
    for (a, b) in [(edge.from, edge.to), (edge.to, edge.from)] {
      between[a][b] = min(between[a][b], i128(edge.length))
    }
  }

  for via in 0..size {
    for a in 0..size {
      for b in 0..size {
        between[a][b] = min(between[a][b], between[a][via] + between[via][b])
      }
    }
  }

  between
}

test "each trail that's kept is within reach of every place" (seed: u64) {
  var park = model.tangle(seed, 6, 6), rng = random.new(seed)
  park.required = List.filled_by(rng.between(1, 12), _ => {
    if rng.below(2) == 0 { "j{rng.below(36)}" } else { "t{rng.between(4, 59)}" }
  })

  for block in blocks_of(park) {
    between = all_distances(block)
    widest = between.flat_map(row => row).max() else 0
    high = Int(widest) * rng.between(10, 25) / 10
    for at, is_usable in usable_within(block, high) {
      edge = block.edges[at]
      if not is_usable or edge.is_required { continue }
      for place, vertex in block.vertices {
        if vertex.is_required or vertex.edges.any(own => block.edges[own].is_required) {
          expect between[place][edge.from] + edge.length + between[edge.to][place] <= high
        }
      }
    }
  }
}

test "a short loop stays near its trailhead" {
  var park = model.grid(9, 9)
  park.required = ["j40"]
  block = blocks_of(park)[0]
  expect [3, 4].map(high => usable_within(block, high).count(is_usable => is_usable)) == [0, 12]
}

// The edges that are left to the second of two car parks.
fn left_to_search(park: model.Park, first: Str, second: Str) -> Size {
  network = network_of(model.Park { ..park, car_parks: [first, second] })
  block = blocks.to_search(network, network.starts()[1])[0]
  without_barred(block, List.filled_by(block.edges.size, at => at)).size
}

test "nothing is searched if an earlier car park cuts off a place to pass" {
  park = model.grid(3, 3)
  expect left_to_search(park, "j4", "j0") == 4
  expect left_to_search(park, "j1", "j0") == 0
  expect left_to_search(model.Park { ..park, required: ["j4"] }, "j4", "j0") == 0
}
