import ./model
import ./network { Network }

fn keeps_every_loop(park: model.Park, high: Int) -> Bool {
  var kept: u64 = 0
  for block in blocks.to_search(Network.parse(park.text())) {
    for at, is_usable in usable_edges(block, high) {
      if is_usable { kept |= model.trail_bits(block.edges[at].trails) }
    }
  }

  park.loops(high).all(found => found.trails & ~kept == 0)
}

test "no trail of a qualifying loop is ruled out" (seed: u64) {
  park = model.random_park(seed)
  expect keeps_every_loop(park, model.random_range(park.loops(), seed).1)
}

test "nor is one when there are many places, and no length to spare" (seed: u64) {
  (park, high) = model.tight_request(seed, 5, 4)
  expect keeps_every_loop(park, high)
}

test "a short loop stays near its trailhead" {
  var park = model.grid(9, 9)
  park.required = ["j40"]
  block = blocks.to_search(Network.parse(park.text()))[0]
  expect [3, 4].map(high => usable_edges(block, high).count(is_usable => is_usable)) == [0, 12]
}

// The edges that are left to the second of two car parks.
fn left_to_search(park: model.Park, first: Str, second: Str) -> Size {
  var network = Network.parse(park.text())
  for name in [first, second] { network.add_car_park(name) }
  block = blocks.to_search(network, network.starts()[1])[0]
  without_barred(block, List.filled_by(block.edges.size, at => at)).size
}

test "nothing is searched if an earlier car park cuts off a place to pass" {
  park = model.grid(3, 3)
  expect left_to_search(park, "j4", "j0") == 4
  expect left_to_search(park, "j1", "j0") == 0
  expect left_to_search(model.Park { ..park, required: ["j4"] }, "j4", "j0") == 0
}
