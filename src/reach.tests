import ./model
import ./network { Network }

fn keeps_every_loop(park: model.Park, high: Int) -> Bool {
  var kept: u64 = 0
  for block in blocks.to_search(Network.parse(park.text())) {
    for at, is_usable in usable_edges(block, high) {
      if is_usable { kept |= model.trail_bits(block.edges[at].trails) }
    }
  }

  park.loops(high).all(found => found.trails & ~kept == 0)
}

test "no trail of a qualifying loop is ruled out" (seed: u64) {
  park = model.random_park(seed)
  expect keeps_every_loop(park, model.random_range(park.loops(), seed).1)
}

test "nor is one when there are many places, and no length to spare" (seed: u64) {
  (park, high) = model.tight_request(seed, 5, 4)
  expect keeps_every_loop(park, high)
}

test "a short loop stays near its trailhead" {
  var park = model.grid(9, 9)
  park.required = ["j40"]
  block = blocks.to_search(Network.parse(park.text()))[0]
  expect [3, 4].map(high => usable_edges(block, high).count(is_usable => is_usable)) == [0, 12]
}
