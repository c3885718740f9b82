import ./model
import ./network { Network }

test "no trail of a qualifying loop is ruled out" (seed: u64) {
  park = model.random_park(seed)
  (_, high) = model.random_range(park.loops(), seed)
  var kept: u64 = 0
  for block in blocks.to_search(Network.parse(park.text())) {
    for at, is_usable in usable_edges(block, high) {
      if is_usable { kept |= model.trail_bits(block.edges[at].trails) }
    }
  }

  expect park.loops().all(found => found.length > high or found.trails & ~kept == 0)
}

test "a short loop stays near its trailhead" {
  var park = model.grid(9, 9)
  park.required = ["j40"]
  block = blocks.to_search(Network.parse(park.text()))[0]
  expect [3, 4].map(high => usable_edges(block, high).count(is_usable => is_usable)) == [0, 12]
}
