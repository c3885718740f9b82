import random
import ./frontier
import ./model { Park, Track }
import ./plain_beam
import ./plan
import ./requests { blocks_of, plenty }

test "every edge is considered once" (seed: u64) {
  for block in blocks_of(model.random_park(seed)) {
    expect edges(block, plenty).sorted() == List.filled_by(block.edges.size, at => at)
  }
}

test "every edge is considered once, whatever vertices the sweep has" (seed: u64, picks: List<u8>) {
  for block in blocks_of(model.random_park(seed)) {
    sweep: List<Size> = picks.map(pick => Int(pick) % block.vertices.size)
    expect edges_of_sweep(block, sweep).sorted() == List.filled_by(block.edges.size, at => at)
  }
}

fn node_count(block: Block, order: [Size]) -> Int {
  var states = Set.of([frontier.no_route]), count = 0
  for step in plan.steps(block, order) {
    count += states.size
    for state in replace(edit states, Set()) {
      for outcome in [step.skip(state), step.walk(state)] {
        if outcome is :open(next) { states.add(next) }
      }
    }
  }

  count
}

test "a shuffled grid needs no more states than a sweep by rows" {
  var park = model.grid(8, 5), rng = random.new(1)
  tidy = blocks_of(park)[0]
  by_rows: List<Size> = List.filled_by(tidy.edges.size, at => at)
  rng.shuffle(edit park.trails)
  shuffled = blocks_of(park)[0]
  expect node_count(shuffled, edges(shuffled, plenty))
    <= node_count(tidy, by_rows.sorted_by(at => tidy.edges[at].trails.max() else 0))
}

fn expect_plain_order(park: Park) {
  for block in blocks_of(park) {
    expect cheapest_sweep(block, plenty) == plain_beam.cheapest_sweep(block, far_apart(block))
  }
}

test "the sweep is the one that the plain search finds" (seed: u64) {
  expect_plain_order(model.random_park(seed))
}

test "the sweep is the plain search's when the beam is full" {
  set_time_limit(120s)
  expect_plain_order(model.tangle(u64(each(0..4)), 6, 5))
}

test "the sweep is the plain search's when a junction's hundreds of trails narrow the beam" {
  set_time_limit(120s)
  var park = model.tangle(1, 5, 4)
  for at in 0..each(300, 3000) { park.trails.push(Track { from: 7, to: at % 5, length: 1 }) }
  expect_plain_order(park)
}

test "the sweep is the plain search's in a long strip, where different starts merge" {
  set_time_limit(120s)
  expect_plain_order(model.tangle(u64(each(0..3)), 20, 3))
}

test "the sweep is the plain search's where two searches only look alike" {
  set_time_limit(120s)
  expect_plain_order(model.look_alike_searches())
}

test "the sweep is the plain search's, or both find none, in a dense tangle" {
  set_time_limit(120s)
  var rng = random.new(1), outcomes = Set<Bool>()
  for _ in 0..12 {
    var trails =
      List.filled_by(150, _ => Track { from: rng.below(40), to: rng.below(40), length: 1 })

    // These narrow the beam, which saves the plain search most of its time.
    trails.grow_by(1000, Track { from: 0, to: 1, length: 1 })
    park = Park { junction_count: 40, trails }
    expect_plain_order(park)
    outcomes.add(blocks_of(park).any(block => cheapest_sweep(block, plenty) is none))
  }

  expect outcomes.size == 2
}

// Another order would make a seed's loops depend on the memory limit.
test "a hub's neighbors need room, and too little is a refusal and not another order" {
  var wheel = Park { junction_count: 1001, trails: [] }
  for from in 0..1000 {
    for to in [1000, (from + 1) % 1000] { wheel.trails.push(Track { from, to, length: 1 }) }
  }

  block = blocks_of(wheel)[0]
  is_usable = List.filled_by(block.edges.size, at => at < 20)
  expect edges_among(block, is_usable, Budget { bytes_left: 1 << 20 }) fails :out_of_memory
}

// The lanes hold different arcs of the ring, so they differ in hundreds of junctions.
test "a long ring of doubled trails is ordered with no budget" {
  set_time_limit(120s)
  block = blocks_of(model.necklaces([300], 1))[0]
  expect edges(block, Budget { bytes_left: 0 }).size == 600
}
