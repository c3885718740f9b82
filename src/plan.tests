import random
import ./model
import ./requests { blocks_of }

// Follows both choices at every step, and merges nothing.
fn collect(steps: [Step], outcome: Outcome, trails: u64, edit found: List<u64>) {
  match outcome {
    :blocked => {}
    :loop_closed => found.push(trails)
    :open(state) => if steps.first() is some(step) {
      collect(steps[1..], step.skip(state), trails, edit found)
      collect(steps[1..], step.walk(state), trails | model.trail_bits(step.edge.trails), edit found)
    }
  }
}

test "in any order of the trails, the steps accept each qualifying loop once" (seed: u64) {
  park = model.random_park(seed)
  var rng = random.new(seed), found = List<u64>()
  for block in blocks_of(park) {
    var order: List<Size> = List.filled_by(block.edges.size, at => at)
    rng.shuffle(edit order)
    collect(steps(block, order), :open(frontier.no_route), 0, edit found)
  }

  expect found.sorted() == park.loops().map(expected => expected.trails)
}

// Taking every other trail of a ring first puts all of its junctions on the frontier.
fn spread_out_ring(size: Size) -> List<Step> {
  var ring = Block()
  for _ in 0..size { _ = ring.add_vertex(false) }
  for at in 0..size {
    ring.add_edge(Edge {
      trails: [at],
      from: at,
      to: (at + 1) % size,
      length: 1,
      is_required: false,
    })
  }

  order: List<Size> = List.filled_by(size, at => at)
  steps(ring, order.sorted_by(at => at % 2))
}

test "a frontier can have 16 junctions, and no more" {
  var found = List<u64>()
  collect(spread_out_ring(16), :open(frontier.no_route), 0, edit found)
  expect found == [0xffff]
  expect spread_out_ring(17) fails :too_wide
}
