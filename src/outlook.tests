import random
import ./blocks
import ./frontier { Outcome }
import ./model
import ./network { Network }

// Returns the least that an outcome has to add to finish a loop, by trying every way.
fn shortest_rest(steps: [Step], outlooks: [Outlook], outcome: Outcome, max_length: Int) -> Int? {
  if outcome is :loop_closed { return 0 }
  :open(state) = outcome else return none
  step = try steps.first()
  skipping = shortest_rest(steps[1..], outlooks[1..], step.skip(state), max_length)
  walking = shortest_rest(steps[1..], outlooks[1..], step.walk(state), max_length)
  least =
    try [skipping, walking.map(rest => rest + step.edge.length)].filter_map(rest => rest).min()
  expect least > max_length or outlooks[0].may_finish(state, least)
  least
}

test "in any order of the trails, no state that can be finished in time is ruled out" (seed: u64) {
  park = model.random_park(seed)
  (_, max_length) = model.random_range(park.loops(), seed)
  var rng = random.new(seed)
  for block in blocks.to_search(Network.parse(park.text())) {
    var order: List<Size> = List.filled_by(block.edges.size, at => at)
    rng.shuffle(edit order)
    steps = plan.steps(block, order)
    firsts: List<Size> = List.filled_by(steps.size, at => at)
    outlooks = before_steps(firsts, steps, steps.map(step => step.edge.length), max_length)
    _ = shortest_rest(steps, outlooks, :open(frontier.no_route), max_length)
  }
}
