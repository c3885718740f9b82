import random
import ./model
import ./order
import ./requests { blocks_of }

// Tries every way on from every state, and notes the least that each has to add to finish a loop.
type Trial { steps: List<Step>, shortest_rests: Map<(Size, State), Int?> = Map() }

fn Trial.shortest_rest(edit self, at: Size, outcome: Outcome) -> Int? {
  if outcome is :loop_closed { return 0 }
  :open(state) = outcome else return none
  if @shortest_rests.has((at, state)) { return @shortest_rests[(at, state)] }

  step = copy try @steps.get(at)
  skipping = @shortest_rest(at + 1, step.skip(state))
  walking = @shortest_rest(at + 1, step.walk(state))
  least = [skipping, walking.map(rest => rest + step.edge.length)].filter_map(rest => rest).min()
  @shortest_rests[(at, state)] = least
  least
}

fn expect_no_state_lost(steps: List<Step>, max_length: Int) {
  firsts: List<Size> = List.filled_by(steps.size, at => at)
  outlooks = before_steps(firsts, steps, steps.map(step => step.edge.length), max_length)
  var trial = Trial { steps }
  _ = trial.shortest_rest(0, :open(frontier.no_route))
  for (at, state), rest in trial.shortest_rests {
    if rest is some(least) and least <= max_length { expect outlooks[at].may_finish(state, least) }
  }
}

test "in any order of the trails, no state that can be finished in time is ruled out" (seed: u64) {
  park = model.random_park(seed)
  (_, max_length) = model.random_range(park.loops(), seed)
  var rng = random.new(seed)
  for block in blocks_of(park) {
    var shuffled: List<Size> = List.filled_by(block.edges.size, at => at)
    rng.shuffle(edit shuffled)
    expect_no_state_lost(plan.steps(block, shuffled), max_length)
  }
}

test "in a park with many places, no state that can be finished in time is ruled out" (seed: u64) {
  (park, max_length) = model.tight_request(seed, 7, 6)
  for block in blocks_of(park) {
    expect_no_state_lost(plan.steps(block, order.edges_outward(block, 0)), max_length)
  }
}

// The proofs would pass an outlook that ruled out nothing.
test "a state is ruled out if its ends are just too far apart" {
  trails = [5, 7, 9].map(length => model.Track { from: 0, to: 1, length })
  block = blocks_of(model.Park { junction_count: 2, trails })[0]
  steps =
    plan.steps(block, List<Size>.filled_by(3, at => at).sorted_by(at => block.edges[at].length))
  ahead = before_steps([1], steps, [5, 7, 9], 12)[0]
  :open(state) = steps[0].walk(frontier.no_route) else panic("the first trail starts a piece")
  expect ahead.may_finish(state, 7) and not ahead.may_finish(state, 6)
}
