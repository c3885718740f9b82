// The frontier search itself. It builds a decision diagram with a layer for each trail, and in each
// layer a node for each different state. The paths from its root to `loop_closed` are the loops.
import ./frontier { Outcome, State }
import ./limits { Budget }
import ./plan { Step }
import ./state_table { StateTable }

// Where a choice leads: to one of two endings, or to a node of the next layer.
pub type Target = u32

pub const blocked: Target = 0
pub const loop_closed: Target = 1
pub const first_node: Target = 2

pub data Node { skip: Target, walk: Target }

const node_bytes = 8
const layer_bytes = 64
const batch_size = 32

pub data Layer { trails: List<Size>, length: Int, nodes: List<Node> }

// The root is the first layer's only node. Every choice that isn't `blocked` leads to a loop.
pub data Diagram { layers: List<Layer> }

pub fn Diagram.build(steps: [Step], edit budget: Budget) -> Diagram {
  var layers = List<Layer>(), states: List<State> = [frontier.no_route], states_bytes = 0
  for step in steps {
    // Each state leads to two at most.
    table_bytes = StateTable.bytes_for(2 * states.size)
    budget.spend(table_bytes + layer_bytes + node_bytes * states.size)
    var next = StateTable.new(2 * states.size)
    nodes = advance(step, states, edit next)
    layers.push(Layer { trails: step.edge.trails, length: step.edge.length, nodes })

    states = next.into_states()
    budget.refund(replace(edit states_bytes, table_bytes))
  }

  budget.refund(states_bytes)
  block_dead_ends(edit layers, budget)
  Diagram { layers }
}

pub fn Diagram.bytes(self) -> Int {
  @layers.sum(layer => layer_bytes + node_bytes * layer.nodes.size)
}

// Whether both choices lead to loops.
pub fn Node.is_fork(self) -> Bool { (@skip != blocked) & (@walk != blocked) }

// Makes both choices for every state. A large table isn't in the cache, so a batch's slots are all
// fetched before any of them is needed.
fn advance(step: Step, states: [State], edit next: StateTable) -> List<Node> {
  var nodes = List<Node>(), outcomes = [(Outcome.blocked, Outcome.blocked); batch_size]
  nodes.reserve_exact(states.size)
  for batch in states.chunks(batch_size) {
    for at, state in batch {
      (skipped, walked) = (step.skip(state), step.walk(state))
      if skipped is :open(after) { next.prefetch(after) }
      if walked is :open(after) { next.prefetch(after) }
      outcomes[at] = (skipped, walked)
    }

    for (skipped, walked) in outcomes[..batch.size] {
      skip = target_of(skipped, edit next)
      walk = target_of(walked, edit next)
      nodes.push(Node { skip, walk })
    }
  }

  nodes
}

inline fn target_of(outcome: Outcome, edit next: StateTable) -> Target {
  match outcome {
    :blocked => blocked
    :loop_closed => loop_closed
    :open(state) => first_node + next.add(state)
  }
}

// Blocks each choice that leads to no loop, such as one that's still open after the last trail.
fn block_dead_ends(edit layers: [Layer], budget: Budget) {
  var survivors: List<Target> = [blocked, loop_closed, blocked]
  for edit layer in reverse layers {
    budget.allow(4 * (survivors.size + first_node + layer.nodes.size))
    var above = List.filled(first_node + layer.nodes.size, blocked)
    above[loop_closed] = loop_closed
    for at, edit node in layer.nodes {
      node = Node { skip: survivors[node.skip], walk: survivors[node.walk] }
      target = first_node + u32(at)
      if node.skip != blocked or node.walk != blocked { above[target] = target }
    }

    survivors = above
  }
}
