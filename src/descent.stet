// Finds the loop that has a given rank. At each fork, the loops that skip its trail are numbered
// before those that walk it, so each rank leads to a different loop.
import bitset { BitSet }
import ./counts { Count }
import ./diagram { Diagram }
import ./forks { Fork, Forks, first_fork }
import ./limits { Budget }

// One loop's way down through the forks. It's after the loop with this rank among those below
// `fork`.
pub type Descent {
  fork: Size,
  rank: Count,
  forks_passed: Size = 0,
  walked_at: BitSet = BitSet(),  // which of those forks' trails it took
}

pub fn Descent.new(source: Forks, rank: Count) -> Descent {
  Descent { fork: source.root.fork, rank }
}

// Takes each descent down to its loop.
pub fn finish(source: Forks, edit descents: [Descent], budget: Budget) {
  totals = source.totals(budget)
  for edit descent in descents {
    while descent.fork >= first_fork {
      fork = source.all[descent.fork]
      descent.pass(fork, totals[fork.skip.fork])
    }
  }
}

// Returns a finished descent's trails, by making its choices again in the whole diagram.
pub fn Descent.trails(self, source: Diagram) -> List<Size> {
  var trails = List<Size>(), target = diagram.first_node, forks_seen = 0
  for layer in source.layers {
    node = layer.nodes[target - diagram.first_node]
    is_walked = if node.is_fork() {
      @walked_at.has(forks_seen)
    } else {
      node.skip == diagram.blocked
    }

    if node.is_fork() { forks_seen += 1 }
    if is_walked { trails.extend(layer.trails) }
    target = if is_walked { node.walk } else { node.skip }
    if target == diagram.loop_closed { return trails }
  }

  panic("a descent ends at a closed loop")
}

fn Descent.pass(edit self, fork: Fork, skip_count: Count) {
  choice = choose(@rank, skip_count)
  link = if choice.is_walked { fork.walk } else { fork.skip }
  if choice.is_walked { @walked_at.add(@forks_passed) }
  @forks_passed += 1
  @fork = link.fork
  @rank = choice.rank
}

// A way to go at a fork, and a rank among the loops that lie that way.
data Choice { is_walked: Bool, rank: Count }

fn choose(rank: Count, skip_count: Count) -> Choice {
  if rank < skip_count { return Choice { is_walked: false, rank } }
  Choice { is_walked: true, rank: rank - skip_count }
}
