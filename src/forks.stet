// The diagram without the nodes that have only one choice, which are most of them. What's left is
// its forks, so only those need counts of their own.
import ./counts { Count }
import ./diagram { Diagram }
import ./limits { Budget }

// The fork that a choice leads to, and the length that's walked on the way.
pub data Link { fork: Size, length: Int }

pub data Fork { skip: Link, walk: Link }

// The diagram's two endings take the first two numbers, though they have no choices.
pub const blocked = 0
pub const loop_closed = 1
pub const first_fork = 2

const link_bytes = 16

// A fork leads only to lower numbers. Lengths are in multiples of `unit`, which keeps them close
// together even if every trail is measured to the nearest 50 meters.
pub data Forks { all: List<Fork>, root: Link, unit: Int } where unit > 0

pub fn Forks.of(source: Diagram, edit budget: Budget) -> Forks {
  size = first_fork + source.layers.sum(layer => layer.nodes.count(node => node.is_fork()))
  budget.spend(2 * link_bytes * size)

  endings = [Link { fork: blocked, length: 0 }, Link { fork: loop_closed, length: 0 }]
  var all = endings.map(ending => Fork { skip: ending, walk: ending })
  all.reserve_exact(size - first_fork)

  // These say where each target of two neighboring layers leads.
  widest = endings.size + (source.layers.map(layer => layer.nodes.size).max() else 1)
  budget.allow(2 * link_bytes * widest)
  var below: List<Link> = copy endings
  below.grow_to(widest, endings[blocked])
  var above = copy below

  unit = common_unit(source)
  for layer in reverse source.layers {
    length = layer.length / unit
    for at, node in layer.nodes {
      skip = below[node.skip]
      walk = Link { ..below[node.walk], length: below[node.walk].length + length }
      above[diagram.first_node + at] = if node.is_fork() {
        all.push(Fork { skip, walk })
        Link { fork: all.size - 1, length: 0 }
      } else if node.walk == diagram.blocked {
        skip
      } else {
        walk
      }
    }

    swap(edit above, edit below)
  }

  Forks { all, root: below[diagram.first_node], unit }
}

pub fn Forks.total(self, budget: Budget) -> Count { @totals(budget)[@root.fork] }

// Returns the number of ways to finish a loop from each fork, whatever their lengths.
pub fn Forks.totals(self, budget: Budget) -> List<Count> {
  budget.allow(8 * @all.size)
  var totals: List<Count> = List.filled(@all.size, 0)
  totals[loop_closed] = 1
  for at in first_fork..@all.size {
    totals[at] = counts.add(totals[@all[at].skip.fork], totals[@all[at].walk.fork])
  }

  totals
}

fn common_unit(source: Diagram) -> Int {
  var divisor = 0
  for layer in source.layers { divisor = divisor.gcd(layer.length) }
  if divisor == 0 { 1 } else { divisor }
}
