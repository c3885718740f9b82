// Finds the loop that has a given rank. At each fork, the loops that skip its trail are numbered
// before those that walk it, so each rank leads to a different loop.
import bitset { BitSet }
import ./counts { Count }
import ./diagram { Diagram }
import ./forks { Fork, Forks, Link, first_fork }
import ./histogram { Window }
import ./limits { Budget }
import ./tally { Tally }

// An index takes 8 bytes, in a list that may be half empty.
const index_bytes = 16

// One loop's way down through the forks. Its rank is among the ways to finish from `fork`, or just
// those that add `length_left` if it has one.
pub type Descent {
  fork: Size,
  rank: Count,
  length_left: Int?,
  forks_passed: Size = 0,
  walked_at: BitSet = BitSet(),  // which of those forks' trails it took
}

pub fn Descent.new(source: Forks, rank: Count, length: Int?) -> Descent {
  length_left = length.map(whole => whole / source.unit - source.root.length)
  Descent { fork: source.root.fork, rank, length_left }
}

// Takes descents that have no length down to their loops.
pub fn finish(source: Forks, edit descents: [Descent], budget: Budget) {
  totals = source.totals(budget)
  for edit descent in descents {
    while descent.fork >= first_fork {
      fork = source.all[descent.fork]
      descent.pass(fork, totals[fork.skip.fork])
    }
  }
}

// Takes descents that have lengths down to their loops.
pub fn finish_by_length(source: Forks, edit descents: [Descent], limit: Budget) {
  var budget = copy limit
  var sums = Tally.new(source, edit budget)
  everyone: List<Size> = List.filled_by(descents.size, at => at)
  descend_below(first_fork, source, edit descents, everyone, edit sums, edit budget)
}

// Takes the chosen descents to forks below `low`, whose histograms have to be built already.
//
// Histograms are built from the bottom up and used from the top down, and keeping them all would
// take far more memory than counting does. So this keeps only those at the middle, descends to
// there, and then builds the lower half again, for just the forks and lengths still in reach.
fn descend_below(
  low: Int,
  source: Forks,
  edit descents: [Descent],
  chosen: [Size],
  edit sums: Tally,
  edit budget: Budget,
) {
  loop {
    var high = low
    for at in chosen { high = max(high, descents[at].fork + 1) }
    if high <= low + 1 { break }

    middle = (low + high) / 2
    budget.spend_each(chosen.size, index_bytes)
    upper = chosen.filter(at => descents[at].fork >= middle)
    for at in upper {
      length = descents[at].wanted_length()
      sums.ask(Link { fork: descents[at].fork, length: 0 }, Window { low: length, high: length })
    }

    sums.work_out(source, low, middle, high, edit budget)
    descend_below(middle, source, edit descents, upper, edit sums, edit budget)
    sums.forget(low, middle, edit budget)
    budget.refund(chosen.size * index_bytes)
  }

  for at in chosen {
    edit descent = descents[at]
    if descent.fork != low { continue }
    fork = source.all[low]
    descent.pass(fork, sums.term(fork.skip).count_at(descent.wanted_length()))
  }
}

fn Descent.wanted_length(self) -> Int { @length_left else panic("this descent has no length") }

// Returns a finished descent's trails, by making its choices again in the whole diagram.
pub fn Descent.trails(self, source: Diagram) -> List<Size> {
  var trails = List<Size>(), target = diagram.first_node, forks_seen = 0
  for layer in source.layers {
    node = layer.nodes[target - diagram.first_node]
    is_walked = if node.is_fork() {
      @walked_at.has(forks_seen)
    } else {
      node.skip == diagram.blocked
    }

    if node.is_fork() { forks_seen += 1 }
    if is_walked { trails.extend(layer.trails) }
    target = if is_walked { node.walk } else { node.skip }
    if target == diagram.loop_closed { return trails }
  }

  panic("a descent ends at a closed loop")
}

fn Descent.pass(edit self, fork: Fork, skip_count: Count) {
  choice = choose(@rank, skip_count)
  link = if choice.is_walked { fork.walk } else { fork.skip }
  if choice.is_walked { @walked_at.add(@forks_passed) }
  @forks_passed += 1
  @fork = link.fork
  @rank = choice.rank
  @length_left = @length_left.map(length => length - link.length)
}

// A way to go at a fork, and a rank among the loops that lie that way.
data Choice { is_walked: Bool, rank: Count }

fn choose(rank: Count, skip_count: Count) -> Choice {
  if rank < skip_count { return Choice { is_walked: false, rank } }
  Choice { is_walked: true, rank: rank - skip_count }
}

// No loop is favored at a fork: each one that lies either way is reached by exactly one rank.
pub proof fn each_loop_has_one_rank(
  skip_count: Count,
  rank: Count,
  is_walked: Bool,
  rank_below: Count,
) {
  require is_walked or rank_below < skip_count
  claim (choose(rank, skip_count) == Choice { is_walked, rank: rank_below })
    == (rank == if is_walked { skip_count + rank_below } else { rank_below })
}
