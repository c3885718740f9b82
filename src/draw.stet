// Draws loops fairly, by numbering all that qualify and drawing numbers.
import random { Rng }
import ./blocks { Block }
import ./census
import ./counts { Count }
import ./descent { Descent }
import ./histogram { Window, any_length }
import ./layer { Layer }
import ./limits { Budget }
import ./numbering { Group, Pick }
import ./request { Request }
import ./search { Search }
import ./walk { Walk }

// What a group and a suggestion take, with room for the lists that hold them to grow.
const group_bytes = 128
const suggestion_bytes = 384
const choices_bytes = 4

// A suggestion is kept as a bit for each trail until it's printed.
pub type Draw {
  pub readonly total: Count,  // how many loops qualify
  searches: List<Search>,
  descents: List<List<Descent>>,  // for each search
  picks: List<Pick>,
}

// Draws this many different loops, or all of them if there are fewer.
pub fn Draw.new(request: Request, wanted: Int, edit rng: Rng, limit: Budget) -> Draw {
  claim if succeeds { result.suggestion_count() == min(wanted, result.total) }

  // The ranks are drawn from all that the groups have.
  claim before numbering.start_descents(numbered, started, _) {
    last distinct_ranks(_, drawn_from, _) returned drawn
      and drawn == started
      and drawn_from == numbering.loops_in(numbered)
  }

  Request { network, lengths, .. } = request
  var budget = copy limit, searches = List<Search>(), groups = List<Group>()

  // Counting leaves some layers that descents can use. They're kept for the block that has the
  // most.
  var kept = List<Layer>(), kept_for: Size? = none, kept_bytes = 0
  for at, block in take blocks.to_search(network) {
    searches.push(Search.run(as_drawn(block, lengths), lengths, edit budget))
    (rows, layers) = searches[at].count(wanted, edit budget)
    budget.spend_each(rows.size, group_bytes)
    for row in rows {
      groups.push(Group { search: at, length: row.length / searches[at].unit, count: row.count })
    }

    bytes = layers.sum(layer => layer.bytes())
    budget.refund(min(bytes, kept_bytes))
    if bytes > kept_bytes { (kept, kept_for, kept_bytes) = (layers, at, bytes) }
  }

  total = census.exact_total(groups.map(group => group.count))
  size = min(wanted, Int(total))
  most_bands = searches.map(each => each.diagram.bands.size).max() else 0
  budget.spend_each(size, suggestion_bytes + choices_bytes * most_bands)

  ranks = distinct_ranks(size, Int(total), edit rng)
  var descents = List.filled(searches.size, List<Descent>())
  picks = numbering.start_descents(groups, ranks, edit descents)
  for at, edit own in descents {
    if own.is_empty() { continue }
    layers: List<Layer> = if at == kept_for {
      kept.take()
    } else {
      [Layer.last(searches[at].diagram, edit budget)]
    }

    descent.finish(searches[at].diagram, edit own, layers, edit budget)
  }

  Draw { total, searches, descents, picks }
}

pub fn Draw.suggestion_count(self) -> Size { @picks.size }

pub fn Draw.suggestion(self, request: Request, at: Size) -> Walk {
  claim request.lengths.low <= result.length <= request.lengths.high

  pick = @picks[at]
  trails = @descents[pick.search][pick.descent].trails(@searches[pick.search].diagram)
  Walk.along(request, trails)
}

// If every length qualifies, the draw ignores lengths, which saves most of its time and memory.
fn as_drawn(take block: Block, lengths: Window) -> Block {
  if lengths == any_length { block.ignore_lengths() }
  block
}

// Returns the start of a Fisher-Yates shuffle of 0..total. Only the items that moved are stored.
fn distinct_ranks(size: Int, total: Int, edit rng: Rng) -> List<Int> {
  require 0 <= size <= total
  claim result.size == size and every rank in result { 0 <= rank < total }
  claim every later in 0..size, earlier in 0..later { result[earlier] != result[later] }

  var ranks = List<Int>(), moved = Map<Int, Int>()
  for at in 0..size {
    invariant every left in at..total { 0 <= rank_at(moved, left) < total }
    invariant every left in at..total, done in 0..at { rank_at(moved, left) != ranks[done] }
    invariant every a in at..total, b in at..total {
      a == b or rank_at(moved, a) != rank_at(moved, b)
    }

    other = at + rng.below(total - at)
    ranks.push(rank_at(moved, other))
    moved[other] = rank_at(moved, at)
  }

  ranks
}

fn rank_at(moved: Map<Int, Int>, position: Int) -> Int { moved.get(position) else position }
