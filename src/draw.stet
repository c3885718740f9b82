// Draws loops fairly, by numbering all that qualify and drawing numbers.
import random { Rng }
import ./blocks
import ./census
import ./counts { Count }
import ./descent { Descent }
import ./histogram { Window, any_length }
import ./limits { Budget }
import ./network { Network }
import ./search { Search }
import ./walk { Walk }

// Loops of one block that are numbered together: those of one length, or all of them.
data Group { search: Size, length: Int?, count: Count }

// Where a suggestion is in `Draw.descents`.
data Pick { search: Size, descent: Size }

// What a group and a suggestion take, with room for the lists that hold them to grow.
const group_bytes = 128
const suggestion_bytes = 384

// A suggestion is kept as a bit for each fork until it's printed.
pub type Draw {
  pub readonly total: Count,  // how many loops qualify
  searches: List<Search>,
  descents: List<List<Descent>>,  // for each search
  picks: List<Pick>,
}

// Draws this many different loops, or all of them if there are fewer.
pub fn Draw.new(
  network: Network,
  lengths: Window,
  wanted: Int,
  edit rng: Rng,
  limit: Budget,
) -> Draw {
  var budget = copy limit, searches = List<Search>(), groups = List<Group>()
  for at, block in blocks.to_search(network) {
    searches.push(Search.run(block, lengths.high, edit budget))
    groups.append(groups_of(searches[at], at, lengths, edit budget))
  }

  total = census.exact_total(groups.map(group => group.count))
  size = min(wanted, Int(total))
  most_layers = searches.map(each => each.diagram.layers.size).max() else 0
  budget.spend_each(size, suggestion_bytes + most_layers / 4)

  var descents = List.filled(searches.size, List<Descent>())
  firsts = first_ranks(groups)
  picks = distinct_ranks(size, Int(total), edit rng).map(rank => {
    at = firsts.partition_point(first => first <= rank) - 1
    group = groups[at]
    start = Descent(searches[group.search].forks, u64(rank - firsts[at]), group.length)
    descents[group.search].push(start)
    Pick { search: group.search, descent: descents[group.search].size - 1 }
  })

  for at, edit own in descents {
    if own.is_empty() { continue }
    if lengths == any_length {
      descent.finish(searches[at].forks, edit own, budget)
    } else {
      descent.finish_by_length(searches[at].forks, edit own, budget)
    }
  }

  Draw { total, searches, descents, picks }
}

pub fn Draw.suggestion_count(self) -> Size { @picks.size }

pub fn Draw.suggestion(self, network: Network, at: Size) -> Walk {
  pick = @picks[at]
  Walk.along(network, @descents[pick.search][pick.descent].trails(@searches[pick.search].diagram))
}

// If every length qualifies, the draw ignores lengths, which saves most of its time and memory.
fn groups_of(searched: Search, at: Size, lengths: Window, edit budget: Budget) -> List<Group> {
  if lengths == any_length {
    budget.spend(group_bytes)
    return [Group { search: at, length: none, count: searched.forks.total(budget) }]
  }

  rows = census.rows_of(searched.forks, lengths, edit budget)
  budget.spend_each(rows.size, group_bytes)
  rows.map(row => Group { search: at, length: row.length, count: row.count })
}

fn first_ranks(groups: [Group]) -> List<Int> {
  var next = 0
  groups.map(group => replace(edit next, next + Int(group.count)))
}

// Returns the start of a Fisher-Yates shuffle of 0..total. Only the items that moved are stored.
fn distinct_ranks(size: Int, total: Int, edit rng: Rng) -> List<Int> {
  require 0 <= size <= total
  claim result.size == size and every rank in result { 0 <= rank < total }
  claim every later in 0..size, earlier in 0..later { result[earlier] != result[later] }

  var ranks = List<Int>(), moved = Map<Int, Int>()
  for at in 0..size {
    invariant every left in at..total { 0 <= rank_at(moved, left) < total }
    invariant every left in at..total, done in 0..at { rank_at(moved, left) != ranks[done] }
    invariant every a in at..total, b in at..total {
      a == b or rank_at(moved, a) != rank_at(moved, b)
    }

    other = at + rng.below(total - at)
    ranks.push(rank_at(moved, other))
    moved[other] = rank_at(moved, at)
  }

  ranks
}

fn rank_at(moved: Map<Int, Int>, position: Int) -> Int { moved.get(position) else position }
