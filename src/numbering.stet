// Gives each qualifying loop of a network a rank, by putting its groups end to end.
import ./counts { Count }
import ./descent { Descent }

// Loops of one block that are numbered together: those of one length in its diagram.
pub data Group { search: Size, length: Int, count: Count }

// Where a suggestion is among the descents, which are listed by search.
pub data Pick { search: Size, descent: Size }

pub spec fn loops_in(groups: [Group]) -> Int { groups.sum(group => group.count) }

// Whether a rank stands for the loop that has this rank within this group.
spec fn stands_for(groups: [Group], rank: Int, at: Int, within: Int) -> Bool {
  0 <= at < groups.size
    and 0 <= within < groups[at].count
    and rank == loops_in(groups[..at]) + within
}

// No block or length is favored: each loop has just one rank, and no two have the same.
pub proof fn each_loop_has_one_rank(
  groups: [Group],
  at: Size,
  within: Count,
  other_at: Size,
  other_within: Count,
) {
  require at < groups.size, within < groups[at].count

  spec rank = loops_in(groups[..at]) + within
  claim 0 <= rank < loops_in(groups)
  claim stands_for(groups, rank, other_at, other_within)
    == (other_at == at and other_within == within)
}

// Adds a descent for each rank to those of its search, and returns where each one is.
pub fn start_descents(groups: [Group], ranks: [Int], edit descents: [List<Descent>]) -> List<Pick> {
  proved require every rank in ranks { 0 <= rank < loops_in(groups) }
  claim result.size == ranks.size
  claim every at, pick in result { is_started(groups, ranks[at], pick, descents) }

  firsts = first_ranks(groups)
  var picks = List<Pick>()
  picks.reserve_exact(ranks.size)
  for rank in ranks {
    at = firsts.partition_point(first => first <= rank) - 1
    group = groups[at]
    prove stands_for(groups, rank, at, rank - firsts[at])
    picks.push(Pick { search: group.search, descent: descents[group.search].size })
    descents[group.search].push(Descent(u64(rank - firsts[at]), group.length))
  }

  picks
}

// Whether a pick's descent is set to look for the loop that a rank stands for.
spec fn is_started(groups: [Group], rank: Int, pick: Pick, descents: [List<Descent>]) -> Bool {
  if pick.search >= descents.size or pick.descent >= descents[pick.search].size { return false }
  start = descents[pick.search][pick.descent]
  any at, group in groups {
    stands_for(groups, rank, at, start.rank)
      and group.search == pick.search
      and group.length == start.length_left
  }
}

fn first_ranks(groups: [Group]) -> List<Int> {
  claim result.size == groups.size and every at, first in result { first == loops_in(groups[..at]) }

  var firsts = List<Int>(), next = 0
  firsts.reserve_exact(groups.size)
  for group in groups {
    firsts.push(next)
    next += Int(group.count)
  }

  firsts
}
