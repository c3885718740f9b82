// Counts by familiar length, and then by length. Few of the trails are familiar, so far fewer
// familiar lengths turn up than lengths do, and each has a histogram of its own.
import ./counts { Count }
import ./histogram { Histogram, Term, Window }
import ./limits { Budget, Refusal }

// The counts that have one familiar length, which isn't 0.
data Level { familiar: Int, histogram: Histogram }

// A level's lists are often very short, so this allows for the least that they can take.
const level_bytes = 256

// This allows for a list that's being sorted.
const share_bytes = 80

// `fresh` has the counts with no familiar length, which in most searches is all of them. The levels
// have the rest, least familiar first.
pub type Breakdown { fresh: Histogram = histogram.empty, levels: List<Level> = [] }

pub const empty = Breakdown {}
pub const finished = Breakdown { fresh: histogram.finished }

// What it has taken from the budget.
pub fn Breakdown.bytes(self) -> Int {
  @fresh.bytes() + @levels.sum(level => level_bytes + level.histogram.bytes())
}

pub spec fn Breakdown.held_at(self, length: Int, familiar: Int) -> Int {
  claim result >= 0

  if familiar == 0 { return @fresh.held_at(length) }
  level = @levels.get(@levels.partition_point(lower => lower.familiar < familiar)) else return 0
  if level.familiar == familiar { level.histogram.held_at(length) } else { 0 }
}

pub fn Breakdown.count_at(self, length: Int, familiar: Int) -> Count {
  claim result == @held_at(length, familiar)

  if familiar == 0 { return @fresh.count_at(length) }
  level = @levels.get(@levels.partition_point(lower => lower.familiar < familiar)) else return 0
  if level.familiar == familiar { level.histogram.count_at(length) } else { 0 }
}

// Ranks the loops of one length level by level. Returns the familiar length of the loop that has
// this rank, and its rank among those that have the same.
pub fn Breakdown.locate(self, length: Int, rank: Count) -> (Int, Count) {
  // No level is favored: its loops have consecutive ranks, after those of the levels before it.
  claim if rank < @fresh.held_at(length) {
    result.0 == 0 and result.1 == rank
  } else {
    any at, level in @levels {
      result.0 == level.familiar
        and result.1 < level.histogram.held_at(length)
        and rank == @held_below(at, length) + result.1
    }
  }

  if rank < @fresh.count_at(length) { return (0, rank) }
  var left: Count = rank - @fresh.count_at(length)
  for at, level in @levels {
    invariant rank == @held_below(at, length) + left

    count = level.histogram.count_at(length)
    if left < count { return (level.familiar, left) }
    left -= count
  }

  panic("a rank is less than its count")
}

spec fn Breakdown.held_below(self, levels: Size, length: Int) -> Int {
  @fresh.held_at(length) + @levels.first_items(levels).sum(level => level.histogram.held_at(length))
}

// Visits the lengths whose count isn't zero, shortest first.
pub fn Breakdown.each_length(
  self,
  edit budget: Budget,
  visit: fn(Int, Count, edit Budget) fails Refusal,
) {
  if @levels.is_empty() {
    return @fresh.each((length, count) => visit(length, count, edit budget))
  }

  budget.spend(share_bytes * @levels.size)
  var terms: List<Term> = [Term { histogram: @fresh, shift: 0 }]
  for level in @levels { terms.push(Term { histogram: level.histogram, shift: 0 }) }
  sum = Histogram.sum(terms, histogram.any_length, edit budget)
  sum.each((length, count) => visit(length, count, edit budget))
  budget.refund(share_bytes * @levels.size + sum.bytes())
}

// Visits the familiar lengths whose count isn't zero, least first.
pub fn Breakdown.each_familiar<E>(self, visit: fn(Int, Count) fails E) {
  if @fresh.total() != 0 { visit(0, @fresh.total()) }
  for level in @levels {
    total = level.histogram.total()
    if total != 0 { visit(level.familiar, total) }
  }
}

// A breakdown with these added to all of its lengths and familiar lengths.
pub data Addend { breakdown: read Breakdown, length: Int, familiar: Int }

// What an addend adds to one level of a sum.
data Share { familiar: Int, term: Term }

// Adds them together, for the lengths in a window and the familiar lengths up to a maximum.
pub fn Breakdown.sum(
  addends: [Addend],
  window: Window,
  max_familiar: Int,
  edit budget: Budget,
) -> Breakdown {
  most_shares = addends.sum(addend => Int(addend.familiar > 0) + addend.breakdown.levels.size)
  budget.spend(share_bytes * most_shares)
  var fresh = List<Term>(), shares = List<Share>()
  fresh.reserve_exact(addends.size)
  shares.reserve_exact(most_shares)
  for Addend { breakdown, length, familiar } in addends {
    if familiar > max_familiar { continue }
    term = Term { histogram: breakdown.fresh, shift: length }
    if familiar == 0 { fresh.push(term) } else { shares.push(Share { familiar, term }) }
    for level in breakdown.levels {
      if level.familiar > max_familiar - familiar { break }
      shares.push(Share {
        familiar: familiar + level.familiar,
        term: Term { histogram: level.histogram, shift: length },
      })
    }
  }

  var built = Breakdown { fresh: Histogram.sum(fresh, window, edit budget) }
  if not shares.is_empty() { built.levels = levels_of(edit shares, window, edit budget) }
  budget.refund(share_bytes * most_shares)
  built
}

fn levels_of(edit shares: [Share], window: Window, edit budget: Budget) -> List<Level> {
  shares.sort_by_int(share => share.familiar)
  alike = shares.chunks_by(share => share.familiar)
  budget.spend(level_bytes * alike.size)
  var levels = List<Level>()
  levels.reserve_exact(alike.size)
  for own in alike {
    sum = Histogram.sum(own.map(share => share.term), window, edit budget)
    if not sum.is_empty() {
      levels.push(Level { familiar: own[0].familiar, histogram: sum })
    }
  }

  levels.shrink_to_fit()
  budget.refund(level_bytes * (alike.size - levels.size))
  levels
}
