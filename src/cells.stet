// A list of counts that takes as few bytes as it can, since adding them is most of a search's work,
// and that goes at the speed of memory.
//
// Counts tend to grow with the length. So the list begins with cells of one byte, and changes to
// two, four and then eight at the first count that needs them.
part cells_meaning

import cpu/simd512
import ./counts { Count }
import ./limits { Budget }

pub type Cells {
  ones: List<u8> = [],
  twos: List<u16> = [],
  fours: List<u32> = [],
  eights: List<u64> = [],
  pub readonly bytes: Size = 0,  // what it has taken from the budget
}

pub const empty = Cells {}
pub const just_one = Cells { ones: [1] }

pub inline fn Cells.size(self) -> Int { @ones.size + @twos.size + @fours.size + @eights.size }

pub inline fn Cells.count_at(self, position: Int) -> Count {
  claim result == @held_at(position)

  var at = position
  if at < @ones.size { return u64(@ones[at]) }
  at -= @ones.size
  if at < @twos.size { return u64(@twos[at]) }
  at -= @twos.size
  if at < @fours.size { u64(@fours[at]) } else { @eights[at - @fours.size] }
}

// Some counts to add to a sum: `size` of them, at `from` in their source and at `to` in the sum.
pub data Piece { source: read Cells, from: Size, to: Int, size: Size }

// Adds up the pieces in the narrowest cells, and does so again in wider ones from the first that's
// full. So only the widest can hold a count that isn't exact, which is an overflow.
pub simd fn Cells.sum(pieces: [Piece], size: Size, edit budget: Budget) -> Cells {
  claim if succeeds {
    result.size() == size and every at in 0..size {
      result.held_at(at) == min(exact_sum(pieces, at), counts.overflow)
    }
  }

  // It pays for its cells, and knows how much to give back.
  claim if succeeds {
    held = result.ones.size + 2 * result.twos.size + 4 * result.fours.size + 8 * result.eights.size
    held <= result.bytes == old budget.bytes_left - budget.bytes_left
  }

  simd512.enable()

  // A cell can't be narrower than any that's added to it.
  var ends: [Int; 3] = [size; 3]
  for number, piece in pieces {
    invariant every end in ends { end <= size }

    // Each width ends before any piece so far has a wider cell.
    invariant every done in pieces[..number] {
      done.fits(1, ends[0]) and done.fits(2, ends[1]) and done.fits(4, ends[2])
    }

    var wider_from = -piece.from
    for width, cells in [piece.source.ones.size, piece.source.twos.size, piece.source.fours.size] {
      wider_from += cells
      ends[width] =
        min(ends[width], if wider_from < piece.size { piece.to + max(wider_from, 0) } else { size })
    }
  }

  had = budget.bytes_left
  var sums = Cells {}
  sums.ones = sum_until_full<u8, 64>(pieces, 0, ends[0], edit budget)
  sums.twos = sum_until_full<u16, 32>(pieces, sums.size(), ends[1], edit budget)
  sums.fours = sum_until_full<u32, 16>(pieces, sums.size(), ends[2], edit budget)
  sums.eights = sum_until_full<u64, 8>(pieces, sums.size(), size, edit budget)
  sums.bytes = had - budget.bytes_left
  sums
}

trait Cell: Plain + Ordered {
  const bytes: Int
  const full: Self  // This stands for any count from here up.

  count(self) -> u64
  holding(count: u64) -> Self  // The count has to come from a cell that's no wider.
  plus(self, other: Self) -> Self
}

u8 is Cell {
  bytes = 1
  full = 0xff

  inline fn count(self) -> u64 { u64(self) }
  inline fn holding(count: u64) -> u8 { u8(count) }

  inline fn plus(self, other: u8) -> u8 {
    claim result == min(Int(self) + Int(other), 0xff)

    @saturating_add(other)
  }
}

u16 is Cell {
  bytes = 2
  full = 0xffff

  inline fn count(self) -> u64 { u64(self) }
  inline fn holding(count: u64) -> u16 { u16(count) }

  inline fn plus(self, other: u16) -> u16 {
    claim result == min(Int(self) + Int(other), 0xffff)

    @saturating_add(other)
  }
}

u32 is Cell {
  bytes = 4
  full = 0xffff_ffff

  inline fn count(self) -> u64 { u64(self) }
  inline fn holding(count: u64) -> u32 { u32(count) }

  inline fn plus(self, other: u32) -> u32 {
    claim result == min(Int(self) + Int(other), 0xffff_ffff)

    min(self, ~other) + other
  }
}

u64 is Cell {
  bytes = 8
  full = counts.overflow

  inline fn count(self) -> u64 { self }
  inline fn holding(count: u64) -> u64 { count }
  inline fn plus(self, other: u64) -> u64 { counts.add(self, other) }
}

// Returns the sums from `start` up to `end`, or up to the first that needs a wider cell. A vector
// has room for `n` cells.
inline fn sum_until_full<C: Cell, n>(
  pieces: [Piece],
  start: Int,
  end: Int,
  edit budget: Budget,
) -> List<C> {
  proved require every piece in pieces { piece.fits(C.bytes, end) }
  claim if succeeds {
    budget.bytes_left <= old budget.bytes_left - C.bytes * result.size
  }

  claim if succeeds { result.size <= max(end - start, 0) }
  claim if succeeds and C.bytes == 8 { result.size == max(end - start, 0) }
  claim if succeeds {
    every at in 0..result.size {
      result[at].count() == min(exact_sum(pieces, start + at), counts.overflow)
    }
  }

  if start >= end { return [] }
  bytes = limits.list_bytes(C.bytes * (end - start))
  budget.spend(bytes)
  var sums = List.filled(end - start, C.holding(0))
  for number, piece in pieces {
    invariant every at in 0..sums.size {
      sums[at].count() == min(exact_sum(pieces[..number], start + at), C.full.count())
    }

    add_piece<C, n>(edit sums, piece, start)
  }

  if C.bytes < 8 { sums.truncate(first_full(sums)) }

  // A little spare room isn't worth a copy.
  if 8 * sums.size < 7 * (end - start) {
    budget.spend(limits.list_bytes(C.bytes * sums.size))
    sums.shrink_to_fit()
    budget.refund(bytes)
  }

  sums
}

// The first of the sums is at `start`.
inline fn add_piece<C: Cell, n>(edit sums: [C], piece: Piece, start: Int) {
  proved require are_counts(sums), piece.fits(C.bytes, start + sums.size)
  claim every at in 0..sums.size { has_gained(sums[at], (old sums)[at], piece.adds(start + at)) }

  (low, high) = (max(piece.to, start), min(piece.to + piece.size, start + sums.size))
  if low >= high { return }

  source = piece.source
  var span = Span { low: low - start, high: high - start, shift: piece.to - piece.from - start }
  add_part<C, u8, n>(edit sums, source.ones, edit span)
  if C.bytes >= 2 { add_part<C, u16, n>(edit sums, source.twos, edit span) }
  if C.bytes >= 4 { add_part<C, u32, n>(edit sums, source.fours, edit span) }
  if C.bytes >= 8 { add_part<C, u64, n>(edit sums, source.eights, edit span) }
}

inline fn first_full<C: Cell>(cells: [C]) -> Size {
  claim result <= cells.size and every at in 0..result { cells[at] != C.full }

  for at, cell in cells {
    if cell == C.full { return at }
  }

  cells.size
}

// The sums from `low` up to `high`, and where among them the first addend would go.
data Span { low: Size, high: Size, shift: Int }

// Adds the addends that fall in the span, and moves its shift past them all.
inline fn add_part<C: Cell, A: Cell, n>(edit sums: [C], addends: [A], edit span: Span) {
  proved require are_counts(sums)
  claim span.low == old span.low and span.high == old span.high
  claim span.shift == old span.shift + addends.size
  claim every at in 0..sums.size {
    is_added = span.low <= at < span.high and old span.shift <= at < span.shift
    has_gained(
      sums[at],
      (old sums)[at],
      if is_added { addends[at - old span.shift].count() } else { 0 },
    )
  }

  (low, high) = (max(span.low, span.shift), min(span.high, span.shift + addends.size))
  if low < high {
    add_all<C, A, n>(edit sums[low..high], addends[low - span.shift..high - span.shift], low)
  }

  span.shift += addends.size
}

// Adds whole vectors, even at the two ends, where some of their lanes add nothing. The sums begin
// at `offset` in their list, whose cache lines the vectors between the ends keep to.
inline fn add_all<C: Cell, A: Cell, n>(edit sums: [C], addends: [A], offset: Size) {
  require sums.size == addends.size
  proved require are_counts(sums)
  claim has_added(sums, old sums, addends, 0, sums.size)

  if sums.size < n {
    for at, edit sum in sums { sum = sum.plus(C.holding(addends[at].count())) }
    return
  }

  var at: Size = n - offset % n
  add_vector<C, A, n>(edit sums, addends, 0, 0, at)
  while at + n <= sums.size {
    invariant at <= sums.size and has_added(sums, old sums, addends, 0, at)

    for k in 0..n {
      sums[at + k] = sums[at + k].plus(C.holding(addends[at + k].count()))
    }

    at += n
  }

  add_vector<C, A, n>(edit sums, addends, sums.size - n, at + n - sums.size, n)
}

inline fn add_vector<C: Cell, A: Cell, n>(
  edit sums: [C],
  addends: [A],
  at: Size,
  first_lane: Int,
  end_lane: Int,
) {
  require at + n <= sums.size, at + n <= addends.size
  proved require are_counts(sums), 0 <= first_lane, end_lane <= n, sums.size == addends.size
  claim has_added(sums, old sums, addends, at + first_lane, at + end_lane)

  (first, end) = (C.holding(u64(first_lane)), C.holding(u64(end_lane)))
  var row = [C.holding(0); n]
  for k in 0..n { row[k] = C.holding(addends[at + k].count()) }
  for k in 0..n {
    row[k] = if (first <= C.holding(u64(k))) & (C.holding(u64(k)) < end) {
      row[k]
    } else {
      C.holding(0)
    }
  }

  for k in 0..n { sums[at + k] = sums[at + k].plus(row[k]) }
}
