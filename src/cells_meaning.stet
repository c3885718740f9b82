// What cells hold and what a sum of them should be, in numbers that have no limit.
part of cells

pub spec fn Cells.held_at(self, at: Int) -> Int {
  claim result >= 0

  twos_from = @ones.size
  fours_from = twos_from + @twos.size
  eights_from = fours_from + @fours.size
  if at < 0 or at >= eights_from + @eights.size { return 0 }
  if at >= eights_from { return @eights[at - eights_from] }
  if at >= fours_from { return @fours[at - fours_from] }
  if at >= twos_from { @twos[at - twos_from] } else { @ones[at] }
}

pub spec fn Piece.adds(self, at: Int) -> Int {
  claim result >= 0

  if @to <= at < @to + @size { @source.held_at(@from + at - @to) } else { 0 }
}

pub spec fn exact_sum(pieces: [Piece], at: Int) -> Int { pieces.sum(piece => piece.adds(at)) }

// Whether all that a piece adds before `end` comes from cells of at most this many bytes.
spec fn Piece.fits(self, bytes: Int, end: Int) -> Bool {
  narrow = @source.ones.size
    + (if bytes >= 2 { @source.twos.size } else { 0 })
    + (if bytes >= 4 { @source.fours.size } else { 0 })
  used = min(@size, end - @to)
  bytes == 8 or used <= 0 or @from + used <= narrow
}

spec fn are_counts<C: Cell>(cells: [C]) -> Bool {
  every at in 0..cells.size { cells[at].count() <= C.full.count() }
}

// A cell gains just what's added to it, unless that fills it.
spec fn has_gained<C: Cell>(cell: C, before: C, added: Int) -> Bool {
  cell.count() == min(before.count() + added, C.full.count())
}

// Whether the sums from `low` up to `high` have gained their addends, and the others nothing.
spec fn has_added<C: Cell, A: Cell>(
  sums: [C],
  before: [C],
  addends: [A],
  low: Int,
  high: Int,
) -> Bool {
  sums.size == before.size and sums.size == addends.size and every at in 0..sums.size {
    has_gained(sums[at], before[at], if low <= at < high { addends[at].count() } else { 0 })
  }
}
