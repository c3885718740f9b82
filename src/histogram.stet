// Counts by length. The lengths may be crowded together or very far apart, so a histogram is kept
// as runs of consecutive lengths. The gaps between runs cost nothing, and runs are added as
// vectors.
import ./cells { Cells, Piece }
import ./counts { Count }
import ./limits { Budget }

// The lengths from `low` to `high`, including both.
pub data Window { low: Int, high: Int }

pub const any_length = Window { low: 0, high: Int.max_value() }
pub const no_length = Window { low: Int.max_value(), high: -1 }

pub fn Window.is_empty(self) -> Bool { @low > @high }

// The least window that covers both.
pub inline fn Window.joined(self, other: Window) -> Window {
  Window { low: min(@low, other.low), high: max(@high, other.high) }
}

pub fn Window.in_units(self, unit: Int) -> Window {
  require unit > 0
  claim every n: Int {
    (result.low <= n <= result.high) == (@low <= n * unit <= @high)
  }

  Window { low: @low.ceil_div(unit), high: @high.floor_div(unit) }
}

// A run's counts begin at position `start`, and end where those of the next run begin.
data Run { first_length: Int, start: Size }

// Some zeros are cheaper than a new run.
const longest_gap = 64

// These allow for a list that's half empty, or being sorted.
const run_bytes = 32
const piece_bytes = 80

// Most have just one run, which isn't in the list.
pub type Histogram { first_length: Int = 0, later_runs: List<Run> = [], cells: Cells = cells.empty }

pub const empty = Histogram {}

// There's one way to finish a loop that's closed, and it adds no length.
pub const finished = Histogram { cells: cells.just_one }

// What it has taken from the budget.
pub fn Histogram.bytes(self) -> Int { @cells.bytes + run_bytes * @later_runs.size }

pub fn Histogram.is_empty(self) -> Bool { @cells.size() == 0 }

pub spec fn Histogram.held_at(self, length: Int) -> Int {
  claim result >= 0

  at = @later_runs.partition_point(later => later.first_length <= length)
  run = if at == 0 { Run { first_length: @first_length, start: 0 } } else { @later_runs[at - 1] }
  position = run.start + (length - run.first_length)
  is_past_run = at < @later_runs.size and position >= @later_runs[at].start
  if length < run.first_length or is_past_run { 0 } else { @cells.held_at(position) }
}

pub fn Histogram.count_at(self, length: Int) -> Count {
  claim result == @held_at(length)

  (run, size) = @run(@later_runs.partition_point(later => later.first_length <= length))
  if length < run.first_length or length - run.first_length >= size { return 0 }
  @cells.count_at(run.start + (length - run.first_length))
}

// Visits the lengths whose count isn't zero, shortest first.
pub fn Histogram.each<E>(self, visit: fn(Int, Count) fails E) {
  for at in 0..=@later_runs.size {
    (run, size) = @run(at)
    for offset in 0..size {
      count = @cells.count_at(run.start + offset)
      if count != 0 { visit(run.first_length + offset, count) }
    }
  }
}

pub fn Histogram.total(self) -> Count {
  var sum: Count = 0
  for position in 0..@cells.size() { sum = counts.add(sum, @cells.count_at(position)) }
  sum
}

// Returns a run and its size.
inline fn Histogram.run(self, at: Size) -> (Run, Int) {
  run = if at == 0 { Run { first_length: @first_length, start: 0 } } else { @later_runs[at - 1] }
  (run, (@later_runs.get(at)?.start else @cells.size()) - run.start)
}

// A histogram with `shift` added to all of its lengths.
pub data Term { histogram: read Histogram, shift: Int }

// Adds the terms together, for the lengths in a window.
pub fn Histogram.sum(terms: [Term], window: Window, edit budget: Budget) -> Histogram {
  most_pieces = terms.sum(term => 1 + term.histogram.later_runs.size)
  budget.spend(piece_bytes * most_pieces)
  var pieces = List<Piece>()
  pieces.reserve_exact(most_pieces)
  for term in terms {
    for at in 0..=term.histogram.later_runs.size {
      if term.piece(at, window) is some(piece) { pieces.push(piece) }
    }
  }

  var built = Histogram {}
  if not pieces.is_empty() {
    size = built.lay_out(edit pieces, edit budget)
    built.cells = Cells.sum(pieces, size, edit budget)
  }

  budget.refund(piece_bytes * most_pieces)
  built
}

// Returns the part of a run that's in the window. Its `to` is a length, until it's laid out.
inline fn Term.piece(self, at: Size, window: Window) -> Piece? {
  (run, size) = @histogram.run(at)
  first = run.first_length + @shift
  (low, high) = (max(first, window.low), min(first + (size - 1), window.high))
  if low > high { return none }
  Piece { source: @histogram.cells, from: run.start + (low - first), to: low, size: high - low + 1 }
}

// Makes runs that cover the pieces, and turns each one's length into a position. Returns how many
// positions there are.
inline fn Histogram.lay_out(edit self, edit pieces: [Piece], edit budget: Budget) -> Size {
  var covered = no_length, room = 0
  for piece in pieces {
    covered = covered.joined(Window { low: piece.to, high: piece.to + (piece.size - 1) })
    room += piece.size + longest_gap
  }

  @first_length = covered.low
  if covered.high - covered.low < room {
    for edit piece in pieces { piece.to -= covered.low }
    return covered.high - covered.low + 1
  }

  pieces.sort_by(piece => piece.to)
  var size = 0, last_length = covered.low - 1
  for edit piece in pieces {
    gap = piece.to - 1 - last_length
    if gap > longest_gap {
      budget.spend(run_bytes)
      @later_runs.push(Run { first_length: piece.to, start: size })
    }

    last_length = max(last_length, piece.to + (piece.size - 1))
    piece.to = if gap > longest_gap { size } else { size + gap }
    size = max(size, piece.to + piece.size)
  }

  size
}
