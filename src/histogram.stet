// Counts by length. The lengths may be crowded together or very far apart, so a histogram is kept
// as runs of consecutive lengths. The gaps between runs cost nothing, and runs are added as
// vectors.
import ./counts { Count }

// The lengths from `low` to `high`, including both.
pub data Window { low: Int, high: Int }

pub const any_length = Window { low: 0, high: Int.max_value() }
pub const no_length = Window { low: Int.max_value(), high: -1 }

pub fn Window.is_empty(self) -> Bool { @low > @high }

pub fn Window.has(self, length: Int) -> Bool { @low <= length <= @high }

pub fn Window.in_units(self, unit: Int) -> Window {
  require unit > 0
  claim every n: Int {
    (result.low <= n <= result.high) == (@low <= n * unit <= @high)
  }

  Window { low: @low.ceil_div(unit), high: @high.floor_div(unit) }
}

// A run's counts end at position `end`, and begin where those of the run before it end.
data Run { first_length: Int, end: Int }

// A few zeros are cheaper than a new run.
const longest_gap = 8
const run_bytes = 16
const count_bytes = 8
const header_bytes = 96

pub type Histogram { runs: List<Run> = [], counts: List<Count> = [] }

pub const empty = Histogram {}

// There's one way to finish a loop that's closed, and it adds no length.
pub const finished = Histogram { runs: [Run { first_length: 0, end: 1 }], counts: [1] }

fn Histogram.count_at(self, length: Int) -> Count {
  at = @runs.partition_point(run => run.first_length <= length) - 1
  if at < 0 { return 0 }
  @run_counts(at).get(length - @runs[at].first_length) else 0
}

// Visits the lengths whose count isn't zero, shortest first.
pub fn Histogram.each<E>(self, visit: fn(Int, Count) fails E) {
  for at, run in @runs {
    for offset, count in @run_counts(at) {
      if count != 0 { visit(run.first_length + offset, count) }
    }
  }
}

pub fn Histogram.shape(self) -> Shape { Shape { runs: @runs.size, counts: @counts.size } }

inline fn Histogram.run_counts(self, at: Int) -> [Count] {
  @counts[if at == 0 { 0 } else { @runs[at - 1].end }..@runs[at].end]
}

// How large a histogram is. A sum's is found first, so that its memory can be refused.
pub data Shape { runs: Int, counts: Int }

// Histograms come and go in every size, and the allocator was measured to lose up to a fifth as
// much again to rounding and holes. This allows for half.
pub fn Shape.bytes(self) -> Int {
  (header_bytes + run_bytes * @runs + count_bytes * @counts) * 3 / 2
}

// A histogram with `shift` added to all of its lengths.
pub data Term { histogram: read Histogram, shift: Int }

pub fn Term.count_at(self, length: Int) -> Count { @histogram.count_at(length - @shift) }

// Two terms added together, for the lengths in a window.
pub data Sum { a: Term, b: Term, window: Window }

pub fn Sum.shape(self) -> Shape {
  var runs = 0, size = 0
  @each_piece((piece, _) => {
    runs += Int(piece.starts_run)
    size = piece.size_after
  })

  Shape { runs, counts: size }
}

pub fn Sum.build(self, shape: Shape) -> Histogram {
  var runs = List<Run>(), sums = List<Count>()
  runs.reserve_exact(shape.runs)
  sums.reserve_exact(shape.counts)
  @each_piece((piece, addends) => {
    if piece.starts_run { runs.push(Run { first_length: piece.first_length, end: 0 }) }
    runs[runs.size - 1].end = piece.size_after

    sums.grow_to(piece.position, 0)
    overlap = min(sums.size - piece.position, addends.size)
    if overlap > 0 {
      add_into(edit sums[piece.position..][..overlap], addends[..overlap])
    }

    sums.extend(addends[overlap..])
  })

  Histogram { runs, counts: sums }
}

simd fn add_into(edit sums: [Count], addends: [Count]) {
  require sums.size == addends.size

  for at in 0..sums.size { sums[at] = counts.add(sums[at], addends[at]) }
}

// Where one of the terms' runs goes among the sum's counts.
data Piece { first_length: Int, starts_run: Bool, position: Int, size_after: Int }

// Visits the runs of both terms, cut to the window, in order of their first lengths.
inline fn Sum.each_piece(self, visit: fn(Piece, [Count])) {
  var in_a = 0, in_b = 0, size = 0, last_length = 0
  (runs_a, runs_b) = (@a.histogram.runs.size, @b.histogram.runs.size)
  while in_a < runs_a or in_b < runs_b {
    is_a = in_b == runs_b or (in_a < runs_a and @a.start_of(in_a) <= @b.start_of(in_b))
    (first_length, addends) = if is_a { @a.cut(in_a, @window) } else { @b.cut(in_b, @window) }
    if is_a { in_a += 1 } else { in_b += 1 }
    if addends.is_empty() { continue }

    gap = first_length - last_length - 1
    starts_run = size == 0 or gap > longest_gap
    position = if starts_run { size } else { size + gap }
    size = max(size, position + addends.size)
    last_length = max(last_length, first_length + (addends.size - 1))
    visit(Piece { first_length, starts_run, position, size_after: size }, addends)
  }
}

inline fn Term.start_of(self, run: Int) -> Int { @histogram.runs[run].first_length + @shift }

// Returns the part of a run that's in the window: its first length, and its counts.
inline fn Term.cut(self, run: Int, window: Window) -> (Int, [Count]) {
  whole = @histogram.run_counts(run)
  start = @start_of(run)
  low = max(start, window.low)
  high = min(start + (whole.size - 1), window.high)
  if low > high { (low, whole[..0]) } else { (low, whole[low - start..high - start + 1]) }
}
