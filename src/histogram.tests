import random
import ./requests { plenty }

fn doubled(
  histogram: Histogram,
  shift_a: Int,
  shift_b: Int,
  window: Window = any_length,
) -> Histogram {
  var budget = Budget { bytes_left: 1 << 20 }
  terms = [Term { histogram, shift: shift_a }, Term { histogram, shift: shift_b }]
  built = Histogram.sum(terms, window, edit budget)
  expect built.bytes() == (1 << 20) - budget.bytes_left
  built
}

fn Histogram.rows(self) -> List<(Int, Int)> {
  var rows = List<(Int, Int)>()
  @each((length, count) => rows.push((length, Int(count))))
  rows
}

type Shift = Int where 0 <= it <= 400

test "sums agree with a Map" (rounds: [(Shift, Shift); 6], low: Shift, width: u8) {
  window = Window { low, high: low + 10 * Int(width) }
  var histogram = finished, model = Map.of_pairs([(0, 1)])
  for (a, b) in rounds {
    histogram = doubled(histogram, a, b, window)
    var next = Map<Int, Int>()
    for length, count in model {
      for shift in [a, b] {
        if window.low <= length + shift <= window.high {
          next.get_or_insert(length + shift, 0) += count
        }
      }
    }

    model = next
    expect histogram.rows() == model.map((length, count) => (length, count)).sorted()
  }

  for length in -1..2500 {
    expect Int(histogram.count_at(length)) == (model.get(length) else 0)
  }
}

// A node has a term for each of its links, and those may have several runs that interleave.
test "sums of many different histograms agree with a Map" (seed: u64) {
  var rng = random.new(seed), budget = copy plenty
  var made: List<Histogram> = [finished]
  for _ in 0..8 {
    window = Window { low: rng.below(200), high: rng.between(200, 20_000) }
    terms = List.filled_by(rng.between(1, 6), _ => Term {
      histogram: made[rng.below(made.size)],
      shift: [0, 64, 130, 5000][rng.below(4)] + rng.below(3),
    })

    var model = Map<Int, Int>()
    for term in terms {
      for (length, count) in term.histogram.rows() {
        model.get_or_insert(length + term.shift, 0) += count
      }
    }

    model.retain((length, _) => window.low <= length <= window.high)
    had = budget.bytes_left
    sum = Histogram.sum(terms, window, edit budget)
    expect sum.bytes() == had - budget.bytes_left
    expect sum.bytes() >= sum.cells.bytes + 16 * sum.later_runs.size
    expect sum.rows() == model.map((length, count) => (length, count)).sorted()
    for length in model.keys().flat_map(length => [length - 1, length, length + 1]) {
      expect Int(sum.count_at(length)) == (model.get(length) else 0)
    }

    made.push(sum)
  }
}

test "lengths that are far apart take no room between them" {
  histogram = doubled(finished, 0, Int.max_value())
  expect histogram.rows() == [(0, 1), (Int.max_value(), 1)]
  expect histogram.later_runs.size == 1 and histogram.cells.size() == 2
}

test "a count is exact until it overflows, and then it stays an overflow" {
  var histogram = finished
  for round in 1..=70 {
    histogram = doubled(histogram, 1, 1)
    expect histogram.count_at(round) == if round < 63 { 1 << round } else { counts.overflow }
  }
}
