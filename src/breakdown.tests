import random
import ./requests { plenty }

// The counts by familiar length and length.
type Model = Map<(Int, Int), Int>

fn rows_by(model: Model, key: fn(Int, Int) -> Int) -> List<(Int, Int)> {
  var rows = Map<Int, Int>()
  for (familiar, length), count in model { rows.get_or_insert(key(familiar, length), 0) += count }
  rows.map((value, count) => (value, count)).sorted()
}

fn expect_same(sum: Breakdown, model: Model) {
  var rows = List<(Int, Int)>(), budget = copy plenty
  sum.each_length(edit budget, (length, count, edit _) => rows.push((length, Int(count))))
  expect budget.bytes_left == 1 << 30
  expect rows == rows_by(model, (_, length) => length)
  rows.clear()
  sum.each_familiar((familiar, count) => rows.push((familiar, Int(count))))
  expect rows == rows_by(model, (familiar, _) => familiar)
  for (familiar, length), count in model {
    for near in familiar - 1..=familiar + 1 {
      expect Int(sum.count_at(length, near)) == (model.get((near, length)) else 0)
    }

    first = model
      .map((key, others) => if key.0 < familiar and key.1 == length { others } else { 0 })
      .sum()
    for rank in [0, count - 1] {
      expect sum.locate(length, u64(first + rank)) == (familiar, u64(rank))
    }
  }
}

test "sums of many different breakdowns agree with a Map" (seed: u64) {
  var rng = random.new(seed), budget = copy plenty
  var made: List<Breakdown> = [finished], models: List<Model> = [Map.of_pairs([((0, 0), 1)])]
  for _ in 0..7 {
    window = Window { low: rng.below(3), high: [9, 500, 1 << 60][rng.below(3)] }
    max_familiar = [0, 3, 200, Int.max_value()][rng.below(4)]
    var addends = List<Addend>(), model = Model()
    for _ in 0..rng.between(1, 4) {
      at = rng.below(made.size)
      shifts = [0, 1].map(_ => [0, 0, 130, 1 << 50][rng.below(4)] + rng.below(2))
      addends.push(Addend { breakdown: made[at], length: shifts[0], familiar: shifts[1] })
      for (familiar, length), count in models[at] {
        model.get_or_insert((familiar + shifts[1], length + shifts[0]), 0) += count
      }
    }

    model.retain((key, _) => key.0 <= max_familiar and window.low <= key.1 <= window.high)
    had = budget.bytes_left
    sum = Breakdown.sum(addends, window, max_familiar, edit budget)
    expect sum.bytes() == had - budget.bytes_left
    expect_same(sum, model)
    made.push(sum)
    models.push(model)
  }
}

test "an overflow in one level leaves the others exact" {
  var sum = finished, budget = copy plenty
  for _ in 0..70 {
    addends = [0, 1].map(familiar => Addend { breakdown: sum, length: 1, familiar })
    sum = Breakdown.sum(addends, histogram.any_length, 70, edit budget)
  }

  expect sum.count_at(70, 2) == 2415 and sum.count_at(70, 35) == counts.overflow
}
