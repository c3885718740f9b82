import random
import ./requests { plenty }

fn Cells.list(self) -> List<Count> { List.filled_by(@size(), at => @count_at(at)) }

// Each round adds up to five copies of the list, so the counts soon pass through every width.
test "sums agree with adding one count at a time" (seed: u64) {
  var rng = random.new(seed), made = just_one, budget = copy plenty
  for _ in 0..50 {
    source = copy made
    pieces = List.filled_by(rng.between(2, 5), _ => {
      from = rng.below(1 + source.size() / 16)
      size = source.size() - from - rng.below(1 + source.size() / 16)
      Piece { source, from, to: rng.below(12), size }
    })

    var expected = List<Count>()
    for piece in pieces {
      expected.grow_to(piece.to + piece.size, 0)
      for at in 0..piece.size {
        expected[piece.to + at] =
          counts.add(expected[piece.to + at], source.count_at(piece.from + at))
      }
    }

    made = Cells.sum(pieces, expected.size, edit budget)
    expect made.list() == expected
  }
}

fn single(count: u64) -> Cells {
  if count == 1 { return just_one }
  half = single(count / 2)
  var pieces = List.filled(2, Piece { source: half, from: 0, to: 0, size: 1 })
  if count % 2 == 1 {
    pieces.push(Piece { source: just_one, from: 0, to: 0, size: 1 })
  }

  var budget = Budget { bytes_left: 1000 }
  Cells.sum(pieces, 1, edit budget)
}

test "the counts on either side of each width's limit are exact" {
  count = (u64(1) << each(8, 16, 32, 63)) - 2 + u64(each(0..4))
  expect single(count).list() == [min(count, counts.overflow)]
}
