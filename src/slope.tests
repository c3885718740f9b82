import random
import ./model
import ./requests { blocks_of }

test "polishing keeps every vertex, and never makes a sweep dearer" (seed: u64, is_late: Bool) {
  var rng = random.new(seed)
  for block in blocks_of(model.tangle(seed, 9, 5)) {
    neighbors = neighbors_in(block)
    var before: List<Size> = List.filled_by(neighbors.size, vertex => vertex)
    rng.shuffle(edit before[..neighbors.size / 2])
    var after = copy before
    polish(edit after, neighbors, is_late)
    expect after.sorted() == before.sorted()
    expect (cost_within(99, after, neighbors) else F64.infinity())
      <= (cost_within(99, before, neighbors) else 0.0)
  }
}

test "a grid is swept if it's narrow enough, and otherwise not" {
  set_time_limit(120s)
  columns = each(15, 16)
  block = blocks_of(model.grid(20, columns))[0]
  corners: List<Size> = [0, block.vertices.size - 1]
  expect (sweep(block, corners) is not none) == (columns == 15)
}
