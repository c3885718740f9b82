test "a trail starts a piece, extends one or joins two" {
  expect join(no_route, 1, 2) == :open(0x220)
  expect join(0x220, 0, 1) == :open(0x1f1)
  expect join(0x3311, 0, 2) == :open(0x2f2f)
}

test "a loop closes only when it's the last piece" {
  expect join(0x1f1, 0, 2) == :loop_closed
  expect join(0x44_1f1, 0, 2) == :blocked
  expect join(no_route, 3, 3) == :loop_closed
  expect join(0x11, 0, 0) == :blocked
}

test "a full junction takes no more trails" { expect join(0x1f1, 1, 3) == :blocked }

test "the last two slots can hold a piece" {
  expect join(no_route, 14, 15) == :open(0xee00_0000_0000_0000)
}

// The plain version keeps each junction's number of trails, and the far end of its piece.
test "the word agrees with plain arrays" (trails: List<(Slot, Slot)>) {
  var state = no_route, degree = [0; 16], mate = List.filled_by(16, slot => slot)
  for (a, b) in trails {
    if a == b { continue }
    joined = join(state, a, b)
    if degree[a] == 2 or degree[b] == 2 {
      expect joined == :blocked
    } else if mate[a] == b {
      expect joined == if degree.count(n => n == 1) == 2 { :loop_closed } else { :blocked }
    } else {
      (far_a, far_b) = (mate[a], mate[b])
      mate[far_a] = far_b
      mate[far_b] = far_a
      degree[a] += 1
      degree[b] += 1

      state = 0
      for slot in 0..16 {
        code = [0, min(min(slot, mate[slot]) + 1, 14), 15][degree[slot]]
        state |= u64(code) << (4 * slot)
      }

      expect joined == :open(state)
    }
  }
}
