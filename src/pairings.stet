// For proofs: the loose ends of a partial route are paired twice, once by its pieces, and once by
// the paths that would finish it. Following the two in turn goes round the loop.
import ./frontier { Slot, State, are_paired, degree, far_end, is_well_formed }

// A pairing lists the other end for each slot, or the slot itself if it isn't an end.
pub spec fn other(pairing: [Slot], slot: Slot) -> Slot { pairing.get(slot) else slot }

pub spec fn is_end(pairing: [Slot], slot: Slot) -> Bool { other(pairing, slot) != slot }

pub spec fn is_pairing(pairing: [Slot]) -> Bool {
  pairing.size == 16 and every x in 0..16 { other(pairing, other(pairing, x)) == x }
}

pub spec fn pieces_of(state: State) -> [Slot] {
  opaque

  claim result.size == 16 and every x in 0..16 { other(result, x) == far_end(state, x) }

  range_list(0, 16).map(x => Slot(far_end(state, x)))
}

pub proof fn pieces_pair_the_loose_ends(state: State) {
  require is_well_formed(state)
  claim is_pairing(pieces_of(state))
  claim every x in 0..16 { is_end(pieces_of(state), x) == (degree(state, x) == 1) }
  claim every x in 0..16, y in 0..16 {
    frontier.are_paired(state, x, y) == (x != y and other(pieces_of(state), x) == y)
  }
}

// Each path's length is listed at both of its ends.
pub spec data Paths { ends: List<Slot>, lengths: List<Int> }

pub spec fn Paths.length(self, slot: Slot) -> Int { @lengths.get(slot) else 0 }

pub spec fn Paths.are_valid(self) -> Bool {
  is_pairing(@ends) and @lengths.size == 16 and every x in 0..16 {
    @length(x) >= 0
      and @length(x) == @length(other(@ends, x))
      and (is_end(@ends, x) or @length(x) == 0)
  }
}

// They make one loop if they have the same ends, and those can't be split into two sides.
pub spec fn make_one_loop(pieces: [Slot], paths: [Slot]) -> Bool {
  have_same_ends(pieces, paths) and every sides: List<Bool> {
    if sides.size == 16 and never_crosses(pieces, sides) and never_crosses(paths, sides) {
      is_on_one_side(pieces, sides)
    }
  }
}

pub spec fn have_same_ends(pieces: [Slot], paths: [Slot]) -> Bool {
  every x in 0..16 { is_end(pieces, x) == is_end(paths, x) }
}

pub spec fn side(sides: [Bool], slot: Slot) -> Bool { sides.get(slot) else false }

pub spec fn never_crosses(pairing: [Slot], sides: [Bool]) -> Bool {
  every x in 0..16 { side(sides, x) == side(sides, other(pairing, x)) }
}

pub spec fn is_on_one_side(pairing: [Slot], sides: [Bool]) -> Bool {
  every x in 0..16, y in 0..16 {
    if is_end(pairing, x) and is_end(pairing, y) { side(sides, x) == side(sides, y) }
  }
}

// A trail from a to b makes one piece, or one path, out of those that end there.
pub spec fn is_joined(before: [Slot], a: Slot, b: Slot, after: [Slot]) -> Bool {
  a != b
    and other(before, a) != b
    and after.size == 16
    and every x in 0..16 { other(after, x) == other_once_joined(before, a, b, x) }
}

spec fn other_once_joined(pairing: [Slot], a: Slot, b: Slot, x: Slot) -> Slot {
  if x == other(pairing, a) { return other(pairing, b) }
  if x == other(pairing, b) { return other(pairing, a) }
  if x == a or x == b { x } else { other(pairing, x) }
}

pub spec fn no_paths() -> Paths {
  opaque

  claim result.are_valid() and result.lengths.sum() == 0
  claim every x in 0..16 { not is_end(result.ends, x) }

  Paths { ends: range_list(0, 16).map(x => Slot(x)), lengths: range_list(0, 16).map(_ => 0) }
}

pub spec fn Paths.with_trail(self, a: Slot, b: Slot, length: Int) -> Paths {
  opaque

  if @lengths.size != 16 { return self }
  whole = @length(a) + length + @length(b)
  inside = @lengths.with_item_at(a, 0).with_item_at(b, 0)
  Paths {
    ends: range_list(0, 16).map(x => other_once_joined(@ends, a, b, x)),
    lengths: inside.with_item_at(other(@ends, a), whole).with_item_at(other(@ends, b), whole),
  }
}

pub spec fn Paths.grow_into(self, a: Slot, b: Slot, length: Int, longer: Paths) -> Bool {
  @are_valid() and longer.are_valid() and is_joined(@ends, a, b, longer.ends) and every x in 0..16 {
    is_new_end = x == other(@ends, a) or x == other(@ends, b)
    longer.length(x)
      == if is_new_end {
        @length(a) + length + @length(b)
      } else if x == a or x == b {
        0
      } else {
        @length(x)
      }
  }
}

pub proof fn adding_a_trail(paths: Paths, a: Slot, b: Slot, length: Int) {
  require paths.are_valid(), a != b, other(paths.ends, a) != b, length >= 0

  spec longer = paths.with_trail(a, b, length)
  claim paths.grow_into(a, b, length, longer)
  claim longer.lengths.sum() == paths.lengths.sum() + 2 * length

  prove is_joined(paths.ends, a, b, longer.ends)
}

// It's the same loop, whether a trail is counted among its pieces or among its paths.
pub proof fn moving_a_trail(
  pieces: [Slot],
  more_pieces: [Slot],
  paths: [Slot],
  more_paths: [Slot],
  a: Slot,
  b: Slot,
) {
  require is_pairing(pieces), is_pairing(paths), make_one_loop(more_pieces, paths)
  require is_joined(pieces, a, b, more_pieces), is_joined(paths, a, b, more_paths)
  claim make_one_loop(pieces, more_paths)

  prove is_end(pieces, a) != is_end(paths, a) and is_end(pieces, b) != is_end(paths, b)
  prove every sides: List<Bool> {
    if sides.size == 16 and never_crosses(pieces, sides) and never_crosses(more_paths, sides) {
      is_on_one_side(pieces, sides)
    }
  } by {
    trail_side = side(sides, other(paths, a))
    moved = sides.with_item_at(a, trail_side).with_item_at(b, trail_side)

    prove never_crosses(more_pieces, moved) and never_crosses(paths, moved)
    prove is_on_one_side(more_pieces, moved) and is_end(more_pieces, other(pieces, a))
    prove every x in 0..16 {
      if is_end(pieces, x) { side(sides, x) == trail_side }
    }
  }
}

// If a trail closed one of the paths, that would be a loop apart from the pieces.
pub proof fn trail_closes_no_path(
  pieces: [Slot],
  more_pieces: [Slot],
  paths: [Slot],
  a: Slot,
  b: Slot,
) {
  require is_pairing(pieces), is_pairing(paths), make_one_loop(more_pieces, paths)
  require is_joined(pieces, a, b, more_pieces), has_ends(pieces)
  claim other(paths, a) != b

  if other(paths, a) == b {
    prove not is_end(pieces, a) and not is_end(pieces, b)
    sides = range_list(0, 16).map(x => x == a or x == b)
    prove every x in 0..16 { side(sides, x) == (x == a or x == b) }
    prove never_crosses(more_pieces, sides) and never_crosses(paths, sides)
    prove is_on_one_side(more_pieces, sides) and is_end(more_pieces, a)
  }
}

pub spec fn has_ends(pairing: [Slot]) -> Bool {
  any x in 0..16 { is_end(pairing, x) }
}
