// For proofs: the loose ends of a partial route are paired twice, once by its pieces, and once by
// the paths that would finish it. Following the two in turn goes round the loop.
import ./frontier { Slot, State, are_paired, degree, far_end, is_well_formed }

// A pairing lists the other end for each slot, or the slot itself if it isn't an end.
pub spec fn other(pairing: [Slot], slot: Slot) -> Slot { pairing.get(slot) else slot }

pub spec fn is_end(pairing: [Slot], slot: Slot) -> Bool { other(pairing, slot) != slot }

pub spec fn is_pairing(pairing: [Slot]) -> Bool {
  pairing.size == 16 and every x in 0..16 { other(pairing, other(pairing, x)) == x }
}

pub spec fn pieces_of(state: State) -> [Slot] {
  opaque

  claim result.size == 16 and every x in 0..16 { other(result, x) == far_end(state, x) }

  range_list(0, 16).map(x => Slot(far_end(state, x)))
}

pub proof fn pieces_pair_the_loose_ends(state: State) {
  require is_well_formed(state)
  claim is_pairing(pieces_of(state))
  claim every x in 0..16 { is_end(pieces_of(state), x) == (degree(state, x) == 1) }

  prove every x in 0..16 {
    far_end(state, far_end(state, x)) == x and (far_end(state, x) != x) == (degree(state, x) == 1)
  } by {
    far_end_is_mutual(state, x)
  }
}

proof fn far_end_is_mutual(state: State, x: Slot) {
  require is_well_formed(state)
  claim far_end(state, far_end(state, x)) == x
    and (far_end(state, x) != x) == (degree(state, x) == 1)

  prove frontier.is_well_formed_at(state, x, x)
  prove frontier.is_well_formed_at(state, far_end(state, x), x)
}

// Each path's length is listed at both of its ends.
pub spec data Paths { ends: List<Slot>, lengths: List<Int> }

pub spec fn Paths.length(self, slot: Slot) -> Int { @lengths.get(slot) else 0 }

pub spec fn Paths.are_valid(self) -> Bool {
  is_pairing(@ends) and @lengths.size == 16 and every x in 0..16 {
    @length(x) >= 0
      and @length(x) == @length(other(@ends, x))
      and (is_end(@ends, x) or @length(x) == 0)
  }
}

// They make one loop if they have the same ends, and those can't be split into two sides.
pub spec fn make_one_loop(pieces: [Slot], paths: [Slot]) -> Bool {
  have_same_ends(pieces, paths) and every sides: List<Bool> {
    if sides.size == 16 and never_crosses(pieces, sides) and never_crosses(paths, sides) {
      is_on_one_side(pieces, sides)
    }
  }
}

pub spec fn have_same_ends(pieces: [Slot], paths: [Slot]) -> Bool {
  every x in 0..16 { is_end(pieces, x) == is_end(paths, x) }
}

pub spec fn side(sides: [Bool], slot: Slot) -> Bool { sides.get(slot) else false }

pub spec fn never_crosses(pairing: [Slot], sides: [Bool]) -> Bool {
  every x in 0..16 { side(sides, x) == side(sides, other(pairing, x)) }
}

pub spec fn is_on_one_side(pairing: [Slot], sides: [Bool]) -> Bool {
  every x in 0..16, y in 0..16 {
    if is_end(pairing, x) and is_end(pairing, y) { side(sides, x) == side(sides, y) }
  }
}
