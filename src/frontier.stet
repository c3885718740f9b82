// The state of a partial route, packed into one word.
//
// The search considers trails one by one. The *frontier* is the junctions that have some of their
// trails considered and some still to come. Each of those has a slot, a four-bit field of the word:
//
//   0        unused: the route doesn't touch the junction
//   1 to 14  a loose end: a piece of the route ends here, and its other end has the same label
//   15       full: the route can take no more of the junction's trails
//
// A label depends only on the slots of its two ends, so routes whose loose ends connect in the same
// way have the same word, and can be merged.
part frontier_meaning

pub const slot_count = 16

pub type Slot = Int where 0 <= it < slot_count
pub type State = u64

// A set of slots, which has the lowest bit of each one's field.
pub type Slots = u64

pub const no_route: State = 0

const unused: u64 = 0
const full: u64 = 15
const all_slots: Slots = 0x1111_1111_1111_1111

// What comes of a choice about a trail.
pub type Outcome =
  | blocked  // The route can never become one loop.
  | loop_closed
  | open(State)

pub inline fn only(slot: Slot) -> Slots { u64(1) << (4 * slot) }

// Adds a trail between the junctions in slots a and b.
pub inline fn join(state: State, a: Slot, b: Slot) -> Outcome {
  at_a = field(state, a)
  at_b = field(state, b)
  if at_a == full or at_b == full { return :blocked }

  touched = only(a) | only(b)
  if a == b {
    return if loose_ends(state) == 0 { :loop_closed } else { :blocked }
  }

  if at_a == at_b and at_a != unused {
    return if loose_ends(state) == touched { :loop_closed } else { :blocked }
  }

  // The trail makes one piece out of those that it touches. A touched slot that was an end becomes
  // full, and one that wasn't becomes an end.
  old_ends = touched_ends(state, a, b)
  new_ends = old_ends ^ touched
  :open(write(write(state, old_ends, full), new_ends, label(new_ends)))
}

pub inline fn loose_ends(state: State) -> Slots {
  claim every slot in 0..16 { field(result, slot) == u64(degree(state, slot) == 1) } by bits

  nonzero(state) & nonzero(~state)
}

pub inline fn unused_slots(state: State) -> Slots {
  claim every slot in 0..16 { field(result, slot) == u64(degree(state, slot) == 0) } by bits

  nonzero(state) ^ all_slots
}

// Returns the other end of the piece that has a loose end in this slot.
pub inline fn other_end(state: State, slot: Slot) -> Slot {
  (holding(state, field(state, slot)) ^ only(slot)).trailing_zeros() / 4
}

pub inline fn fill(state: State, slots: Slots) -> State { write(state, slots, full) }
pub inline fn clear(state: State, slots: Slots) -> State { write(state, slots, unused) }

// Returns both ends of each piece that has an end at a or b, neither of which is full.
inline fn touched_ends(state: State, a: Slot, b: Slot) -> Slots {
  (holding(state, field(state, a)) | holding(state, field(state, b))) & nonzero(state)
}

// A piece is labeled by the lower of its slots, plus one. The piece in slots 14 and 15 can't have
// 15, but 14 is free for it, since a piece that starts at slot 13 would need one of those two.
inline fn label(ends: Slots) -> u64 { u64(min(ends.trailing_zeros() / 4 + 1, 14)) }

inline fn field(state: State, slot: Slot) -> u64 { (state >> (4 * slot)) & 15 }

inline fn write(state: State, slots: Slots, value: u64) -> State {
  (state & ~(slots *% 15)) | (slots *% value)
}

inline fn holding(state: State, value: u64) -> Slots { unused_slots(state ^ (all_slots *% value)) }

inline fn nonzero(fields: u64) -> Slots {
  pairs = fields | (fields >> 2)
  (pairs | (pairs >> 1)) & all_slots
}
