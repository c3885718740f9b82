// What a word means, a slot at a time. The lemmas below say that the code agrees with it.
part of frontier

pub spec fn is_set(slots: Slots) -> Bool { slots & ~all_slots == 0 }
pub spec fn has(slots: Slots, slot: Slot) -> Bool { field(slots, slot) == 1 }

// How many of the route's trails meet at a junction.
pub spec fn degree(state: State, slot: Slot) -> Int {
  if field(state, slot) == 0 { 0 } else if field(state, slot) == 15 { 2 } else { 1 }
}

// Whether two slots are the ends of one piece.
pub spec fn are_paired(state: State, x: Slot, y: Slot) -> Bool {
  x != y and degree(state, x) == 1 and field(state, x) == field(state, y)
}

// The other end of a slot's piece, or the slot itself if it isn't an end.
pub spec fn far_end(state: State, slot: Slot) -> Int {
  opaque

  claim 0 <= result < 16
  claim are_paired(state, slot, result)
    or (result == slot and every y in 0..16 { not are_paired(state, slot, y) })

  partner_below(state, slot, 16)
}

spec fn partner_below(state: State, slot: Slot, limit: Int) -> Int {
  require 0 <= limit <= 16
  claim 0 <= result < 16
  claim are_paired(state, slot, result)
    or (result == slot and every y in 0..limit { not are_paired(state, slot, y) })

  if limit == 0 { return slot }
  if are_paired(state, slot, limit - 1) { limit - 1 } else { partner_below(state, slot, limit - 1) }
}

spec fn label_for(x: Slot, y: Slot) -> Int { min(min(x, y) + 1, 14) }

// Each loose end has just one partner, and the label for their two slots.
pub spec fn is_well_formed(state: State) -> Bool {
  opaque

  every x in 0..16, y in 0..16 { is_well_formed_at(state, x, y) }
}

pub spec fn is_well_formed_at(state: State, x: Slot, y: Slot) -> Bool {
  partner = far_end(state, x)
  degree(state, x) != 1
    or (partner != x
      and field(state, x) == label_for(x, partner)
      and are_paired(state, x, y) == (y == partner))
}

// A trail adds one to the degree of its two junctions, so none ever gets a third trail.
pub proof fn join_keeps_degrees(state: State, a: Slot, b: Slot, after: State, x: Slot) {
  require join(state, a, b) == :open(after)
  claim degree(after, x) == degree(state, x) + Int(x == a) + Int(x == b)

  ends_at(state, a, b, x)
  field_after_join(state, a, b, after, x)
}

// A trail pairs the far ends of the pieces that it touches, and leaves every other piece alone.
pub proof fn join_keeps_pieces(state: State, a: Slot, b: Slot, after: State, x: Slot, y: Slot) {
  require is_well_formed(state), join(state, a, b) == :open(after)

  spec far_ends = (far_end(state, a), far_end(state, b))
  spec is_untouched = are_paired(state, x, y) and x != a and x != b and y != a and y != b
  claim are_paired(after, x, y) == ((x, y) == far_ends or (y, x) == far_ends or is_untouched)

  join_relabels_far_ends(state, a, b, after, x)
  join_relabels_far_ends(state, a, b, after, y)
  new_label_is_free(state, a, b, x)
  new_label_is_free(state, a, b, y)
}

// The word stays in the one form that lets routes be merged.
pub proof fn join_stays_well_formed(
  state: State,
  a: Slot,
  b: Slot,
  after: State,
  x: Slot,
  y: Slot,
) {
  require is_well_formed(state), join(state, a, b) == :open(after)
  claim is_well_formed_at(after, x, y)

  if degree(after, x) == 1 {
    partner_after_join(state, a, b, after, x, y)
    partner_after_join(state, a, b, after, x, far_end(after, x))
    partner_after_join(state, a, b, after, x, new_partner(state, a, b, x))
  }
}

// A trail is taken whenever both junctions have room, unless it closes a loop beside another piece.
pub proof fn join_closes_only_the_last_piece(state: State, a: Slot, b: Slot) {
  spec has_room = degree(state, a) < 2 and degree(state, b) < 2
  spec closes = are_paired(state, a, b) or (a == b and degree(state, a) == 0)
  spec is_last_piece = every x in 0..16 { x == a or x == b or degree(state, x) != 1 }
  claim (join(state, a, b) is :open(_))
    == (a != b and has_room and not are_paired(state, a, b)) by bits
  claim (join(state, a, b) is :loop_closed) == (closes and is_last_piece) by bits
}

// The search starts with a well-formed word, and a word with a lone loose end isn't one.
pub proof fn first_words() {
  claim is_well_formed(no_route) and not is_well_formed(1) and not is_well_formed(2)
}

// Filling and clearing slots that aren't loose ends changes just their degrees.
pub proof fn freeing_keeps_pieces(state: State, filled: Slots, cleared: Slots, after: State) {
  require is_set(filled), is_set(cleared), loose_ends(state) & (filled | cleared) == 0
  require after == clear(fill(state, filled), cleared)
  claim every x in 0..16 {
    degree(after, x)
      == if has(cleared, x) { 0 } else if has(filled, x) { 2 } else { degree(state, x) }
  }

  claim every x in 0..16, y in 0..16 { are_paired(after, x, y) == are_paired(state, x, y) }
  claim if is_well_formed(state) { is_well_formed(after) }

  prove every x in 0..16 {
    degree(state, x) != 1 or not (has(filled, x) or has(cleared, x))
  } by bits

  prove every x in 0..16 {
    field(after, x)
      == if has(cleared, x) { 0 } else if has(filled, x) { 15 } else { field(state, x) }
  } by {
    write_at(state, filled, full, x)
    write_at(fill(state, filled), cleared, unused, x)
  }
}

pub proof fn other_end_is_the_partner(state: State, slot: Slot) {
  require is_well_formed(state), degree(state, slot) == 1
  claim are_paired(state, slot, other_end(state, slot))
  claim other_end(state, slot) == far_end(state, slot)

  spec partner = far_end(state, slot)

  spec others = holding(state, field(state, slot)) ^ only(slot)
  prove is_set(others) by bits
  prove every y in 0..16 { has(others, y) == (y == partner) } by {
    holding_besides_at(state, field(state, slot), slot, y)
  }

  lowest_of_one(others, partner)
}

// The rest are steps toward those.

spec fn new_partner(state: State, a: Slot, b: Slot, x: Slot) -> Int {
  if x == far_end(state, a) { return far_end(state, b) }
  if x == far_end(state, b) { far_end(state, a) } else { far_end(state, x) }
}

proof fn partner_after_join(state: State, a: Slot, b: Slot, after: State, x: Slot, y: Slot) {
  require is_well_formed(state), join(state, a, b) == :open(after), degree(after, x) == 1

  spec partner = new_partner(state, a, b, x)
  claim partner != x and field(after, x) == label_for(x, partner)
  claim are_paired(after, x, y) == (y == partner)

  prove is_well_formed_at(state, a, x) and is_well_formed_at(state, b, x)
  prove is_well_formed_at(state, x, y)
    and is_well_formed_at(state, x, a)
    and is_well_formed_at(state, x, b)
  join_relabels_far_ends(state, a, b, after, x)
  join_keeps_pieces(state, a, b, after, x, y)
}

proof fn join_relabels_far_ends(state: State, a: Slot, b: Slot, after: State, x: Slot) {
  require is_well_formed(state), join(state, a, b) == :open(after)

  spec far_a = far_end(state, a)
  spec far_b = far_end(state, b)
  claim far_a != far_b and far_a != b and far_b != a
  claim field(after, x)
    == if x == far_a or x == far_b {
      label_for(far_a, far_b)
    } else if x == a or x == b {
      15
    } else {
      Int(field(state, x))
    }

  spec ends = touched_ends(state, a, b) ^ (only(a) | only(b))
  prove every y in 0..16 { (field(ends, y) == 1) == (y == far_a or y == far_b) } by {
    ends_at(state, a, b, y)
  }

  label_of_pair(ends, far_a, far_b)
  field_after_join(state, a, b, after, x)
}

proof fn new_label_is_free(state: State, a: Slot, b: Slot, x: Slot) {
  spec far_a = far_end(state, a)
  spec far_b = far_end(state, b)

  require is_well_formed(state), far_a != far_b

  claim x == a or x == b or x == far_a or x == far_b or field(state, x) != label_for(far_a, far_b)

  prove is_well_formed_at(state, a, x) and is_well_formed_at(state, b, x)
  prove is_well_formed_at(state, x, x)
}

proof fn field_after_join(state: State, a: Slot, b: Slot, after: State, x: Slot) {
  require join(state, a, b) == :open(after)

  spec old_ends = touched_ends(state, a, b)
  spec new_ends = old_ends ^ (only(a) | only(b))
  claim field(after, x)
    == if field(new_ends, x) == 1 {
      label(new_ends)
    } else if x == a or x == b {
      15
    } else {
      field(state, x)
    }

  ends_at(state, a, b, x)
  write_at(state, old_ends, full, x)
  write_at(write(state, old_ends, full), new_ends, label(new_ends), x)
}

proof fn ends_at(state: State, a: Slot, b: Slot, x: Slot) {
  spec old_ends = touched_ends(state, a, b)
  spec new_ends = old_ends ^ (only(a) | only(b))
  claim old_ends & ~all_slots == 0 and new_ends & ~all_slots == 0
  claim (field(old_ends, x) == 1)
    == (field(state, x) != 0
      and (field(state, x) == field(state, a) or field(state, x) == field(state, b)))
  claim (field(new_ends, x) == 1) == ((field(old_ends, x) == 1) != (x == a or x == b))

  holding_either_at(state, field(state, a), field(state, b), x)
}

proof fn holding_either_at(state: State, one: u64, other: u64, x: Slot) {
  require one <= 15, other <= 15

  spec slots = (holding(state, one) | holding(state, other)) & nonzero(state)
  claim slots & ~all_slots == 0 by bits
  claim (field(slots, x) == 1)
    == (field(state, x) != 0 and (field(state, x) == one or field(state, x) == other)) by bits
}

proof fn write_at(state: State, slots: Slots, value: u64, x: Slot) {
  require slots & ~all_slots == 0, value <= 15
  claim field(write(state, slots, value), x)
      == if field(slots, x) == 1 { value } else { field(state, x) } by {
    cases value
  }
}

proof fn label_of_pair(ends: Slots, x: Slot, y: Slot) {
  require ends & ~all_slots == 0
  require every slot in 0..16 { (field(ends, slot) == 1) == (slot == x or slot == y) }
  claim label(ends) == label_for(x, y) by bits
}

proof fn holding_besides_at(state: State, value: u64, slot: Slot, x: Slot) {
  require value <= 15
  claim has(holding(state, value) ^ only(slot), x)
    == ((field(state, x) == value) != (x == slot)) by bits
}

proof fn lowest_of_one(slots: Slots, x: Slot) {
  require is_set(slots), every slot in 0..16 { has(slots, slot) == (slot == x) }
  claim slots.trailing_zeros() / 4 == x by bits
}
