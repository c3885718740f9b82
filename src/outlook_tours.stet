// Why `may_finish` finds a tour whenever some paths would finish a state in time.
part of outlook

// Whether these paths finish a state, and the outlook's distances are no more than their lengths.
spec fn Outlook.allows_for(self, state: State, paths: Paths) -> Bool {
  finishes(paths, state) and are_bounds(@between, paths) and passes(paths, @to_place)
}

spec fn finishes(paths: Paths, state: State) -> Bool {
  is_well_formed(state)
    and paths.are_valid()
    and pairings.make_one_loop(pieces_of(state), paths.ends)
}

spec fn are_bounds(between: [Distances; slot_count], paths: Paths) -> Bool {
  every x in 0..16 { between[x][other(paths.ends, x)] <= paths.length(x) }
}

// Whether one of the paths is long enough to pass a point that's at these distances.
spec fn passes(paths: Paths, point: Distances) -> Bool {
  any x in 0..16 { passes_from(paths, point, x) }
}

spec fn passes_from(paths: Paths, point: Distances, x: Slot) -> Bool {
  is_end(paths.ends, x) and point[x] + point[other(paths.ends, x)] <= paths.length(x)
}

spec fn without(slots: Slots, x: Slot, y: Slot) -> Slots {
  slots & ~frontier.only(x) & ~frontier.only(y)
}

// Whether the tour that follows these paths passes the tests of `Tour.goes_on`.
spec fn gets_home(
  ahead: Outlook,
  state: State,
  paths: Paths,
  home: Slot,
  here: Slot,
  others: Slots,
  left: Int,
  detour: Int,
) -> Bool {
  decreases others

  end = other(paths.ends, here)
  direct = Int(ahead.between[here][end])
  least_detour = min(detour, Int(ahead.to_place[here]) + ahead.to_place[end] - direct)
  if direct > left { return false }
  if others == 0 { return end == home and least_detour <= left - direct }
  if not (has(others, end) and is_well_formed(state) and degree(state, end) == 1) { return false }

  next = far_end(state, end)
  gets_home(
    ahead,
    state,
    paths,
    home,
    next,
    without(others, end, next),
    left - direct,
    least_detour,
  )
}

proof fn whole_tour_gets_home(ahead: Outlook, state: State, paths: Paths, start: Slot, left: Int) {
  require ahead.allows_for(state, paths), paths.lengths.sum() <= 2 * left, degree(state, start) == 1

  spec home = far_end(state, start)
  spec others = without(frontier.loose_ends(state), start, home)
  claim frontier.other_end(state, start) == home
  claim gets_home(ahead, state, paths, home, start, others, left, far)

  frontier.other_end_is_the_partner(state, start)
  pairings.pieces_pair_the_loose_ends(state)
  removing_two(frontier.loose_ends(state), start, home)
  prove every x in 0..16 {
    is_left(home, start, others, x) == is_end(pieces_of(state), x)
  }

  rest_gets_home(ahead, state, paths, home, start, others, left, far, paths.lengths)
}

// The ends of the paths that a tour has still to take.
spec fn is_left(home: Slot, here: Slot, others: Slots, x: Slot) -> Bool {
  x == home or x == here or has(others, x)
}

spec fn is_partway(pieces: [Slot], paths: [Slot], home: Slot, here: Slot, others: Slots) -> Bool {
  is_set(others)
    and here != home
    and not has(others, here)
    and not has(others, home)
    and (every x in 0..16 { has(others, x) == has(others, other(pieces, x)) })
    and every x in 0..16 {
      if is_left(home, here, others, x) {
        is_end(paths, x) and is_left(home, here, others, other(paths, x))
      }
    }
}

// `to_go` has the lengths of the paths that are left.
proof fn rest_gets_home(
  ahead: Outlook,
  state: State,
  paths: Paths,
  home: Slot,
  here: Slot,
  others: Slots,
  left: Int,
  detour: Int,
  to_go: [Int],
) {
  require finishes(paths, state), are_bounds(ahead.between, paths)
  require is_partway(pieces_of(state), paths.ends, home, here, others)
  require to_go.size == 16, to_go.sum() <= 2 * left
  require every x in 0..16 {
    to_go[x] == if is_left(home, here, others, x) { paths.length(x) } else { 0 }
  }

  require to_go.sum() <= 2 * (left - detour) or any x in 0..16 {
    is_left(home, here, others, x) and passes_from(paths, ahead.to_place, x)
  }

  decreases others
  claim gets_home(ahead, state, paths, home, here, others, left, detour)

  end = other(paths.ends, here)
  next = far_end(state, end)
  direct = Int(ahead.between[here][end])
  least_detour = min(detour, Int(ahead.to_place[here]) + ahead.to_place[end] - direct)
  later = to_go.with_item_at(here, 0).with_item_at(end, 0)
  prove later.sum() >= 0 and direct <= paths.length(here)
  if others != 0 {
    pairings.pieces_pair_the_loose_ends(state)
    tour_stays_partway(pieces_of(state), paths.ends, home, here, others)
    rest_gets_home(
      ahead,
      state,
      paths,
      home,
      next,
      without(others, end, next),
      left - direct,
      least_detour,
      later,
    )
  }
}

proof fn tour_stays_partway(pieces: [Slot], paths: [Slot], home: Slot, here: Slot, others: Slots) {
  require pairings.is_pairing(pieces),
    pairings.is_pairing(paths),
    pairings.make_one_loop(pieces, paths)
  require is_partway(pieces, paths, home, here, others), others != 0

  spec end = other(paths, here)
  spec next = other(pieces, end)
  spec rest = without(others, end, next)
  claim has(others, end) and rest < others and is_partway(pieces, paths, home, next, rest)
  claim every x in 0..16 {
    is_left(home, next, rest, x) == (is_left(home, here, others, x) and x != here and x != end)
  }

  tour_ends_last(pieces, paths, home, here, others)
  removing_two(others, end, next)
}

// If the tour got home early, the other pieces would be on a loop of their own.
proof fn tour_ends_last(pieces: [Slot], paths: [Slot], home: Slot, here: Slot, others: Slots) {
  require pairings.is_pairing(paths), pairings.make_one_loop(pieces, paths)
  require is_partway(pieces, paths, home, here, others), others != 0
  claim other(paths, here) != home

  sides = range_list(0, 16).map(x => has(others, x))
  prove every x in 0..16 { pairings.side(sides, x) == has(others, x) }
  prove any x in 0..16 { has(others, x) } by bits
  prove if other(paths, here) == home { pairings.never_crosses(paths, sides) }
}

proof fn removing_two(slots: Slots, a: Slot, b: Slot) {
  require is_set(slots)
  claim is_set(without(slots, a, b)) by bits
  claim if has(slots, a) { without(slots, a, b) < slots } by bits
  claim every x in 0..16 {
    has(without(slots, a, b), x) == (has(slots, x) and x != a and x != b)
  } by bits
}

proof fn taking_the_first(slots: Slots) {
  require slots != 0
  claim every x in 0..16 {
    if has(slots, x) {
      x == masks.first_set_bit(slots) / 4 or has(masks.clear_first_set_bit(slots), x)
    }
  } by bits
}
