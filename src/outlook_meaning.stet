// What it is to finish a state in time, and why the outlook never rules such a state out.
//
// `walked` says whether a loop walks each step's trail, up to the step that closes it.
part of outlook

// Whether these choices take a state from this step to a closed loop.
spec fn closes(steps: [Step], walked: [Bool], at: Int, state: State) -> Bool {
  decreases walked.size - at

  if not (0 <= at < walked.size <= steps.size) { return false }
  outcome = if walked[at] { steps[at].walk(state) } else { steps[at].skip(state) }
  match outcome {
    :blocked => false
    :loop_closed => at + 1 == walked.size
    :open(after) => closes(steps, walked, at + 1, after)
  }
}

// The length that's walked from this step on, with each trail's shifted right.
spec fn length_from(lengths: [Int], walked: [Bool], at: Int, shift: Shift) -> Int {
  decreases walked.size - at
  claim result >= 0

  if not (0 <= at < walked.size <= lengths.size) { return 0 }
  length_from(lengths, walked, at + 1, shift)
    + if walked[at] { max(lengths[at], 0) >> shift } else { 0 }
}

// Whether a trail from this step on is walked to the junction that's now in this slot.
spec fn visits(steps: [Step], walked: [Bool], at: Int, slot: Slot) -> Bool {
  decreases walked.size - at

  if not (0 <= at < walked.size <= steps.size) { return false }
  if walked[at] and (slot == steps[at].from or slot == steps[at].to) { return true }
  not has(steps[at].leaving, slot) and visits(steps, walked, at + 1, slot)
}

spec fn is_last_place(steps: [Step], at: Int) -> Bool {
  0 < at < steps.size and steps[at].may_close and not steps[at - 1].may_close
}

// The last place is the trail of the step that reaches it, or one of that trail's ends.
spec fn visits_last_place(steps: [Step], walked: [Bool], from: Int) -> Bool {
  every at in from..steps.size {
    if is_last_place(steps, at) {
      visits(steps, walked, at, steps[at].from) or visits(steps, walked, at, steps[at].to)
    }
  }
}

// A state isn't dropped if the steps ahead can finish it, past the last place, in the length that's
// left.
pub proof fn no_loop_is_lost(
  steps: [Step],
  lengths: [Int],
  at: Size,
  ahead: Outlook,
  state: State,
  walked: List<Bool>,
  length_left: Int,
) {
  require ahead.is_before(steps, lengths, at), is_well_formed(state)
  require closes(steps, walked, at, state), visits_last_place(steps, walked, at)
  require length_from(lengths, walked, at, 0) <= length_left
  claim if ahead.may_finish(state, length_left) returns is_kept { is_kept }

  if frontier.loose_ends(state) != 0 {
    paths = paths_from(steps, lengths, walked, at, ahead.shift)
    prove any x in 0..16 { degree(state, x) == 1 } by bits
    the_rest_is_paths(steps, lengths, walked, at, ahead.shift, state)
    shifting_rounds_down(lengths, walked, at, ahead.shift, length_left)

    // The outlook's bounds hold for every way to finish, so they hold for this one.
    prove ahead.bounds_paths(steps, lengths, walked, at)
    prove ahead.allows_for(state, paths)
  }
}

// The rest are steps toward that.

spec fn paths_from(steps: [Step], lengths: [Int], walked: [Bool], at: Int, shift: Shift) -> Paths {
  decreases walked.size - at

  if not (0 <= at < walked.size <= min(steps.size, lengths.size)) { return pairings.no_paths() }
  later = paths_from(steps, lengths, walked, at + 1, shift)
  if walked[at] {
    later.with_trail(steps[at].from, steps[at].to, max(lengths[at], 0) >> shift)
  } else {
    later
  }
}

// Whether the trails from this step on have no loop among them, and no dead end.
spec fn are_paths(steps: [Step], lengths: [Int], walked: [Bool], at: Int, shift: Shift) -> Bool {
  decreases walked.size - at

  if at < 0 or walked.size > steps.size { return false }
  if at >= walked.size { return true }
  later = paths_from(steps, lengths, walked, at + 1, shift)
  can_follow(steps[at], walked[at], later) and are_paths(steps, lengths, walked, at + 1, shift)
}

spec fn can_follow(step: Step, is_walked: Bool, later: Paths) -> Bool {
  later.are_valid()
    and ends_stay(step, later.ends)
    and if is_walked {
      step.from != step.to and other(later.ends, step.from) != step.to
    }
}

spec fn ends_stay(step: Step, pairing: [Slot]) -> Bool {
  every x in 0..16 { not (is_end(pairing, x) and has(step.leaving, x)) }
}

spec fn has_place_ahead(steps: [Step], from: Int) -> Bool {
  any at in from..steps.size { is_last_place(steps, at) }
}

pub spec fn Outlook.is_before(self, steps: [Step], lengths: [Int], at: Int) -> Bool {
  opaque

  is_past_places = not has_place_ahead(steps, at) and (steps.get(at)?.may_close else true)
  lengths.size == steps.size
    and steps.size <= 1 << 48
    and is_two_way(@between)
    and (not is_past_places or every x in 0..16 { @to_place[x] == 0 })
    and every walked: List<Bool> { @bounds_paths(steps, lengths, walked, at) }
}

spec fn Outlook.bounds_paths(self, steps: [Step], lengths: [Int], walked: [Bool], at: Int) -> Bool {
  opaque

  if not are_paths(steps, lengths, walked, at, @shift) { return true }
  paths = paths_from(steps, lengths, walked, at, @shift)
  are_bounds(@between, paths)
    and (every x in 0..16 {
      if visits(steps, walked, at, x) { passes(paths, @between[x]) }
    })
    and if has_place_ahead(steps, at) and visits_last_place(steps, walked, at) {
      passes(paths, @to_place)
    }
}

spec fn is_two_way(between: [Distances; slot_count]) -> Bool {
  (every x in 0..16 { between[x][x] == 0 })
    and every x in 0..16, y in 0..16 { between[x][y] == between[y][x] }
}

spec fn Outlook.has_forgotten(self, step: Step, later: Outlook) -> Bool {
  @shift == later.shift
    and (is_two_way(@between) or not is_two_way(later.between))
    and (every x in 0..16, y in 0..16 {
      has(step.leaving, x) or has(step.leaving, y) or @between[x][y] == later.between[x][y]
    })
    and every x in 0..16 {
      @to_place[x] == later.to_place[x] or (has(step.leaving, x) and not step.may_close)
    }
}

spec fn Outlook.has_added(
  self,
  step: Step,
  length: Int,
  reaches_last_place: Bool,
  midway: Outlook,
) -> Bool {
  (from_a, from_b) = (midway.between[step.from], midway.between[step.to])
  @shift == midway.shift
    and (every x in 0..16 {
      is_shortened(@between[x], midway.between[x], step, length, from_a, from_b)
    })
    and if reaches_last_place {
      every x in 0..16 { @to_place[x] == min(from_a[x], from_b[x]) }
    } else {
      is_shortened(@to_place, midway.to_place, step, length, from_a, from_b)
    }
}

spec fn is_shortened(
  row: Distances,
  before: Distances,
  step: Step,
  length: Int,
  from_a: Distances,
  from_b: Distances,
) -> Bool {
  every x in 0..16 {
    row[x] == min(
      Int(before[x]),
      length + min(Int(before[step.to]) + from_a[x], Int(before[step.from]) + from_b[x]),
    )
  }
}

proof fn stepping_back(
  steps: [Step],
  lengths: [Int],
  at: Int,
  later: Outlook,
  midway: Outlook,
  ahead: Outlook,
) {
  require 0 <= at < steps.size,
    lengths.size == steps.size,
    lengths[at] >= 0,
    later.is_before(steps, lengths, at + 1)
  require not steps[at].may_close or (steps.get(at + 1)?.may_close else true)
  require midway.has_forgotten(steps[at], later)
  require ahead.has_added(
    steps[at],
    min(lengths[at] >> ahead.shift, far),
    is_last_place(steps, at),
    midway,
  )
  claim ahead.is_before(steps, lengths, at)

  prove is_two_way(ahead.between)
  prove has_place_ahead(steps, at) == (is_last_place(steps, at) or has_place_ahead(steps, at + 1))
  prove every walked: List<Bool> { ahead.bounds_paths(steps, lengths, walked, at) } by {
    if are_paths(steps, lengths, walked, at, ahead.shift) {
      rest = paths_from(steps, lengths, walked, at + 1, ahead.shift)
      paths = paths_from(steps, lengths, walked, at, ahead.shift)
      is_walked = walked.get(at) else false
      prove later.bounds_paths(steps, lengths, walked, at + 1)
      prove are_paths(steps, lengths, walked, at + 1, ahead.shift)
        and can_follow(steps[at], is_walked, rest)
      forgetting_keeps_bounds(steps[at], later, midway, rest)
      adding_keeps_bounds(
        steps[at],
        lengths[at] >> ahead.shift,
        is_last_place(steps, at),
        midway,
        ahead,
        is_walked,
        rest,
        paths,
      )
      prove every x in 0..16 {
        if visits(steps, walked, at, x) { passes(paths, ahead.between[x]) }
      }

      prove if has_place_ahead(steps, at) and visits_last_place(steps, walked, at) {
        passes(paths, ahead.to_place)
      }
    }
  }
}

proof fn forgetting_keeps_bounds(step: Step, later: Outlook, midway: Outlook, rest: Paths) {
  require midway.has_forgotten(step, later), is_two_way(midway.between)
  require rest.are_valid(), ends_stay(step, rest.ends), are_bounds(later.between, rest)
  claim are_bounds(midway.between, rest)
  claim if passes(rest, later.to_place) { passes(rest, midway.to_place) }
  claim every x in 0..16 {
    if passes(rest, later.between[x]) and not has(step.leaving, x) {
      passes(rest, midway.between[x])
    }
  }
}

proof fn adding_keeps_bounds(
  step: Step,
  length: Int,
  reaches_last_place: Bool,
  midway: Outlook,
  ahead: Outlook,
  is_walked: Bool,
  rest: Paths,
  paths: Paths,
) {
  require length >= 0, ahead.has_added(step, min(length, far), reaches_last_place, midway)
  require is_two_way(midway.between),
    are_bounds(midway.between, rest),
    can_follow(step, is_walked, rest)
  require paths == if is_walked { rest.with_trail(step.from, step.to, length) } else { rest }
  claim are_bounds(ahead.between, paths)
  claim every x in 0..16 {
    if passes(rest, midway.between[x]) or (is_walked and (x == step.from or x == step.to)) {
      passes(paths, ahead.between[x])
    }
  }

  claim if reaches_last_place {
    passes(paths, ahead.to_place)
      or not (passes(paths, ahead.between[step.from]) or passes(paths, ahead.between[step.to]))
  } else {
    passes(paths, ahead.to_place) or not passes(rest, midway.to_place)
  }

  if is_walked {
    pairings.adding_a_trail(rest, step.from, step.to, length)
    prove every x in 0..16 {
      if passes(rest, midway.between[x]) { passes(paths, ahead.between[x]) }
    } by {
      longer_path_passes(step, length, midway, rest, paths, midway.between[x], ahead.between[x])
    }

    if not reaches_last_place {
      longer_path_passes(step, length, midway, rest, paths, midway.to_place, ahead.to_place)
    }
  }
}

proof fn longer_path_passes(
  step: Step,
  length: Int,
  midway: Outlook,
  rest: Paths,
  paths: Paths,
  point: Distances,
  nearer: Distances,
) {
  require length >= 0,
    rest.grow_into(step.from, step.to, length, paths),
    are_bounds(midway.between, rest)
  require is_shortened(
    nearer,
    point,
    step,
    min(length, far),
    midway.between[step.from],
    midway.between[step.to],
  )
  claim if passes(rest, point) { passes(paths, nearer) }
}

proof fn shifting_rounds_down(lengths: [Int], walked: [Bool], at: Int, shift: Shift, most: Int) {
  require length_from(lengths, walked, at, 0) <= most
  decreases walked.size - at
  claim length_from(lengths, walked, at, shift) <= most >> shift

  if 0 <= at < walked.size <= lengths.size {
    length = if walked[at] { max(lengths[at], 0) } else { 0 }
    shifting_rounds_down(lengths, walked, at + 1, shift, most - length)
  }
}

// What a loop walks from here on is some paths, which join the state's pieces into one loop.
proof fn the_rest_is_paths(
  steps: [Step],
  lengths: [Int],
  walked: [Bool],
  at: Int,
  shift: Shift,
  state: State,
) {
  require lengths.size == steps.size,
    is_well_formed(state),
    has_ends(pieces_of(state)),
    closes(steps, walked, at, state)
  decreases walked.size - at

  spec paths = paths_from(steps, lengths, walked, at, shift)
  claim finishes(paths, state) and are_paths(steps, lengths, walked, at, shift)
  claim paths.lengths.sum() == 2 * length_from(lengths, walked, at, shift)
  claim has_place_ahead(steps, at) or steps[at].may_close

  step = steps[at]
  rest = paths_from(steps, lengths, walked, at + 1, shift)
  length = max(lengths[at], 0) >> shift
  if not walked[at] {
    if step.skip(state) is :open(after) {
      pieces_after_skipping(step, state, after)
      the_rest_is_paths(steps, lengths, walked, at + 1, shift, after)
    }
  } else if step.walk(state) is :open(after) {
    pieces_after_walking(step, state, after)
    the_rest_is_paths(steps, lengths, walked, at + 1, shift, after)
    pairings.trail_closes_no_path(pieces_of(state), pieces_of(after), rest.ends, step.from, step.to)
    pairings.adding_a_trail(rest, step.from, step.to, length)
    pairings.moving_a_trail(
      pieces_of(state),
      pieces_of(after),
      rest.ends,
      paths.ends,
      step.from,
      step.to,
    )
  } else {
    pieces_before_closing(step, state)
    prove rest == pairings.no_paths() and are_paths(steps, lengths, walked, at + 1, shift)
    pairings.adding_a_trail(rest, step.from, step.to, length)
    prove pairings.make_one_loop(pieces_of(state), paths.ends)
  }
}

proof fn pieces_after_skipping(step: Step, state: State, after: State) {
  require is_well_formed(state), step.skip(state) == :open(after)
  claim is_well_formed(after)
    and pieces_of(after) == pieces_of(state)
    and ends_stay(step, pieces_of(after))

  plan.skipping_keeps_the_route(step, state)
  pairings.pieces_pair_the_loose_ends(after)
  prove every x in 0..16 { other(pieces_of(after), x) == other(pieces_of(state), x) }
}

proof fn pieces_after_walking(step: Step, state: State, after: State) {
  require is_well_formed(state), step.walk(state) == :open(after)
  claim is_well_formed(after) and pairings.is_pairing(pieces_of(state))
  claim pairings.is_joined(pieces_of(state), step.from, step.to, pieces_of(after))
  claim has_ends(pieces_of(after)) and ends_stay(step, pieces_of(after))

  plan.walking_extends_the_route(step, state, after)
  pairings.pieces_pair_the_loose_ends(state)
  pairings.pieces_pair_the_loose_ends(after)
  prove step.from != step.to and other(pieces_of(state), step.from) != step.to
  prove is_end(pieces_of(after), far_end(state, step.from))
}

proof fn pieces_before_closing(step: Step, state: State) {
  require is_well_formed(state), has_ends(pieces_of(state)), step.walk(state) is :loop_closed
  claim step.may_close and step.from != step.to
  claim every x in 0..16 {
    is_end(pieces_of(state), x) == (x == step.from or x == step.to)
  }

  frontier.join_closes_only_the_last_piece(state, step.from, step.to)
  pairings.pieces_pair_the_loose_ends(state)
}
