// What a whole step does to a route: it skips or walks a trail, and then frees the finished slots.
part of plan

// No junction can be left as a dead end, and none that's required can be left out.
spec fn Step.allows(self, slot: Slot, trails: Int) -> Bool {
  not (trails == 1 and has(@leaving, slot))
    and not (trails == 0 and has(@fading, slot) and has(@required, slot))
}

spec fn Step.degree_after(self, slot: Slot, trails: Int) -> Int {
  if has(@leaving, slot) { 0 } else if trails == 0 and has(@fading, slot) { 2 } else { trails }
}

spec fn Step.settles(self, state: State, after: State) -> Bool {
  (every x in 0..16 { degree(after, x) == @degree_after(x, degree(state, x)) })
    and (every x in 0..16, y in 0..16 { are_paired(after, x, y) == are_paired(state, x, y) })
    and if is_well_formed(state) { is_well_formed(after) }
}

// A route may skip a trail just when that strands nothing, and its pieces stay as they are.
pub proof fn skipping_keeps_the_route(step: Step, state: State) {
  claim step.skip(state) is not :loop_closed
  claim (step.skip(state) is :open(_))
    == (not step.edge.is_required and every x in 0..16 { step.allows(x, degree(state, x)) })
  claim if step.skip(state) is :open(after) { step.settles(state, after) }

  settling_keeps_the_route(step, state)
}

// Walking a trail joins the pieces that it touches, and the next step gets a well-formed word.
pub proof fn walking_extends_the_route(step: Step, state: State, after: State) {
  require is_well_formed(state), step.walk(state) == :open(after)

  spec a = step.from
  spec b = step.to
  spec far_ends = (far_end(state, a), far_end(state, b))
  claim is_well_formed(after)
  claim every x in 0..16 {
    trails = degree(state, x) + Int(x == a) + Int(x == b)
    trails <= 2 and step.allows(x, trails) and degree(after, x) == step.degree_after(x, trails)
  }

  claim every x in 0..16, y in 0..16 {
    is_untouched = are_paired(state, x, y) and x != a and x != b and y != a and y != b
    are_paired(after, x, y) == ((x, y) == far_ends or (y, x) == far_ends or is_untouched)
  }

  if frontier.join(state, a, b) is :open(joined) {
    prove every x in 0..16, y in 0..16 { frontier.is_well_formed_at(joined, x, y) } by {
      frontier.join_stays_well_formed(state, a, b, joined, x, y)
    }

    prove every x in 0..16 {
      degree(joined, x) == degree(state, x) + Int(x == a) + Int(x == b)
    } by {
      frontier.join_keeps_degrees(state, a, b, joined, x)
    }

    prove every x in 0..16, y in 0..16 {
      is_untouched = are_paired(state, x, y) and x != a and x != b and y != a and y != b
      are_paired(joined, x, y) == ((x, y) == far_ends or (y, x) == far_ends or is_untouched)
    } by {
      frontier.join_keeps_pieces(state, a, b, joined, x, y)
    }

    settling_keeps_the_route(step, joined)
  }
}

// A trail that `join` takes is only refused if it strands something, or ends a loop that misses a
// place.
pub proof fn walking_loses_no_route(step: Step, state: State) {
  spec joining = frontier.join(state, step.from, step.to)
  spec has_every_place = step.may_close and every x in 0..16 {
    not has(step.required, x) or degree(state, x) > 0 or x == step.from or x == step.to
  }

  claim (step.walk(state) is :loop_closed) == (joining is :loop_closed and has_every_place)
  claim (step.walk(state) is :open(_))
    == (joining is :open(joined) and every x in 0..16 { step.allows(x, degree(joined, x)) })

  prove (frontier.unused_slots(state) & step.required & ~step.touched() == 0) == every x in 0..16 {
    not has(step.required, x) or degree(state, x) > 0 or x == step.from or x == step.to
  } by bits

  if joining is :open(joined) { settling_keeps_the_route(step, joined) }
}

// Either choice takes a well-formed word to another.
pub proof fn step_stays_well_formed(step: Step, state: State) {
  claim if is_well_formed(state) and step.skip(state) is :open(after) { is_well_formed(after) }
  claim if is_well_formed(state) and step.walk(state) is :open(after) { is_well_formed(after) }

  skipping_keeps_the_route(step, state)
  if is_well_formed(state) and step.walk(state) is :open(after) {
    walking_extends_the_route(step, state, after)
  }
}

proof fn settling_keeps_the_route(step: Step, state: State) {
  claim step.settle(state) is not :loop_closed
  claim (step.settle(state) is :open(_))
    == every x in 0..16 { step.allows(x, degree(state, x)) } by bits
  claim if step.settle(state) is :open(after) { step.settles(state, after) }

  if step.settle(state) is :open(after) {
    spec bypassed = frontier.unused_slots(state) & step.fading
    prove every x in 0..16 {
      has(bypassed, x) == (degree(state, x) == 0 and has(step.fading, x))
    } by bits

    frontier.freeing_keeps_pieces(state, bypassed, step.leaving, after)
  }
}
