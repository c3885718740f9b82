// Rules out states whose loose ends are too far apart to be joined within the maximum length.
//
// It uses the shortest paths by the trails ahead, and lets them cross, so it never rules out a
// state that can be finished in time.
part outlook_meaning, outlook_tours

import masks
import ./frontier {
  Outcome, Slot, Slots, State, degree, far_end, has, is_set, is_well_formed, slot_count,
}
import ./pairings { Paths, has_ends, is_end, other, pieces_of }
import ./plan { Step }

// Lengths are shifted right to fit, which rounds them down. `far` is more than the maximum.
const distance_bits = 28
const far = 1 << distance_bits

// There can be very many ways to join the pieces. After trying this many paths, it assumes that one
// of them would do.
const most_tries = 100

type Shift = Int where 0 <= it < 64
type Distance = u32 where it <= far
type Distances = [Distance; slot_count]

pub type Outlook {
  shift: Shift,
  between: [Distances; slot_count] = no_trails(),
  to_place: Distances = [0; slot_count],  // the last that a loop must pass, if that's still ahead
}

fn no_trails() -> [Distances; slot_count] {
  claim every x in 0..16, y in 0..16 {
    result[x][y] == if x == y { 0 } else { far }
  }

  var between: [Distances; slot_count] = [[far; slot_count]; slot_count]
  for slot in 0..slot_count { between[slot][slot] = 0 }
  between
}

pub const outlook_bytes = 1152

// Returns the outlook before each of these steps, which are in order.
pub fn before_steps(
  firsts: [Size],
  steps: [Step],
  lengths: [Int],
  max_length: Int,
) -> List<Outlook> {
  require every at in 1..firsts.size { firsts[at - 1] <= firsts[at] }
  require every first in firsts { first <= steps.size }
  require every at in 1..steps.size { steps[at].may_close or not steps[at - 1].may_close }
  require lengths.size == steps.size, every length in lengths { length >= 0 }
  claim result.size == firsts.size
  claim every number, first in firsts { result[number].is_before(steps, lengths, first) }

  var ahead = Outlook { shift: max(max_length.bit_width() - distance_bits, 0) }
  var outlooks = List.filled(firsts.size, ahead)
  for number, first in reverse firsts {
    invariant ahead.is_before(steps, lengths, firsts.get(number) else steps.size)

    for at in reverse first..(firsts.get(number + 1) else steps.size) {
      reaches_last_place = at > 0 and steps[at].may_close and not steps[at - 1].may_close
      spec later = ahead
      ahead.forget_leaving(steps[at])
      spec midway = ahead
      ahead.add_trail(steps[at], lengths[at], reaches_last_place)
      proof stepping_back(steps, lengths, at, later, midway, ahead)
    }

    outlooks[number] = ahead
  }

  outlooks
}

// A slot that a step frees has another junction afterward, whose distances don't apply before it.
fn Outlook.forget_leaving(edit self, step: Step) {
  claim @has_forgotten(step, old self)

  for slot in [step.from, step.to] {
    if step.leaving & frontier.only(slot) == 0 { continue }
    prove has(step.leaving, slot)
    cut_off(edit @between, slot)
    if not step.may_close { @to_place[slot] = far }
  }
}

inline fn cut_off(edit between: [Distances; slot_count], slot: Slot) {
  claim every x in 0..16, y in 0..16 {
    between[x][y]
      == if x != slot and y != slot { (old between)[x][y] } else if x == y { 0 } else { far }
  }

  for row in 0..slot_count { between[row][slot] = far }

  between[slot] = [far; slot_count]
  between[slot][slot] = 0
}

simd fn Outlook.add_trail(edit self, step: Step, length: Int, reaches_last_place: Bool) {
  claim @has_added(step, min(length >> @shift, far), reaches_last_place, old self)

  (from_a, from_b) = (copy @between[step.from], copy @between[step.to])
  distance = u32(min(length >> @shift, far))
  for slot in 0..slot_count {
    invariant every x in 0..slot {
      is_shortened(@between[x], (old @between)[x], step, distance, from_a, from_b)
    }

    shorten(edit @between[slot], step, distance, from_a, from_b)
  }

  shorten(edit @to_place, step, distance, from_a, from_b)
  if reaches_last_place {
    for slot in 0..slot_count { @to_place[slot] = min(from_a[slot], from_b[slot]) }
  }
}

// Lets the paths from one point take the step's trail, whose ends have the other distances.
inline fn shorten(
  edit row: Distances,
  step: Step,
  length: Distance,
  from_a: Distances,
  from_b: Distances,
) {
  claim is_shortened(row, old row, step, length, from_a, from_b)

  (past_a, past_b) = (row[step.to] + length, row[step.from] + length)
  for slot in 0..slot_count {
    row[slot] = min(row[slot], min(past_a + from_a[slot], past_b + from_b[slot]))
  }
}

pub fn Outlook.may_finish(self, state: State, length_left: Int) -> Bool {
  // It allows for any paths that finish the state in time, if none is shorter than it expects.
  claim every paths: Paths {
    if @allows_for(state, paths) and paths.lengths.sum() <= 2 * (length_left >> @shift) { result }
  }

  loose = frontier.loose_ends(state)
  if loose == 0 { return true }

  start = masks.first_set_bit(loose) / 4
  home = frontier.other_end(state, start)
  var tour = Tour { state, home, tries: 0 }
  others = loose & ~frontier.only(start) & ~frontier.only(home)
  prove every paths: Paths {
    if @allows_for(state, paths) and paths.lengths.sum() <= 2 * (length_left >> @shift) {
      gets_home(self, state, paths, home, start, others, length_left >> @shift, far)
    }
  } by {
    whole_tour_gets_home(self, state, paths, start, length_left >> @shift)
  }

  tour.goes_on(self, start, others, length_left >> @shift, far)
}

type Tour { state: State, home: Slot, tries: Int }

// Whether it can get home from here by way of the other pieces. `detour` is the least that passing
// the place would add to one of its paths so far.
fn Tour.goes_on(
  edit self,
  ahead: Outlook,
  here: Slot,
  others: Slots,
  left: Int,
  detour: Int,
) -> Bool {
  claim @state == old @state and @home == old @home
  claim every paths: Paths {
    if gets_home(ahead, @state, paths, @home, here, others, left, detour) { result }
  }

  var ends = if others == 0 { frontier.only(@home) } else { others }
  while ends != 0 {
    invariant others != 0 or ends == 0 or ends == frontier.only(@home)
    invariant every paths: Paths {
      if gets_home(ahead, @state, paths, @home, here, others, left, detour) {
        has(ends, other(paths.ends, here))
      }
    }

    proof taking_the_first(ends)
    end = masks.first_set_bit(ends) / 4
    ends = masks.clear_first_set_bit(ends)
    direct = Int(ahead.between[here][end])
    if direct > left { continue }

    least_detour = min(detour, Int(ahead.to_place[here] + ahead.to_place[end]) - direct)
    if others == 0 { return least_detour <= left - direct }
    @tries += 1
    if @tries > most_tries { return true }

    next = frontier.other_end(@state, end)
    prove if is_well_formed(@state) and degree(@state, end) == 1 {
      next == far_end(@state, end)
    } by {
      frontier.other_end_is_the_partner(@state, end)
    }

    rest = others & ~frontier.only(end) & ~frontier.only(next)
    if @goes_on(ahead, next, rest, left - direct, least_detour) { return true }
  }

  false
}
