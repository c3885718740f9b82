// Works out in advance all that the search needs to know at each trail, as masks of slots, so that
// moving a state past a trail takes a few operations on its word.
part plan_meaning

import ./blocks { Block, Edge }
import ./fringe
import ./frontier {
  Outcome, Slot, Slots, State, are_paired, degree, far_end, has, is_set, is_well_formed,
}
import ./limits { Refusal }

pub type Step {
  pub readonly edge: Edge,
  pub readonly states_after: Int,  // an estimate, which the order was chosen by
  pub readonly from: Slot,
  pub readonly to: Slot,
  fading: Slots,                 // the junctions that this trail leaves with one more to consider
  pub readonly leaving: Slots,   // those that it leaves with none
  required: Slots,               // the junctions of the frontier that a loop must pass
  pub readonly may_close: Bool,  // whether the search has reached every place that a loop must pass
}
  claim is_set(@fading) and is_set(@leaving) and is_set(@required)

// Returns a step for each of these edges, which mustn't leave any vertex with just one.
pub fn steps(block: Block, order: [Size]) -> List<Step> {
  var slots: List<Slot?> = List.filled(block.vertices.size, none)
  var free_slots: List<Slot> = List.filled_by(frontier.slot_count, slot => slot)
  var edges_left = List.filled(block.vertices.size, 0), required: Slots = 0
  for at in order {
    edge = block.edges[at]
    edges_left[edge.from] += 1
    edges_left[edge.to] += Int(edge.to != edge.from)
  }

  var places_ahead =
    block.vertices.count(v => v.is_required) + block.edges.count(e => e.is_required)
  var midway: Slots = 0  // the junctions that have two trails on each side
  var planned = List<Step>()
  planned.reserve_exact(order.size)
  for at in order {
    invariant is_set(required)

    edge = block.edges[at]
    if edge.is_required { places_ahead -= 1 }

    var ends = List<Slot>(), fading: Slots = 0, leaving: Slots = 0
    for vertex in [edge.from, edge.to].first_items(1 + Int(edge.to != edge.from)) {
      invariant is_set(fading) and is_set(leaving) and is_set(required)

      slot = slots[vertex] else free_slots.pop() else fail Refusal.too_wide
      if slots[vertex] is none and block.vertices[vertex].is_required {
        required |= frontier.only(slot)
        places_ahead -= 1
      }

      edges_left[vertex] -= 1
      midway &= ~frontier.only(slot)
      if slots[vertex] is not none and edges_left[vertex] >= 2 { midway |= frontier.only(slot) }
      slots[vertex] = slot
      ends.push(slot)
      if edges_left[vertex] == 1 { fading |= frontier.only(slot) }
      if edges_left[vertex] == 0 { leaving |= frontier.only(slot) }
    }

    (from, to) = (ends[0], ends[ends.size - 1])
    width = frontier.slot_count - free_slots.size - leaving.count_ones()
    states_after = fringe.estimate_states(width, midway.count_ones())
    planned.push(Step {
      edge,
      states_after,
      from,
      to,
      fading,
      leaving,
      required,
      may_close: places_ahead == 0,
    })

    required &= ~leaving
    free_slots.append(ends.filter(slot => leaving & frontier.only(slot) != 0))
  }

  planned
}

// A route has no choice about a junction's last trail.
pub fn Step.is_a_choice(self) -> Bool { @leaving == 0 }

pub inline fn Step.touched(self) -> Slots { frontier.only(@from) | frontier.only(@to) }

// What comes of a partial route that leaves this trail out.
pub inline fn Step.skip(self, state: State) -> Outcome {
  if @edge.is_required { :blocked } else { @settle(state) }
}

// What comes of a partial route that includes this trail.
pub inline fn Step.walk(self, state: State) -> Outcome {
  match frontier.join(state, @from, @to) {
    :blocked => :blocked
    :open(joined) => @settle(joined)
    :loop_closed => {
      missed = frontier.unused_slots(state) & @required & ~@touched()
      if @may_close and missed == 0 { :loop_closed } else { :blocked }
    }
  }
}

// Frees the slots of the junctions that have had all of their trails.
inline fn Step.settle(self, state: State) -> Outcome {
  // One trail isn't enough to take a loop through an unused junction. Calling that junction full
  // merges this state with the one that did pass through it.
  bypassed = frontier.unused_slots(state) & @fading
  stranded = frontier.loose_ends(state) & @leaving
  if stranded | (bypassed & @required) != 0 { return :blocked }
  :open(frontier.clear(frontier.fill(state, bypassed), @leaving))
}
