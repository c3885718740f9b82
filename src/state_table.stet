// A hash table that numbers states in the order that they arrive, and merges identical ones.
import ./frontier { State }

// A slot holds a state's number plus one, or 0 if it's empty. Sixteen fields can be filled in fewer
// than 2^31 ways that make sense, so the number fits.
pub type StateTable { pub readonly states: List<State>, slots: List<u32> }

// At least half of the slots stay empty, so that a search soon reaches one.
fn slot_count(capacity: Size) -> Int { 2 * capacity + 1 }

pub fn StateTable.bytes_for(capacity: Size) -> Int { 8 * capacity + 4 * slot_count(capacity) }

// The table never grows, so it mustn't be given more than `capacity` different states.
pub fn StateTable.new(capacity: Size) -> StateTable {
  var states = List<State>()
  states.reserve_exact(capacity)
  StateTable { states, slots: List.filled(slot_count(capacity), u32(0)) }
}

pub inline fn StateTable.prefetch(self, state: State) { @slots.prefetch(@home_slot(state)) }

// Adds the state if it's new, and returns its position in `states`.
pub inline fn StateTable.add(edit self, state: State) -> u32 {
  // Different states are never merged.
  claim result < @states.size and @states[result] == state
  claim @states.starts_with(old @states)

  var slot = @home_slot(state)
  while @slots[slot] != 0 {
    number = @slots[slot] - 1
    if @states[number] == state { return number }
    slot = if slot + 1 == @slots.size { 0 } else { slot + 1 }
  }

  @states.push(state)
  @slots[slot] = u32(@states.size)
  @slots[slot] - 1
}

pub fn StateTable.into_states(take self) -> List<State> { take @states }

// The factor is 2^64 over the golden ratio.
inline fn StateTable.home_slot(self, state: State) -> Int {
  hash = (state ^ (state >> 29)) *% 0x9e37_79b9_7f4a_7c15
  Int(hash.mul_high(u64(@slots.size)))
}
