// A hash table that numbers states in the order that they arrive, and merges identical ones.
import ./frontier { State }

// A slot holds a state's number plus one, or 0 if it's empty. Sixteen fields can be filled in fewer
// than 2^31 ways that make sense, so the number fits.
pub type StateTable { pub readonly states: List<State>, slots: List<u32> }

pub fn StateTable.new() -> StateTable { StateTable { states: [], slots: [] } }

// This has to be called before states are added. It keeps most of the slots empty, so that a search
// soon reaches one.
pub fn StateTable.make_room(edit self, more: Size) {
  claim @states == old @states

  if @slots.size > 3 * @states.size + more { return }
  @slots = List.filled(6 * @states.size + 2 * more + 1, 0)
  for number, state in @states {
    var slot = @home_slot(state)
    while @slots[slot] != 0 { slot = @slot_after(slot) }
    @slots[slot] = u32(number + 1)
  }
}

// Adds the state if it's new, and returns its position in `states`.
pub inline fn StateTable.add(edit self, state: State) -> u32 {
  // Different states are never merged.
  claim result < @states.size and @states[result] == state
  claim @states.starts_with(old @states)
  claim @states == old @states or @states == old @states + [state]

  var slot = @home_slot(state)
  while @slots[slot] != 0 {
    number = @slots[slot] - 1
    if @states[number] == state { return number }
    slot = @slot_after(slot)
  }

  @states.push(state)
  @slots[slot] = u32(@states.size)
  @slots[slot] - 1
}

inline fn StateTable.slot_after(self, slot: Int) -> Int {
  if slot + 1 == @slots.size { 0 } else { slot + 1 }
}

// The factor is 2^64 over the golden ratio.
inline fn StateTable.home_slot(self, state: State) -> Int {
  hash = (state ^ (state >> 29)) *% 0x9e37_79b9_7f4a_7c15
  Int(hash.mul_high(u64(@slots.size)))
}
