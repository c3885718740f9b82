// The states come from a small range, so that many are repeated, and the table is just large
// enough.
test "a state table numbers states as the built-in Set orders them" (bytes: List<u8>) {
  states = bytes.map(byte => u64(byte) << 56)
  distinct = Set.of(states).keys()
  var table = StateTable()
  for state in states {
    table.make_room(1)
    expect distinct[table.add(state)] == state
  }

  expect table.states == distinct
}
