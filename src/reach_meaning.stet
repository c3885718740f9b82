// What a qualifying loop is, and why its edges are all in reach and none is a dead end.
part of reach

// `edges[i]` leads from `stops[i]` to `stops[i + 1]`. The proofs don't need the stops to differ.
pub spec data Loop { stops: List<Int>, edges: List<Int> }

pub spec fn Loop.is_in(self, block: Block) -> Bool {
  @stops.size == @edges.size + 1
    and @stops[0] == @stops[@edges.size]
    and (every i, at in @edges {
      0 <= at < block.edges.size and joins(block.edges[at], @stops[i], @stops[i + 1])
    })
    and every later in 0..@edges.size, earlier in 0..later { @edges[earlier] != @edges[later] }
}

pub spec fn Loop.qualifies(self, block: Block, max_length: Int) -> Bool {
  @length(block.edges.map(edge => edge.length)) <= max_length and @passes_all(block)
}

spec fn Loop.passes_all(self, block: Block) -> Bool {
  (every at, vertex in block.vertices { not vertex.is_required or @stops.has(at) })
    and every at, edge in block.edges { not edge.is_required or @edges.has(at) }
}

pub spec fn Loop.is_within(self, is_usable: [Bool]) -> Bool {
  every at in @edges { 0 <= at < is_usable.size and is_usable[at] }
}

spec fn joins(edge: Edge, a: Int, b: Int) -> Bool {
  (edge.from == a and edge.to == b) or (edge.from == b and edge.to == a)
}

spec fn Loop.length(self, lengths: [Length]) -> Int { @length_of_first(lengths, @edges.size) }

spec fn Loop.length_of_first(self, lengths: [Length], count: Int) -> Int {
  claim result >= 0

  if count <= 0 or count > @edges.size { return 0 }
  @length_of_first(lengths, count - 1) + (lengths.get(@edges[count - 1]) else 0)
}

// The rest are steps toward the claim of `usable_edges`.

spec fn keeps_same_loops(block: Block, was_usable: [Bool], is_usable: [Bool]) -> Bool {
  every found: Loop {
    if found.is_in(block) and found.is_within(was_usable) { found.is_within(is_usable) }
  }
}

// A vertex that wasn't reached counts as just past the limit.
spec fn distance_to(distances: [Length?], limit: Int, vertex: Int) -> Int {
  if 0 <= vertex < distances.size and distances[vertex] is some(distance) {
    distance
  } else {
    limit + 1
  }
}

spec fn are_at_most(distances: [Length?], most: Int) -> Bool {
  every known in distances { (known else 0) <= most }
}

// Whether a vertex is known to be within this distance, or is waiting in the queue with it.
spec fn is_offered(
  distances: [Length?],
  queue: [(Length, Size)],
  vertex: Size,
  distance: Int,
) -> Bool {
  if vertex < distances.size and distances[vertex] is some(known) { return known <= distance }
  any item in queue { item.0 == distance and item.1 == vertex }
}

// Whether a vertex that has been reached has offered a path along each of its first few edges.
spec fn has_offered(
  block: Block,
  lengths: [Length],
  limit: Int,
  distances: [Length?],
  queue: [(Length, Size)],
  from: Size,
  edges: Int,
) -> Bool {
  from < block.vertices.size and every number, at in block.vertices[from].edges {
    edge = block.edges[at]
    distance = distance_to(distances, limit, from) + (lengths.get(at) else 0)
    number >= edges
      or distance > limit
      or is_offered(distances, queue, edge.other_end(from), distance)
  }
}

spec fn usable_ends_of(block: Block, is_usable: [Bool], vertex: Int, at: Int) -> Int {
  claim result >= 0

  edge = block.edges.get(at) else return 0
  if is_usable.get(at) == true { Int(edge.from == vertex) + Int(edge.to == vertex) } else { 0 }
}

// This counts just the first few edges.
spec fn usable_ends(block: Block, is_usable: [Bool], vertex: Int, edges: Int) -> Int {
  claim result >= 0

  if edges <= 0 { return 0 }
  usable_ends(block, is_usable, vertex, edges - 1)
    + usable_ends_of(block, is_usable, vertex, edges - 1)
}

spec fn are_end_counts(block: Block, is_usable: [Bool], ends: [Int]) -> Bool {
  every vertex, count in ends {
    count == usable_ends(block, is_usable, vertex, block.edges.size)
  }
}

proof fn ends_without(block: Block, is_usable: [Bool], vertex: Int, edges: Int, at: Int) {
  require 0 <= at < is_usable.size

  spec dropped = if at < edges { usable_ends_of(block, is_usable, vertex, at) } else { 0 }
  claim usable_ends(block, is_usable.with_item_at(at, false), vertex, edges)
    == usable_ends(block, is_usable, vertex, edges) - dropped

  if edges > 0 { ends_without(block, is_usable, vertex, edges - 1, at) }
}

proof fn dropping_a_dead_end(block: Block, is_usable: [Bool], vertex: Int, at: Size) {
  require at < is_usable.size, usable_ends_of(block, is_usable, vertex, at) > 0
  require usable_ends(block, is_usable, vertex, block.edges.size) == 1

  spec after = is_usable.with_item_at(at, false)
  claim every other in 0..block.vertices.size {
    usable_ends(block, after, other, block.edges.size)
      == usable_ends(block, is_usable, other, block.edges.size)
        - usable_ends_of(block, is_usable, other, at)
  } by {
    ends_without(block, is_usable, other, block.edges.size, at)
  }

  claim every found: Loop {
    if found.is_in(block) and found.is_within(is_usable) { not found.edges.has(at) }
  } by {
    loop_has_no_dead_end(block, is_usable, vertex, at, found)
  }
}

// The loop's edge before or after this one would be another at the vertex.
proof fn loop_has_no_dead_end(block: Block, is_usable: [Bool], vertex: Int, at: Size, found: Loop) {
  require found.is_in(block),
    found.is_within(is_usable),
    usable_ends_of(block, is_usable, vertex, at) > 0
  claim if found.edges.has(at) { usable_ends(block, is_usable, vertex, block.edges.size) >= 2 }

  if found.edges.find(at) is some(i) {
    last = found.edges.size - 1
    before = if i == 0 { last } else { i - 1 }
    after = if i == last { 0 } else { i + 1 }
    neighbor = found.edges[if found.stops[i] == vertex { before } else { after }]
    ends_without(block, is_usable.with_item_at(at, false), vertex, block.edges.size, neighbor)
  }
}
