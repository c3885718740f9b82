// What a qualifying loop is, and why its edges are all in reach and none is a dead end.
part of reach

// `edges[i]` leads from `stops[i]` to `stops[i + 1]`. The proofs don't need the stops to differ.
pub spec data Loop { stops: List<Int>, edges: List<Int> }

pub spec fn Loop.is_in(self, block: Block) -> Bool {
  @stops.size == @edges.size + 1
    and @stops[0] == @stops[@edges.size]
    and (every i, at in @edges {
      0 <= at < block.edges.size and joins(block.edges[at], @stops[i], @stops[i + 1])
    })
    and every later in 0..@edges.size, earlier in 0..later { @edges[earlier] != @edges[later] }
}

pub spec fn Loop.fits(self, block: Block, lengths: [Length], max_length: Int) -> Bool {
  @is_in(block) and @passes_all(block) and @length(lengths) <= max_length
}

pub spec fn Loop.passes_all(self, block: Block) -> Bool {
  (every at, vertex in block.vertices { not vertex.is_required or @stops.has(at) })
    and every at, edge in block.edges { not edge.is_required or @edges.has(at) }
}

pub spec fn Loop.is_within(self, is_usable: [Bool]) -> Bool {
  every at in @edges { 0 <= at < is_usable.size and is_usable[at] }
}

spec fn joins(edge: Edge, a: Int, b: Int) -> Bool {
  (edge.from == a and edge.to == b) or (edge.from == b and edge.to == a)
}

spec fn Loop.length(self, lengths: [Length]) -> Int { @length_of_first(lengths, @edges.size) }

spec fn Loop.length_of_first(self, lengths: [Length], count: Int) -> Int {
  claim result >= 0

  if count <= 0 or count > @edges.size { return 0 }
  @length_of_first(lengths, count - 1) + (lengths.get(@edges[count - 1]) else 0)
}

// The rest are steps toward the claim of `usable_edges`.

spec fn keeps_short_loops(
  block: Block,
  lengths: [Length],
  max_length: Int,
  was_usable: [Bool],
  is_usable: [Bool],
) -> Bool {
  every found: Loop {
    if found.fits(block, lengths, max_length) and found.is_within(was_usable) {
      found.is_within(is_usable)
    }
  }
}

spec fn Waypoint.is_of(self, block: Block) -> Bool {
  if @edge is some(at) {
    edge = block.edges.get(at) else return false
    return edge.is_required and edge.from == @from and edge.to == @to
  }

  @from == @to and @from < block.vertices.size and block.vertices[@from].is_required
}

spec fn is_always_passed(block: Block, vertex: Int) -> Bool {
  0 <= vertex < block.vertices.size and every found: Loop {
    if found.is_in(block) and found.passes_all(block) { found.stops.has(vertex) }
  }
}

// Whether every loop that passes all the places is at least this much shorter than it was.
spec fn is_paid(block: Block, before: [Length], after: [Length], paid: Int) -> Bool {
  every found: Loop {
    if found.is_in(block) and found.passes_all(block) and not found.edges.is_empty() {
      found.length(after) + paid <= found.length(before)
    }
  }
}

spec fn keeps_same_loops(block: Block, was_usable: [Bool], is_usable: [Bool]) -> Bool {
  every found: Loop {
    if found.is_in(block) and found.is_within(was_usable) { found.is_within(is_usable) }
  }
}

// A vertex that wasn't reached counts as just past the limit.
spec fn distance_to(distances: [Length?], limit: Int, vertex: Int) -> Int {
  if 0 <= vertex < distances.size and distances[vertex] is some(distance) {
    distance
  } else {
    limit + 1
  }
}

spec fn Distances.at(self, vertex: Int) -> Int { @to.get(vertex) else 0 }

// No edge is a short cut, so no path from the start is shorter than these.
spec fn Distances.are_from(self, start: Size, block: Block, lengths: [Length]) -> Bool {
  @start == start and @at(start) == 0 and every at, edge in block.edges {
    gap = @at(edge.from) - @at(edge.to)
    max(gap, -gap) <= (lengths.get(at) else 0)
  }
}

spec fn Distances.is_landmark(self, block: Block, lengths: [Length]) -> Bool {
  @are_from(@start, block, lengths) and is_always_passed(block, @start)
}

spec fn Survey.is_of(self, block: Block, lengths: [Length]) -> Bool {
  @waypoint.is_of(block)
    and @start.are_from(@waypoint.from, block, lengths)
    and @end.are_from(@waypoint.to, block, lengths)
}

spec fn are_at_most(distances: [Length?], most: Int) -> Bool {
  every known in distances { (known else 0) <= most }
}

// Whether a vertex is known to be within this distance, or is waiting in the queue with it.
spec fn is_offered(
  distances: [Length?],
  queue: [(Length, Size)],
  vertex: Size,
  distance: Int,
) -> Bool {
  if vertex < distances.size and distances[vertex] is some(known) { return known <= distance }
  any item in queue { item.0 == distance and item.1 == vertex }
}

// Whether a vertex that has been reached has offered a path along each of its first few edges.
spec fn has_offered(
  block: Block,
  lengths: [Length],
  limit: Int,
  distances: [Length?],
  queue: [(Length, Size)],
  from: Size,
  edges: Int,
) -> Bool {
  from < block.vertices.size and every number, at in block.vertices[from].edges {
    edge = block.edges[at]
    distance = distance_to(distances, limit, from) + (lengths.get(at) else 0)
    number >= edges
      or distance > limit
      or is_offered(distances, queue, edge.other_end(from), distance)
  }
}

// What a loop's edge at this position has lost, if it's among the first few.
spec fn Loop.saving(self, before: [Length], after: [Length], count: Int, i: Int) -> Int {
  if not 0 <= i < min(count, @edges.size) { return 0 }
  (before.get(@edges[i]) else 0) - (after.get(@edges[i]) else 0)
}

// If no edge gets longer, a loop saves at least what any two of its edges do.
proof fn savings_add_up(
  found: Loop,
  before: [Length],
  after: [Length],
  count: Int,
  i: Int,
  j: Int,
) {
  require 0 <= count <= found.edges.size, i != j, before.size == after.size
  require every at in 0..after.size { after[at] <= before[at] }

  spec saved = found.saving(before, after, count, i) + found.saving(before, after, count, j)
  claim found.length_of_first(after, count) + saved <= found.length_of_first(before, count)

  if count > 0 { savings_add_up(found, before, after, count - 1, i, j) }
}

// A loop comes to a vertex by one edge and leaves by another, so only one can be the shortest.
proof fn passing_saves(
  block: Block,
  vertex: Size,
  before: [Length],
  after: [Length],
  shortest: Size,
  least: Int,
  second: Int,
  found: Loop,
) {
  require found.is_in(block), found.stops.has(vertex), not found.edges.is_empty()
  require vertex < block.vertices.size, before.size == after.size == block.edges.size
  require every at in 0..after.size { after[at] <= before[at] }
  require least <= second,
    every at in block.vertices[vertex].edges {
      block.edges[at].from != block.edges[at].to
        and before[at] - after[at] >= if at == shortest { least } else { second }
    }

  claim found.length(after) + least + second <= found.length(before)

  if found.stops.find(vertex) is some(stop) {
    size = found.edges.size
    (coming, leaving) = if stop == 0 or stop == size { (size - 1, 0) } else { (stop - 1, stop) }
    savings_add_up(found, before, after, size, coming, leaving)
  }
}

proof fn no_path_is_shorter(
  block: Block,
  lengths: [Length],
  distances: Distances,
  found: Loop,
  i: Int,
  j: Int,
) {
  require found.is_in(block), distances.are_from(distances.start, block, lengths)
  require 0 <= i <= j <= found.edges.size

  spec between = found.length_of_first(lengths, j) - found.length_of_first(lengths, i)
  claim -between <= distances.at(found.stops[i]) - distances.at(found.stops[j]) <= between

  if i < j {
    no_path_is_shorter(block, lengths, distances, found, i, j - 1)
  }
}

// Neither way around the loop, from the stop that the distances are from to another, is shorter.
proof fn neither_way_is_shorter(
  block: Block,
  lengths: [Length],
  distances: Distances,
  found: Loop,
  i: Int,
  j: Int,
) {
  require found.is_in(block), 0 <= i <= found.edges.size, 0 <= j <= found.edges.size
  require distances.are_from(distances.start, block, lengths), found.stops[i] == distances.start

  spec between =
    found.length_of_first(lengths, max(i, j)) - found.length_of_first(lengths, min(i, j))
  claim distances.at(found.stops[j]) <= min(between, found.length(lengths) - between)

  no_path_is_shorter(block, lengths, distances, found, 0, min(i, j))
  no_path_is_shorter(block, lengths, distances, found, min(i, j), max(i, j))
  no_path_is_shorter(block, lengths, distances, found, max(i, j), found.edges.size)
}

// Whether the paths can be this short for some way of joining a waypoint's ends to a landmark and
// an edge.
spec fn has_paths_within(
  most: Int,
  edge: Edge,
  start: Distances,
  end: Distances,
  landmark: Distances,
) -> Bool {
  landmark.at(start.start) + landmark.at(edge.from) + end.at(edge.to) <= most
    or landmark.at(start.start) + landmark.at(edge.to) + end.at(edge.from) <= most
    or landmark.at(end.start) + landmark.at(edge.from) + start.at(edge.to) <= most
    or landmark.at(end.start) + landmark.at(edge.to) + start.at(edge.from) <= most
}

// Without the waypoint and one more edge, a loop is two paths, and the landmark is on one of them.
proof fn loop_is_in_reach(
  block: Block,
  lengths: [Length],
  waypoint: Waypoint,
  start: Distances,
  end: Distances,
  landmark: Distances,
  found: Loop,
  at: Size,
) {
  require found.is_in(block), found.passes_all(block), waypoint.is_of(block)
  require at < lengths.size == block.edges.size, not block.edges[at].is_required
  require start.are_from(waypoint.from, block, lengths), end.are_from(waypoint.to, block, lengths)
  require landmark.are_from(landmark.start, block, lengths), is_always_passed(block, landmark.start)

  spec own = if waypoint.edge is some(edge) { lengths[edge] } else { 0 }
  spec rest = found.length(lengths) - lengths[at] - own
  claim if found.edges.has(at) {
    has_paths_within(rest, block.edges[at], start, end, landmark)
  }

  if found.edges.find(at) is some(i) and found.stops.find(landmark.start) is some(m) {
    if waypoint.edge is some(edge) {
      if found.edges.find(edge) is some(p) {
        if found.stops[p] == waypoint.from {
          paths_fit(block, lengths, start, end, landmark, found, p, p + 1, i, m)
        } else {
          paths_fit(block, lengths, end, start, landmark, found, p, p + 1, i, m)
        }
      }
    } else if found.stops.find(waypoint.from) is some(p) {
      paths_fit(block, lengths, start, end, landmark, found, p, p, i, m)
    }
  }
}

// The same by positions on the loop. The waypoint is from stop p to q, the edge is i, and the
// landmark is m.
proof fn paths_fit(
  block: Block,
  lengths: [Length],
  start: Distances,
  end: Distances,
  landmark: Distances,
  found: Loop,
  p: Int,
  q: Int,
  i: Int,
  m: Int,
) {
  spec size = found.edges.size

  require found.is_in(block), 0 <= p <= q <= min(p + 1, size), 0 <= i < size, 0 <= m <= size
  require i < p or i >= q
  require start.are_from(start.start, block, lengths), found.stops[p] == start.start
  require end.are_from(end.start, block, lengths), found.stops[q] == end.start
  require landmark.are_from(landmark.start, block, lengths), found.stops[m] == landmark.start

  spec rest = found.length(lengths)
    - (found.length_of_first(lengths, q) - found.length_of_first(lengths, p))
    - (found.length_of_first(lengths, i + 1) - found.length_of_first(lengths, i))
  claim has_paths_within(rest, block.edges[found.edges[i]], start, end, landmark)

  neither_way_is_shorter(block, lengths, end, found, q, i)
  neither_way_is_shorter(block, lengths, start, found, p, i + 1)
  neither_way_is_shorter(block, lengths, landmark, found, m, p)
  neither_way_is_shorter(block, lengths, landmark, found, m, q)
  neither_way_is_shorter(block, lengths, landmark, found, m, i)
  neither_way_is_shorter(block, lengths, landmark, found, m, i + 1)
}

spec fn usable_ends_of(block: Block, is_usable: [Bool], vertex: Int, at: Int) -> Int {
  claim result >= 0

  edge = block.edges.get(at) else return 0
  if is_usable.get(at) == true { Int(edge.from == vertex) + Int(edge.to == vertex) } else { 0 }
}

// This counts just the first few edges.
spec fn usable_ends(block: Block, is_usable: [Bool], vertex: Int, edges: Int) -> Int {
  claim result >= 0

  if edges <= 0 { return 0 }
  usable_ends(block, is_usable, vertex, edges - 1)
    + usable_ends_of(block, is_usable, vertex, edges - 1)
}

spec fn are_end_counts(block: Block, is_usable: [Bool], ends: [Int]) -> Bool {
  every vertex, count in ends {
    count == usable_ends(block, is_usable, vertex, block.edges.size)
  }
}

proof fn ends_without(block: Block, is_usable: [Bool], vertex: Int, edges: Int, at: Int) {
  require 0 <= at < is_usable.size

  spec dropped = if at < edges { usable_ends_of(block, is_usable, vertex, at) } else { 0 }
  claim usable_ends(block, is_usable.with_item_at(at, false), vertex, edges)
    == usable_ends(block, is_usable, vertex, edges) - dropped

  if edges > 0 { ends_without(block, is_usable, vertex, edges - 1, at) }
}

proof fn dropping_a_dead_end(block: Block, is_usable: [Bool], vertex: Int, at: Size) {
  require at < is_usable.size, usable_ends_of(block, is_usable, vertex, at) > 0
  require usable_ends(block, is_usable, vertex, block.edges.size) == 1

  spec after = is_usable.with_item_at(at, false)
  claim every other in 0..block.vertices.size {
    usable_ends(block, after, other, block.edges.size)
      == usable_ends(block, is_usable, other, block.edges.size)
        - usable_ends_of(block, is_usable, other, at)
  } by {
    ends_without(block, is_usable, other, block.edges.size, at)
  }

  claim every found: Loop {
    if found.is_in(block) and found.is_within(is_usable) { not found.edges.has(at) }
  } by {
    loop_has_no_dead_end(block, is_usable, vertex, at, found)
  }
}

// The loop's edge before or after this one would be another at the vertex.
proof fn loop_has_no_dead_end(block: Block, is_usable: [Bool], vertex: Int, at: Size, found: Loop) {
  require found.is_in(block),
    found.is_within(is_usable),
    usable_ends_of(block, is_usable, vertex, at) > 0
  claim if found.edges.has(at) { usable_ends(block, is_usable, vertex, block.edges.size) >= 2 }

  if found.edges.find(at) is some(i) {
    last = found.edges.size - 1
    before = if i == 0 { last } else { i - 1 }
    after = if i == last { 0 } else { i + 1 }
    neighbor = found.edges[if found.stops[i] == vertex { before } else { after }]
    ends_without(block, is_usable.with_item_at(at, false), vertex, block.edges.size, neighbor)
  }
}
