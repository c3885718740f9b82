// Finds the edges that a loop can't use, because they're barred or too far from a place to pass.
part reach_meaning

import ./blocks { Block, Edge }
import ./network { Length }

// Trying a waypoint takes a search of the block, so thousands of them in a huge one would take
// minutes. That gets as many as fit in about `effort` steps, but at least this many.
const least_tries = 16
const effort = 1 << 19

// A place to pass, as a block has it: a required vertex, or a required edge and its ends.
data Waypoint { from: Size, to: Size, edge: Size? = none }

// No path from the start to a vertex is shorter than its distance.
data Distances { start: Size, to: List<Length> }

// Returns whether each edge might be on a qualifying loop, if the edges have these lengths. No
// vertex is left with just one.
pub fn usable_edges(block: Block, lengths: [Length], max_length: Length) -> List<Bool> {
  require lengths.size == block.edges.size

  // No edge of a qualifying loop is ruled out.
  claim every found: Loop {
    if found.fits(block, lengths, max_length) { found.is_within(result) }
  }

  var is_usable = lengths.map(length => length <= max_length)
  prove every found: Loop {
    if found.fits(block, lengths, max_length) { found.is_within(is_usable) }
  }

  if lengths.sum() <= max_length { return is_usable }

  // Paying in advance makes short cuts, so each of these two rules out edges that the other can't.
  waypoints = waypoints_in(block)
  rule_out_far(block, waypoints, lengths, max_length, edit is_usable)
  var unpaid: List<Length> = copy lengths
  left = max_length - pay_in_advance(block, waypoints, edit unpaid)
  if left < 0 { return List.filled(is_usable.size, false) }
  rule_out_far(block, waypoints, unpaid, left, edit is_usable)

  drop_dead_ends(block, edit is_usable)
  if has_every_place(block, is_usable) { is_usable } else { List.filled(is_usable.size, false) }
}

fn waypoints_in(block: Block) -> List<Waypoint> {
  claim every waypoint in result { waypoint.is_of(block) }

  var waypoints = List<Waypoint>()
  for at, vertex in block.vertices {
    if vertex.is_required { waypoints.push(Waypoint { from: at, to: at }) }
  }

  for at, edge in block.edges {
    if edge.is_required {
      waypoints.push(Waypoint { from: edge.from, to: edge.to, edge: at })
    }
  }

  waypoints
}

inline fn Waypoint.length(self, lengths: [Length]) -> Length {
  if @edge is some(at) { lengths[at] } else { 0 }
}

// Takes what every loop has to walk off the edges' lengths, and returns how much that is.
fn pay_in_advance(block: Block, waypoints: [Waypoint], edit lengths: [Length]) -> Length {
  proved require lengths.size == block.edges.size,
    every waypoint in waypoints { waypoint.is_of(block) }
  claim is_paid(block, old lengths, lengths, result)

  var paid: Length = 0
  for waypoint in waypoints {
    if waypoint.edge is some(at) { paid += pay_for_walking(block, at, edit lengths) }
  }

  for waypoint in waypoints {
    paid += pay_for_passing(block, waypoint.from, edit lengths)
    paid += pay_for_passing(block, waypoint.to, edit lengths)
  }

  paid
}

fn pay_for_walking(block: Block, at: Size, edit lengths: [Length]) -> Length {
  proved require at < lengths.size == block.edges.size, block.edges[at].is_required
  claim is_paid(block, old lengths, lengths, result)

  paid = replace(edit lengths[at], 0)
  prove every found: Loop {
    if found.passes_all(block) { found.length(lengths) + paid <= found.length(old lengths) }
  }

  paid
}

// A loop takes two of a vertex's edges, which are at least as long as its two shortest. The
// exception is a ring, which is one edge.
fn pay_for_passing(block: Block, vertex: Size, edit lengths: [Length]) -> Length {
  proved require lengths.size == block.edges.size, is_always_passed(block, vertex)
  claim is_paid(block, old lengths, lengths, result)

  own = block.vertices[vertex].edges
  if own.any(at => block.edges[at].from == block.edges[at].to) { return 0 }

  shortest = own.min_by(at => lengths[at]) else return 0
  next = own.filter(at => at != shortest).min_by(at => lengths[at]) else return 0
  (least, second) = (lengths[shortest], lengths[next])
  prove least <= second and every at in own {
    lengths[at] >= if at == shortest { least } else { second }
  }

  for at in own { lengths[at] = max(lengths[at] - second, 0) }

  prove every found: Loop {
    if found.is_in(block) and found.passes_all(block) and not found.edges.is_empty() {
      found.length(lengths) + least + second <= found.length(old lengths)
    }
  } by {
    passing_saves(block, vertex, old lengths, lengths, shortest, least, second, found)
  }

  least + second
}

// Rules out the edges that are too far from any one waypoint.
fn rule_out_far(
  block: Block,
  waypoints: [Waypoint],
  lengths: [Length],
  max_length: Length,
  edit is_usable: [Bool],
) {
  proved require lengths.size == block.edges.size
  proved require every waypoint in waypoints { waypoint.is_of(block) }
  claim keeps_short_loops(block, lengths, max_length, old is_usable, is_usable)

  limit = max_length / 2
  landmarks = choose_landmarks(block, waypoints, lengths, limit) else return
  var needs = Needs(waypoints.size)
  for _ in 0..max(least_tries, effort / block.edges.size) {
    // No loop is lost, whichever waypoints are tried and however few.
    invariant keeps_short_loops(block, lengths, max_length, old is_usable, is_usable)

    next = needs.greatest_over(max_length) else return
    survey = Survey.of(waypoints[next], block, lengths, limit)
    longest = survey.rule_out(block, landmarks, lengths, max_length, edit is_usable) else return
    needs.lower(waypoints, lengths, survey, longest)
  }
}

// The landmarks are at two waypoints that are far apart. Every loop passes both, so the
// way to each counts against its length.
fn choose_landmarks(
  block: Block,
  waypoints: [Waypoint],
  lengths: [Length],
  limit: Length,
) -> [Distances; 2]? {
  proved require lengths.size == block.edges.size
  proved require every waypoint in waypoints { waypoint.is_of(block) }
  claim if result is some(landmarks) {
    every landmark in landmarks { landmark.is_landmark(block, lengths) }
  }

  first = distances_from((try waypoints.first()).from, block, lengths, limit)
  farthest = try waypoints.max_by(waypoint => first.to[waypoint.from])
  [first, distances_from(farthest.from, block, lengths, limit)]
}

// The distances from both ends of a waypoint.
data Survey { waypoint: Waypoint, start: Distances, end: Distances }

fn Survey.of(waypoint: Waypoint, block: Block, lengths: [Length], limit: Length) -> Survey {
  proved require lengths.size == block.edges.size, waypoint.is_of(block)
  claim result.is_of(block, lengths)

  Survey {
    waypoint,
    start: distances_from(waypoint.from, block, lengths, limit),
    end: distances_from(waypoint.to, block, lengths, limit),
  }
}

// Rules out each edge that's too far for a loop to take in, along with the waypoint and a landmark.
// Returns the most that any edge that's left needs beside the waypoint's own length, or none if
// only required edges are left.
fn Survey.rule_out(
  self,
  block: Block,
  landmarks: [Distances; 2],
  lengths: [Length],
  max_length: Length,
  edit is_usable: [Bool],
) -> i128? {
  proved require lengths.size == block.edges.size, @is_of(block, lengths)
  proved require every landmark in landmarks { landmark.is_landmark(block, lengths) }
  claim keeps_short_loops(block, lengths, max_length, old is_usable, is_usable)

  var longest = i128(-1)
  for at, edge in block.edges {
    if not is_usable[at] or edge.is_required { continue }
    paths = max(
      paths_between(edge, @start, @end, landmarks[0]),
      paths_between(edge, @start, @end, landmarks[1]),
    )
    if paths + lengths[at] + @waypoint.length(lengths) <= max_length {
      longest = max(longest, paths + lengths[at])
      continue
    }

    prove every found: Loop {
      if found.fits(block, lengths, max_length) { not found.edges.has(at) }
    } by {
      loop_is_in_reach(block, lengths, @waypoint, @start, @end, landmarks[0], found, at)
      loop_is_in_reach(block, lengths, @waypoint, @start, @end, landmarks[1], found, at)
    }

    is_usable[at] = false
  }

  if longest < 0 { none } else { longest }
}

// Decides which waypoint to try next. It has the longest loop that each might need, in order to
// take in a usable edge. Only one that might need more than the maximum can rule anything out.
type Needs { longest: List<i128> }

fn Needs.new(waypoint_count: Size) -> Needs {
  Needs { longest: List.filled(waypoint_count, i128.max_value()) }
}

fn Needs.greatest_over(self, max_length: Length) -> Size? {
  at = try @longest.find_max_by(need => need)
  if @longest[at] > max_length { at } else { none }
}

// A waypoint that's near the one that was tried can't need much more, so the farthest go first.
fn Needs.lower(edit self, waypoints: [Waypoint], lengths: [Length], tried: Survey, longest: i128) {
  for at, other in waypoints {
    detour = i128(tried.start.to[other.from]) + other.length(lengths) + tried.end.to[other.to]
    @longest[at] = min(@longest[at], longest + detour)
  }
}

// A loop goes from one end of a waypoint to the landmark, on to an edge, and from that edge's other
// end back to the waypoint's. Returns the least that those three paths can add up to.
inline fn paths_between(edge: Edge, start: Distances, end: Distances, landmark: Distances) -> i128 {
  claim every most: Int {
    if has_paths_within(most, edge, start, end, landmark) { result <= most }
  }

  min(
    landmark.to[start.start] + paths_beside(edge, landmark, end),
    landmark.to[end.start] + paths_beside(edge, landmark, start),
  )
}

// The least that paths from two vertices to different ends of an edge can add up to.
inline fn paths_beside(edge: Edge, a: Distances, b: Distances) -> i128 {
  min(i128(a.to[edge.from]) + b.to[edge.to], i128(a.to[edge.to]) + b.to[edge.from])
}

// Returns those of these edges that are still of use without the barred ones, in the same order.
//
// Closing a car park would rule out the same loops. But it would change the block, and the order
// that's found for that may be wider. This way, one car park never makes another's search too wide.
pub fn without_barred(block: Block, edges: [Size]) -> List<Size> {
  // No barred edge is left, and no loop is lost that does without them.
  claim every at in result { not block.edges[at].is_barred }
  claim every found: Loop {
    if found.is_in(block)
        and found.passes_all(block)
        and every at in found.edges { edges.has(at) and not block.edges[at].is_barred } {
      every at in found.edges { result.has(at) }
    }
  }

  if not edges.any(at => block.edges[at].is_barred) { return edges }

  var is_usable = List.filled(block.edges.size, false)
  for at in edges { is_usable[at] = not block.edges[at].is_barred }

  drop_dead_ends(block, edit is_usable)

  // A search that has lost a place would find nothing, and take longer than it did with the place.
  if has_every_place(block, is_usable) { edges.filter(at => is_usable[at]) } else { [] }
}

fn has_every_place(block: Block, is_usable: [Bool]) -> Bool {
  claim every found: Loop {
    if found.is_in(block) and found.passes_all(block) and found.is_within(is_usable) {
      result or found.edges.is_empty()
    }
  }

  for at, edge in block.edges {
    if edge.is_required and not is_usable[at] { return false }
  }

  block.vertices.all(vertex => not vertex.is_required or vertex.edges.any(at => is_usable[at]))
}

// Dijkstra's search, as far as the limit. A vertex that's beyond it counts as just past it.
fn distances_from(start: Size, block: Block, lengths: [Length], limit: Length) -> Distances {
  proved require lengths.size == block.edges.size
  claim result.are_from(start, block, lengths)

  var distances: List<Length?> = List.filled(block.vertices.size, none)
  var queue = Heap<(Length, Size)>()
  queue.push((0, start), (a, b) => a < b)
  while queue.pop((a, b) => a < b) is some((distance, vertex)) {
    invariant are_at_most(distances, limit)
    invariant distances.size == block.vertices.size and is_heap(queue.items(), (a, b) => a < b)
    invariant every (queued, _) in queue.items() {
      queued <= limit and are_at_most(distances, queued)
    }

    invariant every from in 0..distances.size {
      has_offered(
        block,
        lengths,
        limit,
        distances,
        queue.items(),
        from,
        block.vertices[from].edges.size,
      )
    }

    if distances[vertex] is not none { continue }
    distances[vertex] = distance
    for tried, at in block.vertices[vertex].edges {
      // Nothing that's waiting is nearer, so a vertex's first distance is its least.
      invariant every (queued, _) in queue.items() { distance <= queued <= limit }
      invariant is_heap(queue.items(), (a, b) => a < b)
      invariant is_offered(distances, queue.items(), start, 0)
      invariant every from in 0..distances.size {
        edges = if from == vertex { tried } else { block.vertices[from].edges.size }
        has_offered(block, lengths, limit, distances, queue.items(), from, edges)
      }

      next = block.edges[at].other_end(vertex)
      if distances[next] is none and lengths[at] <= limit - distance {
        queue.push((distance + lengths[at], next), (a, b) => a < b)
      }
    }
  }

  Distances { start, to: distances.map(known => known else limit + 1) }
}

fn drop_dead_ends(block: Block, edit is_usable: [Bool]) {
  claim every found: Loop {
    if found.is_in(block) and found.is_within(old is_usable) { found.is_within(is_usable) }
  }

  claim every at, usable in is_usable { not usable or (old is_usable)[at] }

  var ends = List.filled(block.vertices.size, 0)
  for at, edge in block.edges {
    // `ends` counts the ends of usable edges at each vertex.
    invariant every vertex, count in ends { count == usable_ends(block, is_usable, vertex, at) }

    for vertex in [edge.from, edge.to] { ends[vertex] += Int(is_usable[at]) }
  }

  for start in 0..ends.size {
    invariant are_end_counts(block, is_usable, ends)
      and keeps_same_loops(block, old is_usable, is_usable)

    var vertex = start
    while ends[vertex] == 1 {
      at = block.vertices[vertex].edges.first_where(edge => is_usable[edge])
        else panic("a dead end has an edge")
      proof dropping_a_dead_end(block, is_usable, vertex, at)
      is_usable[at] = false
      ends[vertex] = 0
      vertex = block.edges[at].other_end(vertex)
      ends[vertex] -= 1
    }
  }
}
