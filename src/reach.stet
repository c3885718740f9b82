// Finds the edges that a loop can't use, because they're barred or too far from a place to pass.
part reach_meaning

import ./blocks { Block, Edge }
import ./network { Length }

// Each place takes a search of the block, and later ones seldom rule out much more.
const places_to_try = 4

// Returns whether each edge might be on a qualifying loop. No vertex is left with just one.
pub fn usable_edges(block: Block, max_length: Length) -> List<Bool> {
  // No edge of a qualifying loop is ruled out.
  claim every found: Loop {
    if found.is_in(block) and found.qualifies(block, max_length) { found.is_within(result) }
  }

  var places = List<Size>(), is_usable = block.edges.map(edge => edge.length <= max_length)
  for at, vertex in block.vertices {
    invariant every place in places { is_a_place(block, place) }

    if vertex.is_required or vertex.edges.any(edge => block.edges[edge].is_required) {
      places.push(at)
    }
  }

  prove every found: Loop {
    if found.is_in(block) and found.qualifies(block, max_length) { found.is_within(is_usable) }
  }

  for place in places.first_items(places_to_try) {
    invariant keeps_loops(block, max_length, is_usable)

    distances = distances_from(place, block, max_length / 2)
    for at, edge in block.edges {
      if distances[edge.from] is some(there) and distances[edge.to] is some(back) {
        if edge.length <= max_length - there - back { continue }
      }

      prove every found: Loop {
        if found.is_in(block) and found.qualifies(block, max_length) { not found.edges.has(at) }
      } by {
        loop_is_in_reach(block, max_length, place, distances, found, at)
      }

      is_usable[at] = false
    }
  }

  drop_dead_ends(block, edit is_usable)
  is_usable
}

// Returns those of these edges that are still of use without the barred ones, in the same order.
//
// Closing a car park would rule out the same loops. But it would change the block, and the order
// that's found for that may be wider. This way, one car park never makes another's search too wide.
pub fn without_barred(block: Block, edges: [Size]) -> List<Size> {
  // No barred edge is left, and no loop is lost that does without them.
  claim every at in result { not block.edges[at].is_barred }
  claim every found: Loop, max_length: Int {
    if found.is_in(block)
        and found.qualifies(block, max_length)
        and every at in found.edges { edges.has(at) and not block.edges[at].is_barred } {
      every at in found.edges { result.has(at) }
    }
  }

  if not edges.any(at => block.edges[at].is_barred) { return edges }

  var is_usable = List.filled(block.edges.size, false)
  for at in edges { is_usable[at] = not block.edges[at].is_barred }

  drop_dead_ends(block, edit is_usable)

  // A search that has lost a place would find nothing, and take longer than it did with the place.
  if has_every_place(block, is_usable) { edges.filter(at => is_usable[at]) } else { [] }
}

fn has_every_place(block: Block, is_usable: [Bool]) -> Bool {
  claim every found: Loop, max_length: Int {
    if found.is_in(block) and found.qualifies(block, max_length) and found.is_within(is_usable) {
      result or found.edges.is_empty()
    }
  }

  for at, edge in block.edges {
    if edge.is_required and not is_usable[at] { return false }
  }

  block.vertices.all(vertex => not vertex.is_required or vertex.edges.any(at => is_usable[at]))
}

// Dijkstra's search, as far as the limit.
fn distances_from(start: Size, block: Block, limit: Length) -> List<Length?> {
  claim are_distances(block, start, limit, result)

  var distances: List<Length?> = List.filled(block.vertices.size, none)
  var queue = Heap<(Length, Size)>()
  queue.push((0, start), (a, b) => a < b)
  while queue.pop((a, b) => a < b) is some((distance, vertex)) {
    invariant are_at_most(distances, limit)
    invariant distances.size == block.vertices.size and is_heap(queue.items(), (a, b) => a < b)
    invariant every (queued, _) in queue.items() {
      queued <= limit and are_at_most(distances, queued)
    }

    invariant every from in 0..distances.size {
      has_offered(block, limit, distances, queue.items(), from, block.vertices[from].edges.size)
    }

    if distances[vertex] is not none { continue }
    distances[vertex] = distance
    for tried, at in block.vertices[vertex].edges {
      // Nothing that's waiting is nearer, so a vertex's first distance is its least.
      invariant every (queued, _) in queue.items() { distance <= queued <= limit }
      invariant is_heap(queue.items(), (a, b) => a < b)
      invariant is_offered(distances, queue.items(), start, 0)
      invariant every from in 0..distances.size {
        edges = if from == vertex { tried } else { block.vertices[from].edges.size }
        has_offered(block, limit, distances, queue.items(), from, edges)
      }

      edge = block.edges[at]
      next = edge.other_end(vertex)
      if distances[next] is none and edge.length <= limit - distance {
        queue.push((distance + edge.length, next), (a, b) => a < b)
      }
    }
  }

  distances
}

fn drop_dead_ends(block: Block, edit is_usable: [Bool]) {
  claim every found: Loop {
    if found.is_in(block) and found.is_within(old is_usable) { found.is_within(is_usable) }
  }

  claim every at, usable in is_usable { not usable or (old is_usable)[at] }

  var ends = List.filled(block.vertices.size, 0)
  for at, edge in block.edges {
    // `ends` counts the ends of usable edges at each vertex.
    invariant every vertex, count in ends { count == usable_ends(block, is_usable, vertex, at) }

    for vertex in [edge.from, edge.to] { ends[vertex] += Int(is_usable[at]) }
  }

  for start in 0..ends.size {
    invariant are_end_counts(block, is_usable, ends)
      and keeps_same_loops(block, old is_usable, is_usable)

    var vertex = start
    while ends[vertex] == 1 {
      at = block.vertices[vertex].edges.first_where(edge => is_usable[edge])
        else panic("a dead end has an edge")
      proof dropping_a_dead_end(block, is_usable, vertex, at)
      is_usable[at] = false
      ends[vertex] = 0
      vertex = block.edges[at].other_end(vertex)
      ends[vertex] -= 1
    }
  }
}
