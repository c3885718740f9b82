// Finds the edges that a loop can't use, because they're too far from a place that it must pass.
import ./blocks { Block }
import ./network { Length }

// Each place takes a search of the block, and later ones seldom rule out much more.
const places_to_try = 4

// Returns whether each edge might be on a qualifying loop. No vertex is left with just one.
pub fn usable_edges(block: Block, max_length: Length) -> List<Bool> {
  var places = List<Size>(), is_usable = block.edges.map(edge => edge.length <= max_length)
  for at, vertex in block.vertices {
    if vertex.is_required or vertex.edges.any(edge => block.edges[edge].is_required) {
      places.push(at)
    }
  }

  for place in places.first_items(places_to_try) {
    distances = distances_from(place, block, max_length / 2)
    for at, edge in block.edges {
      if distances[edge.from] is some(there) and distances[edge.to] is some(back) {
        if edge.length <= max_length - there - back { continue }
      }

      is_usable[at] = false
    }
  }

  drop_dead_ends(block, edit is_usable)
  is_usable
}

// Dijkstra's search, as far as the limit.
fn distances_from(start: Size, block: Block, limit: Length) -> List<Length?> {
  var distances: List<Length?> = List.filled(block.vertices.size, none)
  var queue = Heap<(Length, Size)>()
  queue.push((0, start), (a, b) => a < b)
  while queue.pop((a, b) => a < b) is some((distance, vertex)) {
    if distances[vertex] is not none { continue }
    distances[vertex] = distance
    for at in block.vertices[vertex].edges {
      edge = block.edges[at]
      next = edge.other_end(vertex)
      if distances[next] is none and edge.length <= limit - distance {
        queue.push((distance + edge.length, next), (a, b) => a < b)
      }
    }
  }

  distances
}

fn drop_dead_ends(block: Block, edit is_usable: [Bool]) {
  var ends = List.filled(block.vertices.size, 0)
  for at, edge in block.edges {
    for vertex in [edge.from, edge.to] { ends[vertex] += Int(is_usable[at]) }
  }

  for start in 0..ends.size {
    var vertex = start
    while ends[vertex] == 1 {
      at = block.vertices[vertex].edges.first_where(edge => is_usable[edge])
        else panic("a dead end has an edge")
      is_usable[at] = false
      ends[vertex] = 0
      vertex = block.edges[at].other_end(vertex)
      ends[vertex] -= 1
    }
  }
}
