// Finds a sweep that crosses a block in one direction, with a straight frontier.
//
// The beam search puts off widening its frontier for as long as it can. So it goes into a diamond
// of streets by one tip, row by row, and meets twice as many junctions as a diagonal would.
import ./blocks { Block }
import ./frontier

// Distances in a grid have kinks and ties, which this many rounds of averaging smooth out.
const smoothing_rounds = 512

// Each round of polishing moves each vertex by up to this many places.
const polishing_rounds = 8
const longest_move = 32

// A large block gets fewer rounds of each kind, so that they take about this many steps at most.
const effort = 1 << 20

// Polishing takes no more than a few vertices off the frontier.
const widest_to_polish = 24

// Tries the direction from each of these vertices to each earlier one, and polishes the best.
// Returns the vertices in order, unless that's still too wide.
pub fn sweep(block: Block, corners: [Size]) -> List<Size>? {
  neighbors = neighbors_in(block)
  rounds = min(smoothing_rounds, effort / block.edges.size)
  distances = corners.map(corner => smoothed(hops_from(corner, neighbors), neighbors, rounds))
  var best = List<Size>(), least = F64.infinity()
  for at, near in distances {
    for far in distances[..at] {
      var vertices: List<Size> = List.filled_by(neighbors.size, vertex => vertex)
      vertices.sort_by(vertex => near[vertex] - far[vertex])
      if cost_within(widest_to_polish, vertices, neighbors) is some(cost) and cost < least {
        (best, least) = (vertices, cost)
      }
    }
  }

  if best.is_empty() { return none }
  for round in 0..min(polishing_rounds, effort / (longest_move * block.edges.size)) {
    polish(edit best, neighbors, is_late: round % 2 == 1)
  }

  if cost_within(frontier.slot_count - 1, best, neighbors) is none { none } else { best }
}

fn cost_within(widest: Int, vertices: [Size], neighbors: [List<Size>]) -> F64? {
  var front = Front(neighbors), total = 0.0
  for vertex in vertices {
    front.toggle(vertex)
    if front.size > widest { return none }
    total += front.states()
  }

  total
}

fn neighbors_in(block: Block) -> List<List<Size>> {
  List.filled_by(block.vertices.size, vertex => {
    block.vertices[vertex].edges.map(at => block.edges[at].other_end(vertex))
  })
}

fn hops_from(start: Size, neighbors: [List<Size>]) -> List<F64> {
  var hops = List.filled(neighbors.size, F64.infinity()), queue: List<Size> = [start], done = 0
  hops[start] = 0.0
  while done < queue.size {
    vertex = queue[done]
    for next in neighbors[vertex] {
      if hops[next] < F64.infinity() { continue }
      hops[next] = hops[vertex] + 1.0
      queue.push(next)
    }

    done += 1
  }

  hops
}

fn smoothed(take values: List<F64>, neighbors: [List<Size>], rounds: Int) -> List<F64> {
  for _ in 0..rounds {
    values = List.filled_by(values.size, at => {
      (values[at] + neighbors[at].sum(next => values[next])) / F64(1 + neighbors[at].size)
    })
  }

  values
}

// Moves each vertex to its cheapest place nearby. Taking the first of equal places in one round and
// the last in the next lets a sweep drift to where there's more to gain.
fn polish(edit vertices: [Size], neighbors: [List<Size>], is_late: Bool) {
  var front = Front(neighbors)
  for at, _ in neighbors {
    first = max(at - longest_move, 0)
    if first > 0 { front.toggle(vertices[first - 1]) }

    edit nearby = vertices[first..min(at + longest_move + 1, vertices.size)]
    for place in reverse 0..at - first { nearby.swap(place, place + 1) }
    for place in 0..front.best_place(nearby[0], nearby[1..], is_late) {
      nearby.swap(place, place + 1)
    }
  }
}

// The frontier of a set of visited vertices. Its size and fours are as in fringe.stet.
type Front {
  neighbors: [List<Size>],
  is_visited: List<Bool>,
  edges_done: List<Int>,
  size: Int = 0,
  fours: Int = 0,
}

fn Front.new(neighbors: [List<Size>]) -> Front {
  Front {
    neighbors,
    is_visited: List.filled(neighbors.size, false),
    edges_done: List.filled(neighbors.size, 0),
  }
}

// Returns how many of the others it's cheapest to visit before this vertex.
fn Front.best_place(edit self, vertex: Size, others: [Size], is_late: Bool) -> Size {
  var best: Size = 0, extra = 0.0, least = 0.0
  for at, other in others {
    @toggle(vertex)
    extra -= @states()
    @toggle(vertex)
    @toggle(other)
    extra += @states()
    if extra < least or (extra == least and is_late) { (best, least) = (at + 1, extra) }
  }

  for other in others { @toggle(other) }
  best
}

// Visits a vertex, or takes its visit back.
fn Front.toggle(edit self, vertex: Size) {
  @add_share(vertex, -1)
  @is_visited[vertex] = not @is_visited[vertex]
  @add_share(vertex, 1)
  for next in @neighbors[vertex] {
    @add_share(next, -1)
    @edges_done[next] += if @is_visited[vertex] { 1 } else { -1 }
    @add_share(next, 1)
  }
}

inline fn Front.add_share(edit self, vertex: Size, times: Int) {
  (done, left) = (@edges_done[vertex], @neighbors[vertex].size - @edges_done[vertex])
  if not @is_visited[vertex] or left == 0 { return }
  @size += times
  if min(done, left) >= 2 { @fours += times }
}

// Each vertex that leaves no slot free counts for far more, so that polishing gets rid of it.
fn Front.states(self) -> F64 {
  excess = max(@size - (frontier.slot_count - 1), 0)
  F64(3).powi(@size - @fours + 2 * excess) * F64(4).powi(@fours)
}
