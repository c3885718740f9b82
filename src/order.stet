// Chooses the order in which to consider a block's trails. Any order gives the same counts, but
// each extra junction on the frontier about triples the states.
//
// A sweep visits the vertices one by one, and considers each one's edges to those before it.
// Finding the best sweep is NP-hard, so this is a beam search from a few vertices that are far
// apart.
import bitset { BitSet }
import ./beam { Beam, Graph }
import ./blocks { Block }
import ./limits { Budget, Refusal }
import ./slope

const start_count = 8

// The searches take turns, this many at a time.
const searches_at_once = 4
const rounds_in_turn = 16

// A block with fewer vertices takes less time than starting threads does.
const worth_threads = 16

pub fn edges(block: Block, budget: Budget) -> List<Size> {
  edges_of_sweep(block, cheapest_sweep(block, budget) else fail Refusal.too_wide)
}

// Returns the usable edges in the whole block's order. If that's too wide, they may still be narrow
// enough by themselves.
pub fn edges_among(block: Block, is_usable: [Bool], budget: Budget) -> List<Size> {
  whole = edges(block, budget) catch :too_wide {
    islands = block.islands(is_usable)
    return islands.flat_map(island => {
      edges_of_island(island.block, budget).map(at => island.positions[at])
    })
  }

  whole.filter(at => is_usable[at])
}

// If the beam gets stuck here too, the last resort is a straight sweep.
fn edges_of_island(block: Block, budget: Budget) -> List<Size> {
  sweep = cheapest_sweep(block, budget) else slope.sweep(block, far_apart(block))
  edges_of_sweep(block, sweep else fail Refusal.too_wide)
}

// An order that takes no time to find, and is good enough for the edges near the start.
pub fn edges_outward(block: Block, start: Size) -> List<Size> {
  edges_of_sweep(block, outward_from(block, [start]))
}

fn edges_of_sweep(block: Block, vertices: [Size]) -> List<Size> {
  var order = List<Size>(), visited = BitSet(), edges_left = block.vertices.map(v => v.edges.size)
  for vertex in each_once(vertices, block.vertices.size) {
    visited.add(vertex)
    var back =
      block.vertices[vertex].edges.filter(at => visited.has(block.edges[at].other_end(vertex)))

    // The neighbors that are about to leave the frontier go first.
    back.sort_by(at => edges_left[block.edges[at].other_end(vertex)])
    for at in back {
      edges_left[block.edges[at].from] -= 1
      edges_left[block.edges[at].to] -= 1
    }

    order.append(back)
  }

  order
}

// Searches are merged by their hashes, so a collision could make a sweep repeat some vertices and
// miss others. This drops the repeats, and puts those that were missed last.
fn each_once(sweep: [Size], vertex_count: Size) -> List<Size> {
  claim every vertex in 0..vertex_count { result.count(listed => listed == vertex) == 1 }

  var vertices = List<Size>(), is_listed = List.filled(vertex_count, false)
  for vertex in sweep {
    if not is_listed[vertex] { vertices.push(vertex) }
    is_listed[vertex] = true
  }

  for vertex in 0..vertex_count {
    invariant every v in 0..vertex_count {
      vertices.count(listed => listed == v) == Int(is_listed[v] or v < vertex)
    }

    if not is_listed[vertex] { vertices.push(vertex) }
  }

  vertices
}

// Returns the vertices in order, unless every sweep gets too wide. Of equally cheap sweeps, it's
// the one from the earliest start. Costs only grow, so the cheapest searches go first, and the rest
// may never finish.
fn cheapest_sweep(block: Block, budget: Budget) -> List<Size>? {
  if block.vertices.size == 1 { return [0] }

  graph = Graph.of(block)
  starts = far_apart(block)
  share = Budget { bytes_left: budget.bytes_left / starts.size }
  var searches = List.filled_by(starts.size, at => Box.of(Beam(graph, starts[at], at)))
  loop {
    searches.retain(search => not search.value.is_stuck())
    searches.sort_by(search => (search.value.least_cost, search.value.priority))
    contenders = searches.find_where(search => search.value.is_complete()) else searches.size
    if contenders == 0 { return (try searches.first()).value.vertices(graph) }

    playing = min(contenders, searches_at_once)
    if block.vertices.size < worth_threads {
      for edit search in searches[..playing] {
        search.value.take_turn(graph, rounds_in_turn, share)
      }
    } else {
      searches[..playing].parallel_each(
        (_, edit search) => search.value.take_turn(graph, rounds_in_turn, share)
      )
    }

    for at in reverse 0..playing { merge_if_behind(edit searches, at) }
  }
}

// Searches from different starts often end up making the same moves.
fn merge_if_behind(edit searches: List<Box<Beam>>, at: Size) {
  search = searches.remove(at)
  if edit searches.first_where(other => other.value.has_passed(search.value)) is some(ahead) {
    ahead.value.absorb(search.value)
  } else {
    searches.insert(at, search)
  }
}

// Returns vertices that are each as many edges as possible from those before them.
fn far_apart(block: Block) -> List<Size> {
  var starts: List<Size> = [farthest_from(block, [0])]
  while starts.size < min(start_count, block.vertices.size) {
    starts.push(farthest_from(block, starts))
  }

  starts
}

fn farthest_from(block: Block, sources: [Size]) -> Size {
  outward_from(block, sources)[block.vertices.size - 1]
}

fn outward_from(block: Block, sources: [Size]) -> List<Size> {
  var queue: List<Size> = copy sources, reached = BitSet.of(sources), done = 0
  while done < queue.size {
    vertex = queue[done]
    for at in block.vertices[vertex].edges {
      neighbor = block.edges[at].other_end(vertex)
      if reached.add(neighbor) { queue.push(neighbor) }
    }

    done += 1
  }

  queue
}
