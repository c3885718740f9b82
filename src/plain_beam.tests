// The beam search, a sweep at a time. The fast one has to find just the same order.
import bitset { BitSet }
import splitmix
import ./blocks { Block }
import ./frontier

const widest_beam = 256

// A larger block gets a narrower beam, so that the search takes about this many steps at most.
const effort = 1 << 20

// A visited vertex that has edges to unvisited ones.
data Unfinished { vertex: Size, edges_left: Int }

data Sweep {
  visited: BitSet = BitSet(),
  unfinished: List<Unfinished> = [],
  fingerprint: u64 = 0,  // a hash of `visited`
  cost: Int = 0,         // an estimate of the states so far
}

// Extends one of the beam's sweeps by a vertex.
data Move { sweep: Size, vertex: Size, cost: Int, states: Int }

// Returns the vertices in the order of the cheapest sweep from any of the starts.
pub fn cheapest_sweep(block: Block, starts: [Size]) -> List<Size>? {
  sweeps = starts.filter_map(start => beam_search(block, start))
  (try sweeps.min_by(((_, cost)) => cost)).0
}

// Returns the vertices in order, and that order's cost, unless every sweep gets too wide.
fn beam_search(block: Block, start: Size) -> (List<Size>, Int)? {
  most_edges = block.vertices.map(vertex => vertex.edges.size).max() else 0
  width = (effort / (block.vertices.size * most_edges)).clamp(1, widest_beam)
  var beam: List<Sweep> = [Sweep {}], history = List<List<Move>>()
  for round in 0..block.vertices.size {
    moves: List<Move> = if round == 0 {
      [Move { sweep: 0, vertex: start, cost: 0, states: 0 }]
    } else {
      best_moves(block, beam, width)
    }

    if moves.is_empty() { return none }
    beam = moves.map(move => beam[move.sweep].after(block, move))
    history.push(moves)
  }

  var vertices = List<Size>(), sweep = 0
  for moves in reverse history {
    vertices.push(moves[sweep].vertex)
    sweep = moves[sweep].sweep
  }

  (vertices.reversed(), beam[0].cost)
}

// Returns the most promising moves that lead to different sets of vertices.
fn best_moves(block: Block, beam: [Sweep], width: Int) -> List<Move> {
  var moves = List<Move>(), unfinished = List<Unfinished>()
  for at, sweep in beam {
    for vertex in sweep.next_vertices(block) {
      sweep.list_unfinished_after(block, vertex, edit unfinished)

      // The vertex after this one will need a slot too.
      if unfinished.size >= frontier.slot_count { continue }
      states = estimate_states(block, unfinished)
      moves.push(Move { sweep: at, vertex, cost: sweep.cost + states, states })
    }
  }

  // A wide frontier takes several moves to narrow again, so its states count for more.
  moves.sort_by_int(move => move.cost + 8 * move.states)
  var best = List<Move>(), seen = Set<u64>()
  for move in moves {
    if best.size == width { break }
    if seen.add(beam[move.sweep].fingerprint_after(move.vertex)) { best.push(move) }
  }

  best
}

fn Sweep.next_vertices(self, block: Block) -> List<Size> {
  var vertices = List<Size>()
  for open in @unfinished {
    for at in block.vertices[open.vertex].edges {
      neighbor = block.edges[at].other_end(open.vertex)
      if not @visited.has(neighbor) { vertices.push(neighbor) }
    }
  }

  vertices.sort()
  vertices.dedup()
  vertices
}

fn Sweep.after(self, block: Block, move: Move) -> Sweep {
  var next = Sweep {
    visited: @visited,
    fingerprint: @fingerprint_after(move.vertex),
    cost: move.cost,
  }

  next.visited.add(move.vertex)
  @list_unfinished_after(block, move.vertex, edit next.unfinished)
  next
}

fn Sweep.fingerprint_after(self, vertex: Size) -> u64 {
  @fingerprint ^ splitmix.mix(u64(vertex + 1))
}

fn Sweep.list_unfinished_after(self, block: Block, vertex: Size, edit out: List<Unfinished>) {
  out.clear()
  out.extend(@unfinished)
  var edges_left = 0
  for at in block.vertices[vertex].edges {
    neighbor = block.edges[at].other_end(vertex)
    if edit out.first_where(open => open.vertex == neighbor) is some(open) {
      open.edges_left -= 1
    } else {
      edges_left += 1
    }
  }

  out.push(Unfinished { vertex, edges_left })
  out.retain(open => open.edges_left > 0)
}

// A junction can be unused or full, and not just one of those, only if it has two edges on each
// side.
fn estimate_states(block: Block, unfinished: [Unfinished]) -> Int {
  var states = 1
  for open in unfinished {
    edges_done = block.vertices[open.vertex].edges.size - open.edges_left
    states *= if min(edges_done, open.edges_left) >= 2 { 4 } else { 3 }
  }

  states
}
