// Splits a network into blocks, the parts that no single junction can cut in two. A loop can't
// return through a junction, so it lies inside one block, and each block is searched by itself.
import ./network { Length, Network }

// A block is a graph of its own, which numbers its vertices and edges from 0.
pub type Block { pub readonly vertices: List<Vertex>, pub readonly edges: List<Edge> }
  // A vertex lists just the edges that meet it.
  claim every edge in @edges { edge.from < @vertices.size and edge.to < @vertices.size }
  claim every at, edge in @edges {
    @vertices[edge.from].edges.has(at) and @vertices[edge.to].edges.has(at)
  }
  claim every at, vertex in @vertices {
    every edge in vertex.edges {
      edge < @edges.size and (@edges[edge].from == at or @edges[edge].to == at)
    }
  }

pub data Vertex { edges: List<Size>, is_required: Bool }

// An edge is one trail or a chain of them, which `trails` gives as positions in the network.
pub data Edge {
  trails: List<Size>,
  from: Size,
  to: Size,
  length: Length,
  is_required: Bool,
  is_barred: Bool = false,  // whether it meets a car park whose loops have been searched already
  familiar: Length = 0,
}

pub fn Block.new() -> Block { Block { vertices: [], edges: [] } }

pub fn Block.set_familiar(edit self, familiar: [Length]) {
  for at, edit edge in @edges { edge.familiar = familiar[at] }
}

pub fn Edge.other_end(self, vertex: Size) -> Size {
  if vertex == @from { @to } else { @from }
}

// Returns the blocks of open trails that have a loop, and every place that a walk must pass. A car
// park is one more such place.
pub fn to_search(network: Network, car_park: Size? = none) -> List<Block> {
  required_count = network.required_junctions.size
    + Int(car_park is some(junction) and not network.required_junctions.has(junction))
  group_trails(network).filter_map(trails => {
    block = Block.of(network, trails, car_park)
    has_every_place = block.vertices.count(v => v.is_required) == required_count
      and block.edges.count(edge => edge.is_required) == network.required_trails.size
    if block.edges.size >= block.vertices.size and has_every_place {
      block.with_chains_joined()
    } else {
      none
    }
  })
}

fn Block.of(network: Network, trails: [Size], car_park: Size?) -> Block {
  var block = Block(), vertex_of = Map<Size, Size>()
  for at in trails {
    trail = network.trails[at]
    for junction in [trail.from, trail.to] {
      if vertex_of.has(junction) { continue }
      is_required = network.required_junctions.has(junction) or junction == car_park
      vertex_of[junction] = block.add_vertex(is_required)
    }

    block.add_edge(Edge {
      trails: [at],
      from: vertex_of[trail.from],
      to: vertex_of[trail.to],
      length: trail.length,
      is_required: network.required_trails.has(at),
      is_barred: network.is_barred(trail.from, car_park) or network.is_barred(trail.to, car_park),
    })
  }

  block
}

// A loop takes both trails of a junction that has just two, or neither. So a chain of such trails
// becomes one edge, which is required if any place along it is. A ring keeps one of its junctions.
fn Block.with_chains_joined(self) -> Block {
  var joined = Block(), kept = Map<Size, Size>()
  is_ring = @vertices.all(vertex => vertex.edges.size == 2)
  for at, vertex in @vertices {
    if vertex.edges.size != 2 or (is_ring and at == 0) {
      kept[at] = joined.add_vertex(vertex.is_required)
    }
  }

  var is_used = List.filled(@edges.size, false)
  for start, from in kept {
    for first in @vertices[start].edges {
      if is_used[first] { continue }
      chain = @follow_chain(start, first, edit is_used)
      joined.add_edge(Edge { ..chain, from, to: kept[chain.to] })
    }
  }

  joined
}

fn Block.follow_chain(self, start: Size, first: Size, edit is_used: [Bool]) -> Edge {
  var chain = Edge { trails: [], from: start, to: start, length: 0, is_required: false }, at = first
  loop {
    edge = @edges[at]
    is_used[at] = true
    chain.trails.extend(edge.trails)
    chain.to = edge.other_end(chain.to)
    chain.length += edge.length
    if edge.is_required { chain.is_required = true }
    if edge.is_barred { chain.is_barred = true }

    end = @vertices[chain.to]
    if end.edges.size != 2 or chain.to == start { return chain }
    if end.is_required { chain.is_required = true }
    at = if end.edges[0] == at { end.edges[1] } else { end.edges[0] }
  }
}

// Some connected edges as a graph of their own, and their positions in the block that they're from.
pub data Island { block: Block, positions: List<Size> }

// Splits the edges that are kept into those that are connected.
pub fn Block.islands(self, is_kept: [Bool]) -> List<Island> {
  var islands = List<Island>(), is_left: List<Bool> = copy is_kept
  for at, edge in @edges {
    if is_left[at] { islands.push(@island_at(edge.from, edit is_left)) }
  }

  islands
}

fn Block.island_at(self, start: Size, edit is_left: [Bool]) -> Island {
  var block = Block(), positions = List<Size>()
  var vertex_of = Map<Size, Size>(), waiting: List<Size> = [start]
  vertex_of[start] = block.add_vertex(@vertices[start].is_required)
  while waiting.pop() is some(vertex) {
    for at in @vertices[vertex].edges {
      if not is_left[at] { continue }
      is_left[at] = false
      edge = @edges[at]
      next = edge.other_end(vertex)
      if not vertex_of.has(next) {
        vertex_of[next] = block.add_vertex(@vertices[next].is_required)
        waiting.push(next)
      }

      block.add_edge(Edge { ..edge, from: vertex_of[edge.from], to: vertex_of[edge.to] })
      positions.push(at)
    }
  }

  Island { block, positions }
}

pub fn Block.add_vertex(edit self, is_required: Bool) -> Size {
  @vertices.push(Vertex { edges: [], is_required })
  @vertices.size - 1
}

pub fn Block.add_edge(edit self, take edge: Edge) {
  @vertices[edge.from].edges.push(@edges.size)
  if edge.to != edge.from { @vertices[edge.to].edges.push(@edges.size) }
  @edges.push(edge)
}

// Returns the open trails of each block.
fn group_trails(network: Network) -> List<List<Size>> {
  var groups = List<List<Size>>(), trails_at = List.filled(network.junctions.size, List<Size>())
  for at, trail in network.trails {
    if not network.is_open(trail) { continue }
    if trail.from == trail.to {
      groups.push([at])
    } else {
      trails_at[trail.from].push(at)
      trails_at[trail.to].push(at)
    }
  }

  var depths: List<Size?> = List.filled(network.junctions.size, none)
  for root in 0..depths.size {
    if depths[root] is none {
      groups.append(groups_from(root, network, trails_at, edit depths))
    }
  }

  groups
}

// A junction on the path of the depth-first search.
type Visit {
  junction: Size,
  entered_by: Size?,
  first_pending: Size,  // where the trail that it was entered by is, among the pending ones
  least_depth: Size,    // the nearest to the root that a trail from here or below leads
  trails_tried: Size = 0,
}

// Hopcroft and Tarjan's search. It keeps its own stack, since a path may be very long.
fn groups_from(
  root: Size,
  network: Network,
  trails_at: [List<Size>],
  edit depths: [Size?],
) -> List<List<Size>> {
  var groups = List<List<Size>>(), pending = List<Size>(), path = List<Visit>()
  path.push(Visit { junction: root, entered_by: none, first_pending: 0, least_depth: 0 })
  depths[root] = 0
  loop {
    depth = path.size - 1
    visit = path[depth]
    if trails_at[visit.junction].get(visit.trails_tried) is some(trail) {
      path[depth].trails_tried += 1
      next = network.trails[trail].other_end(visit.junction)
      if depths[next] is some(next_depth) {
        if next_depth > depth or visit.entered_by == trail { continue }
        path[depth].least_depth = min(visit.least_depth, next_depth)
      } else {
        depths[next] = depth + 1
        first_pending = pending.size
        path.push(Visit { junction: next, entered_by: trail, first_pending, least_depth: depth })
      }

      pending.push(trail)
    } else {
      if depth == 0 { return groups }
      path.pop()
      if visit.least_depth == depth - 1 { groups.push(pending.split_off(visit.first_pending)) }
      path[depth - 1].least_depth = min(path[depth - 1].least_depth, visit.least_depth)
    }
  }
}
