// A beam search for a cheap sweep of a block, from one start.
//
// A sweep visits the vertices one by one, and its cost is an estimate of the frontier's states,
// summed over its moves. Each round extends every sweep by each vertex that's next to it, and keeps
// the most promising moves that lead to different sets of vertices.
import masks
import splitmix
import cpu/simd512
import sorted/numbers
import ./blocks { Block }
import ./fringe { Fringe, Neighbor, Row, lane_count }
import ./limits { Budget }

// A larger block gets a narrower beam, so that the search takes about this many steps at most.
const effort = 1 << 20

// A wide frontier takes several moves to narrow again, so a move's *rank* is the cost before it
// plus this many times its states.
const foresight = 9

// What the searches of one block share.
pub type Graph { neighbors: List<List<Neighbor>>, width: Int, vertex_bits: Bits, move_bits: Bits }

type Bits = Int where 0 <= it <= 32

pub fn Graph.of(block: Block) -> Graph {
  size = block.vertices.size
  most_edges = block.vertices.map(vertex => vertex.edges.size).max() else 0
  width = (effort / (size * most_edges)).clamp(1, lane_count)
  Graph {
    neighbors: List.filled_by(size, vertex => fringe.neighbors_of(block, vertex)),
    width,
    vertex_bits: size.bit_width(),
    move_bits: size.bit_width() + (width - 1).bit_width(),
  }
}

// A move is one number, which sorts by its rank, then its sweep's lane, and then its vertex. This
// is the part that all of a sweep's moves share. A sweep whose cost doesn't fit is at least 2^40
// states behind the best one, so those are all equally hopeless.
inline fn Graph.pack_sweep(self, cost: Int, lane: Int) -> u64 {
  u64(min(cost, (1 << 62) >> @move_bits)) << @move_bits | u64(lane) << @vertex_bits
}

inline fn Graph.unpack(self, move: u64) -> (u8, u32) {
  bits = move & ((1 << @move_bits) - 1)
  (u8(bits >> @vertex_bits), u32(bits & ((1 << @vertex_bits) - 1)))
}

// Each sweep has a lane.
data Sweeps {
  size: Int where 0 <= it <= lane_count = 0,
  costs: [Int; lane_count] = [0; lane_count],         // above the cheapest one's
  fingerprints: [u64; lane_count] = [0; lane_count],  // hashes of the vertices that they've visited
}

// How a beam stood after a turn. Two with the same signature will make the same moves from then on,
// unless their hashes have collided.
data Mark { signature: u64, least_cost: Int }

pub type Beam {
  pub readonly priority: Int,  // Of equally cheap sweeps, the one with the lowest is chosen.
  pub readonly least_cost: Int = 0,
  sweeps: Sweeps,
  fringe: Fringe,
  shortlist: Shortlist,
  queue: List<Movers> = [],
  rounds_left: Size,
  history: List<u32>,  // each round's moves, padded to the beam's width
  marks: List<Mark> = [],
  last_limit: Int = 0,  // the rank of the worst move that the last round kept
  last_tried: Int = 0,  // about how many moves it had to try
}

pub fn Beam.new(graph: Graph, start: Size, priority: Int) -> Beam {
  size = graph.neighbors.size
  var history: List<u32> = [u32(start)]
  history.reserve_exact(size * graph.width)
  history.grow_to(graph.width, 0)
  Beam {
    priority,
    sweeps: Sweeps { size: 1, fingerprints: [fringe.vertex_hash(u32(start)); lane_count] },
    fringe: Fringe(size, u32(start)),
    shortlist: Shortlist(size),
    rounds_left: size - 1,
    history,
  }
}

// Whether every sweep has got too wide.
pub fn Beam.is_stuck(self) -> Bool { @sweeps.size == 0 }

pub fn Beam.is_complete(self) -> Bool { @rounds_left == 0 and not @is_stuck() }

pub fn Beam.take_turn(edit self, graph: Graph, rounds: Int, budget: Budget) {
  for _ in 0..min(rounds, @rounds_left) {
    @fringe.grade_moves(graph.neighbors, budget)
    moves = @best_moves(graph)
    @make_moves(graph, moves)
    if @is_stuck() { break }
  }

  // A cost mustn't be mixed by itself, or it could cancel a vertex's hash in the fingerprint.
  var signature: u64 = 0
  for lane in 0..@sweeps.size {
    signature = splitmix.mix(signature ^ @sweeps.fingerprints[lane]) +% u64(@sweeps.costs[lane])
  }

  @marks.push(Mark { signature, least_cost: @least_cost })
}

// Whether this beam has been just where the other one is now.
pub fn Beam.has_passed(self, other: Beam) -> Bool {
  // A turn ends early if its beam gets stuck, and all stuck beams have the same signature.
  if @history.size < other.history.size { return false }

  other.marks.last() is some(mark) and @marks.get(other.marks.size - 1)?.signature == mark.signature
}

// Stands for a beam that it has passed too, by keeping the cheaper of their ways to that point.
pub fn Beam.absorb(edit self, other: Beam) {
  turns = other.marks.size
  saving = @marks[turns - 1].least_cost - other.least_cost
  if (saving, @priority) < (0, other.priority) { return }

  @priority = other.priority
  @least_cost -= saving
  @history[..other.history.size].copy_from(other.history)
  @marks[..turns].copy_from(other.marks)
  for edit mark in @marks[turns..] { mark.least_cost -= saving }
}

// Returns the vertices in the order that the complete sweep visited them.
pub fn Beam.vertices(self, graph: Graph) -> List<Size> {
  var vertices: List<Size> = List.filled(graph.neighbors.size, 0), lane = 0
  for round in reverse 0..vertices.size {
    (parent, vertex) = graph.unpack(u64(@history[round * graph.width + lane]))
    vertices[round] = Int(vertex)
    lane = Int(parent)
  }

  vertices
}

// Returns the moves to keep, best first. Most moves are far from good enough, so this tries only
// about as many of the best as the last round needed, and then more if those weren't enough.
fn Beam.best_moves(edit self, graph: Graph) -> List<u64> {
  var wanted = max(@last_tried, graph.width), cut = Cut {}
  @shortlist.clear()
  loop {
    tried = cut.grades
    cut = @cut_for(wanted + wanted / 8, cut.limit)
    @try_moves(graph, tried, cut)
    var moves = @shortlist.up_to(u64(cut.limit), graph.move_bits)
    wanted = cut.moves * graph.width / max(moves.size, 1)
    if moves.size >= graph.width or cut.limit == Int.max_value() {
      numbers.sort_u64s(edit moves)
      moves.truncate(graph.width)
      @last_limit = Int((moves.last() else 0) >> graph.move_bits)
      @last_tried = wanted
      return moves
    }

    wanted = wanted.clamp(cut.moves + 1, 2 * cut.moves + 1)
  }
}

// The moves whose grades are below their lane's in `grades`. They include all that rank up to
// `limit`, and few others.
data Cut { limit: Int = 0, grades: Row = fringe.blank, moves: Int = 0 }

// Searches for a limit above `floor` that has the wanted number of moves, and not many more.
simd fn Beam.cut_for(self, wanted: Int, floor: Int) -> Cut {
  var best = Cut { limit: Int.max_value(), grades: fringe.every_grade, moves: @fringe.move_count }
  var low = floor, step = @last_limit / 8 + 1, limit = max(@last_limit, floor + step)
  while best.moves > wanted + wanted / 4 and best.limit - low > low / 64 + 1 {
    cut = @cut_at(limit)
    if cut.moves >= wanted { best = cut } else { low = limit }
    half = (best.limit - low) / 2
    limit = if cut.moves >= wanted { best.limit - min(step, half) } else { low + min(step, half) }
    if step < half { step *= 2 }
  }

  best
}

inline fn Beam.cut_at(self, limit: Int) -> Cut {
  var buckets = [u16(0); lane_count], grades = fringe.blank
  for lane in 0..lane_count { buckets[lane] = bucket_of(limit - @sweeps.costs[lane]) }
  for chunk in 0..4 {
    for k in 0..64 { grades[chunk][k] = grades_above[buckets[64 * chunk + k]] }
  }

  Cut { limit, grades, moves: @fringe.count_moves(grades) }
}

// A float's exponent and first six bits tell a number to within 2%.
inline fn bucket_of(rank: Int) -> u16 { u16((F32(max(rank, 1)).bits() >> 17) - (127 << 6)) }

// For each bucket, a grade from which the states alone give a move a higher rank.
const grades_above: List<u8> = List.filled_by(1 << 12, bucket => {
  end = F64(F32.from_bits(u32(bucket + 1 + (127 << 6)) << 17))
  u8(fringe.states_by_grade[..255].partition_point(states => F64(foresight * states) <= end))
})

// The lanes in one chunk of 64 that have a move to a vertex.
data Movers { lanes: u64 = 0, spot: u32 = 0, first_lane: u8 = 0 }

// Shortlists the moves that are in the cut, but not below the grades that have been tried.
simd fn Beam.try_moves(edit self, graph: Graph, tried: Row, cut: Cut) {
  simd512.enable()

  @queue.grow_to(cut.moves + 1, Movers {})
  edit queue = @queue[..]
  var end = 0
  spots = @fringe.spots[..]
  for spot in @fringe.next_spots {
    grades = spots[spot].grades
    for chunk in 0..4 {
      lanes = masks.bitmask_x64(k => {
        (tried[chunk][k] <= grades[chunk][k]) & (grades[chunk][k] < cut.grades[chunk][k])
      })

      queue[end] = Movers { lanes, spot, first_lane: u8(64 * chunk) }
      end += Int(lanes != 0)
    }
  }

  // A loop over each mask's bits would end unpredictably. So a mask stands for its lowest bit, and
  // the rest go to the back of the queue.
  var at = 0
  while at < end {
    rest = Movers { ..queue[at], lanes: masks.clear_first_set_bit(queue[at].lanes) }
    queue[end] = rest
    end += Int(rest.lanes != 0)
    at += 1
  }

  var packed = [u64(0); lane_count]
  for lane in 0..lane_count { packed[lane] = graph.pack_sweep(@sweeps.costs[lane], lane) }
  per_state = u64(foresight) << graph.move_bits
  @shortlist.add(end, number => {
    Movers { lanes, spot, first_lane } = queue[number]
    lane = first_lane | u8(masks.first_set_bit(lanes))
    states = u64(fringe.states_by_grade[spots[spot].grades[lane / 64][lane % 64]])
    Offer {
      fingerprint: @sweeps.fingerprints[lane] ^ spots[spot].hash,
      move: (packed[lane] + states * per_state) | u64(spots[spot].vertex),
    }
  })
}

// Replaces the sweeps with those that the moves lead to.
simd fn Beam.make_moves(edit self, graph: Graph, moves: [u64]) {
  require moves.size <= lane_count

  var next = Sweeps { size: moves.size }, parents = fringe.blank, vertices = [u32(0); lane_count]
  for lane, move in moves {
    (parent, vertex) = graph.unpack(move)
    spot = @fringe.spot_of(vertex)
    states = fringe.states_by_grade[spot.grades[parent / 64][parent % 64]]
    next.costs[lane] = @sweeps.costs[parent] + states
    next.fingerprints[lane] = @sweeps.fingerprints[parent] ^ spot.hash
    parents[lane / 64][lane % 64] = parent
    vertices[lane] = vertex
  }

  var least = next.costs[0]
  for cost in next.costs[..moves.size] { least = min(least, cost) }
  for edit cost in next.costs[..moves.size] { cost -= least }
  @least_cost += least
  @sweeps = next
  @fringe.make_moves(parents, vertices[..moves.size])

  // The ranks are left out.
  for move in moves { @history.push(u32.wrap(move)) }
  @history.grow_by(graph.width - moves.size, 0)
  @rounds_left -= 1
}

data Offer { fingerprint: u64, move: u64 }

// The best move that leads to each set of vertices.
type Shortlist {
  offers: List<Offer> = [],
  slots: List<u32>,  // a hash table of positions in `offers`, which start from `first`
  first: u32 = 1,    // Anything lower was left by an earlier round.
}

fn Shortlist.new(vertex_count: Size) -> Shortlist {
  Shortlist { slots: List.filled(1 << min(vertex_count + 2, 13), 0) }
}

fn Shortlist.clear(edit self) {
  @first += u32(@offers.size)
  @offers.clear()
  if @first > 1 << 31 { self = Shortlist { slots: List.filled(@slots.size, 0) } }
}

inline fn Shortlist.add(edit self, count: Int, offer: fn(Int) -> Offer) {
  var merged = @offers.size
  for number in 0..count { @offers.push(offer(number)) }
  if @offers.size >= @slots.size {
    @slots = List.filled(1 << @offers.size.bit_width(), 0)
    merged = 0
  }

  @offers.truncate(merge_offers(edit @offers, merged, edit @slots, @first))
}

// Merges the offers from `start` on into those before them, and returns how many that leaves.
// Whether an offer is new can't be predicted, so the only branch is for a collision.
fn merge_offers(edit offers: [Offer], start: Size, edit slots: [u32], first: u32) -> Size {
  var size = u32(start)
  for from in start..offers.size {
    offer = offers[from]
    offers[size] = offer
    var slot = Int(offer.fingerprint >> 32)
    loop {
      slot &= slots.size - 1

      // An empty slot wraps around to a large number, and so gives the offer's own position.
      at = min(slots[slot] -% first, size)
      if offers[at].fingerprint == offer.fingerprint {
        offers[at].move = min(offers[at].move, offer.move)
        slots[slot] = first + at
        size += u32(at == size)
        break
      }

      slot += 1
    }
  }

  Int(size)
}

fn Shortlist.up_to(self, rank: u64, move_bits: Bits) -> List<u64> {
  var moves = List.filled(@offers.size, u64(0)), size = 0
  for offer in @offers {
    moves[size] = offer.move
    size += Int(offer.move >> move_bits <= rank)
  }

  moves.truncate(size)
  moves
}
