// Where a beam's sweeps stand, and the frontier that each of their next moves would leave.
//
// The sweeps differ in only a few dozen vertices. So each of those has rows with a byte for every
// sweep, and 64 moves are graded at once.
import masks
import splitmix
import ./blocks { Block }
import ./frontier
import ./limits { Budget }

pub const lane_count = 256

// A sweep has the same lane in every row.
pub type Row = [[u8; 64]; 4]

pub const blank: Row = [[0; 64]; 4]
pub const every_grade: Row = [[no_move; 64]; 4]

const no_move: u8 = 255
const yes: u8 = 255

// Nothing here tells two edges between the same vertices from more than two.
pub data Neighbor { vertex: u32, edges: u8 where 1 <= it <= 2 }

pub fn neighbors_of(block: Block, vertex: Size) -> List<Neighbor> {
  ends = block.vertices[vertex].edges.map(at => block.edges[at].other_end(vertex)).sorted()
  ends
    .chunks_by(end => end)
    .map(same => Neighbor { vertex: u32(same[0]), edges: u8(min(same.size, 2)) })
}

pub fn vertex_hash(vertex: u32) -> u64 { splitmix.mix(u64(vertex) + 1) }

// A visited vertex is on the frontier while it has edges to unvisited ones. It can be unused or
// full, and not just one of those, only if it has two edges on each side. It then multiplies the
// states by four, and otherwise by three. A frontier's *shape* is 16 times its size, plus its
// number of fours. Changes to a shape are added modulo 256.
inline fn share_of_shape(edges_left: u8, edges_done: u8) -> u8 {
  if min(edges_left, edges_done) >= 2 { 17 } else if edges_left > 0 { 16 } else { 0 }
}

pub fn estimate_states(size: Int, fours: Int) -> Int {
  Int(3).pow(size - fours) * Int(4).pow(fours)
}

// Numbers the shapes in order of their states. Four more fours count for a little more than one
// more vertex.
inline fn grade_of(shape: u8) -> u8 {
  fours = shape & 15
  spread = shape +% fours +% fours +% fours
  if shape <= 64 { spread >> 2 } else { spread +% (fours >> 2) -% 49 }
}

// A grade that no shape has gets the states of the next one.
pub const states_by_grade: [States; 256] = list_states()

type States = Int where 0 <= it <= 1 << 30

fn list_states() -> [States; 256] {
  var states: [States; 256] = [1 << 30; 256]
  for size in 0..frontier.slot_count {
    for fours in 0..=size {
      states[grade_of(u8(16 * size + fours))] = estimate_states(size, fours)
    }
  }

  for grade in reverse 0..255 { states[grade] = min(states[grade], states[grade + 1]) }
  states
}

// A vertex that the sweeps may differ in.
pub type Spot {
  pub readonly grades: Row = blank,  // of the frontier after a move to it
  visited: Row = blank,
  changes: [Row; 2] = [blank; 2],  // to the shape, if one more of its edges is done, or two
  pub readonly hash: u64 = 0,
  pub readonly vertex: u32 = 0,
  is_anywhere: Bool = false,  // whether any sweep has visited it
  is_everywhere: Bool = false,
  padding: [u8; 50] = [0; 50],  // This keeps each row within whole cache lines.
}

// The first two spots stand for all the vertices that the sweeps agree on.
const unreached: u32 = 0
const finished: u32 = 1
const first_spot = 2

// A long ring needs about two spots for each lane, and those count as part of the program itself.
// But every neighbor of a hub needs one too.
const spot_bytes = 1088
const free_spots = 3 * lane_count

pub type Fringe {
  pub readonly spots: List<Spot>,
  pub readonly next_spots: List<u32> = [],  // those that some sweep can move to
  pub readonly move_count: Int = 0,
  places: List<u32>,  // each vertex's spot
  shapes: Row = blank,
}

// Begins with one sweep, which has visited the start.
pub fn Fringe.new(vertex_count: Size, start: u32) -> Fringe {
  var made = Fringe {
    spots: [Spot {}, Spot { is_anywhere: true, is_everywhere: true }],
    places: List.filled(vertex_count, unreached),
  }

  made.spots.reserve_exact(min(vertex_count, 128))
  made.add_spot(start)
  made.spots[first_spot].grades[0][0] = grade_of(16)
  made.make_moves(blank, [start])
  made
}

pub inline fn Fringe.spot_of(self, vertex: u32) -> read Spot { @spots[@places[vertex]] }

pub simd fn Fringe.grade_moves(edit self, neighbors: [List<Neighbor>], budget: Budget) {
  @update_spots(neighbors, budget)
  @next_spots.clear()
  for at in first_spot..@spots.size {
    @count_edges(at, neighbors[@spots[at].vertex])
    if not @spots[at].is_everywhere { @next_spots.push(u32(at)) }
  }

  for at in @next_spots {
    var change = blank
    for neighbor in neighbors[@spots[at].vertex] {
      theirs = @spot_of(neighbor.vertex).changes[neighbor.edges - 1]
      each_lane((c, k) => { change[c][k] = change[c][k] +% theirs[c][k] })
    }

    edit grades = @spots[at].grades
    for c in 0..4 {
      var graded = [u8(0); 64]
      for k in 0..64 {
        (before, own) = (@shapes[c][k], grades[c][k])
        after = before +% own +% change[c][k]

        // A sixteenth vertex wraps the shape around, and would leave no slot for the next one.
        graded[k] = if (own == no_move) | (after < own) { no_move } else { grade_of(after) }
      }

      grades[c] = graded
    }
  }

  @move_count = @count_moves(every_grade)
}

// Counts the moves whose grades are below their lane's limit.
pub inline fn Fringe.count_moves(self, limits: Row) -> Int {
  var total = 0
  for some_spots in @next_spots.chunks(63) {
    var counts = [u8(0); 64], sum: u16 = 0
    for at in some_spots {
      grades = @spots[at].grades
      each_lane((c, k) => { counts[k] = counts[k] +% u8(grades[c][k] < limits[c][k]) })
    }

    for k in 0..64 { sum = sum +% u16(counts[k]) }
    total += Int(sum)
  }

  total
}

// Makes each lane a copy of its parent's that has also visited its own vertex.
pub simd fn Fringe.make_moves(edit self, parents: Row, vertices: [u32]) {
  require vertices.size <= lane_count

  // A shuffle reads only 64 bytes, so each of those holds a bit from all four chunks.
  var parent_bits = blank, is_live = blank
  for c in 0..4 {
    live = u8((vertices.size - 64 * c).clamp(0, 64))
    for k in 0..64 {
      from = parents[c][k]
      bit: u8 = if from < 64 { 1 } else if from < 128 { 2 } else if from < 192 { 4 } else { 8 }
      is_live[c][k] = if u8(k) < live { yes } else { 0 }
      parent_bits[c][k] = bit & is_live[c][k]
    }
  }

  for edit spot in @spots[Int(finished)..] {
    if spot.is_everywhere {
      spot.visited = is_live
    } else if spot.is_anywhere {
      var packed = [u8(0); 64]
      each_lane((c, k) => { packed[k] |= spot.visited[c][k] & u8(1 << c) })
      for c in 0..4 {
        var picked = [u8(0); 64]
        for k in 0..64 { picked[k] = packed[Int(parents[c][k] & 63)] }
        for k in 0..64 {
          picked[k] = if picked[k] & parent_bits[c][k] != 0 { yes } else { 0 }
        }

        spot.visited[c] = picked
      }
    }
  }

  for lane, vertex in vertices {
    edit spot = @spots[@places[vertex]]
    parent = parents[lane / 64][lane % 64]
    spot.visited[lane / 64][lane % 64] = yes
    @shapes[lane / 64][lane % 64] = shapes_by_grade[spot.grades[parent / 64][parent % 64]]
  }

  for edit spot in @spots[first_spot..] {
    var visitors = [u8(0); 64], others = [u8(0); 64]
    each_lane((c, k) => {
      visitors[k] |= spot.visited[c][k]
      others[k] |= spot.visited[c][k] ^ is_live[c][k]
    })

    spot.is_anywhere = masks.bitmask_x64(k => visitors[k] != 0) != 0
    spot.is_everywhere = masks.bitmask_x64(k => others[k] != 0) == 0
  }
}

const shapes_by_grade: [u8; 256] = list_shapes()

fn list_shapes() -> [u8; 256] {
  var shapes = [u8(0); 256]
  for shape in 0..256 {
    if shape % 16 <= shape / 16 { shapes[grade_of(u8(shape))] = u8(shape) }
  }

  shapes
}

// Sets a spot's changes, and puts its own share of the shape in the grades of the moves to it.
// Only a few edges are ever told from many, so the counts stop at 255.
inline fn Fringe.count_edges(edit self, at: Int, neighbors: [Neighbor]) {
  var left = blank, done = blank, most_edges: u8 = 1
  for neighbor in neighbors {
    (visited, edges) = (@spot_of(neighbor.vertex).visited, neighbor.edges)
    most_edges = max(most_edges, edges)
    each_lane((c, k) => {
      done[c][k] = done[c][k].saturating_add(edges & visited[c][k])
      left[c][k] = left[c][k].saturating_add(edges & ~visited[c][k])
    })
  }

  edit spot = @spots[at]
  each_lane((c, k) => {
    own = share_of_shape(left[c][k], done[c][k]) | spot.visited[c][k]
    spot.grades[c][k] = if done[c][k] == 0 { no_move } else { own }
  })

  each_lane((c, k) => {
    spot.changes[0][c][k] = change_of_share(left[c][k], done[c][k], 1) & spot.visited[c][k]
  })

  if most_edges == 1 { return }
  each_lane((c, k) => {
    spot.changes[1][c][k] = change_of_share(left[c][k], done[c][k], 2) & spot.visited[c][k]
  })
}

// The result isn't used unless there are that many edges left.
inline fn change_of_share(left: u8, done: u8, edges: u8) -> u8 {
  share_of_shape(left -% edges, done.saturating_add(edges)) -% share_of_shape(left, done)
}

// Keeps a spot for each vertex where there's both a visit and a lack of one, at it or next to it.
fn Fringe.update_spots(edit self, neighbors: [List<Neighbor>], budget: Budget) {
  for at in reverse first_spot..@spots.size {
    vertex = @spots[at].vertex
    is_visited = @spots[at].is_anywhere
    var is_reached = is_visited, is_finished = @spots[at].is_everywhere
    for neighbor in neighbors[vertex] {
      if is_visited & (@places[neighbor.vertex] == unreached) {
        extra = @spots.size - free_spots
        if extra > 0 { budget.allow(limits.list_bytes(spot_bytes * extra)) }
        @add_spot(neighbor.vertex)
      }

      other = @spot_of(neighbor.vertex)
      is_reached = is_reached | other.is_anywhere
      is_finished = is_finished & other.is_everywhere
    }

    if is_finished | (not is_reached) {
      @places[@spots[@spots.size - 1].vertex] = u32(at)
      @places[vertex] = if is_finished { finished } else { unreached }
      @spots.swap_remove(at)
    }
  }
}

fn Fringe.add_spot(edit self, vertex: u32) {
  @places[vertex] = u32(@spots.size)
  @spots.push(Spot { vertex, hash: vertex_hash(vertex) })
}

inline fn each_lane(visit: fn(Chunk, masks.Lane64)) {
  for chunk in 0..4 {
    for k in 0..64 { visit(chunk, k) }
  }
}

type Chunk = Int where 0 <= it < 4
