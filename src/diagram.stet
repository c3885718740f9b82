// The frontier search itself. It builds a decision diagram with a *band* for every few trails, and
// in each band a node for each different state that comes to it. The paths from its root to
// `loop_closed` are the loops.
//
// A band can't change how many trails a route has at a junction that it doesn't touch, or whether
// a connected set of its trails meets an odd number of loose ends. So states that differ in those
// never merge there, and the band falls into *parts* that share no exit, which are explored on all
// cores.
import parallel
import splitmix
import ./counts { Count }
import ./frontier { Slots, State }
import ./limits { Budget }
import ./outlook
import ./parts { Arrival, Choices, Part, Terrain }
import ./plan { Step }

// The two endings are the first nodes of every band.
pub const blocked = 0
pub const loop_closed = 1
pub const first_node = 2

// This is longer than any length.
const endless: u64 = 1 << 63

// These were measured. The costs are of a node and of a set of choices, next to a link's.
const most_height = 14
const links_per_choice = 1.65
const node_cost = 8.0
const choices_cost = 4

const band_bytes = 256
const step_bytes = 24
const states_in_part = 32

// Fewer states or links than these take less time than sharing them out does.
const states_for_threads = 128
const links_for_threads = 8192

pub data Band {
  trails: List<List<Size>>,  // those of each step
  lengths: List<Int>,        // of each set of choices
  familiar: List<Int> = [],  // the same for familiar lengths, unless they're all 0
  parts: List<Part> = [],
  shortest_rests: List<u64> = [],  // the least that each node has to add to finish a loop
}

// The root is the first band's only node, and the last band has nothing but the endings.
pub data Diagram { bands: List<Band> }

// The diagram has every loop of up to `max_length`, and may have longer ones. `lengths` gives each
// step's, in the same unit.
pub fn Diagram.build(
  steps: [Step],
  lengths: [Int],
  max_length: Int,
  edit budget: Budget,
) -> Diagram {
  firsts = first_steps(steps)
  outlook_count = if lengths.sum() > max_length { firsts.size - 1 } else { 0 }
  budget.spend(parts.arrival_bytes + outlook.outlook_bytes * outlook_count)
  outlooks = outlook.before_steps(firsts.last_items(outlook_count), steps, lengths, max_length)

  var bands = List<Band>()
  var arrivals: List<List<Arrival>> = [[Arrival.at_root()]]
  for number, first in firsts {
    end = firsts.get(number + 1) else first
    own_steps = steps[first..end]
    budget.spend(band_bytes + (8 << own_steps.size))
    var band = Band {
      trails: own_steps.map(step => step.edge.trails),
      lengths: lengths_of_choices(lengths[first..end]),
    }

    if own_steps.any(step => step.edge.familiar > 0) {
      budget.spend(8 << own_steps.size)
      band.familiar = lengths_of_choices(own_steps.map(step => step.edge.familiar))
    }

    arrival_count = arrivals.sum(some_arrivals => some_arrivals.size)
    Nodes { starts, bounds, numbers } = Nodes.of(arrivals.take(), own_steps)
    if edit bands.last() is some(above) {
      for at, exits in take numbers { above.parts[at].exits = exits }
    }

    terrain = Terrain {
      steps: own_steps,
      lengths: band.lengths,
      max_length,
      ahead: outlooks.get(number),
    }

    // The outlook is for the step that comes after the band.
    holds(proof_only(if terrain.ahead is some(ahead) { ahead.is_before(steps, lengths, end) }))

    explored = budget.share(bounds.size - 1, starts.size >= states_for_threads, (at, edit own) => {
      Part.explore(first_node + bounds[at], starts[bounds[at]..bounds[at + 1]], terrain, edit own)
    })

    for (part, part_arrivals) in take explored {
      band.parts.push(part)
      arrivals.push(part_arrivals)
    }

    budget.refund(parts.arrival_bytes * arrival_count)
    bands.push(band)
  }

  budget.refund(outlook.outlook_bytes * outlook_count)
  for at in reverse 0..bands.size {
    bands[at].shortest_rests = bands[at].find_shortest_rests(bands[min(at + 1, bands.size - 1)])
  }

  Diagram { bands }
}

// Makes a claim partway through a function.
inline fn holds(fact: ProofOnly<Bool>) {
  proved require fact
}

// Counts the paths to `loop_closed`, whatever their lengths.
pub fn Diagram.total(self) -> Count {
  var totals = List<Count>()
  for band in reverse @bands {
    below = replace(edit totals, [0, 1])
    for part in band.parts {
      for node in part.first_node..part.end_node() {
        var sum: Count = 0
        for link in part.links_of(node) { sum = counts.add(sum, below[part.exits[link.exit()]]) }
        totals.push(sum)
      }
    }
  }

  totals.get(first_node) else 0  // Without any trails, there's no root.
}

// Frees all but what turns choices into trails, and returns how many bytes that takes.
pub fn Diagram.keep_only_trails(edit self) -> Int {
  for edit band in @bands { band = Band { trails: band.trails.take(), lengths: [] } }
  @bands.sum(
    band => band_bytes + band.trails.sum(chain => step_bytes + limits.list_bytes(8 * chain.size))
  )
}

pub fn Band.node_count(self) -> Size { @parts.last().map(part => part.end_node()) else first_node }

pub fn Band.part_with(self, node: Size) -> Size {
  @parts.partition_point(part => part.first_node <= node) - 1
}

// Whether a loop can be finished from a node by adding no more than this length.
pub inline fn Band.can_finish(self, node: Size, length: Int) -> Bool {
  (length >= 0) & (@shortest_rests[node] <= u64.wrap(length))
}

pub inline fn Band.familiar_length(self, choices: Choices) -> Int {
  claim result == (@familiar.get(Int(choices)) else 0)

  if @familiar.is_empty() { 0 } else { @familiar[choices] }
}

pub fn Band.link_count(self) -> Int { @parts.sum(part => part.link_count()) }

pub fn Band.is_worth_threads(self) -> Bool { @link_count() >= links_for_threads }

pub fn Band.add_trails(self, choices: Choices, edit walked: List<Size>) {
  for step, trails in @trails {
    if choices >> step & 1 == 1 { walked.extend(trails) }
  }
}

// Returns the step that each band starts at. Fewer bands have fewer nodes, but each choice in a
// band multiplies its links.
fn first_steps(steps: [Step]) -> List<Size> {
  var ends: List<Size> = List.filled(steps.size + 1, steps.size)
  var costs = List.filled(ends.size, 0.0)
  for first in reverse 0..steps.size {
    states = if first == 0 { 1.0 } else { F64(steps[first - 1].states_after) }
    var links = 1.0
    costs[first] = F64.infinity()
    for end in first + 1..=min(first + most_height, steps.size) {
      if steps[end - 1].is_a_choice() { links *= links_per_choice }
      cost = costs[end] + states * (node_cost + links) + F64(choices_cost << (end - first))
      if cost < costs[first] { (costs[first], ends[first]) = (cost, end) }
    }
  }

  var firsts: List<Size> = [0]
  while firsts.last() is some(first) and first < steps.size { firsts.push(ends[first]) }
  firsts
}

fn lengths_of_choices(lengths: [Int]) -> List<Int> {
  var sums = List.filled(1 << lengths.size, 0)
  for step, length in lengths {
    for earlier in 0..1 << step { sums[(1 << step) + earlier] = sums[earlier] + length }
  }

  sums
}

// A band's states in the order of their parts, where those begin and end, and each arrival's node.
data Nodes { starts: List<Arrival>, bounds: List<Size>, numbers: List<List<u32>> }

// This is a counting sort, by a hash of what the steps can't change.
simd fn Nodes.of(arrivals: [List<Arrival>], steps: [Step]) -> Nodes {
  claim every start in result.starts { start.state != parts.blocked_word }

  patches = Patches.of(steps)
  part_count = arrivals.sum(some_arrivals => some_arrivals.size) / states_in_part + 1
  var bounds: List<Size> = List.filled(part_count + 1, 0)
  for some_arrivals in arrivals {
    for arrival in some_arrivals {
      if ending(arrival, steps) is none { bounds[patches.part_for(arrival.state, part_count)] += 1 }
    }
  }

  for at in 1..bounds.size { bounds[at] += bounds[at - 1] }
  var starts = List.filled(bounds[part_count], Arrival.at_root())
  numbers = arrivals.map(some_arrivals => some_arrivals.map(arrival => {
    if ending(arrival, steps) is some(node) { return node }
    edit at = bounds[patches.part_for(arrival.state, part_count)]
    at -= 1
    starts[at] = arrival
    u32(first_node + at)
  }))

  bounds.dedup()
  Nodes { starts, bounds, numbers }
}

inline fn ending(arrival: Arrival, steps_ahead: [Step]) -> u32? {
  if arrival.state == parts.closed_word { return loop_closed }
  if arrival.state == parts.blocked_word or steps_ahead.is_empty() { blocked } else { none }
}

// The slots that a band touches, and those of each connected set of its trails as it begins.
data Patches { touched: Slots, each: List<Slots> }

fn Patches.of(steps: [Step]) -> Patches {
  var touched: Slots = 0, patches = List<(List<Size>, Slots)>()
  for step in steps {
    ends = [step.edge.from, step.edge.to]
    var vertices: List<Size> = copy ends, slots = step.touched() & ~touched
    touched |= slots
    while patches.find_where(((others, _)) => ends.any(end => others.has(end))) is some(at) {
      (others, other_slots) = patches.swap_remove(at)
      vertices.extend(others)
      slots |= other_slots
    }

    patches.push((vertices, slots))
  }

  Patches { touched, each: patches.map(((_, slots)) => slots) }
}

inline fn Patches.part_for(self, state: State, part_count: Size) -> Size {
  loose = frontier.loose_ends(state)
  var key = (loose & ~@touched) | (frontier.unused_slots(state) & ~@touched) << 1
  for at, slots in @each { key |= u64((loose & slots).count_ones() & 1) << (4 * at + 2) }
  Int(splitmix.mix(key).mul_high(u64(part_count)))
}

fn Band.find_shortest_rests(self, below: Band) -> List<u64> {
  var rests = List.filled(@node_count(), endless)
  rests[loop_closed] = 0
  if @is_worth_threads() {
    bounds: List<Int> = @parts.map(part => Int(part.first_node)) + [rests.size]
    parallel.parts(edit rests, bounds, (at, edit own) => @shorten(@parts[at], below, edit own))
  } else {
    for part in @parts {
      @shorten(part, below, edit rests[part.first_node..part.end_node()])
    }
  }

  rests
}

fn Band.shorten(self, part: Part, below: Band, edit rests: [u64]) {
  at_exits = part.exits.map(node => below.shortest_rests[node])
  for at, edit rest in rests {
    for link in part.links_of(part.first_node + at) {
      rest = min(rest, at_exits[link.exit()] + u64(@lengths[link.choices]))
    }
  }
}
