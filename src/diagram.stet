// The frontier search itself. It builds a decision diagram with a *band* for every few trails, and
// in each band a node for each different state that comes to it. The paths from its root to
// `loop_closed` are the loops.
//
// A band can't change how many trails a route has at a junction that it doesn't touch. So states
// that differ in that never merge there, and the band falls into *parts* that share no exit, which
// are explored on all cores.
import parallel
import splitmix
import ./counts { Count }
import ./frontier { Slots, State }
import ./limits { Budget }
import ./parts { Arrival, Choices, Part }
import ./plan { Step }

// The two endings are the first nodes of every band.
pub const blocked = 0
pub const loop_closed = 1
pub const first_node = 2

// This is longer than any length.
const endless: u64 = 1 << 63

const least_height = 6
const most_height = 9
const band_bytes = 256
const states_in_part = 32

// Fewer states or links than these take less time than sharing them out does.
const states_for_threads = 128
const links_for_threads = 8192

pub data Band {
  trails: List<List<Size>>,  // those of each step
  lengths: List<Int>,        // of each set of choices
  parts: List<Part> = [],
  shortest_rests: List<u64> = [],  // the least that each node has to add to finish a loop
}

// The root is the first band's only node, and the last band has nothing but the endings.
pub data Diagram { bands: List<Band> }

// The diagram has every loop of up to `max_length`, and may have longer ones. `lengths` gives each
// step's, in the same unit.
pub fn Diagram.build(
  steps: [Step],
  lengths: [Int],
  max_length: Int,
  edit budget: Budget,
) -> Diagram {
  var bands = List<Band>(), first = 0
  var arrivals: List<List<Arrival>> = [[Arrival { state: frontier.no_route, shortest: 0 }]]
  budget.spend(parts.arrival_bytes)
  loop {
    end = first + band_height(steps[first..])
    own_steps = steps[first..end]
    budget.spend(band_bytes + (8 << own_steps.size))
    var band = Band {
      trails: own_steps.map(step => step.edge.trails),
      lengths: lengths_of_choices(lengths[first..end]),
    }

    arrival_count = arrivals.sum(some_arrivals => some_arrivals.size)
    Nodes { starts, bounds, numbers } = Nodes.of(arrivals.take(), own_steps)
    if edit bands.last() is some(above) {
      for at, exits in take numbers { above.parts[at].exits = exits }
    }

    explored = budget.share(bounds.size - 1, starts.size >= states_for_threads, (at, edit own) => {
      part_starts = starts[bounds[at]..bounds[at + 1]]
      Part.explore(
        first_node + bounds[at],
        part_starts,
        own_steps,
        band.lengths,
        max_length,
        edit own,
      )
    })

    for (part, part_arrivals) in take explored {
      band.parts.push(part)
      arrivals.push(part_arrivals)
    }

    budget.refund(parts.arrival_bytes * arrival_count)
    bands.push(band)
    if first == end { break }
    first = end
  }

  for at in reverse 0..bands.size {
    bands[at].shortest_rests = bands[at].find_shortest_rests(bands[min(at + 1, bands.size - 1)])
  }

  Diagram { bands }
}

// Counts the paths to `loop_closed`, whatever their lengths.
pub fn Diagram.total(self) -> Count {
  var totals = List<Count>()
  for band in reverse @bands {
    below = replace(edit totals, [0, 1])
    for part in band.parts {
      for node in part.first_node..part.end_node() {
        var sum: Count = 0
        for link in part.links_of(node) { sum = counts.add(sum, below[part.exits[link.exit]]) }
        totals.push(sum)
      }
    }
  }

  totals.get(first_node) else 0  // Without any trails, there's no root.
}

pub fn Band.node_count(self) -> Size { @parts.last().map(part => part.end_node()) else first_node }

pub fn Band.part_with(self, node: Size) -> read Part {
  @parts[@parts.partition_point(part => part.first_node <= node) - 1]
}

// Whether a loop can be finished from a node by adding no more than this length.
pub inline fn Band.can_finish(self, node: Size, length: Int) -> Bool {
  (length >= 0) & (@shortest_rests[node] <= u64.wrap(length))
}

pub fn Band.is_worth_threads(self) -> Bool {
  @parts.sum(part => part.link_count()) >= links_for_threads
}

pub fn Band.add_trails(self, choices: Choices, edit walked: List<Size>) {
  for step, trails in @trails {
    if choices >> step & 1 == 1 { walked.extend(trails) }
  }
}

// A taller band keeps fewer states, but has more links for each. It ends where the frontier is
// narrowest.
fn band_height(steps: [Step]) -> Size {
  if steps.size <= most_height { return steps.size }
  var best = least_height
  for height in least_height..=most_height {
    if steps[height - 1].width_after <= steps[best - 1].width_after { best = height }
  }

  best
}

fn lengths_of_choices(lengths: [Int]) -> List<Int> {
  var sums = List.filled(1 << lengths.size, 0)
  for step, length in lengths {
    for earlier in 0..1 << step { sums[(1 << step) + earlier] = sums[earlier] + length }
  }

  sums
}

// A band's states in the order of their parts, where those begin and end, and each arrival's node.
data Nodes { starts: List<Arrival>, bounds: List<Size>, numbers: List<List<u32>> }

// This is a counting sort, by a hash of what the steps can't change.
fn Nodes.of(arrivals: [List<Arrival>], steps: [Step]) -> Nodes {
  var touched: Slots = 0
  for step in steps { touched |= step.touched() }

  part_count = arrivals.sum(some_arrivals => some_arrivals.size) / states_in_part + 1
  var bounds: List<Size> = List.filled(part_count + 1, 0)
  for some_arrivals in arrivals {
    for arrival in some_arrivals {
      if ending(arrival, steps) is none {
        bounds[part_for(arrival.state, touched, part_count)] += 1
      }
    }
  }

  for at in 1..bounds.size { bounds[at] += bounds[at - 1] }
  var starts = List.filled(bounds[part_count], Arrival { state: 0, shortest: 0 })
  numbers = arrivals.map(some_arrivals => some_arrivals.map(arrival => {
    if ending(arrival, steps) is some(node) { return node }
    edit at = bounds[part_for(arrival.state, touched, part_count)]
    at -= 1
    starts[at] = arrival
    u32(first_node + at)
  }))

  bounds.dedup()
  Nodes { starts, bounds, numbers }
}

inline fn ending(arrival: Arrival, steps_ahead: [Step]) -> u32? {
  if arrival.state == parts.closed_word { return loop_closed }
  if steps_ahead.is_empty() { blocked } else { none }
}

inline fn part_for(state: State, touched: Slots, part_count: Size) -> Size {
  rest = frontier.clear(state, touched)
  degrees = frontier.loose_ends(rest) | frontier.unused_slots(rest) << 1
  Int(splitmix.mix(degrees).mul_high(u64(part_count)))
}

fn Band.find_shortest_rests(self, below: Band) -> List<u64> {
  var rests = List.filled(@node_count(), endless)
  rests[loop_closed] = 0
  if @is_worth_threads() {
    bounds: List<Int> = @parts.map(part => Int(part.first_node)) + [rests.size]
    parallel.parts(edit rests, bounds, (at, edit own) => @shorten(@parts[at], below, edit own))
  } else {
    for part in @parts {
      @shorten(part, below, edit rests[part.first_node..part.end_node()])
    }
  }

  rests
}

fn Band.shorten(self, part: Part, below: Band, edit rests: [u64]) {
  at_exits = part.exits.map(node => below.shortest_rests[node])
  for at, edit rest in rests {
    for link in part.links_of(part.first_node + at) {
      rest = min(rest, at_exits[link.exit] + u64(@lengths[link.choices]))
    }
  }
}
