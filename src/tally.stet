// Works out which lengths are needed from each of the diagram's nodes. Layers are built with just
// those, since histograms are most of a search's time and memory.
import ./diagram { Band, Diagram }
import ./histogram { Window }
import ./limits { Budget }
import ./parts { Part }

// The lengths that are wanted from a node, and about how many paths bring descents to it.
pub data Need { window: Window = histogram.no_length, paths: F64 = 0.0 }

pub inline fn Need.add(edit self, other: Need) {
  self = Need { window: @window.joined(other.window), paths: @paths + other.paths }
}

const need_bytes = 24
const window_bytes = 16

// Working out a link's histogram takes about as long as trying this many paths.
const paths_per_link = 16.0

// If layers have to be worked out anyway, they're kept close enough for this many.
const paths_between_stops = 2.0

// Paths are followed by recursion, which this keeps shallow.
const longest_stride = 200

// What's needed of each node in the bands from `top` down to a layer that's already worked out.
pub type Tally {
  top: Size,
  windows: List<List<Window>>,
  paths: List<F64>,  // to each band
  links: Int,
}

pub fn Tally.new(
  source: Diagram,
  top: Size,
  bottom: Size,
  take asked: List<Need>,
  edit budget: Budget,
) -> Tally {
  require top < bottom

  budget.spend(source.bands[top..=bottom].sum(band => bytes_of_windows(band.node_count())))
  var tally = Tally { top, windows: [], paths: [], links: 0 }, needs = asked
  for at in top..bottom {
    (band, below) = (source.bands[at], source.bands[at + 1])
    exit_count = band.parts.sum(part => part.exits.size)
    budget.allow(need_bytes * (needs.size + exit_count + below.node_count()))
    tally.add_band(needs)
    passed = budget.share(band.parts.size, band.is_worth_threads(), (part, edit _) => {
      needs_at_exits(band.parts[part], band, below, needs)
    })

    var next = List.filled(below.node_count(), Need {})
    for part, (at_exits, part_links) in passed {
      for exit, node in band.parts[part].exits { next[node] = at_exits[exit] }
      tally.links += part_links
    }

    needs = next
  }

  tally.add_band(needs)
  tally
}

fn Tally.add_band(edit self, needs: [Need]) {
  @windows.push(needs.map(need => need.window))
  @paths.push(needs.sum(need => need.paths))
}

// The lengths that are needed from each of a band's nodes.
pub fn Tally.windows_in(self, band: Size) -> [Window] { @windows[band - @top] }

// Whether it's quicker for descents to try every path to the bottom than to work out a nearer
// layer.
pub fn Tally.is_shallow(self) -> Bool {
  @stops().is_empty()
    or (@paths.size <= longest_stride and @paths.sum() <= paths_per_link * F64(@links))
}

// Returns the bands between the top and the bottom whose layers descents should be given. After the
// first few they get ever further apart, to save memory.
pub fn Tally.stops(self) -> List<Size> {
  var stops = List<Size>(), last = 0, strides = 0
  for depth in 1..@paths.size - 1 {
    paths_ahead = @paths[0] * @paths[depth + 1] / @paths[last]
    if paths_ahead > paths_between_stops * F64(@links) or depth - last == longest_stride {
      (last, strides) = (depth, strides + 1)
      if strides <= 3 or (strides - 1).is_power_of_two() { stops.push(@top + depth) }
    }
  }

  stops
}

pub fn Tally.bytes(self) -> Int { @windows.sum(each => bytes_of_windows(each.size)) }

fn bytes_of_windows(count: Int) -> Int { limits.list_bytes(window_bytes * count) }

// Also returns how many links are needed.
fn needs_at_exits(part: Part, band: Band, below: Band, needs: [Need]) -> (List<Need>, Int) {
  var at_exits = List.filled(part.exits.size, Need {}), links = 0
  for node in part.first_node..part.end_node() {
    Need { window, paths } = needs[node]
    if window.is_empty() { continue }
    for link in part.links_of(node) {
      length = band.lengths[link.choices]
      rest = Window { low: window.low - length, high: window.high - length }
      if not below.can_finish(part.exits[link.exit()], rest.high) { continue }
      at_exits[link.exit()].add(Need { window: rest, paths })
      links += 1
    }
  }

  (at_exits, links)
}
