// Works out which lengths are needed from each of the diagram's nodes, and builds layers with just
// those, since histograms are most of a search's time and memory.
import ./diagram { Band, Diagram }
import ./histogram { Window }
import ./layer { Layer }
import ./limits { Budget }
import ./parts { Part }

// The lengths that are wanted from a node, and about how many paths bring descents to it.
pub data Need { window: Window = histogram.no_length, paths: F64 = 0.0 }

pub inline fn Need.add(edit self, other: Need) {
  self = Need { window: @window.joined(other.window), paths: @paths + other.paths }
}

const need_bytes = 24

// Working out a link's histogram takes about as long as following this many paths.
const paths_per_link = 1.0

// Paths are followed by recursion, which this keeps shallow.
const longest_stride = 200

// What's needed of each node in the bands from `top` down to a layer that's already worked out.
pub type Tally {
  top: Size,
  needs: List<List<Need>>,
  pub readonly stride: Size,  // For this many bands, it's quicker to follow every path.
}

pub fn Tally.new(
  source: Diagram,
  top: Size,
  bottom: Size,
  take asked: List<Need>,
  edit budget: Budget,
) -> Tally {
  require top < bottom

  budget.spend(need_bytes * source.bands[top..=bottom].sum(band => band.node_count()))
  var needs: List<List<Need>> = [asked], links = 0
  for at in top..bottom {
    (band, below) = (source.bands[at], source.bands[at + 1])
    passed = budget.share(band.parts.size, band.is_worth_threads(), (part, edit _) => {
      needs_at_exits(band.parts[part], band, below, needs[at - top])
    })

    var next = List.filled(below.node_count(), Need {})
    for part, (at_exits, part_links) in passed {
      for exit, node in band.parts[part].exits { next[node] = at_exits[exit] }
      links += part_links
    }

    needs.push(next)
  }

  var stride = 0, paths = 0.0
  for later in needs[1..].first_items(longest_stride) {
    paths += later.sum(need => need.paths)
    if stride > 0 and paths > paths_per_link * F64(links) { break }
    stride += 1
  }

  Tally { top, needs, stride }
}

pub fn Tally.bytes(self) -> Int { need_bytes * @needs.sum(each => each.size) }

// Works upward from the last of the layers to the band `end`, whose layer it adds to them. For
// descents it also adds those that are 1, 2, 4… strides from the top.
pub fn Tally.work_out(
  self,
  source: Diagram,
  edit layers: List<Layer>,
  end: Size,
  is_for_descents: Bool,
  edit budget: Budget,
) {
  var is_kept = true
  for at in reverse end..@top + @needs.size - 1 {
    depth = at - @top
    above = layers[layers.size - 1].next_up(source, @needs[depth], is_kept, edit budget)
    if not is_kept and layers.pop() is some(spent) { budget.refund(spent.bytes()) }
    layers.push(above)
    is_kept = is_for_descents and depth % @stride == 0 and (depth / @stride).is_power_of_two()
  }
}

// Also returns how many links are needed.
fn needs_at_exits(part: Part, band: Band, below: Band, needs: [Need]) -> (List<Need>, Int) {
  var at_exits = List.filled(part.exits.size, Need {}), links = 0
  for node in part.first_node..part.end_node() {
    Need { window, paths } = needs[node]
    if window.is_empty() { continue }
    for link in part.links_of(node) {
      length = band.lengths[link.choices]
      rest = Window { low: window.low - length, high: window.high - length }
      if not below.can_finish(part.exits[link.exit], rest.high) { continue }
      at_exits[link.exit].add(Need { window: rest, paths })
      links += 1
    }
  }

  (at_exits, links)
}
