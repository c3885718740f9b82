// Works out, for the diagram's nodes, how many ways there are to finish a loop in each length.
//
// Histograms are most of a search's memory. So each has only the lengths that have been asked for,
// and is freed as soon as the part that needs it is done.
import ./diagram { Band, Diagram, loop_closed }
import ./histogram { Histogram, Term, Window }
import ./limits { Budget }
import ./parts { Part }

// The lengths that are wanted from a node, and about how many paths bring descents to it.
pub data Need { window: Window = histogram.no_length, paths: F64 = 0.0 }

pub inline fn Need.add(edit self, other: Need) {
  self = Need { window: @window.joined(other.window), paths: @paths + other.paths }
}

const need_bytes = 24
const histogram_bytes = 144

// Working out a link's histogram takes about as long as following this many paths.
const paths_per_link = 1.0

// Paths are followed by recursion, which this keeps shallow.
const longest_stride = 200

// A band is worked out in this many waves, and the histograms that each one has used are freed.
const wave_count = 8
const least_wave = 64

// Less than this takes less time than sharing it out does.
const bytes_for_threads = 1 << 16

// The histograms of one band's nodes.
pub type Layer { pub readonly band: Size, pub readonly histograms: List<Histogram> }

fn Layer.new(source: Diagram, band: Size, edit budget: Budget) -> Layer {
  size = source.bands[band].node_count()
  budget.spend(histogram_bytes * size)
  var histograms = List.filled_by(size, _ => Histogram())
  histograms[loop_closed] = histogram.finished
  Layer { band, histograms }
}

pub fn Layer.last(source: Diagram, edit budget: Budget) -> Layer {
  Layer(source, source.bands.size - 1, edit budget)
}

pub fn Layer.bytes(self) -> Int { @histograms.sum(each => histogram_bytes + each.bytes()) }

// What's needed of each node in the bands from `top` down to a layer that's already worked out.
pub type Tally {
  top: Size,
  needs: List<List<Need>>,
  pub readonly stride: Size,  // For this many bands, it's quicker to follow every path.
}

pub fn Tally.new(
  source: Diagram,
  top: Size,
  bottom: Size,
  take asked: List<Need>,
  edit budget: Budget,
) -> Tally {
  require top < bottom

  budget.spend(need_bytes * source.bands[top..=bottom].sum(band => band.node_count()))
  var needs: List<List<Need>> = [asked], links = 0
  for at in top..bottom {
    (band, below) = (source.bands[at], source.bands[at + 1])
    passed = budget.share(band.parts.size, band.is_worth_threads(), (part, edit _) => {
      needs_at_exits(band.parts[part], band, below, needs[at - top])
    })

    var next = List.filled(below.node_count(), Need {})
    for part, (at_exits, part_links) in passed {
      for exit, node in band.parts[part].exits { next[node] = at_exits[exit] }
      links += part_links
    }

    needs.push(next)
  }

  var stride = 0, paths = 0.0
  for later in needs[1..].first_items(longest_stride) {
    paths += later.sum(need => need.paths)
    if stride > 0 and paths > paths_per_link * F64(links) { break }
    stride += 1
  }

  Tally { top, needs, stride }
}

pub fn Tally.bytes(self) -> Int { need_bytes * @needs.sum(each => each.size) }

// Works upward from the bottom to the band `end`, and returns the layers that it keeps, ending
// with that one. For descents it also keeps those that are 1, 2, 4… strides from the top.
pub fn Tally.work_out(
  self,
  source: Diagram,
  bottom: Layer,
  end: Size,
  is_for_descents: Bool,
  edit budget: Budget,
) -> List<Layer> {
  require @top <= end < bottom.band

  var layers = List<Layer>(), is_spent = false
  for at in reverse end..bottom.band {
    (band, needs) = (source.bands[at], @needs[at - @top])
    var layer = Layer(source, at, edit budget)
    for wave in waves(band) {
      layer.add_up(wave, band, needs, layers.last() else bottom, edit budget)
      if is_spent { layers[layers.size - 1].free_exits(wave, edit budget) }
    }

    if is_spent and layers.pop() is some(spent) { budget.refund(spent.bytes()) }
    layers.push(layer)
    depth = at - @top
    is_spent =
      not (is_for_descents and depth % @stride == 0 and (depth / @stride).is_power_of_two())
  }

  layers
}

// Also returns how many links are needed.
fn needs_at_exits(part: Part, band: Band, below: Band, needs: [Need]) -> (List<Need>, Int) {
  var at_exits = List.filled(part.exits.size, Need {}), links = 0
  for node in part.first_node..part.end_node() {
    Need { window, paths } = needs[node]
    if window.is_empty() { continue }
    for link in part.links_of(node) {
      length = band.lengths[link.choices]
      rest = Window { low: window.low - length, high: window.high - length }
      if not below.can_finish(part.exits[link.exit], rest.high) { continue }
      at_exits[link.exit].add(Need { window: rest, paths })
      links += 1
    }
  }

  (at_exits, links)
}

fn waves(band: Band) -> List<[Part]> {
  size = max(band.node_count() / wave_count, least_wave)
  band.parts.chunks_by(part => part.first_node / size)
}

fn Layer.add_up(
  edit self,
  wave: [Part],
  band: Band,
  needs: [Need],
  below: Layer,
  edit budget: Budget,
) {
  var jobs = List<(Size, Size)>(), bytes = 0
  for at, part in wave {
    for node in part.first_node..part.end_node() {
      if not needs[node].window.is_empty() { jobs.push((at, node)) }
    }

    if bytes < bytes_for_threads {
      bytes += part.exits.sum(node => below.histograms[node].bytes())
    }
  }

  sums = budget.share(jobs.size, bytes + 512 * jobs.size >= bytes_for_threads, (job, edit own) => {
    (at, node) = jobs[job]
    terms = wave[at].links_of(node).map(link => Term {
      histogram: below.histograms[wave[at].exits[link.exit]],
      shift: band.lengths[link.choices],
    })

    Histogram.sum(terms, needs[node].window, edit own)
  })

  for job, sum in take sums { @histograms[jobs[job].1] = sum }
}

fn Layer.free_exits(edit self, wave: [Part], edit budget: Budget) {
  for part in wave {
    for node in part.exits {
      if node != loop_closed {
        budget.refund(replace(edit @histograms[node], Histogram()).bytes())
      }
    }
  }
}
