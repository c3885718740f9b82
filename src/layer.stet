// The histograms of one band's nodes: how many ways each has to finish a loop in each length and
// familiar length.
//
// They're grouped by the part of the band above whose exits they are. One core adds up a whole part
// while those are in its cache, and frees each after its last use, so the next layer takes their
// place in memory.
import ./breakdown { Addend, Breakdown }
import ./diagram { Band, Diagram, first_node, loop_closed }
import ./histogram { Window }
import ./limits { Budget }
import ./parts { Part }
import ./tally { Tally }

// This is none for an ending, and for a node that isn't needed.
type Entry = Box<Breakdown>?

const entry_bytes = 24
const box_bytes = 160

// A band whose histograms are smaller than this takes less time than sharing it out does.
const bytes_for_threads = 1 << 16

// A part that has this much of its band's work shares out batches of nodes in turn.
const large_share = 4
const shared_batch = 32

pub type Layer { pub readonly band: Size, groups: List<List<Entry>>, bytes: Size }

// The layer of the last band, which has only the endings.
pub fn Layer.last(source: Diagram, edit budget: Budget) -> Layer {
  Layer.of(source, source.bands.size - 1, [none, none], 0, edit budget)
}

pub fn Layer.bytes(self) -> Int { @bytes }

pub fn Layer.free(take self, edit budget: Budget) {
  if @bytes >= 16 * bytes_for_threads { @groups.parallel_each((_, edit group) => group.clear()) }
  budget.refund(@bytes())
}

// The root counts as the only exit of a part above the first band.
pub fn Layer.at_exit(self, part: Size, exit: u32) -> read Breakdown {
  if @groups[part][exit] is some(built) { built.value } else { breakdown.empty }
}

pub spec fn Layer.held_at(self, part: Int, exit: Int, length: Int, familiar: Int) -> Int {
  claim result >= 0

  group = @groups.get(part) else return 0
  if 0 <= exit < group.size and group[exit] is some(built) {
    built.value.held_at(length, familiar)
  } else {
    0
  }
}

// Returns the layer of the band above, and leaves this one as it was, even if that fails.
pub fn Layer.next_up(
  edit self,
  source: Diagram,
  sums: Tally,
  max_familiar: Int,
  edit budget: Budget,
) -> Layer {
  @add_up(source, sums, max_familiar, is_kept: true, budget: edit budget)
}

// Does the same in less memory, by freeing this layer's histograms as it goes.
pub fn Layer.into_next_up(
  take self,
  source: Diagram,
  sums: Tally,
  max_familiar: Int,
  edit budget: Budget,
) -> Layer {
  above = @add_up(source, sums, max_familiar, is_kept: false, budget: edit budget)
  @free(edit budget)
  above
}

fn Layer.add_up(
  edit self,
  source: Diagram,
  sums: Tally,
  max_familiar: Int,
  is_kept: Bool,
  edit budget: Budget,
) -> Layer {
  (band, windows) = (source.bands[@band - 1], sums.windows_in(@band - 1))
  var jobs = List<Job>()
  for inputs in take @groups.take() { jobs.push(Job { inputs, max_familiar, is_kept }) }

  // A job that needs more than its share of the budget stops, and goes on afterward with all of it.
  if @bytes >= bytes_for_threads {
    (share, links) = (budget.bytes_left / jobs.size, band.link_count())
    jobs.parallel_each((at, edit job) => {
      var own = Budget { bytes_left: share }
      job.is_large = band.parts[at].link_count() >= links / large_share
      job.run(band.parts[at], band, windows, edit own) catch _ {}
    })

    budget.refund(jobs.sum(job => job.freed_bytes))
    budget.spend(jobs.sum(job => job.made_bytes))
  }

  var by_node: List<Entry> = [none, none], made_bytes = 0
  by_node.reserve_exact(band.node_count())
  for at in 0..jobs.size {
    edit job = jobs[at]
    job.run(band.parts[at], band, windows, edit budget) catch refusal {
      for edit unfinished in jobs[at..] { @groups.push(unfinished.inputs.take()) }
      fail refusal
    }

    by_node.append(job.outputs.take())
    @groups.push(job.inputs.take())
    @bytes -= job.freed_bytes
    made_bytes += job.made_bytes
  }

  Layer.of(source, @band - 1, by_node, made_bytes, edit budget)
}

fn Layer.of(
  source: Diagram,
  band: Size,
  take by_node: List<Entry>,
  bytes: Size,
  edit budget: Budget,
) -> Layer {
  if band == 0 {
    return Layer { band, groups: [by_node.split_off(first_node)], bytes }
  }

  above = source.bands[band - 1].parts
  own_bytes = entry_bytes * above.sum(part => part.exits.size)
  budget.spend(own_bytes)
  groups = above.map(part => part.exits.map(node => by_node[node].take()))
  Layer { band, groups, bytes: bytes + own_bytes }
}

// Adds up the histograms of one part's nodes, from those of its exits.
type Job {
  inputs: List<Entry>,
  max_familiar: Int,
  is_kept: Bool,
  is_large: Bool = false,
  outputs: List<Entry> = [],
  made_bytes: Size = 0,
  freed_bytes: Size = 0,
}

fn Job.run(edit self, part: Part, band: Band, windows: [Window], edit budget: Budget) {
  start = part.first_node + @outputs.size
  if start == part.end_node() { return }

  var last_users = List.filled(@inputs.size, 0)
  for node in start..part.end_node() {
    for link in part.links_of(node) { last_users[link.exit()] = node }
  }

  batch_size = if @is_large { shared_batch } else { 4 }
  while part.first_node + @outputs.size < part.end_node() {
    first = part.first_node + @outputs.size
    end = min(first + batch_size, part.end_node())
    sums = budget.share(end - first, @is_large, (at, edit own) => {
      sum_for(first + at, part, band, windows, @max_familiar, @inputs, edit own)
    })

    @made_bytes += sums.sum(sum => bytes_of(sum))
    @outputs.append(sums)
    if @is_kept { continue }
    for node in first..end {
      for link in part.links_of(node) {
        if last_users[link.exit()] == node { @free(link.exit(), edit budget) }
      }
    }
  }
}

fn Job.free(edit self, exit: u32, edit budget: Budget) {
  bytes = bytes_of(@inputs[exit].take())
  @freed_bytes += bytes
  budget.refund(bytes)
}

fn sum_for(
  node: Size,
  part: Part,
  band: Band,
  windows: [Window],
  max_familiar: Int,
  inputs: [Entry],
  edit budget: Budget,
) -> Entry {
  window = windows[node]
  if window.is_empty() { return none }

  var addends = List<Addend>()
  addends.reserve_exact(part.links_of(node).size)
  for link in part.links_of(node) {
    (length, familiar) = (band.lengths[link.choices], band.familiar_length(link.choices))
    if inputs[link.exit()] is some(built) {
      addends.push(Addend { breakdown: built.value, length, familiar })
    } else if part.exits[link.exit()] == loop_closed {
      addends.push(Addend { breakdown: breakdown.finished, length, familiar })
    }
  }

  budget.spend(box_bytes)
  Box.of(Breakdown.sum(addends, window, max_familiar, edit budget))
}

fn bytes_of(entry: Entry) -> Int {
  if entry is some(built) { box_bytes + built.value.bytes() } else { 0 }
}
