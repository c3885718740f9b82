// Takes one block through the stages of the search.
import ./blocks { Block }
import ./checkpoints { Checkpoints }
import ./counts { Count }
import ./diagram { Diagram, first_node }
import ./histogram { Window }
import ./layer { Layer }
import ./limits { Budget }
import ./order
import ./plan
import ./reach
import ./request { Request }
import ./tally { Need, Tally }

// The diagram's lengths are in multiples of `unit`, which keeps them close together even if every
// trail is measured to the nearest 50 meters. `window` has those that qualify.
pub data Search {
  diagram: Diagram,
  unit: Int,
  window: Window,
  max_familiar: Int,
  is_by_familiar: Bool = false,
} where unit > 0

// In a listing by familiar length, that's the length.
pub data Row { length: Int, count: Count }

// A row takes 16 bytes, and there has to be room to move it to a longer list and to sort that.
pub const row_bytes = 64

// Any order will do for this many edges.
const few_edges = 64

// What the rows of a count are for. A draw can number its loops by any rows.
pub type Listing = by_length | by_familiar | any_way

// Counting by two measures at once takes far more time and memory than by one, and one takes far
// more than none. So this leaves out each that neither rules out a loop nor has to be listed.
pub fn Search.of(
  take block: Block,
  request: Request,
  listing: Listing,
  edit budget: Budget,
) -> Search {
  Request { lengths, max_familiar, .. } = request
  most_familiar = block.edges.sum(edge => request.familiar_length(edge.trails))
  if listing == :by_familiar or max_familiar < min(most_familiar, lengths.high) {
    block.measure_familiar(trails => request.familiar_length(trails))
  }

  if listing == :by_length or lengths != histogram.any_length {
    searched = Search.run(block, lengths, max_familiar, edit budget)
    return Search { ..searched, is_by_familiar: listing == :by_familiar }
  }

  block.ignore_lengths()
  Search.run(block, Window { low: 0, high: max_familiar }, max_familiar, edit budget)
}

pub fn Search.run(block: Block, lengths: Window, max_familiar: Int, edit budget: Budget) -> Search {
  is_usable = reach.usable_edges(block, lengths.high)

  // Ordering the whole block is most of a short draw's time, so a quick order is tried first.
  var trial = copy budget
  if Search.without_ties(block, is_usable, lengths, max_familiar, edit trial) is some(quick) {
    budget = trial
    return quick
  }

  Search.along(
    order.edges_among(block, is_usable, budget),
    block,
    lengths,
    max_familiar,
    edit budget,
  )
}

// Searches a few edges of a larger block in a quick order, unless two loops have the same length.
fn Search.without_ties(
  block: Block,
  is_usable: [Bool],
  lengths: Window,
  max_familiar: Int,
  edit budget: Budget,
) -> Search? {
  if is_usable.count(usable => usable) > min(few_edges, block.edges.size / 2) { return none }

  start = block.edges[is_usable.find(true) else 0].from
  edges = order.edges_outward(block, start).filter(at => is_usable[at])
  quick = Search.along(edges, block, lengths, max_familiar, edit budget) catch _ { return none }
  var scratch = copy budget
  (rows, _) = quick.count(0, edit scratch) catch _ { return none }
  if rows.all(row => row.count == 1) { quick } else { none }
}

fn Search.along(
  edges: [Size],
  block: Block,
  lengths: Window,
  max_familiar: Int,
  edit budget: Budget,
) -> Search {
  steps = plan.steps(block, reach.without_barred(block, edges))
  var divisor = 0
  for step in steps { divisor = divisor.gcd(step.edge.length) }
  unit = max(divisor, 1)
  window = lengths.in_units(unit)
  built = Diagram.build(steps, steps.map(step => step.edge.length / unit), window.high, edit budget)
  Search { diagram: built, unit, window, max_familiar }
}

// Returns the rows of the count, and checkpoints that suit this many descents.
pub fn Search.count(self, descents: Int, edit budget: Budget) -> (List<Row>, Checkpoints) {
  var kept = Checkpoints(@diagram, edit budget)
  bottom = kept.highest().band
  if bottom == 0 { return ([], kept) }

  var asked = List.filled(first_node, Need {})
  asked.push(Need { window: @window, paths: F64(descents) })
  sums = Tally(@diagram, 0, bottom, asked, edit budget)
  if descents > 0 { kept.add_spares(@diagram, sums, @max_familiar, edit budget) }

  top = kept.work_out(0, @diagram, sums, @max_familiar, edit budget)
  rows = kept.with_room(edit budget, (_, edit left) => @rows_at(top, edit left))
  budget.refund(sums.bytes() + top.bytes())
  (rows, kept)
}

fn Search.rows_at(self, top: Layer, edit budget: Budget) -> List<Row> {
  var rows = List<Row>()
  if @is_by_familiar {
    top.at_exit(0, 0).each_familiar((familiar, count) => {
      budget.spend(row_bytes)
      rows.push(Row { length: familiar, count })
    })
  } else {
    top.at_exit(0, 0).each_length(edit budget, (length, count, edit left) => {
      left.spend(row_bytes)
      rows.push(Row { length: length * @unit, count })
    })
  }

  rows
}
