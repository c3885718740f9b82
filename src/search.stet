// Takes one block through the stages of the search.
import ./blocks { Block }
import ./checkpoints { Checkpoints }
import ./counts { Count }
import ./diagram { Diagram, first_node }
import ./histogram { Window }
import ./layer { Layer }
import ./limits { Budget }
import ./network { Length }
import ./order
import ./plan
import ./reach
import ./request { Request }
import ./tally { Need, Tally }

// What the rows of a count are for. A draw can number its loops by any rows.
pub type Listing = by_length | by_familiar | any_way

// What each edge weighs. The later stages add up weights, and call them lengths whichever they are.
type Weight = length | familiar | nothing

// The diagram's weights are in multiples of `unit`, which keeps them close together even if every
// trail is measured to the nearest 50 meters. `window` has those that qualify.
pub data Search { diagram: Diagram, weight: Weight, unit: Int, window: Window, max_familiar: Int }
  where unit > 0

// How many loops have one value of what's listed. With `:any_way`, that's their weight.
pub data Row { value: Int, count: Count }

// A row takes 16 bytes, and there has to be room to move it to a longer list and to sort that.
pub const row_bytes = 64

// Any order will do for this many edges.
const few_edges = 64

// What a block is searched for: the loops whose weights are in the window, and that aren't too
// familiar. Its edges only have familiar lengths if those are counted beside the weights.
data Goal { block: Block, weight: Weight, weights: List<Length>, window: Window, max_familiar: Int }

// Counting by two measures at once takes far more time and memory than by one, and one takes far
// more than none. So this leaves out each that neither rules out a loop nor has to be listed.
fn Goal.of(take block: Block, request: Request, listing: Listing) -> Goal {
  claim if result.weight == :length {
    result.weights == result.block.edges.map(edge => edge.length)
  }

  Request { lengths, max_familiar, .. } = request
  familiar = block.edges.map(edge => request.familiar_length(edge.trails))
  needs_length = listing == :by_length or lengths != histogram.any_length
  needs_familiar = listing == :by_familiar or max_familiar < min(familiar.sum(), lengths.high)
  if needs_length and needs_familiar { block.set_familiar(familiar) }

  (weight, weights, window): (Weight, List<Length>, Window) = if needs_length {
    (:length, block.edges.map(edge => edge.length), lengths)
  } else if needs_familiar {
    (:familiar, familiar, Window { low: 0, high: max_familiar })
  } else {
    (:nothing, List.filled(familiar.size, 0), histogram.any_length)
  }

  Goal { block, weight, weights, window, max_familiar }
}

pub fn Search.of(
  take block: Block,
  request: Request,
  listing: Listing,
  edit budget: Budget,
) -> Search {
  goal = Goal.of(block, request, listing)
  is_usable = reach.usable_edges(goal.block, goal.weights, goal.window.high)

  // Ordering the whole block is most of a short draw's time, so a quick order is tried first.
  var trial = copy budget
  if Search.in_quick_order(goal, is_usable, edit trial) is some(quick) {
    budget = trial
    return quick
  }

  Search.along(order.edges_among(goal.block, is_usable, budget), goal, edit budget)
}

// Searches a few edges of a larger block in a quick order, unless that could change a draw.
//
// Loops are numbered by weight, and those of the same weight by the order of the edges. Any order
// is as fair, but only if there are no such ties does a seed draw the same loops in every order.
fn Search.in_quick_order(goal: Goal, is_usable: [Bool], edit budget: Budget) -> Search? {
  block = goal.block
  if is_usable.count(usable => usable) > min(few_edges, block.edges.size / 2) { return none }

  start = block.edges[is_usable.find(true) else 0].from
  edges = order.edges_outward(block, start).filter(at => is_usable[at])
  quick = Search.along(edges, goal, edit budget) catch _ { return none }
  var scratch = copy budget
  (by_weight, _) = quick.count(:any_way, 0, edit scratch) catch _ { return none }
  if by_weight.all(row => row.count == 1) { quick } else { none }
}

fn Search.along(edges: [Size], goal: Goal, edit budget: Budget) -> Search {
  unbarred = reach.without_barred(goal.block, edges)
  steps = plan.steps(goal.block, unbarred)
  var divisor = 0
  for at in unbarred { divisor = divisor.gcd(goal.weights[at]) }
  unit = max(divisor, 1)
  window = goal.window.in_units(unit)
  built =
    Diagram.build(steps, unbarred.map(at => goal.weights[at] / unit), window.high, edit budget)
  Search { diagram: built, weight: goal.weight, unit, window, max_familiar: goal.max_familiar }
}

// Returns the rows of the count, and checkpoints that suit this many descents. The listing is the
// one that the search was made for, or `:any_way`.
pub fn Search.count(
  self,
  listing: Listing,
  descents: Int,
  edit budget: Budget,
) -> (List<Row>, Checkpoints) {
  var kept = Checkpoints(@diagram, edit budget)
  bottom = kept.highest().band
  if bottom == 0 { return ([], kept) }

  var asked = List.filled(first_node, Need {})
  asked.push(Need { window: @window, paths: F64(descents) })
  sums = Tally(@diagram, 0, bottom, asked, edit budget)
  if descents > 0 { kept.add_spares(@diagram, sums, @max_familiar, edit budget) }

  top = kept.work_out(0, @diagram, sums, @max_familiar, edit budget)
  rows = kept.with_room(edit budget, (_, edit left) => @rows_at(top, listing, edit left))
  budget.refund(sums.bytes() + top.bytes())
  (rows, kept)
}

fn Search.rows_at(self, top: Layer, listing: Listing, edit budget: Budget) -> List<Row> {
  var rows = List<Row>()
  if listing == :by_familiar and @weight != :familiar {
    top.at_exit(0, 0).each_familiar((familiar, count) => {
      budget.spend(row_bytes)
      rows.push(Row { value: familiar, count })
    })
  } else {
    top.at_exit(0, 0).each_length(edit budget, (units, count, edit left) => {
      left.spend(row_bytes)
      rows.push(Row { value: units * @unit, count })
    })
  }

  rows
}
