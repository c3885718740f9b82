// Finds the loop that has a given length and rank. The loops that lie along a node's first link are
// numbered first, and so on, so each rank leads to a different loop.
part descent_meaning

import ./checkpoints { Checkpoints }
import ./counts { Count }
import ./diagram { Band, Diagram, first_node, loop_closed }
import ./histogram { Window }
import ./layer { Layer }
import ./limits { Budget, Refusal }
import ./parts { Choices, Link }
import ./tally { Need, Tally }

// One loop's way down the diagram. Its rank is among the ways to finish from `node` that add just
// `length_left`, of which `familiar_left` is familiar. That's chosen first, as it leaves the root.
pub type Descent {
  node: Size = first_node,
  pub readonly rank: Count,
  pub readonly length_left: Int,
  familiar_left: Int = 0,
  choices: List<Choices> = [],  // in each band so far
}

pub fn Descent.new(rank: Count, length: Int) -> Descent { Descent { rank, length_left: length } }

// Takes descents from the root down to their loops. It frees the checkpoints as it passes them.
//
// Histograms are built from the bottom up and used from the top down, and keeping them all would
// take far more memory than counting does. So only a few layers are kept. If the next is near, the
// descents try every path to it. Otherwise nearer ones are built from it, for just the nodes and
// lengths that are still in reach.
pub fn finish(
  source: Diagram,
  edit descents: [Descent],
  take kept: Checkpoints,
  max_familiar: Int,
  edit budget: Budget,
) {
  if not descents.is_empty() and source.bands.any(band => not band.familiar.is_empty()) {
    choose_familiar(source, edit descents, edit kept, max_familiar, edit budget)
  }

  var top = 0
  while descents.any(descent => descent.node != loop_closed) {
    sums = bring_a_layer_near(top, source, descents, edit kept, max_familiar, edit budget)
    next = kept.highest()
    bands = source.bands[top..=next.band]
    if bands.any(band => band.is_worth_threads()) {
      descents.parallel_each((_, edit descent) => descent.go_through(bands, next))
    } else {
      for edit descent in descents { descent.go_through(bands, next) }
    }

    top = next.band
    kept.free_highest_spare(edit budget)
    budget.refund(sums.bytes())
  }

  kept.free(edit budget)
}

// Adds spares until it's quicker to try every path to the highest, and returns the tally to that.
//
// The spares may leave no room for the next tally, and be given up for it. Making the same ones
// again would never end, so the second start from the bottom keeps just the highest, and there's no
// third.
fn bring_a_layer_near(
  top: Size,
  source: Diagram,
  descents: [Descent],
  edit kept: Checkpoints,
  max_familiar: Int,
  edit budget: Budget,
) -> Tally {
  var starts = 0
  loop {
    sums = tally_from(top, source, descents, edit kept, edit budget)
    if sums.is_shallow() { return sums }
    if not kept.has_spares() { starts += 1 }
    if starts > 2 { fail Refusal.out_of_memory }

    kept.add_spares(source, sums, max_familiar, edit budget)
    if starts == 2 { kept.free_lower_spares(edit budget) }
    budget.refund(sums.bytes())
  }
}

// Gives each descent a familiar length, and its rank among the loops that have it. Looking for any
// that's within the limit would mean adding up a node's levels at every link that's tried.
fn choose_familiar(
  source: Diagram,
  edit descents: [Descent],
  edit kept: Checkpoints,
  max_familiar: Int,
  edit budget: Budget,
) {
  sums = tally_from(0, source, descents, edit kept, edit budget)
  kept.add_spares(source, sums, max_familiar, edit budget)
  top = kept.work_out(0, source, sums, max_familiar, edit budget)
  descents.parallel_each((_, edit descent) => {
    (descent.familiar_left, descent.rank) =
      top.at_exit(0, 0).locate(descent.length_left, descent.rank)
  })

  budget.refund(sums.bytes() + top.bytes())
}

// Works out what the descents need, from this band down to the nearest layer.
fn tally_from(
  top: Size,
  source: Diagram,
  descents: [Descent],
  edit kept: Checkpoints,
  edit budget: Budget,
) -> Tally {
  kept.with_room(edit budget, (nearest, edit left) => {
    Tally(source, top, nearest, needs_of(descents, source.bands[top]), edit left)
  })
}

fn needs_of(descents: [Descent], band: Band) -> List<Need> {
  var needs = List.filled(band.node_count(), Need {})
  for descent in descents {
    window = Window { low: descent.length_left, high: descent.length_left }
    needs[descent.node].add(Need { window, paths: 1.0 })
  }

  needs
}

// Returns a finished descent's trails.
pub fn Descent.trails(self, source: Diagram) -> List<Size> {
  var trails = List<Size>()
  for band, choices in @choices {
    if choices != 0 { source.bands[band].add_trails(choices, edit trails) }
  }

  trails
}

// Frees the memory of a descent whose loop isn't wanted.
pub fn Descent.forget_choices(edit self) { @choices = [] }

// Goes from the first of these bands to the last, which the layer is for.
fn Descent.go_through(edit self, bands: [Band], below: Layer) {
  spec ways = ways_from(bands, old @node, old @length_left, old @familiar_left, below)
  claim if old @node != loop_closed { ways.get(Int(old @rank)) is some(way) and @is_at_end_of(way) }

  if @node == loop_closed { return }
  @choices.grow_to(below.band, 0)
  if not @seek(bands, @node, @length_left, @familiar_left, below) {
    panic("a rank is less than its count")
  }
}

// Returns whether the loop lies below this node. If not, it takes those that do off the rank.
fn Descent.seek(
  edit self,
  bands: [Band],
  node: Size,
  length: Int,
  familiar: Int,
  below: Layer,
) -> Bool {
  spec ways = ways_from(bands, node, length, familiar, below)
  claim result == (old @rank < ways.size)
  claim if result {
    @has_taken(ways[old @rank], old @choices, below.band + 1 - bands.size)
  }

  claim if not result { @has_passed(ways.size, old self) }

  at = bands[0].part_with(node)
  part = bands[0].parts[at]
  prove at == part_number(bands[0], node)
  for tried, link in part.links_of(node) {
    invariant @has_passed(ways_by_first(bands, node, length, familiar, below, tried).size, old self)

    spec rank_here = @rank
    spec here = ways_by(bands, node, length, familiar, below, tried)
    proof ways_grow(bands, node, length, familiar, below, tried + 1, part.links_of(node).size)
    (next, rest) = (Int(part.exits[link.exit()]), length - bands[0].lengths[link.choices])
    familiar_rest = familiar - bands[0].familiar_length(link.choices)
    if not bands[1].can_finish(next, rest) or familiar_rest < 0 { continue }
    if bands.size > 2 and next != loop_closed {
      prove here.size == ways_from(bands[1..], next, rest, familiar_rest, below).size
      if not @seek(bands[1..], next, rest, familiar_rest, below) { continue }
    } else {
      count = if next == loop_closed {
        u64(rest == 0 and familiar_rest == 0)
      } else {
        below.at_exit(at, link.exit()).count_at(rest, familiar_rest)
      }

      prove here.size == count
      choice = choose(@rank, count)
      @rank = choice.rank
      if choice.is_later { continue }
      (@node, @length_left, @familiar_left) = (next, rest, familiar_rest)
    }

    spec way = here[rank_here]
    prove way == ways[old @rank]
    prove way.choices.size > 0 and way.choices[0] == link.choices
    prove @has_taken(
      Way { ..way, choices: way.choices[1..] },
      old @choices,
      below.band + 2 - bands.size,
    )
    @choices[below.band + 1 - bands.size] = link.choices
    return true
  }

  false
}

// Whether a loop lies along one path or a later one, and its rank among the loops that do.
data Choice { is_later: Bool, rank: Count }

fn choose(rank: Count, count_here: Count) -> Choice {
  if rank < count_here { return Choice { is_later: false, rank } }
  Choice { is_later: true, rank: rank - count_here }
}

// No loop is favored at a fork: each one that lies either way is reached by exactly one rank.
pub proof fn each_loop_has_one_rank(
  count_here: Count,
  rank: Count,
  is_later: Bool,
  rank_below: Count,
) {
  require is_later or rank_below < count_here
  claim (choose(rank, count_here) == Choice { is_later, rank: rank_below })
    == (rank == if is_later { count_here + rank_below } else { rank_below })
}
