// The frontier search at its plainest: a trail at a time, with Maps, and with nothing left out for
// being too long. The fast one has to give the same counts, and the same loop for each rank.
import ./blocks
import ./frontier { Outcome, State }
import ./limits { Budget }
import ./network { Network }
import ./order
import ./plan { Step }

// For each step and state, the number of ways to finish a loop in each length.
type Block { steps: List<Step>, ways: Map<(Size, State), Map<Int, Int>> = Map() }

pub type PlainSearch { blocks: List<Block> }

pub fn PlainSearch.new(network: Network) -> PlainSearch {
  PlainSearch {
    blocks: blocks.to_search(network).map(block => {
      edges = order.edges(block, Budget { bytes_left: 1 << 30 })
      var searched = Block { steps: plan.steps(block, edges) }
      _ = searched.work_out(0, :open(frontier.no_route))
      searched
    }),
  }
}

fn Block.work_out(edit self, at: Size, outcome: Outcome) -> Map<Int, Int> {
  if outcome is :loop_closed { return Map.of_pairs([(0, 1)]) }
  :open(state) = outcome else return Map()
  if at == @steps.size { return Map() }
  if @ways.get((at, state)) is some(known) { return known }

  step = copy @steps[at]
  var ways = @work_out(at + 1, step.skip(state))
  for length, count in @work_out(at + 1, step.walk(state)) {
    ways.get_or_insert(length + step.edge.length, 0) += count
  }

  @ways[(at, state)] = ways
  ways
}

// Counts the ways to finish in this length, or in any if it's none.
fn Block.count(self, at: Size, outcome: Outcome, length: Int?) -> Int {
  if outcome is :loop_closed { return Int((length else 0) == 0) }
  :open(state) = outcome else return 0
  ways = @ways.get((at, state)) else return 0
  if length is some(exact) { ways.get(exact) else 0 } else { ways.values().sum() }
}

fn Block.lengths(self) -> List<Int> { @ways[(0, frontier.no_route)].keys().sorted() }

pub fn PlainSearch.lengths(self) -> List<Int> {
  Set.of(@blocks.flat_map(block => block.lengths())).keys().sorted()
}

pub fn PlainSearch.count(self, length: Int?) -> Int {
  @blocks.sum(block => block.count(0, :open(frontier.no_route), length))
}

// Returns the trails of a loop. Loops are numbered by block, then by which of the lengths they
// have, and then by their choices, with skipping before walking.
pub fn PlainSearch.loop_at(self, rank: Int, lengths: [Int?]) -> List<Size> {
  var left = rank
  for block in @blocks {
    for length in lengths {
      count = block.count(0, :open(frontier.no_route), length)
      if left < count {
        return block.descend(0, :open(frontier.no_route), left, length).sorted()
      }

      left -= count
    }
  }

  panic("there aren't that many loops")
}

fn Block.descend(self, at: Size, outcome: Outcome, rank: Int, length: Int?) -> List<Size> {
  :open(state) = outcome else return []
  step = @steps[at]
  skipping = @count(at + 1, step.skip(state), length)
  if rank < skipping { return @descend(at + 1, step.skip(state), rank, length) }
  rest = length.map(whole => whole - step.edge.length)
  step.edge.trails + @descend(at + 1, step.walk(state), rank - skipping, rest)
}
