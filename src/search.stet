// Takes one block through the stages of the search.
import ./blocks { Block }
import ./diagram { Diagram }
import ./forks { Forks }
import ./limits { Budget }
import ./network { Length }
import ./order
import ./plan
import ./reach

pub data Search { diagram: Diagram, forks: Forks }

pub fn Search.run(block: Block, max_length: Length, edit budget: Budget) -> Search {
  is_usable = reach.usable_edges(block, max_length)
  edges = order.edges(block).filter(at => is_usable[at])
  built = Diagram.build(plan.steps(block, edges), edit budget)
  reduced = Forks.of(built, edit budget)
  Search { diagram: built, forks: reduced }
}

// Frees the diagram, which is only needed to tell which trails a loop has.
pub fn Search.into_forks(take self, edit budget: Budget) -> Forks {
  budget.refund(@diagram.bytes())
  take @forks
}
