// Takes one block through the stages of the search.
import ./blocks { Block }
import ./diagram { Diagram }
import ./forks { Forks }
import ./limits { Budget }
import ./order
import ./plan

pub data Search { diagram: Diagram, forks: Forks }

pub fn Search.run(block: Block, edit budget: Budget) -> Search {
  built = Diagram.build(plan.steps(block, order.edges(block)), edit budget)
  reduced = Forks.of(built, edit budget)
  Search { diagram: built, forks: reduced }
}

// Frees the diagram, which is only needed to tell which trails a loop has.
pub fn Search.into_forks(take self, edit budget: Budget) -> Forks {
  budget.refund(@diagram.bytes())
  take @forks
}
