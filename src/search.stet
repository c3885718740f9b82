// Takes one block through the stages of the search.
import ./blocks { Block }
import ./diagram { Diagram }
import ./forks { Forks }
import ./limits { Budget }
import ./plan

pub data Search { diagram: Diagram, forks: Forks }

pub fn Search.run(block: Block, edit budget: Budget) -> Search {
  order: List<Size> = List.filled_by(block.edges.size, at => at)
  built = Diagram.build(plan.steps(block, order), edit budget)
  reduced = Forks.of(built, edit budget)
  Search { diagram: built, forks: reduced }
}

// Frees the diagram, which is only needed to tell which trails a loop has.
pub fn Search.into_forks(take self, edit budget: Budget) -> Forks {
  budget.refund(@diagram.bytes())
  take @forks
}
