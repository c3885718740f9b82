// Counts one car park's loops in groups, and finds those that a draw's ranks stand for.
import ./blocks
import ./checkpoints { Checkpoints }
import ./descent { Descent }
import ./diagram { Diagram }
import ./limits { Budget }
import ./numbering { Group, Pick, loops_in }
import ./request { Request }
import ./search { Search }

// What a group takes, with room for the list that holds it to grow.
const group_bytes = 128

// Counting leaves checkpoints that descents can use. Only the largest search's are kept. It's
// counted last and descended first, so that they take no room from the others.
pub type Finder {
  searches: List<Search>,      // one for each block
  smallest_first: List<Size>,  // positions in the searches
  kept: Checkpoints? = none,
  descents: List<List<Descent>>,  // for each search
  finished: List<Size>,           // how many of each search's descents have found their loops
}

// Searches the loops that belong to a car park, or all of them if there's none.
pub fn Finder.new(request: Request, car_park: Size?, edit budget: Budget) -> Finder {
  var searches = List<Search>()
  for block in take blocks.to_search(request.network, car_park) {
    searches.push(Search.of(block, request, :any_way, edit budget))
  }

  links = searches.map(searched => searched.diagram.bands.sum(band => band.link_count()))
  var smallest_first: List<Size> = List.filled_by(links.size, at => at)
  smallest_first.sort_by_int(at => links[at])
  Finder {
    searches,
    smallest_first,
    descents: List.filled(links.size, List<Descent>()),
    finished: List.filled(links.size, 0),
  }
}

// Returns the groups in the order of their searches, and gets ready to find this many loops.
pub fn Finder.count(edit self, wanted: Int, edit budget: Budget) -> List<Group> {
  var groups = List<Group>()
  for at in @smallest_first {
    (searched, is_largest) = (@searches[at], at == @smallest_first.last())
    var (rows, kept) = searched.count(:any_way, if is_largest { wanted } else { 0 }, edit budget)
    kept.with_room(edit budget, (_, edit left) => left.spend_each(rows.size, group_bytes))
    if is_largest { @kept = kept } else { kept.free(edit budget) }
    for row in rows {
      groups.push(Group { search: at, length: row.value / searched.unit, count: row.count })
    }
  }

  groups.sort_by_int(group => group.search)
  groups
}

// Charges the budget for something else, and makes room for it if it can.
pub fn Finder.spend_each(edit self, count: Int, bytes: Int, edit budget: Budget) {
  if edit @kept is some(kept) {
    kept.with_room(edit budget, (_, edit left) => left.spend_each(count, bytes))
  } else {
    budget.spend_each(count, bytes)
  }
}

pub fn Finder.most_bands(self) -> Size {
  @searches.map(searched => searched.diagram.bands.size).max() else 0
}

// Returns a pick for each rank, whose loop is still to be found.
pub fn Finder.start(edit self, groups: [Group], ranks: [Int]) -> List<Pick> {
  proved require every rank in ranks { 0 <= rank < loops_in(groups) }

  numbering.start_descents(groups, ranks, edit @descents)
}

// Finds the loops of the picks that come next, in the order that they were started.
pub fn Finder.find(edit self, batch: [Pick], edit budget: Budget) {
  var ends = copy @finished
  for pick in batch { ends[pick.search] = pick.descent + 1 }

  for at in reverse @smallest_first {
    (searched, kept) = (@searches[at], @kept.take())
    edit own = @descents[at][@finished[at]..ends[at]]
    if not own.is_empty() {
      layers = kept else Checkpoints(searched.diagram, edit budget)
      descent.finish(searched.diagram, edit own, layers, searched.max_familiar, edit budget)
    } else if kept is some(unused) {
      unused.free(edit budget)
    }
  }

  @finished = ends
}

// Returns the trails of a loop that has been found.
pub fn Finder.trails(self, pick: Pick) -> List<Size> {
  @descents[pick.search][pick.descent].trails(@searches[pick.search].diagram)
}

// Frees the memory of a loop that has been found, and isn't wanted.
pub fn Finder.forget(edit self, pick: Pick) {
  @descents[pick.search][pick.descent].forget_choices()
}

// Returns each search's diagram and descents.
pub fn Finder.into_found(take self) -> (List<Diagram>, List<List<Descent>>) {
  Finder { searches, descents, .. } = take self
  var diagrams = List<Diagram>()
  for searched in take searches { diagrams.push(searched.diagram) }
  (diagrams, descents)
}
