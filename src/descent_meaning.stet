// The list of all the ways to finish a loop from a node. A descent takes the one whose position in
// that list is its rank, so each is taken by exactly one rank.
part of descent

// A path through some bands, and one of the loops that the layer below them counts at its end.
spec data Way { choices: List<Choices>, node: Int, length_left: Int, familiar_left: Int, rank: Int }

spec fn ways_from(bands: [Band], node: Size, length: Int, familiar: Int, below: Layer) -> [Way] {
  decreases (bands.size, 2, 0)

  if bands.size < 2 { return [] }
  part = bands[0].parts.get(part_number(bands[0], node)) else return []
  ways_by_first(bands, node, length, familiar, below, part.links_at(node).size)
}

// Those that begin with one of the node's first few links.
spec fn ways_by_first(
  bands: [Band],
  node: Size,
  length: Int,
  familiar: Int,
  below: Layer,
  links: Int,
) -> [Way] {
  decreases (bands.size, 1, max(links, 0))

  if links <= 0 { return [] }
  ways_by_first(bands, node, length, familiar, below, links - 1)
    + ways_by(bands, node, length, familiar, below, links - 1)
}

spec fn ways_by(
  bands: [Band],
  node: Size,
  length: Int,
  familiar: Int,
  below: Layer,
  number: Int,
) -> [Way] {
  decreases (bands.size, 0, 0)

  if bands.size < 2 { return [] }
  at = part_number(bands[0], node)
  part = bands[0].parts.get(at) else return []
  link = part.links_at(node).get(number) else return []
  exit_node = part.exits.get(Int(link.exit())) else return []
  walked = bands[0].lengths.get(Int(link.choices)) else return []
  (next, rest) = (Int(exit_node), length - walked)
  shortest_rest = bands[1].shortest_rests.get(next) else return []
  familiar_rest = familiar - (bands[0].familiar.get(Int(link.choices)) else 0)
  if rest < shortest_rest or familiar_rest < 0 { return [] }
  if bands.size > 2 and next != loop_closed {
    return ways_from(bands[1..], next, rest, familiar_rest, below)
      .map(way => Way { ..way, choices: [link.choices] + way.choices })
  }

  count = if next == loop_closed {
    Int(rest == 0 and familiar_rest == 0)
  } else {
    below.held_at(at, link.exit(), rest, familiar_rest)
  }

  range_list(0, count).map(rank => Way {
    choices: [link.choices],
    node: next,
    length_left: rest,
    familiar_left: familiar_rest,
    rank,
  })
}

spec fn part_number(band: Band, node: Size) -> Int {
  band.parts.partition_point(part => part.first_node <= node) - 1
}

spec fn Descent.is_at_end_of(self, way: Way) -> Bool {
  @node == way.node
    and @length_left == way.length_left
    and @familiar_left == way.familiar_left
    and @rank == way.rank
}

// The way's choices are for the bands from `first` on, and the others are as they were.
spec fn Descent.has_taken(self, way: Way, earlier: [Choices], first: Int) -> Bool {
  @is_at_end_of(way)
    and @choices.size == earlier.size
    and every at, choices in @choices { choices == (way.choices.get(at - first) else earlier[at]) }
}

spec fn Descent.has_passed(self, ways: Int, earlier: Descent) -> Bool {
  @rank == earlier.rank - ways
    and @node == earlier.node
    and @length_left == earlier.length_left
    and @familiar_left == earlier.familiar_left
    and @choices == earlier.choices
}

proof fn ways_grow(
  bands: [Band],
  node: Size,
  length: Int,
  familiar: Int,
  below: Layer,
  fewer: Int,
  more: Int,
) {
  require 0 <= fewer <= more
  claim ways_by_first(bands, node, length, familiar, below, fewer)
    .is_prefix_of(ways_by_first(bands, node, length, familiar, below, more))

  if fewer < more {
    ways_grow(bands, node, length, familiar, below, fewer, more - 1)
  }
}
