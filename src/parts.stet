// Takes some states through a band of trails, and merges those that come out the same.
import cpu/simd512
import ./frontier { Outcome, State, is_well_formed }
import ./limits { Budget }
import ./outlook { Outlook }
import ./plan { Step }
import ./state_table { StateTable }

// Which of a band's trails are walked, with a bit for each.
pub type Choices = u16

// A state, and the length of the shortest route to it.
pub type Arrival { pub readonly state: State, pub readonly shortest: Int }
  claim is_outcome(@state)

pub fn Arrival.at_root() -> Arrival {
  proof frontier.first_words()
  Arrival { state: frontier.no_route, shortest: 0 }
}

// One way through the band, and which of the part's exits it comes out at.
// That's kept in halves, so that a link needs no padding.
pub data Link { exit_halves: [u16; 2], choices: Choices }

inline fn Link.new(exit: u32, choices: Choices) -> Link {
  claim result.exit() == exit and result.choices == choices

  Link { exit_halves: [u16(exit & 0xffff), u16(exit >> 16)], choices }
}

pub inline fn Link.exit(self) -> u32 { u32(@exit_halves[0]) | u32(@exit_halves[1]) << 16 }

// A lone loose end is no route's state, so these words are free to stand for the other outcomes.
pub const closed_word: State = 1
pub const blocked_word: State = 2

spec fn is_route(word: State) -> Bool { word == closed_word or is_well_formed(word) }
spec fn is_outcome(word: State) -> Bool { word == blocked_word or is_route(word) }

// No route is mistaken for one that has ended.
pub proof fn endings_are_not_states() {
  claim not is_well_formed(closed_word) and not is_well_formed(blocked_word)
}

pub type Part {
  pub readonly first_node: Size,
  pub exits: List<u32> = [],  // nodes of the next band
  bounds: List<Size>,         // where each node's links begin and end
  links: List<Link> = [],
}

pub inline fn Part.end_node(self) -> Size { @first_node + @bounds.size - 1 }

// Of two links, the one that skips the first trail that they differ on comes first.
pub inline fn Part.links_of(self, node: Size) -> [Link] {
  claim result == @links_at(node)

  @links[@bounds[node - @first_node]..@bounds[node - @first_node + 1]]
}

pub spec fn Part.links_at(self, node: Int) -> [Link] {
  start = @bounds.get(node - @first_node) else return []
  end = @bounds.get(node - @first_node + 1) else return []
  if start <= end <= @links.size { @links[start..end] } else { [] }
}

pub fn Part.link_count(self) -> Size { @links.size }

// This many states' routes stay in the cache.
const batch_size = 32

// While a part is explored, its list of links may be half empty, and each exit is also a state in a
// table, and then an arrival that's waiting to be sorted.
const part_bytes = 192
const node_bytes = 16
const link_bytes = 14
const exit_bytes = 4
pub const arrival_bytes = 64

// What all of a band's parts are explored with.
pub data Terrain {
  steps: [Step],
  lengths: [Int],  // of each set of choices
  max_length: Int,
  ahead: read Outlook?,  // after the band, if any loop could be too long
}

// Returns the part, whose exits are still to be numbered, and what arrives at each of those.
pub fn Part.explore(
  first_node: Size,
  starts: [Arrival],
  terrain: Terrain,
  edit budget: Budget,
) -> (Part, List<Arrival>) {
  proved require every start in starts { start.state != blocked_word }

  Terrain { steps, lengths, max_length, ahead } = terrain
  budget.spend(part_bytes + node_bytes * starts.size)
  var links = List<Link>(), bounds: List<Size> = List.filled(starts.size + 1, 0)
  var table = StateTable(), shortest = List<Int>(), routes = Routes {}
  for first in 0..starts.size by batch_size {
    invariant every state in table.states { is_route(state) }

    batch = starts[first..].first_items(batch_size)
    routes.follow(batch, steps)
    budget.allow((link_bytes + exit_bytes + arrival_bytes) * routes.size)
    table.make_room(routes.size)
    (had_links, had_exits) = (links.size, table.states.size)
    shortest.grow_to(had_exits + routes.size, Int.max_value())
    for at, tag in routes.tags[..routes.size] {
      (start, choices) = (Int(tag >> 16), u16(tag & 0xffff))
      length = batch[start].shortest + lengths[choices]
      if length > max_length { continue }
      exit = table.add(routes.words[at])
      shortest[exit] = min(shortest[exit], length)
      links.push(Link(exit, choices))
      bounds[first + start + 1] = links.size
    }

    budget.spend(link_bytes * (links.size - had_links))
    budget.spend((exit_bytes + arrival_bytes) * (table.states.size - had_exits))
  }

  for at in 1..bounds.size { bounds[at] = max(bounds[at], bounds[at - 1]) }
  arrivals = List.filled_by(table.states.size, at => {
    state = table.states[at]
    may_finish =
      state == closed_word or (ahead?.may_finish(state, max_length - shortest[at]) else true)
    Arrival { state: if may_finish { state } else { blocked_word }, shortest: shortest[at] }
  })

  var part = Part { first_node, bounds, links }
  budget.refund(link_bytes * part.links.size)
  if arrivals.any(arrival => arrival.state == blocked_word) { part.drop_blocked_links(arrivals) }
  part.links.shrink_to_fit()
  budget.spend(link_bytes / 2 * part.links.size)
  (part, arrivals)
}

fn Part.drop_blocked_links(edit self, arrivals: [Arrival]) {
  var kept = 0, start = 0
  for edit end in @bounds {
    for at in start..end {
      link = @links[at]
      @links[kept] = link
      kept += Int(arrivals[link.exit()].state != blocked_word)
    }

    start = replace(edit end, kept)
  }

  @links.truncate(kept)
}

// A route's tag has its start in the upper half and its choices in the lower. The lists are reused,
// so they may be longer than `size`.
type Routes {
  size: Size = 0,
  words: List<State> = [],
  tags: List<u32> = [],
  skipped: List<State> = [],
  walked: List<State> = [],
  old_tags: List<u32> = [],
}

// Finds every route from the starts through the steps, in the order of their links.
simd fn Routes.follow(edit self, starts: [Arrival], steps: [Step]) {
  proved require every start in starts { start.state != blocked_word }
  claim @size <= @words.size and every at in 0..@size { is_route(@words[at]) }

  simd512.enable()

  @size = starts.size
  @make_room()
  for at, start in starts { (@words[at], @tags[at]) = (start.state, u32(at) << 16) }
  for number, step in steps {
    @make_room()
    size = @size.round_up(8)
    choose_both_ways(step, @words[..size], edit @skipped[..size], edit @walked[..size])
    swap(edit @tags, edit @old_tags)
    @size = keep_unblocked(
      @skipped[..@size],
      @walked[..@size],
      @old_tags[..@size],
      1 << number,
      edit @words,
      edit @tags,
    )
  }
}

inline fn Routes.make_room(edit self) {
  if @words.size >= 2 * @size + 8 { return }
  room = 4 * @size + 8
  @words.grow_to(room, 0)
  @tags.grow_to(room, 0)
  @skipped.grow_to(room, 0)
  @walked.grow_to(room, 0)
  @old_tags.grow_to(room, 0)
}

// A loop that's closed skips all the trails that are left.
inline fn choose_both_ways(
  step: Step,
  words: [State],
  edit skipped: [State],
  edit walked: [State],
) {
  require skipped.size == words.size, walked.size == words.size
  claim every at in 0..words.size {
    if is_route(words[at]) { is_outcome(skipped[at]) and is_outcome(walked[at]) }
  }

  for at, word in words {
    proof plan.step_stays_well_formed(step, word)
    skipped[at] = if word == closed_word { closed_word } else { word_for(step.skip(word)) }
    walked[at] = if word == closed_word { blocked_word } else { word_for(step.walk(word)) }
  }
}

inline fn word_for(outcome: Outcome) -> State {
  match outcome {
    :blocked => blocked_word
    :loop_closed => closed_word
    :open(state) => state
  }
}

// Returns how many routes it kept.
inline fn keep_unblocked(
  skipped: [State],
  walked: [State],
  old_tags: [u32],
  choice: u32,
  edit words: [State],
  edit tags: [u32],
) -> Size {
  require skipped.size == old_tags.size, walked.size == old_tags.size, words.size == tags.size
  proved require every at in 0..old_tags.size { is_outcome(skipped[at]) and is_outcome(walked[at]) }
  claim result <= words.size and every at in 0..result { is_route(words[at]) }

  var size = 0
  for at, tag in old_tags {
    (words[size], tags[size]) = (skipped[at], tag)
    size += Int(skipped[at] != blocked_word)
    (words[size], tags[size]) = (walked[at], tag | choice)
    size += Int(walked[at] != blocked_word)
  }

  size
}
