// A loop as a hiker follows it. The only way to make one checks it against the network, and the
// checks share no code with the search.
import ./histogram { Window }
import ./log { are_same_trails }
import ./network { Network, Trail }
import ./request { Request }

// `trails[i]` leads from `junctions[i]` to `junctions[i + 1]`.
pub type Walk {
  pub readonly junctions: List<Size>,
  pub readonly trails: List<Size>,
  pub readonly length: Int,
}

// Puts a loop's trails in walking order, from the first car park that's on it, or else the first
// junction that it must pass, or else whichever of its junctions was declared first.
pub fn Walk.along(request: Request, loop_trails: [Size]) -> Walk {
  claim is_one_loop(request.network, result)
  claim passes_every_place(request.network, result)
  claim result.length == result.trails.sum(at => request.network.trails[at].length)
  claim request.lengths.low <= result.length <= request.lengths.high

  // A hiker ends up back at the start, reaches no junction twice, and never meets a closure.
  claim result.junctions.size >= 2 and result.junctions.first() == result.junctions.last()
  claim every later in 1..result.junctions.size, earlier in 1..later {
    result.junctions[earlier] != result.junctions[later]
  }

  claim every at in result.trails { not request.network.trails[at].is_closed }
  claim every at in result.junctions { not request.network.junctions[at].is_closed }

  // Nor is it a walk that they've done, or more familiar than they allowed.
  claim every walked in request.log.walks { not are_same_trails(walked, result.trails) }
  claim request.familiar_length(result.trails) <= request.max_familiar

  // If they drive, it begins at a car park.
  claim request.network.car_parks.is_empty() or request.network.car_parks.has(result.junctions[0])

  Request { network, lengths, log, .. } = request
  (junctions, trails) = follow(network, loop_trails)
  walk = Walk { junctions, trails, length: trails.sum(at => network.trails[at].length) }
  if not is_one_loop(network, walk) { panic("the trails aren't one loop") }
  if not avoids_closures(network, walk) { panic("the loop uses something that's closed") }
  if not passes_every_place(network, walk) { panic("the loop misses a place that it must pass") }
  if not has_allowed_start(network, walk) { panic("the loop doesn't start at a car park") }
  if not is_in_range(lengths, walk) { panic("the loop's length isn't in the range") }
  if log.has(walk.trails) { panic("the loop is in the log") }
  if not is_fresh_enough(request, walk) { panic("the loop has too much familiar length") }
  walk
}

pub data LoggedLoop { start: Size, length: Int, familiar: Int }

// Returns the loops that would qualify if they weren't in the log.
pub fn logged_loops(request: Request) -> List<LoggedLoop> {
  Request { network, lengths, log, .. } = request
  log.walks.filter_map(used => {
    // If the trails aren't a loop, following them may take some twice, and the checks say so.
    (junctions, trails) = follow(network, used)
    walk = Walk { junctions, trails, length: used.sum(at => network.trails[at].length) }
    qualifies = is_in_range(lengths, walk)
      and is_one_loop(network, walk)
      and avoids_closures(network, walk)
      and passes_every_place(network, walk)
      and has_allowed_start(network, walk)
      and is_fresh_enough(request, walk)
    if not qualifies { return none }
    LoggedLoop {
      start: walk.junctions[0],
      length: walk.length,
      familiar: request.familiar_length(used),
    }
  })
}

// Returns text such as "gate -ridge-> summit -steps-> gate".
pub fn Walk.directions(self, network: Network) -> Text {
  var text = copy network.junctions[@junctions[0]].name
  for at, trail in @trails {
    text.add(" -{network.trails[trail].name}-> {network.junctions[@junctions[at + 1]].name}")
  }

  text
}

fn is_one_loop(network: Network, walk: Walk) -> Bool {
  stops = walk.junctions
  if walk.trails.is_empty() or stops.size != walk.trails.size + 1 { return false }
  for at, trail in walk.trails {
    if not joins(network.trails[trail], stops[at], stops[at + 1]) { return false }
  }

  stops.first() == stops.last() and has_no_repeats(stops[1..]) and has_no_repeats(walk.trails)
}

fn avoids_closures(network: Network, walk: Walk) -> Bool {
  walk.trails.all(at => not network.trails[at].is_closed)
    and walk.junctions.all(at => not network.junctions[at].is_closed)
}

fn passes_every_place(network: Network, walk: Walk) -> Bool {
  Set.of(walk.junctions).has_all(network.required_junctions)
    and Set.of(walk.trails).has_all(network.required_trails)
}

fn has_allowed_start(network: Network, walk: Walk) -> Bool {
  network.car_parks.is_empty() or network.car_parks.has(walk.junctions[0])
}

fn is_in_range(lengths: Window, walk: Walk) -> Bool { lengths.low <= walk.length <= lengths.high }

fn is_fresh_enough(request: Request, walk: Walk) -> Bool {
  request.familiar_length(walk.trails) <= request.max_familiar
}

fn joins(trail: Trail, a: Size, b: Size) -> Bool {
  (trail.from == a and trail.to == b) or (trail.from == b and trail.to == a)
}

fn has_no_repeats(items: [Size]) -> Bool {
  claim if result {
    every later in 0..items.size, earlier in 0..later { items[earlier] != items[later] }
  }

  var seen = Set<Size>()
  for item in items {
    if not seen.add(item) { return false }
  }

  true
}

// Returns the junctions and trails that are met by taking as many steps as there are trails.
fn follow(network: Network, loop_trails: [Size]) -> (List<Size>, List<Size>) {
  // This has each junction's first and last trail, which on a loop are all of them.
  var trails_at = Map<Size, (Size, Size)>()
  for at in loop_trails.sorted() {
    for end in [network.trails[at].from, network.trails[at].to] {
      trails_at.get_or_insert(end, (at, at)).1 = at
    }
  }

  lowest = trails_at.keys().min() else panic("a loop has a trail")
  preferred = network.car_parks.keys() + network.required_junctions.keys()
  var here = preferred.first_where(at => trails_at.has(at)) else lowest
  var junctions: List<Size> = [here], trails = List<Size>()
  for _ in loop_trails {
    (first, last) = trails_at[here]
    trail = if trails.last() == first { last } else { first }
    here = network.trails[trail].other_end(here)
    trails.push(trail)
    junctions.push(here)
  }

  (junctions, trails)
}
