// Random logs for the model's parks, and the slow, obvious way to find which loops are still fresh
// and how familiar each is. It calls none of the program.
import random
import ./model { Loop, Park }

// `log` is the number of the log that it's in.
pub data Route { start: Int, trails: List<Int>, log: Int = 0 }

pub data Diary { routes: List<Route>, recent: Int, max_familiar: Int = Int.max_value() }

pub const blank = Diary { routes: [], recent: 0 }

// Its routes are loops that qualify or don't, from any start and in either direction, and walks
// that wander. Some go on for a few steps more, which may or may not add to their trails.
pub fn random_diary(park: Park, seed: u64) -> Diary {
  var rng = random.stream(seed, 3), routes = List<Route>()
  (open_loops, all_loops) =
    (park.loops(), Park { ..park, closed: [], required: [], car_parks: [] }.loops())
  for _ in 0..rng.below(9) {
    anywhere = u64(1) << rng.below(park.trails.size)
    trails = match rng.below(4) {
      0 => anywhere
      1 => rng.choice(all_loops)?.trails else anywhere
      else => rng.choice(open_loops)?.trails else anywhere
    }

    routes.push(route_along(park, trails, [0, 0, 1, 6][rng.below(4)], edit rng))
  }

  // Most limits are at or next to the familiar length of some loop.
  var past = Diary { routes, recent: [0, 1, 1, 2, 3, 99][rng.below(6)] }
  if rng.below(4) > 0 and rng.choice(open_loops) is some(found) {
    past.max_familiar = max(past.familiar_length(park, found) + rng.between(-1, 1), 0)
  }

  past
}

// Takes each of the trails, which are a loop or just one, and then some more steps at random.
fn route_along(park: Park, trails: u64, more_steps: Int, edit rng: random.Rng) -> Route {
  numbers = List.filled_by(park.trails.size, at => Int(at))
  var left = numbers.filter(at => trails >> at & 1 == 1)
  first = park.trails[left[rng.below(left.size)]]
  var route = Route { start: [first.from, first.to][rng.below(2)], trails: [] }, here = route.start
  for _ in 0..left.size + more_steps {
    ways = (if left.is_empty() { numbers } else { left }).filter(
      at => park.trails[at].from == here or park.trails[at].to == here
    )
    taken = ways[rng.below(ways.size)]
    left.retain(at => at != taken)
    route.trails.push(taken)
    here = park.trails[taken].from + park.trails[taken].to - here
  }

  route
}

// Puts each route in one of this many logs, some of which may stay empty.
pub fn Diary.dealt(self, log_count: Int, seed: u64) -> Diary {
  var rng = random.stream(seed, 5)
  Diary { ..self, routes: @routes.map(route => Route { ..route, log: rng.below(log_count) }) }
}

pub fn Diary.text(self, park: Park, log: Int = 0) -> Text {
  var text = ""
  for route in @routes.filter(each => each.log == log) {
    var here = route.start
    text.add("7 j{here}")
    for at in route.trails {
      here = park.trails[at].from + park.trails[at].to - here
      text.add(" -t{at}-> j{here}")
    }

    text.add("\n")
  }

  text
}

// Returns the loops that still qualify.
pub fn Diary.fresh_loops(self, park: Park) -> List<Loop> {
  park.loops().filter(found => {
    @routes.all(route => route.trail_bits() != found.trails)
      and @familiar_length(park, found) <= @max_familiar
  })
}

pub fn Diary.familiar_length(self, park: Park, found: Loop) -> Int {
  logs = Set.of(@routes.map(route => route.log))
  var length = 0
  for at, track in park.trails {
    is_familiar = logs.any(log => {
      @routes.filter(each => each.log == log).last_items(@recent).any(each => each.trails.has(at))
    })

    if is_familiar and found.trails >> at & 1 == 1 { length += track.length }
  }

  length
}

fn Route.trail_bits(self) -> u64 { Set.of(@trails).keys().sum(at => u64(1) << at) }
