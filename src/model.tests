// Small random parks, and the slow, obvious way to find their loops. It calls none of the program.
import random

pub data Track { from: Int, to: Int, length: Int }

// Junction 3 is named j3, and trail 3 is named t3.
pub data Park {
  junction_count: Int,
  trails: List<Track>,
  closed: List<Text> = [],
  required: List<Text> = [],
  car_parks: List<Text> = [],
}

// A loop is its set of trails, with a bit for each, so it's the same loop in reverse.
pub data Loop { trails: u64, length: Int }

pub fn trail_bits(trails: [Size]) -> u64 { trails.sum(at => u64(1) << at) }

// It may have parallel trails, rings, spurs and separate parts. Its lengths may be equal, zero,
// close together, multiples of one unit or far apart.
pub fn random_park(seed: u64) -> Park {
  var rng = random.new(seed)
  junction_count = rng.between(1, 9)
  (shortest, longest, unit) =
    [(1, 1, 1), (0, 3, 1), (1, 30, 1), (1, 9, 50), (1, 1 << 50, 1)][rng.below(5)]
  trails = List.filled_by(junction_count + rng.below(10), _ => Track {
    from: rng.below(junction_count),
    to: rng.below(junction_count),
    length: unit * rng.between(shortest, longest),
  })

  names = List.filled_by(junction_count, at => "j{at}") + List.filled_by(trails.size, at => "t{at}")
  closed = rng.sample(names, [0, 0, 1, 2][rng.below(4)])
  required = rng.sample(names, [0, 0, 1, 1, 2, 3][rng.below(6)])
  Park { junction_count, trails, closed, required }
}

// Names up to four car parks, which may be closed, required or named twice.
pub fn Park.with_car_parks(self, seed: u64) -> Park {
  var rng = random.stream(seed, 4)
  Park {
    ..self,
    car_parks: List.filled_by(rng.between(1, 4), _ => "j{rng.below(@junction_count)}"),
  }
}

pub fn Park.text(self) -> Text {
  var text = ""
  for at in 0..@junction_count { text.add("junction j{at}\n") }
  for at, track in @trails {
    text.add("trail t{at} j{track.from} j{track.to} {track.length}\n")
  }

  for name in @closed { text.add("close {name}\n") }
  for name in @required { text.add("pass {name}\n") }
  text
}

// Tries every walk from every junction.
pub fn Park.loops(self, max_length: Int = Int.max_value()) -> List<Loop> {
  var found = Set<Loop>()
  for start in 0..@junction_count {
    @explore(start, start, [], Loop { trails: 0, length: 0 }, max_length, edit found)
  }

  found.keys().sorted_by(loop_found => loop_found.trails)
}

fn Park.explore(
  self,
  start: Int,
  here: Int,
  passed: List<Text>,
  so_far: Loop,
  max_length: Int,
  edit found: Set<Loop>,
) {
  for at, track in @trails {
    if track.from != here and track.to != here { continue }
    next = track.from + track.to - here
    if next < start { continue }  // That loop was found from its lowest junction.
    if track.length > max_length - so_far.length { continue }
    names: List<Text> = ["t{at}", "j{next}"]
    if names.any(name => passed.has(name) or @closed.has(name)) { continue }

    longer = Loop { trails: so_far.trails | (1 << at), length: so_far.length + track.length }
    if next != start {
      @explore(start, next, passed + names, longer, max_length, edit found)
    } else if @required.all(name => passed.has(name) or names.has(name)) {
      if @car_parks.is_empty() or @car_parks.any(name => passed.has(name) or names.has(name)) {
        found.add(longer)
      }
    }
  }
}

// A word such as 15-21 is a trail of length 1 from j15 to j21.
pub fn joined(junction_count: Int, pairs: Str) -> Park {
  trails = pairs.words().map(pair => {
    ends = pair.split('-').map(end => end.to_int() else panic("an end is a number"))
    Track { from: ends[0], to: ends[1], length: 1 }
  })

  Park { junction_count, trails }
}

// A rectangle of junctions, with a trail of length 1 between each pair of neighbors.
pub fn grid(rows: Int, columns: Int) -> Park {
  var trails = List<Track>()
  for at in 0..rows * columns {
    if at % columns > 0 { trails.push(Track { from: at - 1, to: at, length: 1 }) }
    if at >= columns { trails.push(Track { from: at - columns, to: at, length: 1 }) }
  }

  Park { junction_count: rows * columns, trails }
}

// A grid with too many loops to try every walk. A few trails are missing, doubled or diagonal, and
// they come in any order.
pub fn tangle(seed: u64, rows: Int, columns: Int) -> Park {
  var rng = random.new(seed), park = grid(rows, columns)
  for at in columns + 1..park.junction_count {
    if rng.below(5) == 0 {
      park.trails.push(Track {
        from: at - [1, columns, columns + 1][rng.below(3)],
        to: at,
        length: 1,
      })
    }
  }

  (shortest, longest) = [(1, 1), (0, 9), (100, 400), (1, 5000)][seed % 4]
  for edit track in park.trails { track.length = rng.between(shortest, longest) }
  rng.shuffle(edit park.trails)
  park.closed = List.filled_by(rng.below(4), at => "t{at}")
  park
}

// A tangle with up to eight places to pass, which are all on one loop, and that loop's length. As a
// maximum, it leaves no slack to hide a distance that's too long.
pub fn tight_request(seed: u64, rows: Int, columns: Int) -> (Park, Int) {
  var rng = random.stream(seed, 2), park = Park { ..tangle(seed, rows, columns), closed: [] }
  if rng.below(3) == 0 {
    for edit track in park.trails { track.length = (track.length << 40) + rng.below(1 << 40) }
  }

  trails = List.filled_by(3, _ => park.wander(edit rng)).sorted_by(found => found.size)[2]
  names = trails.flat_map(at => ["t{at}", "j{park.trails[at].from}", "j{park.trails[at].to}"])
  park.required = rng.sample(names, min(rng.between(0, 8), names.size))
  (park, trails.sum(at => park.trails[at].length))
}

// Walks at random until it comes to a junction again, and returns the trails of that loop.
fn Park.wander(self, edit rng: random.Rng) -> List<Int> {
  var stops: List<Int> = [rng.below(@junction_count)], walked = List<Int>()
  loop {
    here = stops[walked.size]
    at = rng.below(@trails.size)
    track = @trails[at]
    if (track.from != here and track.to != here) or walked.has(at) { continue }

    walked.push(at)
    next = track.from + track.to - here
    if stops.find(next) is some(earlier) { return walked[earlier..] }
    stops.push(next)
  }
}

// Joins each junction twice to 17 more that are all joined to each other, so that the whole park is
// one block, and is too wide to search.
pub fn Park.in_wilderness(self, new_length: Int) -> Park {
  var park = Park { ..self, junction_count: @junction_count + 17 }
  for from in @junction_count..park.junction_count {
    for to in 0..from {
      if to >= @junction_count or from < @junction_count + 2 {
        park.trails.push(Track { from, to, length: new_length })
      }
    }
  }

  park
}

// Its long trails narrow the beam to two sweeps. Two searches then come to differ in just one
// junction each, and in costs that match those junctions' numbers.
pub fn look_alike_searches() -> Park {
  more = "0-19 0-19 1-3 2-3 4-5 6-7 8-10 8-11 9-10 11-12 11-13 12-14 14-15 14-16 14-16 17-18"
  var park = grid(1, 20)
  park.trails.extend(joined(20, more).trails)
  park.trails.grow_by(18_000, Track { from: 2, to: 3, length: 100 })
  park
}

// Blocks that meet at j0. Each is a ring whose every stretch has two trails, so a ring of n has 2^n
// loops that go around it, and n that don't.
pub fn necklaces(sizes: [Int], longer_length: Int) -> Park {
  var park = Park { junction_count: 1, trails: [] }
  for size in sizes {
    stops = [0] + List.filled_by(size - 1, at => park.junction_count + at)
    park.junction_count += size - 1
    for at, from in stops {
      for length in [1, longer_length] {
        park.trails.push(Track { from, to: stops[(at + 1) % size], length })
      }
    }
  }

  park
}

// Returns a range whose ends are at or next to the lengths of some of the loops.
pub fn random_range(loops: [Loop], seed: u64) -> (Int, Int) {
  var rng = random.stream(seed, 1)
  ends = [0, 1].map(_ => max((rng.choice(loops)?.length else 0) + rng.between(-1, 1), 0)).sorted()
  (ends[0], ends[1])
}
