// The past walks of all the logs, and the text that lists them.
import ./network { Mistake, Network }

// All that matters of a walk is its set of trails, which are positions in the network.
pub type Log {
  pub readonly walks: Set<List<Size>> = Set(),
  pub readonly familiar: Set<Size> = Set(),  // the trails of the recent walks
}
  claim every walk in @walks { is_ascending(walk) }

spec fn is_ascending(trails: [Size]) -> Bool { trails.strictly_sorted((a, b) => a < b) }

pub spec fn are_same_trails(a: [Size], b: [Size]) -> Bool {
  (every trail in a { b.has(trail) }) and (every trail in b { a.has(trail) })
}

pub fn Log.new() -> Log { Log {} }

// Adds one log's walks. Only its last few, as many as `recent`, make their trails familiar.
pub fn Log.add(edit self, text: [u8], park: Network, recent: Int) {
  var walk_count = 0, last_walks: List<Int?> = List.filled(park.trails.size, none)
  network.each_line(text, words => {
    if is_heading(words) { return }

    trails = trails_of_walk(words, park)
    for trail in trails { last_walks[trail] = walk_count }
    @walks.put(as_set(trails))
    walk_count += 1
  })

  for trail, last_walk in last_walks {
    if last_walk is some(number) and walk_count - number <= recent { @familiar.add(trail) }
  }
}

// Whether a walk used just these trails, in any order.
pub fn Log.has(self, trails: [Size]) -> Bool {
  claim result == any walk in @walks { are_same_trails(walk, trails) }

  set = as_set(trails)
  prove every walk in @walks {
    if are_same_trails(walk, trails) { walk == set }
  } by {
    same_members_sorted(walk, set, (a, b) => a < b)
  }

  @walks.has(set)
}

fn as_set(trails: [Size]) -> List<Size> {
  claim is_ascending(result) and are_same_trails(result, trails)

  var set = trails.sorted()
  set.dedup()
  set
}

// A draw begins with a line such as "3 of 1,234 loops (seed 5)".
fn is_heading(words: [Str]) -> Bool {
  [drawn, "of", total, "loop" | "loops", "(seed", last] = words else return false
  seed = last.strip_suffix(")") else return false
  is_number(drawn) and total.split(',').all(digits => is_number(digits)) and is_number(seed)
}

fn is_number(word: Str) -> Bool { not word.is_empty() and word.bytes.all(c => c.is_digit()) }

// Reads words such as "1400 gate -creek-> lake -boardwalk-> meadow".
fn trails_of_walk(words: [Str], park: Network) -> List<Size> {
  if words.size < 4 or words.size % 2 != 0 or not is_number(words[0]) { fail Mistake.bad_walk }

  var trails = List<Size>(), here = park.junction_named(words[1])
  for at in 2..words.size by 2 {
    name = name_in_arrow(words[at]) else fail Mistake.bad_walk
    (trail, next) = (park.trail_named(name), park.junction_named(words[at + 1]))
    ends = (park.trails[trail].from, park.trails[trail].to)
    if ends != (here, next) and ends != (next, here) {
      fail Mistake.not_joined(name, words[at - 1], words[at + 1])
    }

    trails.push(trail)
    here = next
  }

  trails
}

fn name_in_arrow(word: Str) -> Str? {
  name = try (try word.strip_prefix("-")).strip_suffix("->")
  if name.is_empty() { none } else { name }
}
