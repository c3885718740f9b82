import random
import ./model

test "a network has junctions, trails, closures and places to pass" {
  network = Network.parse("""
    # A comment, and then a blank line.

    junction gate lake  # Two at once.
    junction café
    trail path#1 gate lake 120
    trail steps lake café 0
    trail ridge lake gate 7
    close ridge café
    pass lake path#1 lake
    """)
  expect network.junctions.map(junction => junction.name) == ["gate", "lake", "café"]
  expect network.trails[0] == Trail { name: "path#1", from: 0, to: 1, length: 120 }
  expect network.trails.map(trail => network.is_open(trail)) == [true, false, false]
  expect network.required_junctions.keys() == [1] and network.required_trails.keys() == [0]
}

test "a network that was saved on Windows is read" {
  expect Network.parse("\u{feff}junction a\r\ntrail t\ta a 5\r\n").trails[0].length == 5
}

fn mistake_in(line: [u8]) -> Mistake? {
  _ = Network.parse(concat(["junction a b\ntrail t a b 1\n", line])) catch bad {
    expect bad.number == 3
    return bad.mistake
  }

  none
}

test "each mistake is reported with its line" {
  expect mistake_in([0xff]) == :not_text
  expect mistake_in("junction \u{1b}[2J") == :not_text
  expect mistake_in("closed t") == :unknown_keyword("closed")
  expect mistake_in("close #t") == :no_names("close")
  expect mistake_in("trail u a b") == :bad_trail
  expect mistake_in("trail u a b 1 km") == :bad_trail
  expect mistake_in("trail u a b -1") == :bad_length("-1")
  expect mistake_in("trail u a b 1.5") == :bad_length("1.5")
  expect mistake_in("trail u a b 9223372036854775808") == :bad_length("9223372036854775808")
  expect mistake_in("trail u a b 9223372036854775807") == :too_long
  expect mistake_in("trail u a b 9223372036854775806") is none
  expect mistake_in("junction t") == :name_taken("t")
  expect mistake_in("trail a a b 1") == :name_taken("a")
  expect mistake_in("trail u a t 1") == :unknown_junction("t")
  expect mistake_in("pass c") == :unknown_place("c")
}

test "damaged text is refused, or read as a sound network" (position: u8, new_byte: u8?) {
  var text = copy "junction a b\ntrail t a b 12 # c\nclose t\npass a\n".bytes
  at = Int(position) % text.size
  if new_byte is some(byte) { text[at] = byte } else { text.truncate(at) }
  network = Network.parse(text) catch _ { return }
  expect network.trails.all(trail => max(trail.from, trail.to) < network.junctions.size)
}

// These are all of Unicode's line endings, and the two that a careless conversion makes.
const usual_endings: List<Text> = ["\n", "\r\n", "\r\r\n", "\n\r"]
const odd_endings: List<Text> = ["\r", "\u{b}", "\u{c}", "\u{85}", "\u{2028}", "\u{2029}"]

test "however its lines end, a network is read in full or refused" (seed: u64) {
  var rng = random.stream(seed, 1), text = ""
  plain = model.random_park(seed).text()
  lines = plain.lines()
  odd_line = rng.below(2 * lines.size)
  for at, line in lines {
    endings = if at == odd_line { odd_endings } else { usual_endings }
    text.add("{line}{["", " #", " # café ☕"][rng.below(3)]}{endings[rng.below(endings.size)]}")
  }

  network = Network.parse(text) catch bad {
    expect bad.number == odd_line + 1
    return
  }

  expect network == Network.parse(plain)
}
