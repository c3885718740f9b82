// A trail network, and the text that describes one.

pub type Length = Int where it >= 0

pub data Junction { name: Text, is_closed: Bool = false }

// `from` and `to` are positions in the network's junctions. A trail can be walked either way.
pub data Trail { name: Text, from: Size, to: Size, length: Length, is_closed: Bool = false }

type Place = junction(Size) | trail(Size)

pub type Network {
  pub readonly junctions: List<Junction> = [],
  pub readonly trails: List<Trail> = [],
  pub readonly required_junctions: Set<Size> = Set(),
  pub readonly required_trails: Set<Size> = Set(),
  pub readonly car_parks: Set<Size> = Set(),  // junctions, in the order that they were named
  places: Map<Text, Place> = Map(),
  total_length: Length = 0,  // Since this fits in an Int, so does the length of any route.
}

// What can be wrong with a line of a network, or of a log.
pub type Mistake =
  | not_text
  | odd_line_break
  | unknown_keyword(Text)
  | no_names(Text)
  | bad_trail
  | bad_length(Text)
  | too_long
  | name_taken(Text)
  | unknown_junction(Text)
  | unknown_trail(Text)
  | unknown_place(Text)
  | bad_walk
  | not_joined(trail: Text, from: Text, to: Text)

pub fn Mistake.message(self) -> Text {
  match self {
    :not_text => "expected UTF-8 text with no control characters"
    :odd_line_break => "found a line break that isn't LF or CR LF"
    :unknown_keyword(word) => "expected junction, trail, close or pass, but found {word}"
    :no_names(keyword) => "expected a name after {keyword}"
    :bad_trail => "expected trail NAME FROM TO LENGTH"
    :bad_length(word) => "expected a whole number below 2^63 as the length, but found {word}"
    :too_long => "the trails' lengths add up to 2^63 or more"
    :name_taken(name) => "there's already a junction or a trail named {name}"
    :unknown_junction(name) => "no junction named {name} has been declared"
    :unknown_trail(name) => "no trail named {name} has been declared"
    :unknown_place(name) => "no junction or trail named {name} has been declared"
    :bad_walk => "expected a whole number and a route, such as 900 gate -creek-> lake"
    :not_joined(trail, from, to) => "the trail {trail} doesn't join {from} and {to}"
  }
}

pub data BadLine { number: Int, mistake: Mistake }

pub fn BadLine.message(self) -> Text { "line {@number}: {@mistake.message()}" }

pub fn Network.parse(text: [u8]) -> Network {
  var network = Network {}
  each_line(text, words => network.add_line(words[0], words[1..]))
  network
}

// Visits the words of each line that has any, apart from its comment.
pub fn each_line(text: [u8], visit: fn([Str]) fails Mistake) {
  var number = 0
  for line in (text.strip_prefix("\u{feff}") else text).split('\n') {
    number += 1
    {
      words = words_of(line)
      if not words.is_empty() { visit(words) }
    } catch mistake {
      fail BadLine { number, mistake }
    }
  }
}

pub fn Network.close(edit self, name: Str) {
  match @place_named(name) {
    :junction(at) => @junctions[at].is_closed = true
    :trail(at) => @trails[at].is_closed = true
  }
}

pub fn Network.must_pass(edit self, name: Str) {
  match @place_named(name) {
    :junction(at) => @required_junctions.add(at)
    :trail(at) => @required_trails.add(at)
  }
}

pub fn Network.add_car_park(edit self, name: Str) {
  // The earlier car parks stay, and nothing more is barred to them.
  claim every earlier in old @car_parks, junction: Size {
    @car_parks.has(earlier)
      and @is_barred(junction, earlier) == (old self).is_barred(junction, earlier)
  }

  @car_parks.add(@junction_named(name))
}

// The loops are searched from each car park in turn. Without any, there's one search, from none.
pub fn Network.starts(self) -> List<Size?> {
  if @car_parks.is_empty() { [none] } else { @car_parks.map(junction => some(junction)) }
}

// A loop belongs to the first car park that's on it, so those are barred to the ones named later.
pub fn Network.is_barred(self, junction: Size, car_park: Size?) -> Bool {
  own = car_park else return false
  @car_parks.position(junction) is some(other)
    and @car_parks.position(own) is some(turn)
    and other < turn
}

// Of two car parks on a loop, just one is barred to the other, so only one of them counts it.
pub proof fn one_car_park_gives_way(network: Network, a: Size, b: Size) {
  require network.car_parks.has(a), network.car_parks.has(b)
  claim Int(network.is_barred(a, b)) + Int(network.is_barred(b, a)) == Int(a != b)
}

pub fn Network.is_open(self, trail: Trail) -> Bool {
  not (trail.is_closed or @junctions[trail.from].is_closed or @junctions[trail.to].is_closed)
}

pub fn Trail.other_end(self, junction: Size) -> Size {
  if junction == @from { @to } else { @from }
}

fn words_of(line: [u8]) -> List<Str> {
  text = line.utf8() else fail Mistake.not_text

  // A comment would hide what looks like the next line.
  if text.trim().chars.any(c => is_line_break(c)) { fail Mistake.odd_line_break }

  var words = text.words().list()
  if words.find_where(word => word.starts_with("#")) is some(comment) { words.truncate(comment) }
  if words.any(word => word.chars.any(c => c.is_unsafe_to_print())) { fail Mistake.not_text }
  words
}

fn Network.add_line(edit self, keyword: Str, names: [Str]) {
  match keyword {
    "junction" | "close" | "pass" if names.is_empty() => fail Mistake.no_names(keyword)
    "junction" => for name in names { @add_junction(name) }
    "trail" => @add_trail(names)
    "close" => for name in names { @close(name) }
    "pass" => for name in names { @must_pass(name) }
    else => fail Mistake.unknown_keyword(keyword)
  }
}

fn is_line_break(c: Char) -> Bool { c is '\n'..='\r' | '\u{85}' | '\u{2028}' | '\u{2029}' }

fn Network.add_junction(edit self, name: Str) {
  @declare(name, :junction(@junctions.size))
  @junctions.push(Junction { name })
}

fn Network.add_trail(edit self, words: [Str]) {
  [name, from, to, digits] = words else fail Mistake.bad_trail
  length = parse_length(digits) else fail Mistake.bad_length(digits)
  trail = Trail { name, from: @junction_named(from), to: @junction_named(to), length }
  @total_length = @total_length.checked_add(length) else fail Mistake.too_long
  @declare(name, :trail(@trails.size))
  @trails.push(trail)
}

fn parse_length(digits: Str) -> Length? { Length.of(try digits.to_int()) }

fn Network.declare(edit self, name: Str, place: Place) {
  if @places.has(name) { fail Mistake.name_taken(name) }
  @places[name] = place
}

fn Network.place_named(self, name: Str) -> Place {
  @places.get(name) else fail Mistake.unknown_place(name)
}

pub fn Network.junction_named(self, name: Str) -> Size {
  some(:junction(at)) = @places.get(name) else fail Mistake.unknown_junction(name)
  at
}

pub fn Network.trail_named(self, name: Str) -> Size {
  some(:trail(at)) = @places.get(name) else fail Mistake.unknown_trail(name)
  at
}
