import ./diary
import ./histogram { Window, any_length }
import ./model { Loop, Park }
import ./plain_search { PlainSearch }
import ./requests { network_of, plenty, request_of }

fn drawn(park: Park, wanted: Int, seed: u64, lengths: Window = any_length) -> List<Loop> {
  drawn_for(request_of(park, diary.blank, lengths), wanted, seed)
}

fn drawn_for(request: Request, wanted: Int, seed: u64) -> List<Loop> {
  walks_for(request, wanted, seed, plenty)
    .map(walk => Loop { trails: model.trail_bits(walk.trails), length: walk.length })
}

fn walks_for(request: Request, wanted: Int, seed: u64, limit: Budget) -> List<Walk> {
  var rng = random.new(seed)
  draw = Draw(request, wanted, edit rng, limit)
  List.filled_by(draw.suggestion_count(), at => draw.suggestion(request, at))
}

// So each loop has exactly one rank, and is as likely as any other.
test "drawing every rank gives each qualifying loop once" (seed: u64) {
  park = model.random_park(seed)
  expect drawn(park, Int.max_value(), seed).sorted_by(found => found.trails) == park.loops()
}

test "drawing every rank in a range gives each of its loops once" (seed: u64) {
  park = model.random_park(seed)
  (low, high) = model.random_range(park.loops(), seed)
  expect drawn(park, Int.max_value(), seed, Window { low, high }).sorted_by(found => found.trails)
    == park.loops().filter(found => low <= found.length <= high)
}

// Fewer descents ask for fewer forks and lengths, which mustn't change where a rank leads.
test "a rank leads to the same loop whatever else is drawn" (seed: u64) {
  park = model.random_park(seed)
  (low, high) = model.random_range(park.loops(), seed)
  everything = drawn(park, Int.max_value(), seed, Window { low, high })
  for wanted in 0..=3 {
    expect drawn(park, wanted, seed, Window { low, high }) == everything.first_items(wanted)
  }
}

test "each ordered pair of different ranks is drawn about as often" {
  var rng = random.new(1), times = Map<List<Int>, Int>()
  for _ in 0..20_000 { times.increment(distinct_ranks(2, 5, edit rng)) }

  // Each is expected 1,000 times, and this allows four standard deviations.
  expect times.size == 20
  expect times.all((pair, count) => pair[0] != pair[1] and (count - 1000).abs() < 124)
}

test "more suggestions than fit in memory are refused" {
  expect drawn(model.necklaces([62], 1), each(1 << 30, Int.max_value()), 0) fails :out_of_memory
}

test "a draw ends even if its spare layers leave no room to use them" {
  set_time_limit(120s)
  park = Park { ..model.tangle(136, 9, 9), required: ["j43"] }
  request = request_of(park, diary.blank, Window { low: 0, high: 14 })
  expect walks_for(request, 3, 1, Budget { bytes_left: 180_224 })
    == walks_for(request, 3, 1, plenty)
  expect walks_for(request, 3, 1, Budget { bytes_left: 178_176 }) fails :out_of_memory
}

test "nothing is drawn after an overflow" {
  expect drawn(model.necklaces([62, 62], 1), 1, 0) fails :overflow
}

fn expect_plain_answers(park: Park, seed: u64) {
  network = network_of(park)
  plain = PlainSearch(network)
  (low, high) = model.random_range(plain.lengths().map(length => Loop { trails: 0, length }), seed)
  shortest_few = Window { low: 0, high: plain.lengths().get(3) else 0 }
  for window in [any_length, shortest_few, Window { low: 0, high: low }, Window { low, high }] {
    lengths = plain.lengths().filter(length => window.low <= length <= window.high)
    request = Request { network, lengths: window }
    found = census.Census.of(request, plenty)
    expect found.rows.map(row => (row.value, Int(row.count)))
      == lengths.map(length => (length, plain.count(length)))

    groups: List<Int?> = if window == any_length {
      [none]
    } else {
      lengths.map(length => some(length))
    }

    var rng = random.new(seed), same_rng = random.new(seed)
    wanted = [1, 5, 100][seed % 3]
    draw = Draw(request, wanted, edit rng, plenty)
    ranks = distinct_ranks(min(wanted, Int(found.total)), Int(found.total), edit same_rng)
    expect draw.total == found.total
    expect List.filled_by(
      draw.suggestion_count(),
      at => draw.suggestion(request, at).trails.sorted(),
    ) == ranks.map(rank => plain.loop_at(rank, groups))
  }
}

test "a seed draws the loops that the plain search gives those ranks" (seed: u64) {
  expect_plain_answers(model.random_park(seed), seed)
}

test "a seed draws the plain search's loops in a park with many bands" {
  set_time_limit(120s)
  seed = u64(each(0..8))
  var park = model.tangle(seed, 6, 4)
  if seed >= 4 {
    park.required = [["j3"], ["j14"], ["t9"], ["j0"]][seed % 4].map(name => copy name)
  }

  expect_plain_answers(park, seed)
}

test "a seed draws the plain search's loops with many places to pass" (seed: u64) {
  set_time_limit(120s)
  expect_plain_answers(model.tight_request(seed, 5, 4).0, seed)
}

test "a draw works when no route lasts until the last band" {
  seed: u64 = 15_221_128_883_379_433_513
  expect_plain_answers(model.random_park(seed), seed)
}

test "a few short loops can be drawn beside a tangle that's too wide to search" {
  var park = model.grid(2, 3)
  park.junction_count += 17
  for from in 6..23 {
    for to in 4..from { park.trails.push(model.Track { from, to, length: 100 }) }
  }

  park.required = ["j0"]
  expect drawn(park, 9, 0, Window { low: 0, high: 9 }).map(found => found.length).sorted() == [4, 6]
  expect drawn(park, 9, 0) fails :too_wide
}

test "trails that are out of reach change no answer, however tangled they are" (seed: u64) {
  park = model.random_park(seed)
  (low, high) = model.random_range(park.loops(), seed)
  expected = park.loops().filter(found => low <= found.length <= high)

  // Without a place to pass, a trail is only out of reach if it's too long by itself.
  wider = park.in_wilderness(if park.required.is_empty() { high + 1 } else { high / 2 + 1 })
  request = Request { network: network_of(wider), lengths: Window { low, high } }
  counted = census.Census.of(request, plenty)
  expect counted.rows.flat_map(row => List.filled(Int(row.count), row.value))
    == expected.map(found => found.length).sorted()
  expect drawn(wider, Int.max_value(), seed, Window { low, high }).sorted_by(found => found.trails)
    == expected
}

fn expect_each_fresh_loop_once(park: Park, seed: u64) {
  past = diary.random_diary(park, seed)
  (low, high) = each((0, Int.max_value()), model.random_range(park.loops(), seed))
  request = request_of(park, past, Window { low, high })
  everything = drawn_for(request, Int.max_value(), seed)
  expect everything.sorted_by(found => found.trails)
    == past.fresh_loops(park).filter(found => low <= found.length <= high)
  for wanted in 0..=3 {
    expect drawn_for(request, wanted, seed) == everything.first_items(wanted)
  }
}

test "with a log, drawing every rank gives each fresh loop once, and fewer begin alike" (
  seed: u64,
) {
  expect_each_fresh_loop_once(model.random_park(seed), seed)
}

// Logs the loops that a seed draws first.
fn after_walking(park: Park, walks: Int, seed: u64) -> Request {
  var request = request_of(park, diary.blank, any_length), rng = random.new(seed)
  draw = Draw(request, walks, edit rng, plenty)
  lines =
    List.filled_by(walks, at => "0 {draw.suggestion(request, at).directions(request.network)}")
  request.log.add(lines.join("\n"), request.network, 0)
  request
}

test "the last fresh loops are found behind thousands of logged ones, in little memory" {
  set_time_limit(120s)
  park = model.grid(5, 5)
  request = after_walking(park, 9346, 1)
  expect drawn_for(request, 5, 1) == drawn(park, 9349, 1)[9346..]
  var rng = random.new(2)
  expect Draw(request, 5, edit rng, Budget { bytes_left: 1 << 18 }).total == 3
}

test "each ordered pair of fresh loops is drawn about as often" {
  set_time_limit(120s)
  request = after_walking(model.necklaces([2, 3], 2), 14, 1)
  var times = Map<List<Loop>, Int>()
  for seed in 0..3000 { times.increment(drawn_for(request, 2, u64(seed))) }

  // Three of the 17 loops are left. Each pair is expected 500 times, within four deviations.
  expect times.size == 6 and times.all((_, count) => (count - 500).abs() < 82)
}

test "a limit on familiar length holds through many bands" {
  set_time_limit(120s)
  seed = u64(each(0..12))
  park = model.tangle(seed, 5, 4)
  past = diary.random_diary(park, seed)
  (low, high) = each((0, Int.max_value()), model.random_range(park.loops(), seed))
  request = request_of(park, past, Window { low, high })
  everything = drawn_for(request, Int.max_value(), seed)
  expect everything.sorted_by(found => found.trails)
    == past.fresh_loops(park).filter(found => low <= found.length <= high)
  expect drawn_for(request, 2, seed) == everything.first_items(2)
}

test "with car parks, each fresh loop that passes any is drawn once, and fewer begin alike" (
  seed: u64,
) {
  expect_each_fresh_loop_once(model.random_park(seed).with_car_parks(seed), seed)
}

test "a suggestion starts at its first car park, and leaves by the trail that was declared first" (
  seed: u64,
) {
  park = model.random_park(seed).with_car_parks(seed)
  request = request_of(park, diary.blank, any_length)
  var rng = random.new(seed)
  draw = Draw(request, Int.max_value(), edit rng, plenty)
  expect Int(draw.total) == park.loops().size
  for at in 0..draw.suggestion_count() {
    walk = draw.suggestion(request, at)
    stops = walk.junctions.map(junction => "j{junction}")
    expect park.car_parks.first_where(name => stops.has(name)) == stops[0]
    expect walk.trails[0] <= walk.trails[walk.trails.size - 1]
  }
}

test "a loop is no likelier for passing two car parks, or for being a car park's only one" {
  set_time_limit(120s)

  // j0 has three loops, two of which pass j1. j1 has one more, and so does j4.
  park = Park { ..model.joined(5, "0-1 1-2 0-2 0-2 1-3 1-3 4-4"), car_parks: ["j4", "j0", "j1"] }
  request = request_of(park, diary.blank, any_length)
  var times = Map<List<Loop>, Int>()
  for seed in 0..4000 { times.increment(drawn_for(request, 2, u64(seed))) }

  // Each ordered pair is expected 200 times, within four deviations.
  expect times.size == 20 and times.all((_, count) => (count - 200).abs() < 56)
}

test "nothing is drawn if the car parks' loops overflow together" {
  park = model.necklaces([62, 62], 1)
  on_one_ring = request_of(Park { ..park, car_parks: ["j1", "j2", "j3"] }, diary.blank, any_length)
  var rng = random.new(0)
  expect Draw(on_one_ring, 1, edit rng, plenty).total == (1 << 62) + 4
  expect drawn(Park { ..park, car_parks: ["j1", "j62"] }, 1, 0) fails :overflow
}
