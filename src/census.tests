import ./diary { Diary, Route }
import ./histogram { Window }
import ./model { Park, Track, necklaces }
import ./requests { network_of, plenty, request_of }

fn census_of(
  park: Park,
  lengths: Window = histogram.any_length,
  budget: Budget = plenty,
) -> Census {
  Census.of(Request { network: network_of(park), lengths }, budget)
}

fn expected_census(park: Park) -> Census { census_with(park.loops().map(found => found.length)) }

fn census_with(unsorted: [Int]) -> Census {
  lengths = unsorted.sorted()
  rows = Set.of(lengths)
    .map(length => Row { value: length, count: u64(lengths.count(n => n == length)) })
  Census { rows, total: u64(lengths.size) }
}

test "the counts are those of trying every walk" (seed: u64) {
  park = model.random_park(seed)
  expect census_of(park) == expected_census(park)
}

test "a small budget gives a refusal or the whole answer" (seed: u64) {
  park = model.random_park(seed)
  var bytes = 0
  loop {
    census = census_of(park, budget: Budget { bytes_left: bytes }) catch Refusal(refusal) {
      expect refusal == :out_of_memory and bytes < 1 << 20
      bytes += bytes / 2 + 64
      continue
    }

    expect census == expected_census(park)
    return
  }
}

test "huge counts are exact" {
  expect census_of(necklaces([62, 61], 1)).rows == [
    Row { value: 2, count: 123 },
    Row { value: 61, count: 1 << 61 },
    Row { value: 62, count: 1 << 62 },
  ]
}

test "an overflow is reported, whether it's in one length, across lengths or across blocks" {
  expect census_of(necklaces([each(63, 64, 65, 130)], each(1, 2))) fails :overflow
  expect census_of(necklaces([62, 62], 1)) fails :overflow
}

test "the longest possible lengths are exact" {
  longest = Int.max_value()
  trails = [1, 0, longest - 1].map(length => Track { from: 0, to: 1, length })
  expect census_of(Park { junction_count: 2, trails }).rows.map(row => row.value)
    == [1, longest - 1, longest]
}

test "a range keeps just the rows that are in it" (seed: u64) {
  park = model.random_park(seed)
  (low, high) = model.random_range(park.loops(), seed)
  rows = expected_census(park).rows.filter(row => low <= row.value <= high)
  expect census_of(park, Window { low, high }) == Census { rows, total: rows.sum(row => row.count) }
}

test "an overflow outside the range doesn't matter" {
  park = necklaces([100], 2)
  expect census_of(park, Window { low: 198, high: 999 }).rows.map(row => row.count)
    == [4950, 100, 1]
  expect census_of(park, Window { low: 150, high: 150 }) fails :overflow
}

// The totals are sequence A140517 of the On-Line Encyclopedia of Integer Sequences.
test "square grids have their published numbers of loops" {
  for at, total in [1, 13, 213, 9349, 1_222_363, 487_150_371] {
    expect Int(census_of(model.grid(at + 2, at + 2)).total) == total
  }
}

test "a block's only loop is left out if it's not in the range" {
  ring = Park { junction_count: 1, trails: [Track { from: 0, to: 0, length: 5 }] }
  expect census_of(ring, each(Window { low: 0, high: 4 }, Window { low: 6, high: 20 })).total == 0
}

test "the four blocks around a trailhead are counted in a town that's too wide to search" {
  var town = model.grid(17, 17)
  town.required = ["j144"]
  expect census_of(town, Window { low: 0, high: 4 }).rows == [Row { value: 4, count: 4 }]
}

test "thousands of trails that are too long change no count" {
  park = model.look_alike_searches()
  without_them = census_of(Park { ..park, trails: park.trails.filter(track => track.length == 1) })
  expect without_them.total == 4633
  expect census_of(park, Window { low: 0, high: 99 }) == without_them
}

fn expect_fresh_counts(park: Park, seed: u64) {
  past = diary.random_diary(park, seed)
  (low, high) = each((0, Int.max_value()), model.random_range(park.loops(), seed))
  fresh = past.fresh_loops(park).filter(found => low <= found.length <= high)
  request = request_of(park, past, Window { low, high })
  expect Census.of(request, plenty) == census_with(fresh.map(found => found.length))
  expect Census.of(request, plenty, by_familiar: true)
    == census_with(fresh.map(found => past.familiar_length(park, found)))
}

test "with a log, the counts are those of the loops that are still fresh" (seed: u64) {
  expect_fresh_counts(model.random_park(seed), seed)
}

test "taking away logged loops doesn't turn an overflow into a wrong count" {
  around = [0, 1].map(side => Route { start: 0, trails: List.filled_by(70, at => 2 * at + side) })
  past = Diary { routes: around, recent: 0 }
  request = request_of(necklaces([70], 1), past, Window { low: 70, high: 70 })
  expect Census.of(request, plenty, by_familiar: each(false, true)) fails :overflow
}

test "a very long walk that isn't a loop takes nothing away" {
  var park = model.joined(3, "0-1 1-2 1-2")
  park.trails[0].length = 1 << 62
  past = Diary { routes: [Route { start: 0, trails: [0, 1, 2] }], recent: 1 }
  expect Census.of(request_of(park, past, histogram.any_length), plenty) == census_with([2])
  spur = Diary { routes: [Route { start: 0, trails: [0, 1] }], recent: 1 }
  expect Census.of(request_of(park, spur, histogram.any_length), plenty) == census_with([2])
}

test "loops that are too familiar never cause an overflow" {
  shorter_sides = Route { start: 0, trails: List.filled_by(100, at => 2 * at) }
  past = Diary { routes: [shorter_sides], recent: 1, max_familiar: 2 }
  lengths = each(histogram.any_length, Window { low: 0, high: 999 })
  expect Census.of(request_of(necklaces([100], 2), past, lengths), plenty).rows
      .map(row => row.count)
    == [100, 4950, 100, 1]
  expect Census.of(
    request_of(necklaces([100], 2), Diary { ..past, max_familiar: 50 }, lengths),
    plenty,
  ) fails :overflow
}

fn census_from(
  car_parks: List<Text>,
  park: Park,
  lengths: Window = histogram.any_length,
) -> Census {
  Census.of(request_of(Park { ..park, car_parks }, diary.blank, lengths), plenty)
}

test "with car parks, each fresh loop that passes any is counted once" (seed: u64) {
  expect_fresh_counts(model.random_park(seed).with_car_parks(seed), seed)
}

test "naming another car park, first or last, lowers no count" (seed: u64) {
  park = model.random_park(seed).with_car_parks(seed)
  another: List<Text> = ["j{seed % u64(park.junction_count)}"]
  more = census_from(each(another + park.car_parks, park.car_parks + another), park)
  for row in census_from(park.car_parks, park).rows {
    expect more.rows.any(other => other.value == row.value and other.count >= row.count)
  }
}

test "a car park at every junction gives every loop" (seed: u64) {
  park = model.random_park(seed)
  expect census_from(List.filled_by(park.junction_count, at => "j{at}"), park) == census_of(park)
}

test "an overflow is judged on the car parks' loops together, with each counted once" {
  expect census_from(["j1", "j2", "j3"], necklaces([62, 62], 1)).total == (1 << 62) + 4
  expect census_from(["j1", "j62"], necklaces([62, 62], 1)) fails :overflow
}
