import ./model { Park, Track, necklaces }

fn census_of(park: Park, bytes: Int = 1 << 30) -> Census {
  Census.of(Network.parse(park.text()), Budget { bytes_left: bytes })
}

fn expected_census(park: Park) -> Census {
  lengths = park.loops().map(found => found.length).sorted()
  rows = Set.of(lengths).map(length => Row { length, count: u64(lengths.count(n => n == length)) })
  Census { rows, total: u64(lengths.size) }
}

test "the counts are those of trying every walk" (seed: u64) {
  park = model.random_park(seed)
  expect census_of(park) == expected_census(park)
}

test "a small budget gives a refusal or the whole answer" (seed: u64) {
  park = model.random_park(seed)
  var bytes = 0
  loop {
    census = census_of(park, bytes) catch Refusal(refusal) {
      expect refusal == :out_of_memory and bytes < 1 << 20
      bytes += bytes / 2 + 64
      continue
    }

    expect census == expected_census(park)
    return
  }
}

test "huge counts are exact" {
  expect census_of(necklaces([62, 61], 1)).rows == [
    Row { length: 2, count: 123 },
    Row { length: 61, count: 1 << 61 },
    Row { length: 62, count: 1 << 62 },
  ]
}

test "an overflow is reported, whether it's in one length, across lengths or across blocks" {
  expect census_of(necklaces([each(63, 64, 65, 130)], each(1, 2))) fails :overflow
  expect census_of(necklaces([62, 62], 1)) fails :overflow
}

test "the longest possible lengths are exact" {
  longest = Int.max_value()
  trails = [1, 0, longest - 1].map(length => Track { from: 0, to: 1, length })
  expect census_of(Park { junction_count: 2, trails }).rows.map(row => row.length)
    == [1, longest - 1, longest]
}
