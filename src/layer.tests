import ./checkpoints { Checkpoints, layers_in }
import ./descent { Descent }
import ./diary
import ./model
import ./requests { blocks_of, plenty, request_of }
import ./search { Row, Search }

fn searches_of(park: model.Park, max_length: Int) -> List<Search> {
  var budget = copy plenty
  request = request_of(park, diary.blank, Window { low: 0, high: max_length })
  blocks_of(park).map(block => Search.of(block, request, :by_length, edit budget))
}

fn Layer.bytes_held(self) -> Int {
  own_bytes = if @band == 0 { 0 } else { entry_bytes }
  @groups.sum(group => group.sum(entry => own_bytes + bytes_of(entry)))
}

// Counts and then descends. After each, the budget has to be short by just what's still held.
fn audited_rows(searched: Search, limit: Budget) -> List<Row> {
  var budget = copy limit
  (rows, layers) = searched.count(:any_way, 20, edit budget)
  without_rows = limit.bytes_left - search.row_bytes * rows.size
  expect layers_in(layers).all(kept => kept.bytes() == kept.bytes_held())
  expect budget.bytes_left == without_rows - layers_in(layers).sum(kept => kept.bytes())

  var descents = rows.last_items(20).map(row => Descent(row.count - 1, row.value / searched.unit))
  descent.finish(searched.diagram, edit descents, layers, searched.max_familiar, edit budget)
  expect budget.bytes_left == without_rows
  rows
}

test "layers give back just what they took from the budget" (seed: u64) {
  (park, max_length) = model.tight_request(seed, 5, 4)
  for searched in searches_of(park, each(max_length, Int.max_value())) {
    _ = audited_rows(searched, plenty)
  }
}

// These layers are large enough to share out. Near the limit, jobs outgrow their shares and resume.
test "layers give back what they took on all cores, and a tight budget changes no count" {
  set_time_limit(120s)
  searched =
    searches_of(model.tangle(2, 7, 7), Int.max_value()).sorted_by(one => -one.diagram.bands.size)[0]
  expected = audited_rows(searched, plenty)
  var too_little = 0, enough = 1 << 25
  while enough - too_little > enough / 50 {
    bytes = (too_little + enough) / 2
    rows = audited_rows(searched, Budget { bytes_left: bytes }) catch :out_of_memory {
      too_little = bytes
      continue
    }

    expect rows == expected
    enough = bytes
  }

  expect 8 * bytes_for_threads < too_little and enough < 1 << 25
}

test "layers that count familiar lengths give back just what they took" (seed: u64) {
  park = model.tangle(seed, 4, 3)
  request = request_of(park, diary.random_diary(park, seed), histogram.any_length)
  for block in blocks_of(park) {
    var budget = copy plenty
    _ = audited_rows(Search.of(block, request, :by_length, edit budget), plenty)
  }
}

test "descents that have only a count's budget give up layers, and find the same loops" {
  set_time_limit(120s)
  searched =
    searches_of(model.tangle(2, 6, 6), Int.max_value()).sorted_by(one => -one.diagram.bands.size)[0]
  var budget = copy plenty
  (rows, layers) = searched.count(:any_way, 200, edit budget)
  var bytes = 1 << 16
  while not is_enough_to_count(searched, bytes) { bytes += bytes / 16 }

  var tight = Budget { bytes_left: bytes }
  (same_rows, fewer_layers) = searched.count(:any_way, 200, edit tight)
  expect same_rows == rows and layers_in(fewer_layers).size < layers_in(layers).size
  expect audited_rows(searched, Budget { bytes_left: bytes }) == rows

  // A count is over once it has its rows, but a draw holds them while it descends.
  tight.refund(search.row_bytes * rows.size)
  expect loops_found(searched, rows, fewer_layers, tight)
    == loops_found(searched, rows, layers, budget)
}

fn is_enough_to_count(searched: Search, bytes: Int) -> Bool {
  var budget = Budget { bytes_left: bytes }
  _ = searched.count(:any_way, 0, edit budget) catch _ { return false }
  true
}

fn loops_found(
  searched: Search,
  rows: [Row],
  take layers: Checkpoints,
  take budget: Budget,
) -> List<List<Size>> {
  var descents = rows.map(row => Descent(row.count / 2, row.value / searched.unit))
  descent.finish(searched.diagram, edit descents, layers, searched.max_familiar, edit budget)
  descents.map(found => found.trails(searched.diagram))
}
