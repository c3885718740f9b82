// Counts a network's loops by length, or by familiar length.
import ./blocks
import ./counts { Count }
import ./limits { Budget, Refusal }
import ./request { Request }
import ./search { Listing, Row, Search }
import ./walk
import ./histogram

// The rows are in order of their values, and none has a count of zero.
pub data Census { rows: List<Row>, total: Count }

pub fn Census.of(request: Request, limit: Budget, by_familiar: Bool = false) -> Census {
  // An overflow is never passed off as a count.
  claim if succeeds {
    every row in result.rows { row.count < counts.overflow }
  }

  claim if succeeds {
    result.total == result.rows.sum(row => row.count) < counts.overflow
  }

  listing: Listing = if by_familiar { :by_familiar } else { :by_length }
  var rows = List<Row>()
  for car_park in request.network.starts() {
    rows = with_loops_from(car_park, rows, request, limit, listing)
  }

  // An overflow has to be found first, since taking loops from it would make it look exact.
  _ = exact_total(rows.map(row => row.count))
  logged = walk.logged_loops(request)
  take_away(logged.map(each => if by_familiar { each.familiar } else { each.length }), edit rows)
  Census { rows, total: exact_total(rows.map(row => row.count)) }
}

// Adds a car park's loops to those of the ones before it.
fn with_loops_from(
  car_park: Size?,
  take found: List<Row>,
  request: Request,
  limit: Budget,
  listing: Listing,
) -> List<Row> {
  var budget = copy limit
  budget.spend(search.row_bytes * found.size)
  for block in take blocks.to_search(request.network, car_park) {
    var scratch = copy budget
    searched = Search.of(block, request, listing, edit scratch)

    // If every length qualifies, an overflow can be found without any histograms.
    if request.lengths == histogram.any_length and request.max_familiar == Int.max_value() {
      _ = exact_total([searched.diagram.total()])
    }

    (more, _) = searched.count(listing, 0, edit scratch)
    budget.spend(search.row_bytes * more.size)
    found.append(more)
  }

  merged(found)
}

// Takes one loop from the row for each of these values.
fn take_away(values: [Int], edit rows: List<Row>) {
  claim rows.sum(row => row.count) == (old rows).sum(row => row.count) - values.size
  claim every row in rows { row.count > 0 }

  for value in values {
    edit row = rows[rows.partition_point(row => row.value < value)]
    if row.value != value { panic("a loop that qualifies has been counted") }
    row.count -= 1
  }

  rows.retain(row => row.count > 0)
}

pub fn exact_total(parts: [Count]) -> Count {
  claim fails == (parts.sum() >= counts.overflow)
  claim if succeeds { result == parts.sum() }

  total = counts.total(parts)
  if total == counts.overflow { fail Refusal.overflow }
  total
}

// Sorts the rows, and adds together those of the same value.
fn merged(take rows: List<Row>) -> List<Row> {
  rows.sort_by_int(row => row.value)
  var distinct = List<Row>()
  for row in rows {
    if edit distinct.last() is some(last) and last.value == row.value {
      last.count = counts.add(last.count, row.count)
    } else {
      distinct.push(row)
    }
  }

  distinct
}
