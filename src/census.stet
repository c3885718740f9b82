// Counts a network's loops by length.
import ./blocks
import ./counts { Count }
import ./forks { Forks }
import ./histogram { Window }
import ./limits { Budget, Refusal }
import ./network { Network }
import ./search { Search }
import ./tally { Tally }

pub data Row { length: Int, count: Count }

// The rows are in order of length, and none has a count of zero.
pub data Census { rows: List<Row>, total: Count }

// A row takes 16 bytes, and there has to be room to move it to a longer list and to sort that.
const row_bytes = 64

pub fn Census.of(network: Network, lengths: Window, limit: Budget) -> Census {
  // An overflow is never passed off as a count.
  claim if succeeds {
    every row in result.rows { row.count < counts.overflow }
  }

  claim if succeeds {
    result.total == result.rows.sum(row => row.count) < counts.overflow
  }

  var budget = limit, found = List<Row>()
  for block in blocks.to_search(network) {
    var scratch = copy budget
    source = Search.run(block, lengths.high, edit scratch).into_forks(edit scratch)
    more = rows_of(source, lengths, edit scratch)
    budget.spend(row_bytes * more.size)
    found.append(more)
  }

  rows = merged(found)
  Census { rows, total: exact_total(rows.map(row => row.count)) }
}

// Counts one block's loops.
pub fn rows_of(source: Forks, lengths: Window, edit budget: Budget) -> List<Row> {
  // If every length qualifies, an overflow can be found without any histograms.
  if lengths == histogram.any_length { _ = exact_total([source.total(budget)]) }

  var scratch = copy budget
  var sums = Tally.new(source, edit scratch)
  sums.ask(source.root, lengths.in_units(source.unit))
  sums.work_out(source, forks.first_fork, source.all.size, source.all.size, edit scratch)

  var rows = List<Row>()
  root = sums.term(source.root)
  root.histogram.each((rest, count) => {
    // A block with just one loop has no fork, so nothing has been cut to the range.
    length = (root.shift + rest) * source.unit
    if not lengths.has(length) { return }
    scratch.spend(row_bytes)
    rows.push(Row { length, count })
  })

  budget.spend(row_bytes * rows.size)
  rows
}

pub fn exact_total(parts: [Count]) -> Count {
  claim fails == (parts.sum() >= counts.overflow)
  claim if succeeds { result == parts.sum() }

  total = counts.total(parts)
  if total == counts.overflow { fail Refusal.overflow }
  total
}

// Sorts the rows, and adds together those of the same length.
fn merged(take rows: List<Row>) -> List<Row> {
  rows.sort_by_int(row => row.length)
  var distinct = List<Row>()
  for row in rows {
    if edit distinct.last() is some(last) and last.length == row.length {
      last.count = counts.add(last.count, row.count)
    } else {
      distinct.push(row)
    }
  }

  distinct
}
