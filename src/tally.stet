// Works out, for forks, how many ways there are to finish a loop in each length.
//
// Histograms are most of a search's memory. So each has only the lengths that have been asked for,
// and is freed as soon as the last fork that needs it is done.
import ./counts { Count }
import ./forks { Forks, Link, first_fork, loop_closed }
import ./histogram { Histogram, Term, Window }
import ./limits { Budget }

// The lengths that are wanted from a fork, and the highest fork that wants any.
data Need { window: Window = histogram.no_length, last_user: Int = 0 }

const bytes_per_fork = 32
const box_bytes = 160
const batch_size = 1024

pub type Tally { needs: List<Need>, histograms: List<Box<Histogram>?> }

pub fn Tally.new(source: Forks, edit budget: Budget) -> Tally {
  budget.spend(bytes_per_fork * source.all.size)
  var histograms: List<Box<Histogram>?> = List.filled_by(source.all.size, _ => none)
  histograms[loop_closed] = Box.of(histogram.finished)
  Tally { needs: List.filled(source.all.size, Need {}), histograms }
}

// Asks the next `work_out` for these lengths, which include the link's own.
pub fn Tally.ask(edit self, link: Link, window: Window) { @need(link, window, Int.max_value()) }

// Follows what's been asked of the forks in `low..high`, and builds the histograms that it needs in
// `low..end`. Of those, it keeps the ones that were asked for, or that a fork in `end..high` needs.
// Any that it needs below `low` have to be built already.
pub fn Tally.work_out(
  edit self,
  source: Forks,
  low: Int,
  end: Int,
  high: Int,
  edit budget: Budget,
) {
  require first_fork <= low <= end <= high

  for at in reverse low..high {
    window = @needs[at].window
    if window.is_empty() { continue }
    for link in [source.all[at].skip, source.all[at].walk] {
      if link.fork >= low { @need(link, window, at) }
    }
  }

  // No fork in a batch leads to another in it, so they can be built on all cores.
  var batch = List<Size>()
  for at in low..end {
    if @needs[at].window.is_empty() { continue }
    nearest = max(source.all[at].skip.fork, source.all[at].walk.fork)
    if batch.size == batch_size or (batch.size > 0 and nearest >= batch[0]) {
      @build(source, batch, edit budget)
      batch.clear()
    }

    batch.push(at)
  }

  @build(source, batch, edit budget)
  @needs[low..high].fill(Need {})
}

pub fn Tally.forget(edit self, low: Int, end: Int, edit budget: Budget) {
  for fork in low..end { @free(fork, edit budget) }
}

pub fn Tally.term(self, link: Link) -> Term {
  if @histograms[link.fork] is some(built) {
    return Term { histogram: built.value, shift: link.length }
  }

  Term { histogram: histogram.empty, shift: link.length }
}

inline fn Tally.need(edit self, link: Link, window: Window, user: Int) {
  if window.high < link.length { return }
  edit need = @needs[link.fork]
  need.window.low = min(need.window.low, window.low - link.length)
  need.window.high = max(need.window.high, window.high - link.length)
  need.last_user = max(need.last_user, user)
}

fn Tally.build(edit self, source: Forks, batch: [Size], edit budget: Budget) {
  budget.spend_each(batch.size, box_bytes)
  built = budget.share(batch.size, true, (at, edit own) => {
    fork = source.all[batch[at]]
    Box.of(Histogram.sum([@term(fork.skip), @term(fork.walk)], @needs[batch[at]].window, edit own))
  })

  for at, sum in take built { @histograms[batch[at]] = sum }

  for fork in batch {
    for link in [source.all[fork].skip, source.all[fork].walk] {
      if @needs[link.fork].last_user == fork { @free(link.fork, edit budget) }
    }
  }
}

fn Tally.free(edit self, fork: Size, edit budget: Budget) {
  if @histograms[fork].take() is some(built) { budget.refund(box_bytes + built.value.bytes()) }
}
