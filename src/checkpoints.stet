// The layers that are kept for a diagram, so that higher ones can be worked out from them.
import ./diagram { Diagram }
import ./layer { Layer }
import ./limits { Budget, Refusal }
import ./tally { Tally }

// Only the bottom layer is needed. The spares save time, and are given up if memory runs short, so
// keeping them takes no more memory than a count does.
pub type Checkpoints {
  bottom: Layer,
  spares: List<Layer> = [],  // lowest first
}

pub fn Checkpoints.new(source: Diagram, edit budget: Budget) -> Checkpoints {
  Checkpoints { bottom: Layer.last(source, edit budget) }
}

pub fn Checkpoints.highest(self) -> edit Layer {
  if @spares.is_empty() { @bottom } else { @spares[@spares.size - 1] }
}

pub fn Checkpoints.has_spares(self) -> Bool { not @spares.is_empty() }

// Frees the highest layer, unless it's the bottom.
pub fn Checkpoints.free_highest_spare(edit self, edit budget: Budget) {
  if @spares.pop() is some(spare) { spare.free(edit budget) }
}

pub fn Checkpoints.free_lower_spares(edit self, edit budget: Budget) {
  highest = @spares.pop() else return
  @free_spares(edit budget)
  @spares.push(highest)
}

pub fn Checkpoints.free(take self, edit budget: Budget) {
  @free_spares(edit budget)
  (take @bottom).free(edit budget)
}

fn Checkpoints.free_spares(edit self, edit budget: Budget) {
  for spare in take @spares.take() { spare.free(edit budget) }
}

// Works out and keeps a layer at each of the tally's stops.
pub fn Checkpoints.add_spares(
  edit self,
  source: Diagram,
  sums: Tally,
  max_familiar: Int,
  edit budget: Budget,
) {
  for band in reverse sums.stops() {
    spare = @work_out(band, source, sums, max_familiar, edit budget)
    @spares.push(spare)
  }
}

// Returns the layer of a band that's above all of these, by working upward from the highest.
pub fn Checkpoints.work_out(
  edit self,
  band: Size,
  source: Diagram,
  sums: Tally,
  max_familiar: Int,
  edit budget: Budget,
) -> Layer {
  require band < @highest().band

  @retry_without_spares(edit budget, (edit kept, given_up, edit left) => {
    var reached = match take given_up {
      some(spare) => spare
      none => kept.highest().next_up(source, sums, max_familiar, edit left)
    }

    while reached.band > band {
      reached = reached.into_next_up(source, sums, max_familiar, edit left)
    }

    reached
  })
}

// Does some other work that takes memory, and gives up the spares if it needs their room. The work
// is told the band of the highest layer that's left.
pub inline fn Checkpoints.with_room<T: Owned>(
  edit self,
  edit budget: Budget,
  work: fn(Size, edit Budget) -> T fails Refusal,
) -> T {
  @retry_without_spares(edit budget, (edit kept, given_up, edit left) => {
    if take given_up is some(spare) { spare.free(edit left) }
    work(kept.highest().band, edit left)
  })
}

// If the work runs out of memory, this gives up the spares and tries it once more. The highest is
// handed to that second try, which has to free it or use it up. Then work that was going
// upward needn't start again from the bottom.
inline fn Checkpoints.retry_without_spares<T: Owned>(
  edit self,
  edit budget: Budget,
  work: fn(edit Checkpoints, take Layer?, edit Budget) -> T fails Refusal,
) -> T {
  var trial = copy budget
  done = work(edit self, none, edit trial) catch refusal {
    highest = @spares.pop() else fail refusal
    @free_spares(edit budget)
    return work(edit self, highest, edit budget)
  }

  budget = trial
  done
}
