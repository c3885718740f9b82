// The memory limit, and the reasons that a search can be refused.
import parallel

pub type Refusal =
  | too_wide  // The frontier needs more slots than a word has.
  | out_of_memory
  | overflow  // There are too many loops to count exactly.

// The bytes that a search may still allocate. It spends them first, and allocates afterward. A
// function that frees all that it allocates just works on a copy.
pub data Budget { bytes_left: Int } where bytes_left >= 0

pub fn Budget.spend(edit self, bytes: Int) {
  require bytes >= 0
  claim fails == (bytes > old @bytes_left)
  claim @bytes_left == if fails { old @bytes_left } else { old @bytes_left - bytes }

  @allow(bytes)
  @bytes_left -= bytes
}

pub fn Budget.spend_each(edit self, count: Int, bytes: Int) {
  @spend(count.checked_mul(bytes) else fail Refusal.out_of_memory)
}

// Checks that there's room for something that will be freed before anything else is allocated.
pub fn Budget.allow(self, bytes: Int) {
  if bytes > @bytes_left { fail Refusal.out_of_memory }
}

pub fn Budget.refund(edit self, bytes: Int) {
  require bytes >= 0

  @bytes_left += bytes
}

// What to spend on a list whose items take this many bytes. Lists come and go in every size, so the
// allocator loses some to rounding and holes.
pub inline fn list_bytes(item_bytes: Int) -> Int { 32 + item_bytes + item_bytes / 2 }

// Returns each job's result. The jobs run on all cores, each with an equal share of the budget. Any
// that needs more than its share runs again afterward, with all that's left.
pub inline fn Budget.share<T: Owned>(
  edit self,
  jobs: Size,
  is_worth_threads: Bool,
  run: pure fn(Size, edit Budget) -> T fails Refusal,
) -> List<T> {
  if jobs < 2 or not is_worth_threads { return List.filled_by(jobs, job => run(job, edit self)) }

  share = @bytes_left / jobs
  tries: List<(T?, Int)> = parallel.filled_by(jobs, job => {
    var own = Budget { bytes_left: share }
    done = run(job, edit own) catch _ { return (none, 0) }
    (some(done), share - own.bytes_left)
  })

  @spend(tries.sum(((_, spent)) => spent))
  var results = List<T>()
  results.reserve_exact(jobs)
  for job, (done, _) in take tries { results.push(done else run(job, edit self)) }
  results
}
