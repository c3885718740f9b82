// The memory limit, and the reasons that a search can be refused.

pub type Refusal =
  | too_wide  // The frontier needs more slots than a word has.
  | out_of_memory
  | overflow  // There are too many loops to count exactly.

// The bytes that a search may still allocate. It spends them first, and allocates afterward. A
// function that frees all that it allocates just works on a copy.
pub data Budget { bytes_left: Int } where bytes_left >= 0

pub fn Budget.spend(edit self, bytes: Int) {
  require bytes >= 0
  claim fails == (bytes > old @bytes_left)
  claim @bytes_left == if fails { old @bytes_left } else { old @bytes_left - bytes }

  @allow(bytes)
  @bytes_left -= bytes
}

pub fn Budget.spend_each(edit self, count: Int, bytes: Int) {
  @spend(count.checked_mul(bytes) else fail Refusal.out_of_memory)
}

// Checks that there's room for something that will be freed before anything else is allocated.
pub fn Budget.allow(self, bytes: Int) {
  if bytes > @bytes_left { fail Refusal.out_of_memory }
}

pub fn Budget.refund(edit self, bytes: Int) {
  require bytes >= 0

  @bytes_left += bytes
}
