// Numbers of loops, which are either exact or known to have overflowed.

// This stands for 2^63 - 1 or more. A search carries it along in place of stopping, since only an
// overflow that reaches the answer is worth a refusal.
pub const overflow: u64 = 0x7fff_ffff_ffff_ffff

pub type Count = u64 where it <= overflow

pub inline fn add(a: Count, b: Count) -> Count { min(a + b, overflow) }

pub fn total(counts: [Count]) -> Count {
  claim result == recorded(counts.sum())

  var sum: Count = 0
  for count in counts { sum = add(sum, count) }
  sum
}

// The Count that stands for a true number of loops.
spec fn recorded(exact: Int) -> Int { min(exact, overflow) }

// However large the true numbers are, a sum is exact or an overflow, and never wraps around.
pub proof fn sums_stay_true(a: Count, b: Count) {
  claim every exact_a: Int, exact_b: Int {
    if a == recorded(exact_a) and b == recorded(exact_b) {
      add(a, b) == recorded(exact_a + exact_b)
    }
  }
}
