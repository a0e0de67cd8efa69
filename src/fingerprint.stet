// A 31-bit stand-in for a wide sum: the remainder of a fixed multiple of it, modulo a large
// prime.
//
// Equal sums have equal fingerprints, and a sum's fingerprint comes from those of its terms in one
// addition. Different sums can share one, so a match only makes a sum worth a closer look.
import ./wide

pub const bits = 31

// Half of one less than this is prime too, so different bases seldom have the same power.
const prime: u32 = 2_147_483_579

// Multiplying by this spreads even small sums over all of the bits.
const multiplier: u64 = 0x4f1b_bcdd

pub type Fingerprint = u32 where it < prime

pub spec fn of_value(value: Int) -> Int {
  opaque

  claim 0 <= result < prime

  max(value, 0) * multiplier % prime
}

pub fn of(number: [u64]) -> Fingerprint {
  claim result == of_value(wide.value(number))

  word_size = (u64.max_value() % prime + 1) % prime
  var rest: u64 = 0
  for at, word in reverse number {
    invariant rest == wide.value(number[at..]) % prime

    rest = (rest * word_size + word % prime) % prime
  }

  u32(rest * multiplier % prime)
}

pub inline fn add(a: Fingerprint, b: Fingerprint) -> Fingerprint {
  claim result == (a + b) % prime

  // The subtraction wraps to a huge number if the total is below the prime. A branch here would be
  // unpredictable.
  min(a + b, (a + b) -% prime)
}

pub fn negate(a: Fingerprint) -> Fingerprint { (prime - a) % prime }

// The search never takes a sum's fingerprint from its value, but adds up or subtracts its terms'.
pub proof fn follows_sums(a: Int, b: Int, of_a: Fingerprint, of_b: Fingerprint) {
  require a >= 0, b >= 0, of_a == of_value(a), of_b == of_value(b)
  claim add(of_a, of_b) == of_value(a + b)
  claim add(add(of_a, of_b), negate(of_b)) == of_a
  claim add(negate(of_a), negate(of_b)) == negate(add(of_a, of_b))
}

test "a sum's fingerprint comes from those of its terms" (a: [u64; 2], b: [u64; 2]) {
  var total = [a[0], a[1], 0]
  wide.add(edit total, [b[0], b[1], 0])
  expect of(total) == add(of(a), of(b))
  expect of(a) == add(of(total), negate(of(b)))
}
