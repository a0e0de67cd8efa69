// A one-word stand-in for a wide sum: the remainder of a fixed multiple of it, modulo a large
// prime.
//
// Equal sums have equal fingerprints, and a sum's fingerprint comes from those of its terms in one
// addition. Different sums can share one, so a match only makes a sum worth a closer look.
import ./wide

pub const bits = 63
const prime: u64 = (1 << 63) - 25

// Multiplying by this spreads even small sums over all of the bits.
const multiplier: u64 = 0x4f1b_bcdc_bfa5_3e0b

pub type Fingerprint = u64 where it < prime

pub fn of(number: [u64]) -> Fingerprint {
  rest = wide.remainder(number, prime)
  wide.remainder([rest *% multiplier, rest.mul_high(multiplier)], prime)
}

pub inline fn add(a: Fingerprint, b: Fingerprint) -> Fingerprint {
  claim result == (a + b) % prime

  // The subtraction wraps to a huge number if the total is below the prime. A branch here would be
  // unpredictable.
  min(a + b, (a + b) -% prime)
}

test "a sum's fingerprint comes from those of its terms" (a: [u64; 2], b: [u64; 2]) {
  var total = [a[0], a[1], 0]
  wide.add(edit total, [b[0], b[1], 0])
  expect of(total) == add(of(a), of(b))
}
