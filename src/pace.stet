// Chooses how wide each window is. A window should nearly fill the workers, but the density of the
// sums isn't known in advance, and with a large exponent they come in clumps.
import big { Nat }

const target_load = 0.8
const max_growth = 65_536.0
const fraction_bits = 8

pub type Pace {
  pub readonly width: Nat,

  // This builds up while windows fit, so that empty stretches are crossed quickly.
  growth_limit: F64 = 2.0,
}

// It starts narrow, so that the first equalities come at once.
pub fn Pace.new() -> Pace { Pace { width: Nat.from_u64(1) } }

// Follows a window that took `load` of the workers' capacity.
pub fn Pace.after_fit(edit self, load: F64) {
  growth = if load * @growth_limit < target_load { @growth_limit } else { target_load / load }
  factor = (growth * F64(1 << fraction_bits)).to_int() else panic("the growth is limited")
  @width = at_least_one(@width.mul(Nat.from_u64(u64(factor))).shr(fraction_bits))
  @growth_limit = min(2.0 * growth, max_growth)
}

// Follows a window of this width that didn't fit.
pub fn Pace.after_overflow(edit self, width: Nat) {
  @width = at_least_one(width.shr(1))
  @growth_limit = 1.0
}

fn at_least_one(width: Nat) -> Nat {
  if width.is_zero() { Nat.from_u64(1) } else { width }
}

test "windows settle at the target load" {
  var pace = Pace(), load = 0.0
  for _ in 0..12 {
    load = F64(pace.width.to_u64() else panic("it settles")) / 1e9
    pace.after_fit(load)
  }

  expect 0.79 < load < 0.81
}

test "a window is halved when it overflows, but is never empty" {
  var pace = Pace()
  pace.after_overflow(Nat.from_u64(10))
  expect pace.width == Nat.from_u64(5)
  pace.after_overflow(Nat.from_u64(1))
  pace.after_fit(1.0)
  expect pace.width == Nat.from_u64(1)
}
