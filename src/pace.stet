// Chooses how wide each window is. A window should nearly meet its aim, but the density of the
// sums isn't known in advance, and with a large exponent they come in clumps.
import big { Nat }
import ./budget { Capacity }
import ./question { Positive }

const target_load = 0.8
const max_growth = 65_536.0
const fraction_bits = 8

// Walking the runs takes the same steps however wide a window is, and a wider one has longer runs,
// which can be split into smaller classes. Past these sizes it only takes more memory, and delays
// both results and Ctrl-C.
const most_sums_per_step = 3500
const ample_sums = 1 << 27
const least_sums_per_worker = 1 << 20
const least_ways_per_worker = 4096
const text_bytes_per_way = 32

// A window may hold this many times its aim of sums or of text, as long as that fits in the budget.
const slack = 4

// How much a window should hold, for all of the workers together.
pub data Aim { sums: Amount, ways: Amount, text_bytes: Amount }

pub data Amount { wanted: Positive, most: Positive }

pub fn Aim.new(capacity: Capacity, limit: Positive, steps: Int) -> Aim {
  // A low limit keeps runs short however wide the window is, and then a wider one has more of them.
  sums = ample_sums.clamp(
    steps * min(limit.ceil_div(8), most_sums_per_step),
    steps * min(limit.ceil_div(3), most_sums_per_step),
  )
  ways = max(steps, least_ways_per_worker * capacity.workers)
  Aim {
    sums: Amount(max(sums, least_sums_per_worker * capacity.workers), capacity.sums),
    // A narrower window is no help if one sum has most of the ways, so only the budget limits them.
    ways: Amount { ..Amount(ways, capacity.ways), most: capacity.ways },
    text_bytes: Amount(ways * text_bytes_per_way, capacity.text_bytes),
  }
}

pub fn Aim.for_sums(capacity: Capacity, sums: Positive) -> Aim {
  least = Aim(capacity, 1, 0)
  Aim { ..least, sums: Amount(max(sums, least.sums.wanted), capacity.sums) }
}

// The workers' parts are uneven, so this aims at no more than half of the capacity.
fn Amount.new(wanted: Positive, capacity: Positive) -> Amount {
  Amount { wanted: min(wanted, capacity.ceil_div(2)), most: min(slack * wanted, capacity) }
}

pub fn Amount.load(self, used: Int) -> F64 { F64(used) / F64(@wanted) }

pub type Pace {
  pub readonly width: Nat,

  // This builds up while windows fit, so that empty stretches are crossed quickly.
  growth_limit: F64 = 2.0,
}

// It starts narrow, so that the first equalities come at once.
pub fn Pace.new() -> Pace { Pace { width: Nat.from_u64(1) } }

// Follows a window that took `load` of its aim.
pub fn Pace.after_fit(edit self, load: F64) {
  growth = if load * @growth_limit < target_load { @growth_limit } else { target_load / load }
  factor = (growth * F64(1 << fraction_bits)).to_int() else panic("the growth is limited")
  @width = at_least_one(@width.mul(Nat.from_u64(u64(factor))).shr(fraction_bits))
  @growth_limit = (2.0 * growth).clamp(1.0, max_growth)
}

// Follows a window of this width that didn't fit.
pub fn Pace.after_overflow(edit self, width: Nat) {
  @width = at_least_one(width.shr(1))
  @growth_limit = 1.0
}

fn at_least_one(width: Nat) -> Nat {
  if width.is_zero() { Nat.from_u64(1) } else { width }
}

test "windows settle at the target load" {
  var pace = Pace(), load = 0.0
  for _ in 0..12 {
    load = F64(pace.width.to_u64() else panic("it settles")) / 1e9
    pace.after_fit(load)
  }

  expect 0.79 < load < 0.81
}

test "a window is halved when it overflows, but is never empty" {
  var pace = Pace()
  pace.after_overflow(Nat.from_u64(10))
  expect pace.width == Nat.from_u64(5)
  pace.after_overflow(Nat.from_u64(1))
  pace.after_fit(1.0)
  expect pace.width == Nat.from_u64(1)
}

test "a window that's far too full is narrowed just once" {
  var pace = Pace { width: Nat.from_u64(1 << 20) }
  pace.after_fit(100.0)
  narrowed = copy pace.width
  pace.after_fit(0.0)
  expect narrowed == Nat.from_u64(1 << 13) and pace.width == narrowed
}
