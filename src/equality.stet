// An equality that has been checked, and the line that shows it.
//
// The check multiplies its powers out, and shares no arithmetic with the search, so a slip in the
// search can't put a false line in the output.
import big { Nat }
import ./question { Exponent, Positive }

spec fn power_sum(bases: [Positive], exponent: Int) -> Int {
  bases.sum(base => big.power(base, exponent))
}

spec fn divides_all(factor: Int, bases: [Positive]) -> Bool {
  factor != 0 and every base in bases { base % factor == 0 }
}

// Each side lists its bases from the smallest up.
pub type Equality {
  pub readonly sum: read Nat,
  pub readonly exponent: Exponent,
  pub readonly left: [Positive],
  pub readonly right: [Positive],
}
  claim power_sum(@left, @exponent) == @sum.value()
  claim power_sum(@right, @exponent) == @sum.value()

  // One side is never just the other in a different order.
  claim @left.is_sorted() and @right.is_sorted() and @left != @right

// Returns none unless the sides are sorted, are different, and both add up to `sum`.
pub fn Equality.checked(
  sum: Nat,
  exponent: Exponent,
  left: [Positive],
  right: [Positive],
) -> Equality? {
  if not left.is_sorted() or not right.is_sorted() or left == right { return none }
  if not adds_up(left, exponent, sum) or not adds_up(right, exponent, sum) { return none }
  Equality { sum, exponent, left, right }
}

fn adds_up(bases: [Positive], exponent: Exponent, sum: Nat) -> Bool {
  if add_powers_in_word(bases, exponent) is some(total) { return sum.to_u64() == total }
  add_powers(bases, exponent).compare(sum) == 0
}

// Returns none if the sum needs more than a word. This doesn't allocate, as wider sums do.
fn add_powers_in_word(bases: [Positive], exponent: Exponent) -> u64? {
  claim if result is some(total) { total == power_sum(bases, exponent) }

  var total: u64 = 0
  for base in bases {
    total = try total.checked_add(try power_in_word(base, exponent))
  }

  total
}

fn power_in_word(base: Positive, exponent: Exponent) -> u64? {
  claim if result is some(power) { power == big.power(base, exponent) }

  // Any other base overflows within 64 steps, however large the exponent is.
  if base == 1 { return 1 }

  var power: u64 = 1
  for done in 0..exponent {
    invariant power == big.power(base, done)

    power = try power.checked_mul(u64(base))
  }

  power
}

fn add_powers(bases: [Positive], exponent: Exponent) -> Nat {
  claim result.value() == power_sum(bases, exponent)

  var total = Nat.zero()
  for base in bases { total = total.add(Nat.from_u64(u64(base)).pow(exponent)) }

  total
}

// Returns the largest number that divides every base. Dividing by it gives a smaller equality, so
// this one is a scaled copy if it's above 1.
pub fn Equality.scale(self) -> Int {
  claim result >= 1 and divides_all(result, @left) and divides_all(result, @right)
  claim every other: Positive {
    if divides_all(other, @left) and divides_all(other, @right) { result % other == 0 }
  }

  common_factor(common_factor(0, @left), @right)
}

fn common_factor(start: Int, bases: [Positive]) -> Int {
  require start >= 0
  claim result >= 0 and (result == 0) == (start == 0 and bases.is_empty())
  claim if result > 0 { start % result == 0 and divides_all(result, bases) }
  claim every other: Positive {
    if start % other == 0 and divides_all(other, bases) { result % other == 0 }
  }

  var factor = start
  for base in bases { factor = factor.gcd(base) }

  factor
}

// Adds a line such as "1729 = 1^3 + 12^3 = 9^3 + 10^3", and returns whether it's marked as scaled.
pub fn Equality.add_line(self, edit text: Text) -> Bool {
  if @sum.to_u64() is some(word) { text.add_u64(word) } else { text.add(@sum.decimal()) }
  add_side(edit text, @left, @exponent)
  add_side(edit text, @right, @exponent)
  scale = @scale()
  if scale > 1 { text.add(" (scaled by {scale})") }
  text.push('\n')
  scale > 1
}

fn add_side(edit text: Text, bases: [Positive], exponent: Int) {
  for at, base in bases {
    if at == 0 { text.add(" = ") } else { text.add(" + ") }
    text.add("{base}^{exponent}")
  }
}
