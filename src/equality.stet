// An equality that has been checked, and the line that shows it.
//
// The check multiplies its powers out, and shares no arithmetic with the search, so a slip in the
// search can't put a false line in the output.
import big { Nat }
import ./question { Exponent, Positive }

spec fn power_sum(bases: [Positive], exponent: Int) -> Int {
  bases.sum(base => big.power(base, exponent))
}

spec fn divides_all(factor: Int, bases: [Positive]) -> Bool {
  factor != 0 and every base in bases { base % factor == 0 }
}

// Each side lists its bases from the smallest up.
pub type Equality {
  pub readonly sum: Nat,
  pub readonly exponent: Exponent,
  pub readonly left: List<Positive>,
  pub readonly right: List<Positive>,
}
  claim power_sum(@left, @exponent) == @sum.value()
  claim power_sum(@right, @exponent) == @sum.value()

  // One side is never just the other in a different order.
  claim @left.is_sorted() and @right.is_sorted() and @left != @right

// Returns none unless the sides are sorted, are different, and both add up to `sum`.
pub fn Equality.checked(
  take sum: Nat,
  exponent: Exponent,
  take left: List<Positive>,
  take right: List<Positive>,
) -> Equality? {
  if not left.is_sorted() or not right.is_sorted() or left == right { return none }
  if add_powers(left, exponent).compare(sum) != 0 { return none }
  if add_powers(right, exponent).compare(sum) != 0 { return none }
  Equality { sum, exponent, left, right }
}

fn add_powers(bases: [Positive], exponent: Exponent) -> Nat {
  claim result.value() == power_sum(bases, exponent)

  var total = Nat.zero()
  for base in bases { total = total.add(Nat.from_u64(u64(base)).pow(exponent)) }

  total
}

// Returns the largest number that divides every base. Dividing by it gives a smaller equality, so
// this one is a scaled copy if it's above 1.
pub fn Equality.scale(self) -> Int {
  claim result >= 1 and divides_all(result, @left) and divides_all(result, @right)
  claim every other: Positive {
    if divides_all(other, @left) and divides_all(other, @right) { result % other == 0 }
  }

  common_factor(common_factor(0, @left), @right)
}

fn common_factor(start: Int, bases: [Positive]) -> Int {
  require start >= 0
  claim result >= 0 and (result == 0) == (start == 0 and bases.is_empty())
  claim if result > 0 { start % result == 0 and divides_all(result, bases) }
  claim every other: Positive {
    if start % other == 0 and divides_all(other, bases) { result % other == 0 }
  }

  var factor = start
  for base in bases { factor = factor.gcd(base) }

  factor
}

// Returns a line such as "1729 = 1^3 + 12^3 = 9^3 + 10^3".
pub fn Equality.line(self) -> Text {
  var line = @sum.decimal()
  add_side(edit line, @left, @exponent)
  add_side(edit line, @right, @exponent)
  scale = @scale()
  if scale > 1 { line.add(" (scaled by {scale})") }
  line
}

fn add_side(edit line: Text, bases: [Positive], exponent: Int) {
  for at, base in bases {
    line.add(if at == 0 { " = " } else { " + " })
    line.add("{base}^{exponent}")
  }
}
