// An equality that has been checked, and the line that shows it.
//
// The check multiplies its powers out, and shares no arithmetic with the search, so a slip in the
// search can't put a false line in the output.
import big { Nat }
import ./question { Exponent, Positive }
import ./tally { Tally }

pub spec fn power_sum(bases: [Positive], exponent: Int) -> Int {
  bases.sum(base => big.power(base, exponent))
}

pub spec fn divides_all(factor: Int, bases: [Positive]) -> Bool {
  factor != 0 and every base in bases { base % factor == 0 }
}

// Each side lists its bases from the smallest up.
pub type Equality {
  pub readonly sum: read Nat,
  pub readonly exponent: Exponent,
  pub readonly left: [Positive],
  pub readonly right: [Positive],
}
  claim power_sum(@left, @exponent) == @sum.value()
  claim power_sum(@right, @exponent) == @sum.value()

  // One side is never just the other in a different order.
  claim @left.is_sorted() and @right.is_sorted() and @left != @right

// Returns none unless the sides are sorted, are different, and both add up to `sum`.
pub fn Equality.checked(
  sum: Nat,
  exponent: Exponent,
  left: [Positive],
  right: [Positive],
) -> Equality? {
  if not left.is_sorted() or not right.is_sorted() or left == right { return none }
  if not adds_up(left, exponent, sum) or not adds_up(right, exponent, sum) { return none }
  Equality { sum, exponent, left, right }
}

pub fn adds_up(bases: [Positive], exponent: Exponent, sum: Nat) -> Bool {
  if add_powers_in_word(bases, exponent) is some(total) { return sum.to_u64() == total }
  add_powers(bases, exponent).compare(sum) == 0
}

// Returns none if the sum needs more than a word. This doesn't allocate, as wider sums do.
fn add_powers_in_word(bases: [Positive], exponent: Exponent) -> u64? {
  claim if result is some(total) { total == power_sum(bases, exponent) }

  var total: u64 = 0
  for base in bases {
    total = try total.checked_add(try power_in_word(base, exponent))
  }

  total
}

fn power_in_word(base: Positive, exponent: Exponent) -> u64? {
  claim if result is some(power) { power == big.power(base, exponent) }

  // Any other base overflows within 64 steps, however large the exponent is.
  if base == 1 { return 1 }

  var power: u64 = 1
  for done in 0..exponent {
    invariant power == big.power(base, done)

    power = try power.checked_mul(u64(base))
  }

  power
}

fn add_powers(bases: [Positive], exponent: Exponent) -> Nat {
  claim result.value() == power_sum(bases, exponent)

  var total = Nat.zero()
  for base in bases { total = total.add(Nat.from_u64(u64(base)).pow(exponent)) }

  total
}

// Returns the largest number that divides every base. Dividing by it gives a smaller equality, so
// this one is a scaled copy if it's above 1.
pub fn Equality.scale(self) -> Int {
  claim result >= 1 and divides_all(result, @left) and divides_all(result, @right)
  claim every other: Positive {
    if divides_all(other, @left) and divides_all(other, @right) { result % other == 0 }
  }

  common_factor(common_factor(0, @left), @right)
}

pub fn common_factor(start: Int, bases: [Positive]) -> Int {
  require start >= 0
  claim result >= 0 and (result == 0) == (start == 0 and bases.is_empty())
  claim if result > 0 { start % result == 0 and divides_all(result, bases) }
  claim every other: Positive {
    if start % other == 0 and divides_all(other, bases) { result % other == 0 }
  }

  var factor = start
  for base in bases { factor = factor.gcd(base) }

  factor
}

// A line such as "13832 = 2^3 + 24^3 = 18^3 + 20^3 (scaled by 2)".
pub spec fn line(sum: Int, exponent: Int, left: [Positive], right: [Positive], scale: Int) -> [u8] {
  opaque

  mark: [u8] = if scale > 1 { " (scaled by " + decimal(scale) + ")" } else { [] }
  signed_decimal(sum) + side_text(left, exponent) + side_text(right, exponent) + mark + "\n"
}

pub spec fn side_text(bases: [Positive], exponent: Int) -> [u8] {
  last = bases.last() else return []
  sign: [u8] = if bases.size == 1 { " = " } else { " + " }
  side_text(bases[..bases.size - 1], exponent)
    + sign
    + decimal(last)
    + "^"
    + signed_decimal(exponent)
}

// Whether the bases are those of a smaller equality, each multiplied by the same number.
pub spec fn is_scaled_copy(left: [Positive], right: [Positive]) -> Bool {
  any factor: Positive {
    factor > 1 and divides_all(factor, left) and divides_all(factor, right)
  }
}

// Adds its line, and returns the scale that the line shows, which is 1 if it has no mark.
pub fn Equality.add_line(self, edit text: Text) -> Int {
  claim text == old text + line(@sum.value(), @exponent, @left, @right, result)
  claim result == @scale()
  claim (result > 1) == is_scaled_copy(@left, @right)

  if @sum.to_u64() is some(word) { text.add_u64(word) } else { text.add(@sum.decimal()) }
  add_side(edit text, @left, @exponent)
  add_side(edit text, @right, @exponent)
  scale = @scale()
  if scale > 1 { text.add(" (scaled by {scale})") }
  text.push('\n')
  scale
}

// These two read back what `add_line` wrote, for output that was cut off, so they have to follow
// its wording. A line of --ways begins the same way.
pub fn read_sum(text: Str) -> Nat {
  Nat.parse_decimal(text.cut(' ').0, text.size) else panic("a line begins with its sum")
}

pub fn read_tally(text: Str) -> Tally {
  Tally { found: 1, scaled: Int(text.contains("scaled by")) }
}

pub fn add_side(edit text: Text, bases: [Positive], exponent: Exponent) {
  claim text == old text + side_text(bases, exponent)

  for at, base in bases {
    if at == 0 { text.add(" = ") } else { text.add(" + ") }
    text.add("{base}^{exponent}")
  }
}
