// Arithmetic on numbers that are held in slices of 64-bit words, lowest first.
//
// All of a search's numbers have the same width, which is chosen so that its largest sum fits. So
// they can be packed in tables, and unlike a big.Nat, nothing here allocates.

pub inline fn is_at_most(a: [u64], b: [u64]) -> Bool {
  require a.size == b.size

  for at in reverse 0..a.size {
    if a[at] != b[at] { return a[at] < b[at] }
  }

  true
}

pub inline fn add(edit total: [u64], amount: [u64]) {
  require total.size == amount.size

  var carry = false
  for at in 0..total.size {
    partial = total[at] +% amount[at]
    total[at] = partial +% u64(carry)
    carry = (partial < amount[at]) | (total[at] < partial)
  }

  if carry { panic("the width was chosen so that every sum fits") }
}

// Sets `difference` to a - b, or to 0 if b is the larger.
pub inline fn subtract_or_zero(edit difference: [u64], a: [u64], b: [u64]) {
  require difference.size == a.size, a.size == b.size

  var borrow = false
  for at in 0..a.size {
    partial = a[at] -% b[at]
    difference[at] = partial -% u64(borrow)
    borrow = (a[at] < b[at]) | (partial < u64(borrow))
  }

  if borrow { difference.fill(0) }
}

// Divides in place, rounding down.
pub fn divide(edit number: [u64], divisor: u64) {
  require divisor > 0

  var rest: u64 = 0
  for at in reverse 0..number.size { (number[at], rest) = rest.div_wide(number[at], divisor) }
}

pub fn remainder(number: [u64], modulus: u64) -> u64 {
  require modulus > 0
  claim result < modulus

  var rest: u64 = 0
  for word in reverse number { rest = rest.div_wide(word, modulus).1 }
  rest
}

pub fn bit_width(number: [u64]) -> Int {
  top = number.find_last_where(word => word != 0) else return 0
  64 * top + number[top].bit_width()
}

// Returns the 64 bits from bit `first` up.
pub fn word_from(number: [u64], first: Size) -> u64 {
  (at, shift) = (first / 64, first % 64)
  if shift == 0 or at + 1 == number.size { return number[at] >> shift }
  (number[at] >> shift) | (number[at + 1] <<% (64 - shift))
}
