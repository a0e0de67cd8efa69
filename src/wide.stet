// Arithmetic on numbers that are held in slices of 64-bit words, lowest first.
//
// All of a search's numbers have the same width, which is chosen so that its largest sum fits. So
// they can be packed in tables, and unlike a big.Nat, nothing here allocates.
import big { limbs_value, place_value }

part proofs/wide

pub spec fn value(number: [u64]) -> Int { limbs_value(number) }

// What a 1 in word `at` is worth. So it's also the least number that doesn't fit in that many.
pub spec fn weight(at: Int) -> Int { place_value(2 * at) }

pub inline fn is_at_most(a: [u64], b: [u64]) -> Bool {
  require a.size == b.size
  claim result == (value(a) <= value(b))

  for at in reverse 0..a.size {
    proof top_word_decides(a, b, at)
    proof top_word_decides(b, a, at)
    if a[at] != b[at] { return a[at] < b[at] }
  }

  true
}

pub inline fn add(edit total: [u64], amount: [u64]) {
  require total.size == amount.size
  claim value(total) == value(old total) + value(amount)

  var carry = false
  for at in 0..total.size {
    invariant value(total[..at]) + (if carry { weight(at) } else { 0 })
      == value((old total)[..at]) + value(amount[..at])

    spec carried = carry
    partial = total[at] +% amount[at]
    total[at] = partial +% u64(carry)
    carry = (partial < amount[at]) | (total[at] < partial)
    proof column_adds_up(old total, amount, total, at, carried, carry)
  }

  if carry { panic("the width was chosen so that every sum fits") }
}

// Sets `difference` to a - b, or to 0 if b is the larger.
pub inline fn subtract_or_zero(edit difference: [u64], a: [u64], b: [u64]) {
  require difference.size == a.size, a.size == b.size
  claim value(difference) == max(value(a) - value(b), 0)

  var borrow = false
  for at in 0..a.size {
    // The words so far make a true sum, once what they've borrowed is counted.
    invariant value(a[..at]) + (if borrow { weight(at) } else { 0 })
      == value(difference[..at]) + value(b[..at])

    spec borrowed = borrow
    partial = a[at] -% b[at]
    difference[at] = partial -% u64(borrow)
    borrow = (a[at] < b[at]) | (partial < u64(borrow))
    proof column_adds_up(difference, b, a, at, borrowed, borrow)
  }

  proof big.value_upper_bound(difference)
  if borrow {
    difference.fill(0)
    proof big.value_of_zeros(difference)
  }
}

// Divides in place, rounding down.
pub fn divide(edit number: [u64], divisor: u64) {
  require divisor > 0
  claim value(number) == value(old number) / divisor

  var rest: u64 = 0
  for at in reverse 0..number.size {
    invariant number[..at] == (old number)[..at] and rest < divisor
    invariant value(number[at..]) * divisor + rest == value((old number)[at..])

    (number[at], rest) = rest.div_wide(number[at], divisor)
  }
}

pub fn remainder(number: [u64], modulus: u64) -> u64 {
  require modulus > 0
  claim result < modulus
  claim result == value(number) % modulus

  var rest: u64 = 0
  for word in reverse number { rest = rest.div_wide(word, modulus).1 }
  rest
}

pub fn bit_width(number: [u64]) -> Int {
  claim result >= 0 and value(number) < 1 << result

  top = number.find_last_where(word => word != 0) else return 0

  proof is_below_top_bit(number, top, number[top].bit_width())
  64 * top + number[top].bit_width()
}

// Returns the 64 bits from bit `first` up.
pub fn word_from(number: [u64], first: Size) -> u64 {
  claim result == value(number) / (1 << first) % (1 << 64)

  (at, shift) = (first / 64, first % 64)
  spec next = number.get(at + 1) else 0
  proof if at < number.size { bits_from(number, at, shift, next) }
  proof if at < number.size { joined_words(number[at], next, shift) }
  if shift == 0 or at + 1 == number.size { return number[at] >> shift }
  (number[at] >> shift) | (number[at + 1] <<% (64 - shift))
}
