part of wide

proof fn top_word_decides(a: [u64], b: [u64], at: Int) {
  require a.size == b.size, 0 <= at < a.size
  claim if value(a[at..]) < value(b[at..]) { value(a) < value(b) }

  big.value_split_at_limb(a, at)
  big.value_split_at_limb(b, at)
}

// One step of long addition. A subtraction is the same sum, read from its total.
proof fn column_adds_up(a: [u64], b: [u64], total: [u64], at: Int, carried: Bool, carry: Bool) {
  require a.size == b.size, total.size == a.size, 0 <= at < a.size
  require value(total[..at]) + (if carried { weight(at) } else { 0 })
    == value(a[..at]) + value(b[..at])
  require total[at] + (if carry { 1 << 64 } else { 0 }) == a[at] + b[at] + Int(carried)
  claim value(total[..at + 1]) + (if carry { weight(at + 1) } else { 0 })
    == value(a[..at + 1]) + value(b[..at + 1])

  big.prefix_value_step(a, at)
  big.prefix_value_step(total, at)
  big.limb_place_value(at)
}

pub proof fn weight_is_shift(at: Int) {
  require at >= 0
  claim weight(at) == 1 << (64 * at) and weight(at) == pow256(8 * at)

  big.limb_place_value(at)
  same_power(2, 64 * at)
  shift_is_power(64 * at)
}

// The library of big numbers has its own name for a power.
pub proof fn same_power(base: Int, exponent: Int) {
  claim big.power(base, exponent) == base.power(exponent)
}

proof fn is_below_top_bit(number: [u64], top: Int, bits: Int) {
  require 0 <= top < number.size, 0 <= bits, number[top] < 1 << bits
  require every at in top + 1..number.size { number[at] == 0 }
  claim value(number) < 1 << (64 * top + bits)

  big.value_split_at_limb(number, top)
  big.value_of_zeros(number[top + 1..])
  weight_is_shift(top)
  shift_of_sum(64 * top, bits)
}

proof fn joined_words(low: u64, high: u64, shift: Int) {
  require 0 <= shift < 64
  claim (if shift == 0 { low } else { (low >> shift) | (high <<% (64 - shift)) })
    == (low + (1 << 64) * high) / (1 << shift) % (1 << 64)
}

proof fn bits_from(number: [u64], at: Int, shift: Int, next: u64) {
  require 0 <= at < number.size, 0 <= shift < 64, next == (number.get(at + 1) else 0)
  claim value(number) / (1 << (64 * at + shift)) % (1 << 64)
    == (number[at] + (1 << 64) * next) / (1 << shift) % (1 << 64)

  big.value_split_at_limb(number, at)
  weight_is_shift(at)
  shift_of_sum(64 * at, shift)
  upper = value(number[at..])
  division_is_unique(value(number), weight(at), upper, value(number[..at]))
  divided_twice(value(number), weight(at), 1 << shift)
  rest = if at + 1 < number.size { value(number[at + 2..]) } else { 0 }
  far_bits_are_dropped(number[at] + (1 << 64) * next, rest, shift)
}

proof fn far_bits_are_dropped(near: Int, far: Int, shift: Int) {
  require near >= 0, far >= 0, 0 <= shift < 64
  claim (near + (1 << 128) * far) / (1 << shift) % (1 << 64) == near / (1 << shift) % (1 << 64)

  quotient = near / (1 << shift) + (1 << 64) * ((1 << (64 - shift)) * far)
  division_is_unique(near + (1 << 128) * far, 1 << shift, quotient, near % (1 << shift))
}

proof fn divided_twice(number: Int, first: Int, second: Int) {
  require number >= 0, first > 0, second > 0
  claim number / (first * second) == number / first / second
}

pub proof fn power_of_one(exponent: Int) { claim Int(1).power(exponent) == 1 }

pub proof fn keeps_value(number: Int, width: Int) {
  require width >= 0, 0 <= number < weight(width)
  claim number % pow256(8 * width) == number

  weight_is_shift(width)
}
