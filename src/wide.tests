import big { Nat }

// These words make carries and borrows run through a whole number.
table Word | value: u64 {
  zero     | 0
  one      | 1
  half     | 0x8000_0000_0000_0000
  full     | 0xffff_ffff_ffff_ffff
}

fn expect_agreement(a: [u64; 3], b: [u64; 3]) {
  (x, y) = (Nat.from_limbs(a), Nat.from_limbs(b))
  expect is_at_most(a, b) == (x.compare(y) <= 0)
  expect bit_width(a) == x.bit_length()
  expect word_from(a, Int(b[0] % 192)) == x.shr(Int(b[0] % 192)).low_limbs(1)[0]

  var total = x.low_limbs(4)
  add(edit total, y.low_limbs(4))
  expect Nat.from_limbs(total) == x.add(y)

  var difference = [u64(7); 3]
  subtract_or_zero(edit difference, a, b)
  expect Nat.from_limbs(difference) == (x.checked_sub(y) else Nat.zero())

  if x.div_rem(Nat.from_u64(b[0])) is some(expected) {
    var quotient = a
    divide(edit quotient, b[0])
    expect Nat.from_limbs(quotient) == expected.quotient
    expect Nat.from_u64(remainder(a, b[0])) == expected.remainder
  }
}

test "agrees with big integers" (a: [u64; 3], b: [u64; 3]) { expect_agreement(a, b) }

test "agrees with big integers on every pattern of carries" {
  var numbers = List<[u64; 3]>()
  for low in Word.all {
    for middle in Word.all {
      for high in Word.all { numbers.push([low.value, middle.value, high.value]) }
    }
  }

  for a in numbers {
    for b in numbers { expect_agreement(a, b) }
  }
}
