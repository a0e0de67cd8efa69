fn power(base: Int, exponent: Exponent) -> Nat { Nat.from_u64(u64(base)).pow(exponent) }

// The width has no word to spare, so a difference that outgrew the table would be noticed.
fn expect_exact(exponent: Exponent, limit: Positive) {
  powers = Powers(exponent, limit, power(limit, exponent).limbs.size)
  for base in 0..=limit {
    expect Nat.from_limbs(powers.of(base)) == power(base, exponent)
  }
}

test "each row is the power that multiplying gives" {
  expect_exact(each(1, 2, 3, 7, 16, 40, 63, 64, 65, 128), each(1, 2, 3, 15, 16, 41, 130))
}

test "a table may end just below or just above a word's limit" {
  expect_exact(8, each(255, 256))
  expect_exact(5, each(7131, 7132))
}

test "a root is rounded down, and stops at the top" (bound: u16, guess: u8) {
  powers = Powers(2, 200, 2)
  expect powers.root([u64(bound), 0], 150) == min(Int(bound).isqrt(), 150)
  expect powers.root([u64(bound), 1], 150) == 150
  expect powers.root_near(2, Int(guess) - 9, [u64(bound), 0], 150) == min(Int(bound).isqrt(), 150)
}
