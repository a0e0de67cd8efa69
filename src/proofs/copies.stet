part of copies

proof fn others_make_up_the_rest(others: [Bool], exponent: Int, bases: [Positive], at: Int) {
  require exponent >= 1, 1 <= others.size <= 256, 0 <= at < bases.size
  require remainders.covers_sums(others, exponent, bases.size - 1)
  require power_sum(bases, exponent) % others.size == 0
  claim others[(others.size - bases[at].power(exponent) % others.size) % others.size]

  prove others[power_sum(bases.without(at), exponent) % others.size]

  sum_without(bases, at, base => base.power(exponent))
  remainders_cancel(power_sum(bases.without(at), exponent), bases[at].power(exponent), others.size)
}

proof fn remainders_cancel(a: Int, b: Int, modulus: Int) {
  require a >= 0, b >= 0, modulus > 0, (a + b) % modulus == 0
  claim a % modulus == (modulus - b % modulus) % modulus
}
