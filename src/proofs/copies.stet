part of copies

proof fn others_make_up_the_rest(others: [Bool], exponent: Int, bases: [Positive], at: Int) {
  require exponent >= 1, 1 <= others.size <= 256, 0 <= at < bases.size
  require remainders.covers_sums(others, exponent, bases.size - 1)
  require power_sum(bases, exponent) % others.size == 0
  claim others[(others.size - bases[at].power(exponent) % others.size) % others.size]

  prove others[power_sum(bases.without(at), exponent) % others.size]

  sum_without(bases, at, base => base.power(exponent))
  remainders_cancel(power_sum(bases.without(at), exponent), bases[at].power(exponent), others.size)
}

proof fn remainders_cancel(a: Int, b: Int, modulus: Int) {
  require a >= 0, b >= 0, modulus > 0, (a + b) % modulus == 0
  claim a % modulus == (modulus - b % modulus) % modulus
}

spec fn rule_for(scalings: [Scaling], sum: Int) -> Int? {
  scalings.find_where(rule => sum % rule.modulus == 0)
}

// Whether it's up to this scaling to make these bases from this row.
spec fn Originals.is_due(
  self,
  window: Window,
  scalings: [Scaling],
  number: Int,
  row: Int,
  bases: [Positive],
) -> Bool {
  sum = power_sum(bases, @question.exponent)
  0 <= number < scalings.size
    and 0 <= row < @ways.listed.size
    and is_copy(bases, @ways.listed[row], scalings[number].factor)
    and @question.allows(bases)
    and window.holds(sum)
    and rule_for(scalings, sum) == number
}

spec fn Originals.has_dealt(
  self,
  window: Window,
  scalings: [Scaling],
  number: Int,
  rows: Int,
  found: [Ways],
) -> Bool {
  every row in 0..rows {
    every bases: List<Positive> {
      if @is_due(window, scalings, number, row, bases) { is_found(found, bases) }
    }
  }
}

proof fn sum_of_copy(bases: [Positive], original: [Positive], factor: Int, exponent: Int) {
  require is_copy(bases, original, factor)
  claim power_sum(bases, exponent) == power_sum(original, exponent) * factor.power(exponent)

  if original.last() is some(last) {
    sum_of_copy(bases[..bases.size - 1], original[..bases.size - 1], factor, exponent)
    power_of_product(last, factor, exponent)
  }
}

proof fn Originals.original_is_in_source(
  self,
  window: Window,
  source: Window,
  factor: Positive,
  original: [Positive],
  bases: [Positive],
) {
  spec power = factor.power(@question.exponent)
  spec sum = power_sum(original, @question.exponent)

  require value(source.after) == value(window.after) / power
  require value(source.last) == value(window.last) / power, value(window.last) <= value(@last)
  require is_copy(bases, original, factor), @question.allows(bases)
  require window.holds(power_sum(bases, @question.exponent))

  claim source.holds(sum)
  claim @ways.key_for(value(source.after))
    <= @ways.key_for(sum)
    <= @ways.key_for(value(source.last))
  claim every base in original { base <= @question.limit / factor }

  sum_of_copy(bases, original, factor, @question.exponent)
  @ways.keys_follow_sums(value(source.after), sum)
  @ways.keys_follow_sums(sum, value(source.last))
}

// A way in a scaling's class is a copy, and its original is low enough and small enough to be kept.
proof fn Originals.copy_is_dealt(
  self,
  window: Window,
  scalings: [Scaling],
  bases: List<Positive>,
  found: [Ways],
) {
  spec exponent = @question.exponent

  require value(window.last) / Int(2).power(exponent) <= value(@complete_to)
  require every rule in scalings { rule.is_for(@question) }
  require bases.size <= @question.most_terms(),
    bases.size <= Size.max_items(),
    @question.allows(bases)
  require window.holds(power_sum(bases, exponent)), @has_originals_of(bases)
  require any rule in scalings { power_sum(bases, exponent) % rule.modulus == 0 }
  require every number in 0..scalings.size {
    @has_dealt(window, scalings, number, @ways.listed.size, found)
  }

  claim is_found(found, bases)

  number = rule_for(scalings, power_sum(bases, exponent)) else 0
  factor = scalings[number].factor
  prove are_multiples(bases, factor)
  original = bases.map(base => divided_base(base, factor))
  prove is_copy(bases, original, factor)
  prove every at in 0..original.size { 2 * original[at] <= bases[at] <= @question.limit }
  sum_of_copy(bases, original, factor, exponent)
  power_grows_with_base(2, factor, exponent)
  prove power_sum(original, exponent) * Int(2).power(exponent) <= value(window.last)
  quotient_bound(value(window.last), Int(2).power(exponent), power_sum(original, exponent))
}

spec fn divided_base(base: Positive, factor: Positive) -> Positive { max(base / factor, 1) }
