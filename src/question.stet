// What to search for. request.stet names the kinds of question that a run has.
import big { Nat }
import ./wide

pub type Positive = Int where it >= 1, "has to be at least 1"

// One power of 2 at the upper bound would take 32 terabytes.
pub type Exponent = Int where 1 <= it < 1 << 48, "has to be at least 1, and below 2^48"

// Which sums of `left_terms` powers are also sums of `right_terms` powers, with bases from 1 to
// `limit`?
pub data Question {
  exponent: Exponent,
  left_terms: Positive,
  right_terms: Positive,
  limit: Positive,
}

pub fn Question.fewest_terms(self) -> Positive { min(@left_terms, @right_terms) }
pub fn Question.most_terms(self) -> Positive { max(@left_terms, @right_terms) }
pub fn Question.is_balanced(self) -> Bool { @left_terms == @right_terms }

pub spec fn power_sum(bases: [Positive], exponent: Int) -> Int {
  claim result >= 0

  bases.sum(base => base.power(exponent))
}

// Whether these are two sides with the right numbers of terms and one sum, whatever the limit is.
pub spec fn Question.is_equality(self, left: [Positive], right: [Positive]) -> Bool {
  left.size == @left_terms
    and right.size == @right_terms
    and power_sum(left, @exponent) == power_sum(right, @exponent)
}

pub spec fn Question.allows(self, bases: [Positive]) -> Bool {
  every base in bases { base <= @limit }
}

// Returns the kinds of sum that have to be listed, by their numbers of terms.
pub fn Question.term_counts(self) -> List<Positive> {
  if @is_balanced() { [@left_terms] } else { [@left_terms, @right_terms] }
}

pub fn Question.largest_sum(self) -> Nat {
  claim result.value() == @fewest_terms() * @limit.power(@exponent)

  // No equality within the limit has a larger sum, since the shorter side can't reach one.
  claim every left: List<Positive> {
    every right: List<Positive> {
      if @is_equality(left, right) and @allows(left) and @allows(right) {
        power_sum(left, @exponent) <= result.value()
      }
    }
  }

  proof wide.same_power(@limit, @exponent)
  prove every bases: List<Positive> {
    if @allows(bases) {
      power_sum(bases, @exponent) <= bases.size * @limit.power(@exponent)
    }
  } by {
    sum_is_at_most(bases, @exponent, @limit)
  }

  Nat.from_u64(u64(@limit)).pow(@exponent).mul(Nat.from_u64(u64(@fewest_terms())))
}

// Whether the lower question has every one of this one's equalities whose sum is up to `last`.
pub spec fn Question.is_answered_by(self, lower: Question, last: Int) -> Bool {
  lower == Question { ..self, limit: lower.limit }
    and lower.limit <= @limit
    and every bases: List<Positive> {
      if @allows(bases) and power_sum(bases, @exponent) <= last { lower.allows(bases) }
    }
}

// Whether the lower question has every one of this one's equalities, up to its own largest sum.
pub spec fn Question.is_begun_by(self, lower: Question) -> Bool {
  opaque

  @is_answered_by(lower, lower.fewest_terms() * lower.limit.power(lower.exponent))
}

// Against a single power, a larger base would be above that largest sum by itself.
pub proof fn Question.lower_limit_begins_it(self, lower: Question) {
  require @fewest_terms() == 1, lower == Question { ..self, limit: lower.limit }
  require lower.limit <= @limit
  claim @is_begun_by(lower)

  prove every bases: List<Positive> {
    if power_sum(bases, @exponent) <= lower.limit.power(@exponent) { lower.allows(bases) }
  } by {
    sum_is_at_least(bases, @exponent, lower.limit + 1)
    next_power_is_larger(lower.limit, @exponent)
  }
}

proof fn next_power_is_larger(base: Int, exponent: Int) {
  require base >= 1, exponent >= 1
  claim base.power(exponent) < (base + 1).power(exponent)

  if exponent > 1 { next_power_is_larger(base, exponent - 1) }
}

// Leaves out the bases whose powers are above `last`, though 1 always stays. It works out no number
// that's much wider than `last`, since the limit's own power may be too large to hold.
pub fn Question.lowered_for(self, last: Nat) -> Question {
  claim @is_answered_by(result, last.value())
  claim result.limit == 1 or result.limit.power(@exponent) <= last.value()
  claim result.limit == @limit or last.value() < (result.limit + 1).power(@exponent)

  if is_power_at_most(@limit, @exponent, last) { return self }
  var low: Positive = 1, high = @limit
  while high - low > 1 {
    invariant low <= high <= @limit and last.value() < high.power(@exponent)

    middle = low + (high - low) / 2
    if is_power_at_most(middle, @exponent, last) { low = middle } else { high = middle }
  }

  lower = Question { ..self, limit: low }
  prove every bases: List<Positive> {
    if @allows(bases) and power_sum(bases, @exponent) <= last.value() { lower.allows(bases) }
  } by {
    sum_is_at_least(bases, @exponent, high)
  }

  lower
}

fn is_power_at_most(base: Positive, exponent: Exponent, bound: Nat) -> Bool {
  claim result == (base.power(exponent) <= bound.value())

  doublings = base.bit_width() - 1
  if doublings * exponent >= bound.bit_length() {
    proof power_has_bits(base, exponent, doublings, bound.bit_length())
    return false
  }

  proof wide.same_power(base, exponent)
  Nat.from_u64(u64(base)).pow(exponent).compare(bound) <= 0
}

proof fn power_has_bits(base: Int, exponent: Int, doublings: Int, bits: Int) {
  require doublings >= 0, exponent >= 0, 1 << doublings <= base, 0 <= bits <= doublings * exponent
  claim big.power(2, bits) <= base.power(exponent)

  wide.same_power(2, bits)
  shift_is_power(doublings)
  power_of_power(2, doublings, exponent)
  power_grows_with_base(Int(2).power(doublings), base, exponent)
}

// Returns `last`, or the largest sum if that's lower. It's only worked out if it may be.
pub fn Question.last_sum_up_to(self, last: Nat) -> Nat {
  claim result.value() == min(last.value(), @fewest_terms() * @limit.power(@exponent))

  // No equality is cut off.
  claim every left: List<Positive> {
    every right: List<Positive> {
      if @is_equality(left, right) and @allows(left) and @allows(right) {
        power_sum(left, @exponent) <= result.value() or power_sum(left, @exponent) > last.value()
      }
    }
  }

  if not is_power_at_most(@limit, @exponent, last) { return last }
  largest = @largest_sum()
  if last.compare(largest) < 0 { last } else { largest }
}

// Whether a higher limit would add no equality whose sum is up to `last`.
pub spec fn Question.is_unaffected_by_limit(self, last: Int) -> Bool {
  every left: List<Positive> {
    every right: List<Positive> {
      if @is_equality(left, right) and power_sum(left, @exponent) <= last {
        @allows(left) and @allows(right)
      }
    }
  }
}

// A side with a base above the limit is at least that base's power, plus 1 for each other term.
pub fn Question.largest_sum_unaffected_by_limit(self) -> Nat {
  claim result.value() + 1 == (@limit + 1).power(@exponent) + @fewest_terms() - 1
  claim @is_unaffected_by_limit(result.value())

  proof wide.same_power(@limit + 1, @exponent)
  prove every bases: List<Positive> {
    if not @allows(bases) {
      power_sum(bases, @exponent) >= (@limit + 1).power(@exponent) + bases.size - 1
    }
  } by {
    sum_is_at_least(bases, @exponent, @limit + 1)
  }

  next_power = Nat.from_u64(u64(@limit) + 1).pow(@exponent)
  smallest = next_power.add(Nat.from_u64(u64(@fewest_terms() - 1)))
  smallest.checked_sub(Nat.from_u64(1)) else panic("a power is positive")
}

pub proof fn sum_is_at_most(bases: [Positive], exponent: Int, top: Int) {
  require every base in bases { base <= top }
  claim power_sum(bases, exponent) <= bases.size * top.power(exponent)

  if bases.last() is some(last) {
    sum_is_at_most(bases[..bases.size - 1], exponent, top)
    power_grows_with_base(last, top, exponent)
  }
}

pub proof fn sum_is_at_least(bases: [Positive], exponent: Int, large: Int) {
  require large >= 0
  claim power_sum(bases, exponent) >= bases.size
  claim if any base in bases { base >= large } {
    power_sum(bases, exponent) >= large.power(exponent) + bases.size - 1
  }

  if bases.last() is some(last) {
    sum_is_at_least(bases[..bases.size - 1], exponent, large)
    if last >= large { power_grows_with_base(large, last, exponent) }
  }
}

pub proof fn each_is_at_least(bases: [Positive], exponent: Int, least: Int) {
  require least >= 0, every base in bases { base >= least }
  claim power_sum(bases, exponent) >= bases.size * least.power(exponent)

  if bases.last() is some(last) {
    each_is_at_least(bases[..bases.size - 1], exponent, least)
    power_grows_with_base(least, last, exponent)
  }
}
