// What the user wants to know.
import big { Nat }

pub type Positive = Int where it >= 1, "has to be at least 1"

// One power of 2 at the upper bound would take 32 terabytes.
pub type Exponent = Int where 1 <= it < 1 << 48, "has to be at least 1, and below 2^48"

// Which sums of `left_terms` powers are also sums of `right_terms` powers, with bases from 1 to
// `limit`?
pub data Question {
  exponent: Exponent,
  left_terms: Positive,
  right_terms: Positive,
  limit: Positive,
}

pub fn Question.fewest_terms(self) -> Positive { min(@left_terms, @right_terms) }
pub fn Question.most_terms(self) -> Positive { max(@left_terms, @right_terms) }
pub fn Question.is_balanced(self) -> Bool { @left_terms == @right_terms }

// Returns the kinds of sum that have to be listed, by their numbers of terms.
pub fn Question.term_counts(self) -> List<Positive> {
  if @is_balanced() { [@left_terms] } else { [@left_terms, @right_terms] }
}

// No equality has a larger sum, since the shorter side can't reach one.
pub fn Question.largest_sum(self) -> Nat {
  Nat.from_u64(u64(@limit)).pow(@exponent).mul(Nat.from_u64(u64(@fewest_terms())))
}

// A side with a base above the limit is at least that base's power, plus 1 for each other term. So
// a higher limit would add no equality up to this sum.
pub fn Question.largest_sum_unaffected_by_limit(self) -> Nat {
  next_power = Nat.from_u64(u64(@limit) + 1).pow(@exponent)
  smallest = next_power.add(Nat.from_u64(u64(@fewest_terms() - 1)))
  smallest.checked_sub(Nat.from_u64(1)) else panic("a power is positive")
}
