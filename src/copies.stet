// Fills in the remainder classes that hold nothing but scaled copies, so that they needn't be
// searched.
//
// Two fourth powers add up to a multiple of 3 only if both bases are multiples of 3. So each
// equality in that class is an earlier one with its bases tripled.
import big { Nat }
import ./powers { Powers }
import ./question { Exponent, Positive, Question, power_sum }
import ./remainders { Modulus }
import ./room { Full }
import ./sums { Window }
import ./ways { Ways }
import ./wide

part proofs/copies

pub type Scaling {
  pub readonly modulus: Modulus,
  pub readonly factor: Positive,
  exponent: Exponent,
  most_terms: Positive,
}
  claim @factor >= 2

  // If `modulus` divides either side's sum, `factor` divides all of its bases.
  claim every bases: List<Positive> {
    if bases.size <= @most_terms and power_sum(bases, @exponent) % @modulus == 0 {
      are_multiples(bases, @factor)
    }
  }

spec fn are_multiples(bases: [Positive], factor: Positive) -> Bool {
  every base in bases { base % factor == 0 }
}

// Tries the modulus's smallest prime as the factor.
pub fn scaling(question: Question, modulus: Modulus) -> Scaling? {
  claim if result is some(found) { found.modulus == modulus and found.is_for(question) }

  if modulus == 1 { return none }
  var factor: Positive = 2
  while modulus % factor != 0 { factor += 1 }

  // These cover the shorter side's other terms too.
  other_terms = try Positive.of(question.most_terms() - 1)
  others = remainders.of_sums(question.exponent, other_terms, modulus)
  choices = remainders.of_powers(question.exponent, modulus)
  for base, power in choices {
    invariant every done in 0..base {
      done % factor == 0 or not others[(modulus - choices[done]) % modulus]
    }

    if base % factor != 0 and others[(modulus - power) % modulus] { return none }
  }

  prove every bases: List<Positive> {
    if bases.size <= other_terms + 1 and power_sum(bases, question.exponent) % modulus == 0 {
      are_multiples(bases, factor)
    }
  } by {
    prove every at in 0..bases.size { bases[at] % factor == 0 } by {
      others_make_up_the_rest(others, question.exponent, bases, at)
      power_of_remainder(bases[at], question.exponent, modulus)
      remainders.of_remainder(bases[at], modulus, factor)
      prove choices[bases[at] % modulus] == bases[at].power(question.exponent) % modulus
    }
  }

  Scaling { modulus, factor, exponent: question.exponent, most_terms: question.most_terms() }
}

fn Scaling.is_for(self, question: Question) -> Bool {
  @exponent == question.exponent and @most_terms == question.most_terms()
}

// The ways that have been found, and are small enough to have copies.
pub type Originals {
  question: Question,
  ways: Ways,

  // It has every one up to this sum. That stops rising if they don't fit, or if a window is left
  // out, as it is by `--from`. Soon after, all of the classes have to be searched again.
  complete_to: List<u64>,
}

pub fn Originals.new(question: Question, last: [u64], most: Size) -> Originals {
  everything = Window { after: List.filled(last.size, 0), last }
  var ways = Ways(question, most)
  ways.reset(everything, most)
  Originals { question, ways, complete_to: everything.after }
}

pub fn Originals.remember(edit self, powers: Powers, window: Window, found: [Ways]) {
  if window.after != @complete_to { return }
  var bases = List<Positive>()
  for ways in found {
    for row in 0..ways.keys.size {
      ways.put_bases(row, edit bases)
      if bases.all(base => base <= @question.limit / 2) {
        @ways.add(powers, bases) catch Full {} { return }
      }
    }
  }

  @complete_to = window.last
}

// Says whether it has the original of every copy in the window.
pub fn Originals.cover(self, window: Window) -> Bool {
  Nat.from_limbs(window.last).shr(@question.exponent).compare(Nat.from_limbs(@complete_to)) <= 0
}

// Deals out the window's ways whose sums are multiples of any of the scalings' moduli.
pub fn Originals.add_copies(
  self,
  powers: Powers,
  window: Window,
  scalings: [Scaling],
  edit found: [Ways],
) {
  require scalings.is_empty() or @cover(window)

  var bases = List<Positive>(), sum = List.filled(powers.width, u64(0))
  for number, rule in scalings {
    power = Nat.from_u64(u64(rule.factor)).pow(@question.exponent)
    source = Window { after: divided(window.after, power), last: divided(window.last, power) }
    (low_key, high_key) = (@ways.key_of(source.after), @ways.key_of(source.last))
    for row, key in @ways.keys {
      if key < low_key or key > high_key { continue }
      @ways.put_bases(row, edit bases)
      powers.add_up(bases, edit sum)
      if not source.has(sum) { continue }
      if bases.any(base => base > @question.limit / rule.factor) { continue }

      for edit base in bases { base *= rule.factor }
      powers.add_up(bases, edit sum)

      // If several rules apply, the first one adds it.
      if scalings.find_where(other => wide.remainder(sum, u64(other.modulus)) == 0) == number {
        found[row % found.size].add(powers, bases)
      }
    }
  }
}

fn divided(number: [u64], power: Nat) -> List<u64> {
  division = Nat.from_limbs(number).div_rem(power) else panic("a power is positive")
  division.quotient.low_limbs(number.size)
}
