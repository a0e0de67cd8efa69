// Fills in the remainder classes that hold nothing but scaled copies, so that they needn't be
// searched.
//
// Two fourth powers add up to a multiple of 3 only if both bases are multiples of 3. So each
// equality in that class is an earlier one with its bases tripled.
import big { Nat }
import ./powers { Powers }
import ./question { Exponent, Positive, Question, power_sum }
import ./remainders { Modulus }
import ./room { Full }
import ./sums { Window }
import ./ways { Ways }
import ./wide { value }

part proofs/copies

pub type Scaling {
  pub readonly modulus: Modulus,
  pub readonly factor: Positive,
  exponent: Exponent,
  most_terms: Positive,
}
  claim @factor >= 2

  // If `modulus` divides either side's sum, `factor` divides all of its bases.
  claim every bases: List<Positive> {
    if bases.size <= @most_terms and power_sum(bases, @exponent) % @modulus == 0 {
      are_multiples(bases, @factor)
    }
  }

spec fn are_multiples(bases: [Positive], factor: Positive) -> Bool {
  every base in bases { base % factor == 0 }
}

// Tries the modulus's smallest prime as the factor.
pub fn scaling(question: Question, modulus: Modulus) -> Scaling? {
  claim if result is some(found) { found.modulus == modulus and found.is_for(question) }

  if modulus == 1 { return none }
  var factor: Positive = 2
  while modulus % factor != 0 { factor += 1 }

  // These cover the shorter side's other terms too.
  other_terms = try Positive.of(question.most_terms() - 1)
  others = remainders.of_sums(question.exponent, other_terms, modulus)
  choices = remainders.of_powers(question.exponent, modulus)
  for base, power in choices {
    if base % factor != 0 and others[(modulus - power) % modulus] { return none }
  }

  prove every bases: List<Positive> {
    if bases.size <= other_terms + 1 and power_sum(bases, question.exponent) % modulus == 0 {
      are_multiples(bases, factor)
    }
  } by {
    prove every at in 0..bases.size { bases[at] % factor == 0 } by {
      others_make_up_the_rest(others, question.exponent, bases, at)
      power_of_remainder(bases[at], question.exponent, modulus)
      remainders.of_remainder(bases[at], modulus, factor)
    }
  }

  Scaling { modulus, factor, exponent: question.exponent, most_terms: question.most_terms() }
}

fn Scaling.is_for(self, question: Question) -> Bool {
  @exponent == question.exponent and @most_terms == question.most_terms()
}

// The ways that have been found, and are small enough to have copies.
pub type Originals {
  question: Question,
  ways: Ways,
  last: List<u64>,  // No window goes beyond this.

  // It has every one up to this sum. That stops rising if they don't fit, or if a window is left
  // out, as it is by `--from`. Soon after, all of the classes have to be searched again.
  complete_to: List<u64>,
}
  claim @ways.exponent == @question.exponent and @ways.has_keys_up_to(value(@last))

pub fn Originals.new(question: Question, last: [u64], most: Size) -> Originals {
  claim value(result.complete_to) == 0

  everything = Window { after: List.filled(last.size, 0), last }
  var ways = Ways(question, most)
  ways.reset(everything, most)
  proof big.value_of_zeros(everything.after)
  Originals { question, ways, last, complete_to: everything.after }
}

spec fn is_found(found: [Ways], bases: [Positive]) -> Bool {
  any ways in found { ways.listed.has(bases) }
}

spec fn Originals.is_small(self, bases: [Positive]) -> Bool {
  every base in bases { 2 * base <= @question.limit }
}

pub fn Originals.remember(edit self, powers: Powers, window: Window, found: [Ways]) {
  // It only becomes complete to a higher sum by storing all that it needs of the very next window.
  claim (old self).ways.listed.is_prefix_of(@ways.listed)
  claim if @complete_to != old @complete_to {
    window.after == old @complete_to
      and @complete_to == window.last
      and every ways in found { @has_small(ways.listed) }
  }

  if window.after != @complete_to { return }
  var bases = List<Positive>()
  for ways in found {
    for row in 0..ways.keys.size {
      invariant @has_small(ways.listed[..row])

      ways.put_bases(row, edit bases)
      if bases.all(base => base <= @question.limit / 2) {
        @ways.add(powers, bases) catch Full {} { return }
      }
    }
  }

  @complete_to = window.last
}

// Takes in those of an earlier stage of the search, whose numbers may be narrower.
pub fn Originals.take_over(edit self, powers: Powers, earlier: Originals) {
  require earlier.question == @question, earlier.complete_to.size <= powers.width

  searched = Window {
    after: List.filled(powers.width, 0),
    last: Nat.from_limbs(earlier.complete_to).low_limbs(powers.width),
  }

  @remember(powers, searched, [earlier.ways])
}

spec fn Originals.has_small(self, listed: [List<Positive>]) -> Bool {
  every bases in listed {
    if @is_small(bases) { @ways.listed.has(bases) }
  }
}

// Says whether it has the original of every copy in the window.
pub fn Originals.cover(self, window: Window) -> Bool {
  claim result == (value(window.last) / Int(2).power(@question.exponent) <= value(@complete_to))

  proof wide.same_power(2, @question.exponent)
  Nat.from_limbs(window.last).shr(@question.exponent).compare(Nat.from_limbs(@complete_to)) <= 0
}

// Whether `bases` are those of `original`, each times the factor.
spec fn is_copy(bases: [Positive], original: [Positive], factor: Int) -> Bool {
  bases.size == original.size and every at in 0..bases.size { bases[at] == original[at] * factor }
}

// Whether it has each way that this one is a copy of, if that's in the range where it's complete.
spec fn Originals.has_originals_of(self, bases: [Positive]) -> Bool {
  every original: List<Positive> {
    every factor: Positive {
      if factor > 1
          and is_copy(bases, original, factor)
          and @is_small(original)
          and power_sum(original, @question.exponent) <= value(@complete_to) {
        @ways.listed.has(original)
      }
    }
  }
}

// Deals out the window's ways whose sums are multiples of any of the scalings' moduli.
pub fn Originals.add_copies(
  self,
  powers: Powers,
  window: Window,
  scalings: [Scaling],
  edit found: [Ways],
) {
  require scalings.is_empty() or @cover(window)
  require scalings.all(rule => rule.is_for(@question))
  require powers.exponent == @question.exponent
  require window.last.size == @last.size, wide.is_at_most(window.last, @last)

  // Every way in a class that was left out is filled in, provided that its original was found.
  claim every bases: List<Positive> {
    if succeeds
        and bases.size <= @question.most_terms()
        and @question.allows(bases)
        and window.holds(power_sum(bases, @question.exponent))
        and (any rule in scalings { power_sum(bases, @question.exponent) % rule.modulus == 0 })
        and @has_originals_of(bases) {
      is_found(found, bases)
    }
  }

  claim keeps_ways(old found, found)

  for number in 0..scalings.size { @add_multiples(powers, window, scalings, number, edit found) }

  prove every bases: List<Positive> {
    if bases.size <= @question.most_terms()
        and @question.allows(bases)
        and window.holds(power_sum(bases, @question.exponent))
        and (any rule in scalings { power_sum(bases, @question.exponent) % rule.modulus == 0 })
        and @has_originals_of(bases) {
      is_found(found, bases)
    }
  } by {
    @copy_is_dealt(window, scalings, bases, found)
  }
}

// Deals out the copies for one of the scalings.
fn Originals.add_multiples(
  self,
  powers: Powers,
  window: Window,
  scalings: [Scaling],
  number: Int,
  edit found: [Ways],
) {
  proved require 0 <= number < scalings.size and powers.exponent == @question.exponent
  proved require value(window.last) <= value(@last)
  claim keeps_ways(old found, found)
  claim if succeeds {
    @has_dealt(window, scalings, number, @ways.listed.size, found)
  }

  factor = scalings[number].factor
  power = Nat.from_u64(u64(factor)).pow(@question.exponent)
  proof wide.same_power(factor, @question.exponent)
  source = Window { after: divided(window.after, power), last: divided(window.last, power) }
  (low_key, high_key) = (@ways.key_of(source.after), @ways.key_of(source.last))
  var bases = List<Positive>(), sum = List.filled(powers.width, u64(0))
  for row, key in @ways.keys {
    invariant keeps_ways(old found, found) and @has_dealt(window, scalings, number, row, found)

    spec original = @ways.listed[row]
    prove every wanted: List<Positive> {
      if @is_due(window, scalings, number, row, wanted) {
        low_key <= key <= high_key
          and source.holds(power_sum(original, @question.exponent))
          and every base in original { base <= @question.limit / factor }
      }
    } by {
      @original_is_in_source(window, source, factor, original, wanted)
    }

    if key < low_key or key > high_key { continue }
    @ways.put_bases(row, edit bases)
    powers.add_up(bases, edit sum)
    if not source.has(sum) { continue }
    if bases.any(base => base > @question.limit / factor) { continue }

    for edit base in bases { base *= factor }
    powers.add_up(bases, edit sum)
    prove is_copy(bases, original, factor)
    prove every wanted: List<Positive> {
      if is_copy(wanted, original, factor) { wanted == bases }
    }

    // If several rules apply, the first one adds it.
    if first_rule(scalings, sum) == number { deal(powers, bases, row % found.size, edit found) }
  }
}

fn first_rule(scalings: [Scaling], sum: [u64]) -> Int? {
  claim result == rule_for(scalings, value(sum))

  scalings.find_where(rule => wide.remainder(sum, u64(rule.modulus)) == 0)
}

fn deal(powers: Powers, bases: [Positive], to: Int, edit found: [Ways]) {
  claim keeps_ways(old found, found)
  claim if succeeds { is_found(found, bases) }

  found[to].add(powers, bases)
}

spec fn keeps_ways(before: [Ways], after: [Ways]) -> Bool {
  every bases: List<Positive> {
    if is_found(before, bases) { is_found(after, bases) }
  }
}

fn divided(number: [u64], power: Nat) -> List<u64> {
  claim power.value() > 0 and value(result) == value(number) / power.value()

  division = Nat.from_limbs(number).div_rem(power) else panic("a power is positive")
  proof big.value_upper_bound(number)
  proof wide.keeps_value(division.quotient.value(), number.size)
  division.quotient.low_limbs(number.size)
}
