// Which remainders a sum of powers can leave, and so which classes can be discarded.
import ./question { Exponent, Positive, Question, power_sum }

pub const max_modulus = 256
pub type Modulus = Int where 1 <= it <= max_modulus

// Returns, in order, the remainders that both sides of an equality can leave.
pub fn possible_classes(question: Question, modulus: Modulus) -> List<Int> {
  // No equality's class is discarded.
  claim every left: List<Positive> {
    every right: List<Positive> {
      if left.size == question.left_terms
          and right.size == question.right_terms
          and power_sum(left, question.exponent) == power_sum(right, question.exponent) {
        result.has(power_sum(left, question.exponent) % modulus)
      }
    }
  }

  on_left = of_sums(question.exponent, question.left_terms, modulus)
  on_right = of_sums(question.exponent, question.right_terms, modulus)
  classes = List.filled_by(modulus, class => class)
  prove every class in 0..modulus { classes[class] == class and classes.has(class) }
  classes.filter(class => on_left[class] and on_right[class])
}

// Says, for each remainder, whether a sum of up to `terms` powers can leave it.
pub fn of_sums(exponent: Exponent, terms: Positive, modulus: Modulus) -> List<Bool> {
  claim result.size == modulus and covers_sums(result, exponent, terms)

  choices = of_powers(exponent, modulus)
  var possible = List.filled_by(modulus, class => class == 0)
  for done in 0..terms {
    // `possible` covers every sum of up to `done` powers.
    invariant possible.size == modulus and covers_sums(possible, exponent, done)

    next = with_one_more(possible, choices)
    prove every bases: List<Positive> {
      if bases.size == done + 1 { next[power_sum(bases, exponent) % modulus] }
    } by {
      covers_one_more(possible, next, choices, exponent, bases)
    }

    // A power can leave 0, so what was possible with fewer terms still is.
    prove choices[0] == 0

    possible = next
  }

  possible
}

pub spec fn covers_sums(possible: [Bool], exponent: Int, terms: Int) -> Bool {
  possible.size > 0 and every bases: List<Positive> {
    if bases.size <= terms { possible[power_sum(bases, exponent) % possible.size] }
  }
}

proof fn covers_one_more(
  possible: [Bool],
  next: [Bool],
  choices: [Int],
  exponent: Int,
  bases: [Positive],
) {
  require bases.size > 0, covers_sums(possible, exponent, bases.size - 1)
  require next.size == possible.size, choices.size == possible.size
  require every base in 0..choices.size { choices[base] == base.power(exponent) % choices.size }
  require every before in 0..possible.size {
    every choice in choices {
      if possible[before] { next[(before + choice) % possible.size] }
    }
  }

  claim next[power_sum(bases, exponent) % next.size]

  modulus = next.size
  last = bases[bases.size - 1]
  others = power_sum(bases[..bases.size - 1], exponent)
  power_of_remainder(last, exponent, modulus)
  prove possible[others % modulus]  // The other terms are covered already.
  prove power_sum(bases, exponent) == others + last.power(exponent)  // The last one is added.
  prove choices[last % modulus] == last.power(exponent) % modulus  // Its remainder is a choice.

  // So the sum of the two remainders has been marked.
  prove next[(others % modulus + choices[last % modulus]) % modulus]
}

fn with_one_more(possible: [Bool], choices: [Int]) -> List<Bool> {
  require every choice in choices { 0 <= choice < possible.size }
  claim result.size == possible.size
  claim every before in 0..possible.size {
    every choice in choices {
      if possible[before] { result[(before + choice) % possible.size] }
    }
  }

  List.filled_by(possible.size, after => {
    choices.any(choice => possible[(after - choice).floor_mod(possible.size)])
  })
}

// Returns the remainders of the powers of 0 to modulus - 1. After that they repeat.
pub fn of_powers(exponent: Exponent, modulus: Modulus) -> List<Int> {
  claim result.size == modulus
  claim every base in 0..modulus { result[base] == base.power(exponent) % modulus }

  List.filled_by(modulus, base => of_power(base, exponent, modulus))
}

fn of_power(base: Int, exponent: Exponent, modulus: Modulus) -> Int {
  require 0 <= base < modulus
  claim result == base.power(exponent) % modulus and result >= 0

  var remainder = 1 % modulus
  for done in 0..exponent {
    invariant base.power(done) >= 0 and remainder == base.power(done) % modulus

    remainder = remainder * base % modulus
  }

  remainder
}

pub proof fn of_remainder(number: Int, modulus: Int, factor: Int) {
  require number >= 0, modulus > 0, factor > 0, modulus % factor == 0
  claim number % modulus % factor == number % factor
}
