// Remembers the sums of two powers, for a search in which one side is a single power.
//
// That power is a known *target*. So the other side's two smallest terms needn't be listed: what's
// left of the target without them is looked up here, which takes a factor of the limit off the
// time.
import parallel
import ./filter { Filter, lists }
import ./fingerprint { Fingerprint, of_value }
import ./powers { Powers }
import ./question { Exponent, Positive, Question, power_sum }
import ./sums { Walk, Window }
import ./wide { value }

// The second filter asks for a word for this many pairs. Sizes are rounded up to a power of two, so
// the first then has about a word for each pair, and lets few others through. `most_bytes` relies
// on this number.
const pairs_per_word = 3

pub fn are_useful(question: Question) -> Bool {
  question.fewest_terms() == 1 and question.most_terms() >= 3
}

// Returns how many of the longer side's terms a walk chooses.
pub fn listed_terms(question: Question, stores_pairs: Bool) -> Positive {
  question.most_terms() - if stores_pairs { 2 } else { 0 }
}

// Returns a bound on what the two filters take, however their sizes are rounded up.
pub fn most_bytes(question: Question) -> F64 {
  top = top_bound(question)
  4.0 * top * top + 24.0
}

// Returns a closer one, which allows for just the rounding that this question has.
pub fn rounded_bytes(question: Question) -> F64 {
  // The filters stop growing long before this top.
  words = words_for(top_bound(question).to_int_clamped(0, 1 << 24))
  F64(filter.bytes_for(2 * words) + filter.bytes_for(words))
}

// A way's other terms are no smaller than its pair's, so those are well below the limit.
fn top_bound(question: Question) -> F64 {
  F64(question.limit) / F64(question.most_terms() - 1).pow(1.0 / F64(question.exponent)) + 1.0
}

// Returns the size of the second filter, for the top^2 / 2 pairs or so. The first is twice that.
fn words_for(top: Int) -> Positive { top * top / (2 * pairs_per_word) + 1 }

// The first filter has each pair's fingerprint, negated. The second has another hash, and only sees
// what gets through the first.
pub type Pairs { first: Filter, second: Filter, exponent: Exponent, top: Int }
  claim every b in 1..@top + 1 {
    every a in 1..b + 1 { is_in(@first, @second, pair_sum(a, b, @exponent)) }
  }

spec fn pair_sum(a: Int, b: Int, exponent: Int) -> Int { a.power(exponent) + b.power(exponent) }

spec fn is_in(first: Filter, second: Filter, sum: Int) -> Bool {
  sum >= 0
    and first.holds(fingerprint.negate(u32(of_value(sum))))
    and second.holds(second_hash(u64(sum % (1 << 64))))
}

// Whether this is the sum of one of its pairs.
spec fn Pairs.has(self, sum: Int) -> Bool {
  any b in 1..@top + 1 {
    any a in 1..b + 1 { sum == pair_sum(a, b, @exponent) }
  }
}

pub fn Pairs.new(powers: Powers, terms: Positive, last: [u64]) -> Pairs {
  // It has the smallest two of any `terms` powers that add up to at most `last`.
  claim every bases: List<Positive> {
    if bases.size == terms
        and terms >= 2
        and bases.is_sorted()
        and bases[1] <= powers.limit
        and power_sum(bases, powers.exponent) <= value(last) {
      result.has(pair_sum(bases[0], bases[1], powers.exponent))
    }
  }

  var bound = copy last
  wide.divide(edit bound, u64(terms - 1))
  top = powers.root(bound, powers.limit)
  prove every bases: List<Positive> {
    if bases.size == terms
        and bases.is_sorted()
        and bases[1] <= powers.limit
        and power_sum(bases, powers.exponent) <= value(last) {
      bases[0] <= bases[1] <= top
    }
  } by {
    question.each_is_at_least(bases[1..], powers.exponent, bases[1])
    prove power_sum(bases[1..], powers.exponent) <= power_sum(bases, powers.exponent)
    if bases[1] > top { power_grows_with_base(top + 1, bases[1], powers.exponent) }
  }

  words = words_for(top)
  var first = Filter(2 * words), second = Filter(words)
  first.reset(2 * words)
  second.reset(words)
  negated = List.filled_by(top, at => fingerprint.negate(fingerprint.of(powers.of(at + 1))))
  low_words = List.filled_by(top, at => low_word(powers.of(at + 1)))
  _ = parallel.both_complete(
    () => add_pairs(edit first, negated, (a, b) => fingerprint.add(a, b)),
    () => add_pairs(edit second, low_words, (a, b) => second_hash(a +% b)),
  )

  prove every b in 1..top + 1 {
    every a in 1..b + 1 { is_in(first, second, pair_sum(a, b, powers.exponent)) }
  } by {
    spec (of_a, of_b) = (a.power(powers.exponent), b.power(powers.exponent))
    fingerprint.follows_sums(of_b, of_a, u32(of_value(of_b)), u32(of_value(of_a)))
    prove first.holds(fingerprint.add(negated[b - 1], negated[a - 1]))
    prove low_words[b - 1] +% low_words[a - 1] == (of_a + of_b) % (1 << 64)
  }

  Pairs { first, second, exponent: powers.exponent, top }
}

simd fn add_pairs<T: Plain>(edit filter: Filter, terms: [T], hash: fn(T, T) -> Fingerprint) {
  claim every last in 0..terms.size {
    every at in 0..last + 1 { filter.holds(hash(terms[last], terms[at])) }
  }

  var row: List<Fingerprint> = List.filled(terms.size, 0)
  for last, larger in terms {
    for at in 0..last + 1 { row[at] = hash(larger, terms[at]) }
    filter.add(row[..last + 1])
  }
}

inline fn low_word(number: [u64]) -> u64 {
  claim result == value(number) % (1 << 64)

  number[0]
}

inline fn second_hash(word: u64) -> Fingerprint { u32((word *% 0x9e37_79b9_7f4a_7c15) >> 34) }

// Each item is the fingerprint of some larger terms less the target. This sets `hits` to the
// position of each that a pair may complete.
pub fn Pairs.look_up(self, items: [Fingerprint], edit hits: List<u32>) {
  claim every at, item in items {
    every b in 1..@top + 1 {
      every a in 1..b + 1 {
        if succeeds and item == fingerprint.negate(u32(of_value(pair_sum(a, b, @exponent)))) {
          lists(hits, at)
        }
      }
    }
  }

  @first.look_up(items, edit hits, items.size)
}

fn Pairs.may_have(self, sum: [u64]) -> Bool {
  claim if @has(value(sum)) { result }

  @second.has(second_hash(low_word(sum)))
}

// Passes on just what `walk.each_way` does for a window of one sum, and in the same order.
pub fn Pairs.each_way<E>(
  self,
  powers: Powers,
  walk: Walk,
  window: Window,
  visit: fn([Positive]) fails E,
) {
  offset = fingerprint.negate(fingerprint.of(window.last))
  var of_bases = List<Fingerprint>(), items = List<Fingerprint>(), hits = List<u32>()
  Walk { ..walk, terms: walk.terms - 2, unlisted: 2 }.each_run(powers, window, run => {
    var start = offset
    for base in run.larger_bases {
      start = fingerprint.add(start, fingerprint.of(powers.of(base)))
    }

    // With many terms, a run's smallest bases are far below the limit.
    for base in of_bases.size..run.high + 1 { of_bases.push(fingerprint.of(powers.of(base))) }
    smallest = of_bases[run.low + 1..run.high + 1]
    items.grow_to(smallest.size, 0)
    for at, term in smallest { items[at] = fingerprint.add(start, term) }
    @look_up(items[..smallest.size], edit hits) catch _ { panic("every item has room to be a hit") }
    for at in reverse hits {
      var larger: List<Positive> = [run.low + 1 + at]
      for base in reverse run.larger_bases { larger.push(base) }
      @each_completion(powers, window.last, larger, visit)
    }
  })
}

// Passes on each way to write the target as two terms and then the `larger` ones.
pub fn Pairs.each_completion<E>(
  self,
  powers: Powers,
  target: [u64],
  larger: [Positive],
  visit: fn([Positive]) fails E,
) {
  var sum = List.filled(powers.width, u64(0)), rest = copy sum
  powers.add_up(larger, edit sum)
  wide.subtract_or_zero(edit rest, target, sum)
  if not @may_have(rest) { return }

  Walk { terms: 2, top: larger[0] }.each_way(powers, Window.only(powers, rest), pair => {
    visit(pair.list() + larger.list())
  })
}

test "each way to write a target is completed from its larger terms" {
  (exponent, terms) = each((1, 3), (2, 3), (2, 5), (3, 4))
  powers = Powers(exponent, 20, 2)
  pairs = Pairs(powers, terms, powers.of(20))
  for target in 1..=20 {
    Walk { terms, top: 20 }.each_way(powers, Window.only(powers, powers.of(target)), way => {
      var item = fingerprint.negate(fingerprint.of(powers.of(target)))
      var hits = List<u32>()
      var copies = 0
      for base in way[2..] {
        item = fingerprint.add(item, fingerprint.of(powers.of(base)))
      }

      pairs.look_up([item], edit hits)
      pairs.each_completion(powers, powers.of(target), way[2..], found => {
        copies += Int(found == way)
      })

      expect hits == [0] and copies == 1
    })
  }
}

test "the size of the table is never underestimated" {
  (exponent, terms, limit) = (each(1, 2, 3, 7), each(3, 5, 40), each(1, 2, 9, 64, 100, 157))
  question = Question { exponent, left_terms: 1, right_terms: terms, limit }
  powers = Powers(exponent, limit, 1)
  pairs = Pairs(powers, terms, powers.of(limit))
  bytes = F64(pairs.first.byte_count() + pairs.second.byte_count())
  expect bytes <= most_bytes(question) and bytes <= rounded_bytes(question)
}
