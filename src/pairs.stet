// Remembers the sums of two powers, for a search in which one side is a single power.
//
// That power is a known *target*. So the other side's two smallest terms needn't be listed: what's
// left of the target without them is looked up here, which takes a factor of the limit off the
// time.
import parallel
import ./filter { Filter }
import ./fingerprint { Fingerprint }
import ./powers { Powers }
import ./question { Positive, Question }
import ./sums { Walk, Window }
import ./wide

// The two filters take up to this much, once their sizes are rounded up.
pub const bytes_per_pair = 8.0

pub fn are_useful(question: Question) -> Bool {
  question.fewest_terms() == 1 and question.most_terms() >= 3
}

// The first filter has each pair's fingerprint, negated. The second has another hash, and only sees
// what gets through the first.
pub type Pairs { first: Filter, second: Filter }

// It has each pair that can be the smallest two of `terms` powers, which add up to at most `last`.
pub fn Pairs.new(powers: Powers, terms: Positive, last: [u64]) -> Pairs {
  var bound = copy last
  wide.divide(edit bound, u64(terms - 1))
  top = powers.root(bound, powers.limit)

  words = top * top / 6 + 1
  var pairs = Pairs { first: Filter(2 * words), second: Filter(words) }
  pairs.first.reset(2 * words)
  pairs.second.reset(words)
  negated = List.filled_by(top, at => fingerprint.negate(fingerprint.of(powers.of(at + 1))))
  low_words = List.filled_by(top, at => powers.of(at + 1)[0])
  _ = parallel.both_complete(
    () => add_pairs(edit pairs.first, negated, (a, b) => fingerprint.add(a, b)),
    () => add_pairs(edit pairs.second, low_words, (a, b) => second_hash(a +% b)),
  )

  pairs
}

simd fn add_pairs<T: Plain>(edit filter: Filter, terms: [T], hash: fn(T, T) -> Fingerprint) {
  var row: List<Fingerprint> = List.filled(terms.size, 0)
  for last, larger in terms {
    for at in 0..last + 1 { row[at] = hash(larger, terms[at]) }
    filter.add(row[..last + 1])
  }
}

inline fn second_hash(low_word: u64) -> Fingerprint {
  u32((low_word *% 0x9e37_79b9_7f4a_7c15) >> 34)
}

// Each item is the fingerprint of some larger terms less the target. This sets `hits` to the
// position of each that a pair may complete.
pub fn Pairs.look_up(self, items: [Fingerprint], edit hits: List<u32>) {
  @first.look_up(items, edit hits, items.size)
}

// Passes on each way to write the target's power as two terms and then the `larger` ones.
pub fn Pairs.each_completion<E>(
  self,
  powers: Powers,
  target: Positive,
  larger: [Positive],
  visit: fn([Positive]) fails E,
) {
  var sum = List.filled(powers.width, u64(0)), rest = copy sum
  powers.add_up(larger, edit sum)
  wide.subtract_or_zero(edit rest, powers.of(target), sum)
  if not @second.has(second_hash(rest[0])) { return }

  Walk { terms: 2, top: larger[0] }.each_way(powers, Window.only(powers, rest), pair => {
    visit(pair.list() + larger.list())
  })
}

test "each way to write a target is completed from its larger terms" {
  (exponent, terms) = each((1, 3), (2, 3), (2, 5), (3, 4))
  powers = Powers(exponent, 20, 2)
  pairs = Pairs(powers, terms, powers.of(20))
  for target in 1..=20 {
    Walk { terms, top: 20 }.each_way(powers, Window.only(powers, powers.of(target)), way => {
      var item = fingerprint.negate(fingerprint.of(powers.of(target)))
      var hits = List<u32>()
      var copies = 0
      for base in way[2..] {
        item = fingerprint.add(item, fingerprint.of(powers.of(base)))
      }

      pairs.look_up([item], edit hits)
      pairs.each_completion(powers, target, way[2..], found => { copies += Int(found == way) })
      expect hits == [0] and copies == 1
    })
  }
}
