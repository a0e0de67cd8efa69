import random
import ./room { Full }

fn of(numbers: [Int]) -> List<Fingerprint> { numbers.map(number => fingerprint.of([u64(number)])) }

// Returns the positions of the items that are in `among` at least `times` times.
fn plain_matches(items: [Fingerprint], among: [Fingerprint], times: Int) -> List<u32> {
  var counts = Map<Fingerprint, Int>()
  for item in among { counts.increment(item) }
  List.filled_by(items.size, at => u32(at)).filter(at => (counts.get(items[at]) else 0) >= times)
}

fn expect_exact(edit sieve: Sieve, few: [Fingerprint], many: [Fingerprint]) {
  sieve.find_repeats(many, 100_000)
  expect sieve.matches[0] == plain_matches(many, many, 2) and sieve.matches[1].is_empty()
  sieve.find_common(few, many, 100_000)
  expect sieve.matches[0] == plain_matches(few, many, 1)
  expect sieve.matches[1] == plain_matches(many, few, 1)
}

test "each round keeps just its own fingerprints" (rounds: List<(List<u8>, List<u8>)>) {
  var sieve = Sieve(30_000)
  for (few, many) in rounds {
    expect_exact(edit sieve, of(few.map(n => Int(n % 32))), of(many.map(n => Int(n % 32))))
  }
}

test "matches are found in a large class, whether they're few or many" {
  var rng = random.new(1), sieve = Sieve(30_000)
  (count, range) = each((3000, 500_000), (30_000, 20_000), (30_000, 200_000))
  many = of(List.filled_by(count, _ => rng.below(range)))
  expect_exact(edit sieve, of(List.filled_by(count / 2, _ => rng.below(range))), many)
}

test "fingerprints that differ only in bits that no mark uses aren't repeats" {
  var sieve = Sieve(30_000)
  expect_exact(edit sieve, [7 + (1 << 15), 5], [5, 5 + (1 << 15), 7, 7])
}

test "a full sieve says so, and drops nothing quietly" {
  var sieve = Sieve(30_000)
  sieve.find_repeats([1, 1, 1, 1], 3)
  expect sieve.matches[0] == [0, 1, 2, 3]
  expect sieve.find_repeats([1, 1, 1, 1, 1], 3) fails Full {}
  expect sieve.find_common([1, 2], [2, 1], 3) fails Full {}
}

test "a sieve's filter is no larger than the budget allows for" (items: u32) {
  expect 4 << u64(words_for(items) - 1).bit_width() <= 6 * Int(items) + 8
}
