import random

fn of(number: Int) -> Fingerprint { fingerprint.of([u64(number)]) }

// Checks the sieve against a Map of counts, for all numbers below `range`.
fn expect_exact(edit sieve: Sieve, numbers: [Int], range: Int, keeps_all: Bool) {
  sieve.clear()
  sieve.add_run(of(0), numbers.map(number => of(number)))
  if keeps_all { sieve.keep_all() } else { sieve.keep_repeats() }

  var counts = Map<Int, Int>()
  for number in numbers { counts.increment(number) }
  needed = if keeps_all { 1 } else { 2 }
  expect sieve.is_empty() == counts.all((_, count) => count < needed)
  for number in 0..range {
    expect sieve.has(of(number)) == ((counts.get(number) else 0) >= needed)
  }
}

test "each round keeps just its own fingerprints" (rounds: List<(List<u8>, Bool)>) {
  var sieve = Sieve(40)
  for (numbers, keeps_all) in rounds {
    expect_exact(edit sieve, numbers.first_items(40).map(n => Int(n % 32)), 32, keeps_all)
  }
}

test "repeats are found in every bucket of a large sieve" {
  var rng = random.new(1), sieve = Sieve(40_000)
  expect sieve.ends.size == 4
  range = each(20_000, 200_000)
  expect_exact(edit sieve, List.filled_by(30_000, _ => rng.below(range)), range, each(false, true))
}

test "fingerprints that differ only in bits that no mark uses aren't repeats" {
  var sieve = Sieve(8)
  sieve.add_run(0, [5, 5 + (1 << 60), 7, 7])
  sieve.keep_repeats()
  expect sieve.has(7)
  expect not sieve.has(5) and not sieve.has(7 + (1 << 60))
}

test "a full sieve says so, and drops nothing quietly" {
  var sieve = Sieve(3)
  sieve.add_run(0, [1, 2, 3])
  expect sieve.load() == 1.0
  expect sieve.add_run(0, [4]) fails Full {}
}

test "a sieve is no larger than it was allowed" {
  bytes = each(1024, 65_536, 262_144, 270_000, 600_000, 3_000_000)
  sieve = Sieve(Sieve.capacity_within(F64(bytes)))
  expect bytes / 3 < 8 * (sieve.slots.size + sieve.marks.size + sieve.ends.size) <= bytes
}
