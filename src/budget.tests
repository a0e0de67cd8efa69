const cubes = Question { exponent: 3, left_terms: 2, right_terms: 2, limit: 100_000 }

// The bare sizes of what's stored, with no overhead.
fn bare_work(question: Question, capacity: Capacity) -> Int {
  row = question.most_terms() * packed.item_bytes(question.limit)
  8 * capacity.class_sums * capacity.workers
    + (22 + row) * capacity.runs
    + (24 + row) * capacity.ways
    + (8 + row) * capacity.originals
    + capacity.text_bytes
}

// The size of the table of tails or of pairs, if there is one.
fn shortcut_bytes(question: Question, capacity: Capacity) -> Int {
  if capacity.stores_tails { return 4 * question.limit * question.limit }
  if capacity.stores_pairs { pairs.most_bytes(question).to_int() else panic("they fit") } else { 0 }
}

test "any question is given room within the budget, or told how much it needs" (
  question: Question,
  mebibytes: u16,
  cores: u8,
) {
  budget = Int(mebibytes) << 20
  capacity = divide(question, budget, Int(cores) + 1) catch e {
    expect e.needed_bytes > F64(budget)
    if (e.needed_bytes * 1.000_001).to_int() is some(enough) { _ = divide(question, enough, 1) }
    return
  }

  tables = 12 * question.limit + shortcut_bytes(question, capacity)
  crowd = packed.item_bytes(question.limit) * capacity.crowd_bases
  expect tables + bare_work(question, capacity) <= budget
  expect tables + bare_work(question, capacity.beside_crowds()) + crowd <= budget
  expect capacity.workers <= Int(cores) + 1
}

test "a tight budget uses fewer cores" {
  expect divide(cubes, 256 << 20, 64).workers == 64
  expect divide(cubes, 16 << 20, 64).workers < 16
}

test "tails are only stored if they leave room for wide windows" {
  sixth_powers = Question { exponent: 6, left_terms: 3, right_terms: 3, limit: 3000 }
  expect divide(sixth_powers, 256 << 20, 4).stores_tails
  expect not divide(sixth_powers, 52 << 20, 4).stores_tails  // They'd take 39M.
}

test "pairs are stored if there's room for those that the sums can have" {
  five_cubes = Question { exponent: 3, left_terms: 1, right_terms: 5, limit: 4000 }
  expect divide(five_cubes, 45 << 20, 4).stores_pairs
  expect not divide(five_cubes, 30 << 20, 4).stores_pairs  // They take 24M.
  expect not divide(Question { ..five_cubes, exponent: 1 }, 256 << 20, 4).stores_pairs
}

test "many terms of a high power fit in a small budget" {
  (exponent, terms, mebibytes) = each((100_000, 100, 22), (2000, 3000, 18))
  question = Question { exponent, left_terms: terms, right_terms: terms, limit: 2 }
  expect divide(question, mebibytes << 20, 4).workers == 1
}

test "a table that can't fit is refused" {
  expect divide(Question { ..cubes, limit: 100_000_000 }, 256 << 20, 4) fails TooSmall { .. }
  expect divide(Question { ..cubes, exponent: 100_000 }, 256 << 20, 4) fails TooSmall { .. }
}

test "the size of a number is never underestimated" {
  question = Question { ..cubes, exponent: each(1, 7, 8, 9, 63, 64), limit: each(1, 2, 255, 256) }
  expect number_bytes(question) >= F64(8 * question.largest_sum().limbs.size)
}
