import ./budget
import ./fingerprint
import ./model
import ./pairs
import ./remainders { Modulus }
import ./split { Split }

type Small = Int where 1 <= it <= 3
type Limit = Int where 1 <= it <= 9
type SmallModulus = Int where 1 <= it <= 16
type Room = Int where 1 <= it <= 40
type Terms = Int where 1 <= it <= 6
type Base = Int where 1 <= it <= 90
type Extra = Int where 0 <= it <= 64
data Stop {}

const roomy = Capacity {
  workers: 2,
  originals: 2000,
  class_sums: 2000,
  runs: 100_000,
  ways: 2000,
  text_bytes: 100_000,
  sums: 100_000,
}

// Returns a planner that keeps to one modulus.
fn fixed(question: Question, modulus: Modulus) -> Planner {
  Planner.starting_at(question, Split(question, modulus), F64.infinity())
}

// These two begin a search that has one stage.
fn start_between(
  question: Question,
  first: Nat,
  last: Nat,
  take planner: Planner,
  capacity: Capacity,
  selection: Selection? = none,
) -> Search {
  Search(Progress(question, first, selection), Stage { question, capacity }, last, planner)
}

fn start(
  question: Question,
  take planner: Planner,
  capacity: Capacity,
  selection: Selection? = none,
) -> Search {
  start_between(question, Nat.from_u64(1), question.largest_sum(), planner, capacity, selection)
}

// What a search has passed on.
type Outcome {
  pieces: List<Text> = [],
  warnings: List<Text> = [],
  scalings: List<Int> = [],  // how many each window's split had
}

fn Outcome.lines(self) -> List<Text> {
  @pieces.flat_map(piece => piece.lines().map(line => "{line}"))
}

// Runs a search to its end, unless `watch` fails. That sees each piece.
fn Search.run_with<E>(edit self, watch: fn(Piece) fails E) -> Outcome {
  var outcome = Outcome {}
  while not @is_done() {
    @advance(
      sum => outcome.warnings.push("{sum}"),
      piece => {
        watch(piece)
        outcome.pieces.push(piece.text())
      },
    )

    outcome.scalings.push(@crew.split().scalings.size)
  }

  outcome
}

fn Search.run(edit self) -> Outcome {
  @run_with(_ => {})
}

fn finish(take search: Search) -> List<Text> { search.run().lines() }

fn expected(question: Question) -> List<Text> {
  model.lines(question.exponent, question.left_terms, question.right_terms, question.limit)
}

test "matches the model, however the work is split and however little room there is" (
  exponent: Small,
  left_terms: Small,
  right_terms: Small,
  limit: Limit,
  modulus: SmallModulus,
  workers: Small,
  class_sums: Room,
  ways: Room,
  runs: Room,
  lines: Room,
  originals: Room,
  sums: Room,
  crowd_bases: Room,
) {
  question = Question { exponent, left_terms, right_terms, limit }
  capacity = Capacity {
    workers,
    originals,
    class_sums,
    crowd_bases,
    runs,
    ways,
    text_bytes: 20 * lines,
    sums: 4 * sums,
  }

  expect finish(start(question, fixed(question, modulus), capacity)) == expected(question)
}

// Checks a search for all of the sums with enough ways, and one for just the records.
fn expect_sum_lines(question: Question, planner: Planner, capacity: Capacity, least: Int) {
  Question { exponent, left_terms, right_terms, limit } = question
  all = model.sum_lines(exponent, left_terms, right_terms, limit, least)
  for only_records in [false, true] {
    selection = Selection { least_ways: Nat.from_u64(u64(least)), only_records }
    var search = start(question, planner, capacity, selection)
    lines = if only_records { model.records(all) } else { all }
    expect search.run().pieces.join("") == lines.map(line => "{line}\n").join("")
  }
}

test "a line for each sum matches the model, whether its ways fit in a window, a crowd or neither" (
  exponent: Small,
  left_terms: Small,
  right_terms: Small,
  limit: Limit,
  extra_ways: Terms,
  wants_pairs: Bool,
  modulus: SmallModulus,
  workers: Small,
  ways: Room,
  lines: Room,
  originals: Room,
  crowd_bases: Room,
) {
  question = Question { exponent, left_terms, right_terms, limit }
  capacity = Capacity {
    ..roomy,
    workers,
    stores_pairs: wants_pairs and pairs.are_useful(question),
    originals,
    crowd_bases,
    ways,
    text_bytes: 5 * lines,
  }

  expect_sum_lines(question, fixed(question, modulus), capacity, 1 + extra_ways)
}

test "a sum's line has all of its ways, with each of the shortcuts" {
  (exponent, left_terms, right_terms, limit) = each((2, 2, 2, 60), (2, 3, 3, 14), (2, 4, 1, 14))
  question = Question { exponent, left_terms, right_terms, limit }
  capacity = Capacity {
    ..roomy,
    stores_tails: left_terms == 3,
    stores_pairs: left_terms == 4,
    class_sums: 20_000,
  }

  // Sums of two squares that are multiples of 3 or 4 are filled in as copies.
  split = if left_terms == 2 {
    Split(question, 4).times(Split(question, 3))
  } else {
    Split(question, 1)
  }

  expect_sum_lines(question, Planner.starting_at(question, split, F64.infinity()), capacity, 3)
}

test "matches the model when it looks up pairs" (
  exponent: Small,
  extra_terms: Small,
  is_swapped: Bool,
  limit: Limit,
  modulus: SmallModulus,
  workers: Small,
  class_sums: Room,
  ways: Room,
  runs: Room,
  sums: Room,
  crowd_bases: Room,
) {
  (left_terms, right_terms) = if is_swapped { (2 + extra_terms, 1) } else { (1, 2 + extra_terms) }
  question = Question { exponent, left_terms, right_terms, limit }
  capacity = Capacity {
    ..roomy,
    workers,
    stores_pairs: true,
    class_sums,
    crowd_bases,
    runs,
    ways,
    sums,
  }

  expect finish(start(question, fixed(question, modulus), capacity)) == expected(question)
}

test "a search that goes on with a higher limit has the same lines as one that began with it" (
  exponent: Small,
  extra_terms: Small,
  is_swapped: Bool,
  limit: Limit,
  extra_limit: Small,
  only_records: Bool,
  modulus: SmallModulus,
  originals: Room,
) {
  (left_terms, right_terms) = if is_swapped { (2 + extra_terms, 1) } else { (1, 2 + extra_terms) }
  searched = Question { exponent, left_terms, right_terms, limit: limit + extra_limit }
  early = Stage {
    question: Question { ..searched, limit },
    capacity: Capacity { ..roomy, stores_pairs: true },
  }

  late = Stage { question: searched, capacity: Capacity { ..roomy, originals } }
  records = Selection { least_ways: Nat.from_u64(2), only_records }
  selection: Selection? = if only_records { records } else { none }
  (progress, last) = (Progress(searched, Nat.from_u64(1), selection), searched.largest_sum())
  var search = Search(progress, early, last, Planner(early.question))
  var lines = search.run().lines()
  lines.extend(finish(Search(search.into_progress(), late, last, fixed(searched, modulus))))
  expect lines
    == if only_records {
      model.records(model.sum_lines(exponent, left_terms, right_terms, searched.limit, 2))
    } else {
      expected(searched)
    }
}

test "going on keeps the originals, so their copies are still filled in" {
  // If three squares add up to a multiple of 4, their bases are even.
  searched = Question { exponent: 2, left_terms: 1, right_terms: 3, limit: 30 }
  early = Stage { question: Question { ..searched, limit: 15 }, capacity: roomy }
  late = Stage { question: searched, capacity: roomy }
  (progress, last) = (Progress(searched, Nat.from_u64(1), none), searched.largest_sum())
  var search = Search(progress, early, last, Planner(early.question))
  var lines = search.run().lines()
  search = Search(search.into_progress(), late, last, fixed(searched, 4))
  lines.extend(search.run().lines())
  expect lines == expected(searched) and search.crew.split().scalings.size == 1
}

test "matches the model on larger questions" {
  (exponent, left_terms, right_terms, limit) = each(
    (2, 2, 2, 60),
    (3, 2, 2, 100),
    (4, 2, 2, 160),
    (3, 1, 3, 30),
    (4, 3, 2, 25),
    (6, 3, 3, 24),
    (5, 4, 4, 12),
  )
  question = Question { exponent, left_terms, right_terms, limit }
  lines = expected(question)
  expect not lines.is_empty()
  expect finish(start(question, fixed(question, 11), Capacity { ..roomy, workers: 4 })) == lines
  expect finish(start(question, Planner(question), roomy)) == lines
}

test "matches the model when it lists three terms from a table of tails" {
  (exponent, limit) = each((2, 9), (3, 20), (4, 46), (6, 46), (30, 12))
  question = Question { exponent, left_terms: 3, right_terms: 3, limit }
  capacity = Capacity { ..roomy, stores_tails: true, class_sums: 20_000 }
  expect finish(start(question, Planner(question), capacity)) == expected(question)
}

test "classes of copies are filled in, and are searched again once the originals don't fit" {
  // A sum can be in several of these classes, and not every doubled sum is a multiple of 8.
  question = Question { exponent: 2, left_terms: each(1, 2), right_terms: 2, limit: 90 }
  split = Split(question, each(4, 8)).times(Split(question, 3)).times(Split(question, 7))
  originals = each(10, 2000)
  planner = Planner.starting_at(question, split, F64.infinity())
  var search = start(question, planner, Capacity { ..roomy, originals, sums: 400 })
  outcome = search.run()
  expect outcome.lines() == expected(question)
  expect outcome.scalings.has(3) and outcome.scalings.last() == if originals == 10 { 0 } else { 3 }
}

test "sums of several words are searched, even though they come in clumps" {
  question = Question { exponent: 70, left_terms: 3, right_terms: 3, limit: 8 }
  expect finish(start(question, fixed(question, 3), Capacity { ..roomy, class_sums: 5 }))
    == expected(question)
}

test "an equality is found in sums of two words" {
  // This is the smallest equality of three sixth powers, scaled until it needs two words.
  question = Question { exponent: 6, left_terms: 3, right_terms: 3, limit: 2300 }
  sum = Nat.from_u64(160_426_514).mul(Nat.from_u64(100).pow(6))
  expect sum.limbs.size == 2
  expect finish(start_between(question, sum, sum, fixed(question, 11), roomy))
    == ["{sum} = 1000^6 + 1500^6 + 2300^6 = 300^6 + 1900^6 + 2200^6 (scaled by 100)"]
}

test "wherever a search stops, it has missed nothing up to the sum that it reports" (
  stop_after: u8,
  ways: Room,
) {
  question = Question { exponent: 2, left_terms: 3, right_terms: 3, limit: 11 }
  var search = start(question, fixed(question, 5), Capacity { ..roomy, ways }), lines = List<Text>()
  _ = search.run_with(
    piece => for line in piece.text().lines() {
      if lines.size == stop_after { fail Stop {} }
      lines.push(line)
    }
  ) catch Stop {} {}

  all = expected(question)
  reported = search.searched_to.to_u64() else panic("it's small")
  covered = all.count(line => (line.cut(' ').0.to_u64() else panic("it has a sum")) <= reported)
  expect lines == all[..lines.size] and covered <= lines.size

  // Starting again from there gives the rest.
  next = Nat.from_u64(reported + 1)
  rest = start_between(question, next, question.largest_sum(), fixed(question, 1), roomy)
  expect finish(rest) == all[covered..]
}

test "there's a warning for each sum whose ways don't fit, and for no other" {
  // 10 is a sum of three numbers in 8 ways, and 11 is in 10. The left side has one more.
  question = Question { exponent: 1, left_terms: 1, right_terms: 3, limit: 12 }
  capacity = Capacity { ..roomy, workers: each(1, 3), ways: each(1, 9), crowd_bases: each(25, 30) }
  var search = start(question, fixed(question, 1), capacity)
  outcome = search.run()
  expect outcome.warnings == ["11", "12"] and outcome.lines() == expected(question)

  // It's the same with a line for each sum, even if these sums get none.
  selection = Selection { least_ways: Nat.from_u64(each(2, 99)) }
  search = start(question, fixed(question, 1), capacity, selection)
  expect search.run().warnings == ["11", "12"]
}

// Counts the ways to write `sum`, without listing them.
fn count_ways(exponent: Int, terms: Int, limit: Int, sum: Int) -> Int {
  var counts = List.filled(terms + 1, List.filled(sum + 1, 0))
  counts[0][0] = 1
  for base in 1..=limit {
    power = base.pow(exponent)
    for used in 1..=terms {
      for total in power..sum + 1 { counts[used][total] += counts[used - 1][total - power] }
    }
  }

  counts[terms][sum]
}

fn least_budget(question: Question) -> Int {
  _ = budget.divide(question, 0, 1) catch e { return e.needed_bytes.to_int_clamped(0, 1 << 40) + 1 }
  panic("no search fits in nothing")
}

test "a sum is never slow if its ways would fit four times over, whatever the sides and the cores" (
  is_square: Bool,
  left_terms: Terms,
  right_terms: Terms,
  limit: Base,
  cores: Terms,
  extra: Extra,
) {
  set_time_limit(120s)
  exponent = 1 + Int(is_square)
  question = Question { exponent, left_terms, right_terms, limit }
  sum = limit.pow(exponent)

  // Each base takes a byte.
  way_bytes = question.term_counts().sum(terms => terms * count_ways(exponent, terms, limit, sum))
  budget_bytes = least_budget(question) + 4 * way_bytes + extra * 65_536
  capacity = budget.divide(question, budget_bytes, cores)
  only = Nat.from_u64(u64(sum))
  var search = start_between(question, only, only, Planner(question), capacity)
  search.advance(_ => panic("its ways take {way_bytes} bytes"), _ => fail Stop {}) catch Stop {} {}
}

fn fingerprint_of(a: u64, b: u64) -> u32 {
  fingerprint.of(Nat.from_u64(a).pow(25).add(Nat.from_u64(b).pow(25)).limbs)
}

test "different sums that share a fingerprint make no equality" {
  expect fingerprint_of(98, 165) == fingerprint_of(72, 114)
  question = Question { exponent: 25, left_terms: 2, right_terms: 2, limit: 165 }
  var search = start(question, fixed(question, 1), Capacity { ..roomy, class_sums: 15_000 })
  search.pace.after_overflow(question.largest_sum().shl(1))  // One window now has every sum.
  search.advance(_ => {}, piece => panic("{piece.text()} is false"))
  expect search.is_done() and search.found.any(ways => not ways.keys.is_empty())
}
