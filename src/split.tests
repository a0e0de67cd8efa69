type Small = Int where 1 <= it <= 6
type SmallModulus = Int where 1 <= it <= 16

const cubes = Question { exponent: 3, left_terms: 2, right_terms: 2, limit: 100_000 }
const large = Work { runs: 10_000.0, sums: 3e7, workers: 4.0, class_room: 1e6 }

test "a product's classes are just the possible ones" (
  exponent: Small,
  left_terms: Small,
  right_terms: Small,
  first: SmallModulus,
  second: SmallModulus,
) {
  question = Question { exponent, left_terms, right_terms, limit: 100 }
  other = if first.gcd(second) == 1 { second } else { 1 }
  split = Split(question, first).times(Split(question, other))
  expect split.classes(question).map(class => Int(class))
    == remainders.possible_classes(question, first * other)
}

test "a large window has classes for every worker, which fit in the cache" {
  var planner = Planner(cubes)
  expect planner.update(large, 1.0, false)
  expect planner.split.largest_share() < 0.01
  expect planner.split.shape.typical_share * large.sums < 4.0 * cached_sums
  expect not planner.update(large, 1.0, false)
}

test "a narrow window goes back to one class" {
  var planner = Planner(cubes)
  expect planner.update(large, 1.0, false)
  expect planner.update(Work { ..large, runs: 100.0, sums: 100.0 }, 1.0, false)
  expect planner.split.modulus == 1
}

test "a modulus that discards most classes is preferred" {
  question = Question { exponent: 4, left_terms: 1, right_terms: 3, limit: 2000 }
  var planner = Planner(question)
  expect planner.update(large, 1.0, false)
  expect planner.split.classes(question).size * 4 < planner.split.modulus
}

test "a modulus that leaves out copies is preferred, until they aren't known" {
  question = Question { ..cubes, exponent: 4 }
  var planner = Planner(question)
  expect planner.update(large, 1.0, true) and planner.split.shape.total_share < 0.8
  expect not planner.split.classes(question).has(0)
  expect planner.update(large, 1.0, false) and planner.split.scalings.is_empty()
  expect planner.split.classes(question).has(0)
}
