type Small = Int where 1 <= it <= 6
type SmallModulus = Int where 1 <= it <= 32

test "each possible class goes to exactly one worker" (
  exponent: Small,
  left_terms: Small,
  right_terms: Small,
  modulus: SmallModulus,
  worker_count: Small,
) {
  question = Question { exponent, left_terms, right_terms, limit: 100 }
  expect Split(question, modulus, worker_count).classes_by_worker.flatten().sorted()
    == remainders.possible_classes(question, modulus)
}

test "a large search keeps every worker busy" {
  split = Split.best(Question { exponent: 3, left_terms: 2, right_terms: 2, limit: 2000 }, 4)
  expect split.classes_by_worker.all(classes => not classes.is_empty())
}

test "a modulus that discards most classes is preferred" {
  split = Split.best(Question { exponent: 4, left_terms: 1, right_terms: 3, limit: 2000 }, 1)
  expect split.class_count() * 4 < split.modulus
}
