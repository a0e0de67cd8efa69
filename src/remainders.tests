fn classes(
  exponent: Exponent,
  left_terms: Positive,
  right_terms: Positive,
  modulus: Modulus,
) -> List<Int> {
  possible_classes(Question { exponent, left_terms, right_terms, limit: 1000 }, modulus)
}

test "the well-known impossible classes are discarded" {
  expect classes(2, 2, 2, 4) == [0, 1, 2]
  expect classes(2, 3, 3, 8) == [0, 1, 2, 3, 4, 5, 6]
  expect classes(3, 2, 2, 9) == [0, 1, 2, 7, 8]
  expect classes(3, 3, 3, 9) == [0, 1, 2, 3, 6, 7, 8]
  expect classes(4, 3, 3, 16) == [0, 1, 2, 3]
}

test "a class that only one side can reach is discarded" {
  expect classes(5, 1, 4, 11) == [0, 1, 10]
  expect classes(4, 3, 1, 16) == [0, 1]
}

test "a modulus of 1 has one class" { expect classes(3, 2, 2, 1) == [0] }
