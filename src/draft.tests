import sim
import tasks

const squares = Question { exponent: 2, left_terms: 2, right_terms: 2, limit: 40 }
const unequal = Question { ..squares, left_terms: 3 }

fn line_for(question: Question, sum: u64, least_ways: u64, ways: [List<Positive>]) -> Text {
  var text = ""
  var draft = begin(question, Nat.from_u64(sum), ways[0], edit text)
  for way in ways[1..] { draft.add(way, edit text) }
  draft.finish(Nat.from_u64(least_ways), edit text)
  text
}

fn expect_panic(question: Question, sum: u64, least_ways: u64, ways: [List<Positive>]) {
  sim.allow_panics(1000)
  expect tasks.isolated(() => line_for(question, sum, least_ways, ways)) fails tasks.StopReport {
    ..,
  }
}

test "a line has every way, and their number" {
  expect line_for(unequal, 50, each(2, 3), [[3, 4, 5], [1, 7], [5, 5]])
    == "50 = 3^2 + 4^2 + 5^2 = 1^2 + 7^2 = 5^2 + 5^2 (3 ways)\n"
}

test "a line is only marked if all of its ways have a common factor" {
  expect line_for(squares, 1300, 3, [[2, 36], [12, 34], [20, 30]])
    == "1300 = 2^2 + 36^2 = 12^2 + 34^2 = 20^2 + 30^2 (3 ways, scaled by 2)\n"

  // The first and the last share a factor of 5.
  expect line_for(squares, 1250, 3, [[5, 35], [17, 31], [25, 25]]).ends_with(" (3 ways)\n")
}

test "a way that's false, repeated, out of order or beyond the question stops the program" {
  expect_panic(squares, 50, 2, [[1, 7], [5, 6]])
  expect_panic(squares, 50, 2, [[2, 7], [5, 5]])
  expect_panic(squares, 50, 2, [[1, 7], [1, 7]])
  expect_panic(squares, 50, 2, [[1, 7], [7, 1]])
  expect_panic(squares, 50, 2, [[5, 5], [1, 7]])
  expect_panic(squares, 50, 2, [[1, 7], [3, 4, 5], [5, 5]])
  expect_panic(unequal, 50, 2, [[3, 4, 5], [1, 7], [3, 4, 5], [5, 5]])
  expect_panic(Question { ..squares, limit: 6 }, 50, 2, [[1, 7], [5, 5]])
}

test "so does a line with too few ways, or with none for one side" {
  expect_panic(squares, 50, 3, [[1, 7], [5, 5]])
  expect_panic(unequal, 50, 2, [[1, 7], [5, 5]])
  expect_panic(unequal, 27, 2, [[1, 1, 5], [3, 3, 3]])
}

test "no count is enough for a number that's wider than a word" {
  expect not is_enough(1 << 56, Nat.from_u64(1).shl(64).add(Nat.from_u64(2)))
}
