const cubes = Question { exponent: 3, left_terms: 2, right_terms: 2, limit: 30 }

const roomy = Capacity {
  fingerprints: 1000,
  ways: 100,
  runs: 10_000,
  lookups: 10_000,
  text_bytes: 1000,
}

fn search(question: Question, classes: [Int], last: u64, capacity: Capacity) -> List<Text> {
  var worker = Worker(question, classes, capacity)
  powers = Powers(question.exponent, question.limit, 1)
  bases = BaseGroups(powers, 9)
  window = Window { after: [0], last: [last] }
  var side = Side(question.fewest_terms(), question.limit)
  side.runs.fill(powers, window, 1, capacity.runs)
  side.group(bases)
  if question.is_balanced() {
    worker.search(powers, bases, side, window)
  } else {
    walk = Walk { terms: question.most_terms(), top: question.limit }
    worker.search_longer(powers, bases, side, walk, window)
  }

  List
    .filled_by(worker.ways.keys.size, row => {
      var way = List<Positive>()
      worker.ways.put_bases(row, edit way)
      (worker.ways.keys[row], way)
    })
    .sorted()
    .map(((sum, way)) => "{sum} {way}")
}

test "the repeated sums of its classes are found" {
  expect search(cubes, [0, 1], 5000, roomy)
    == ["1729 [1, 12]", "1729 [9, 10]", "4104 [2, 16]", "4104 [9, 15]"]
  expect search(cubes, [0, 2], 5000, roomy) == ["4104 [2, 16]", "4104 [9, 15]"]
}

test "with unequal sides, the sums that are on both are found" {
  expect search(Question { ..cubes, left_terms: 3, right_terms: 1 }, [0], 216, roomy)
    == ["216 [3, 4, 5]", "216 [6]"]
}

test "each capacity is kept" {
  expect search(cubes, [0, 1], 5000, Capacity { ..roomy, fingerprints: 10 }) fails Full {}
  expect search(cubes, [0, 1], 5000, Capacity { ..roomy, runs: 10 }) fails Full {}
  unequal = Question { ..cubes, right_terms: 3 }
  expect search(unequal, [0, 1], 5000, Capacity { ..roomy, lookups: 10 }) fails Full {}
  expect search(cubes, [0, 1], 5000, Capacity { ..roomy, ways: 3 }) fails Full {}
  expect search(cubes, [0, 1], 5000, Capacity { ..roomy, ways: 4 }).size == 4
}
