import ./split { Split }

type Small = Int where 1 <= it <= 6

const cubes = Question { exponent: 3, left_terms: 2, right_terms: 2, limit: 30 }

const roomy = Capacity {
  workers: 1,
  class_sums: 1000,
  runs: 1000,
  ways: 100,
  text_bytes: 1000,
  sums: 10_000,
}

fn search(question: Question, last: u64, capacity: Capacity) -> List<Text> {
  powers = Powers(question.exponent, question.limit, 1)
  planner = Planner.starting_at(question, Split(question, 9), F64.infinity())
  var crew = Crew(question, powers, [last], planner, capacity, question)
  var found = [Ways(question, capacity.ways)]
  _ = crew.search(powers, Window { after: [0], last: [last] }, edit found)
  described(found[0])
}

fn described(found: Ways) -> List<Text> {
  ways = List.filled_by(found.keys.size, row => {
    var bases = List<Positive>()
    found.put_bases(row, edit bases)
    (found.keys[row], bases)
  })

  ways.sorted().map(((sum, bases)) => "{sum} {bases}")
}

test "just the repeated sums are found" {
  expect search(cubes, 5000, roomy)
    == ["1729 [1, 12]", "1729 [9, 10]", "4104 [2, 16]", "4104 [9, 15]"]
}

test "with unequal sides, just the sums that are on both are found" {
  expect search(Question { ..cubes, left_terms: 3, right_terms: 1 }, 216, roomy)
    == ["216 [3, 4, 5]", "216 [6]"]
}

test "copies are filled in, even if the window is nearly empty and no class finds anything" {
  question = Question { ..cubes, exponent: 2 }
  capacity = Capacity { ..roomy, originals: 100, runs: 1 << 20, sums: 1 << 30 }
  (powers, first) = (Powers(2, 30, 1), Window { after: [0], last: [120] })
  planner = Planner.starting_at(question, Split(question, 3), F64.infinity())
  var crew = Crew(question, powers, [1800], planner, capacity, question)
  var found = [Ways(question, 100)]
  _ = crew.search(powers, first, edit found)
  crew.remember(powers, first, found)

  _ = crew.search(powers, Window { after: [449], last: [450] }, edit found)
  expect not crew.classes.has(0)
  expect described(found[0]) == ["450 [3, 21]", "450 [15, 15]"]
}

test "each capacity is kept" {
  expect search(cubes, 5000, Capacity { ..roomy, class_sums: 10 }) fails Full {}
  expect search(cubes, 5000, Capacity { ..roomy, runs: 10 }) fails Full {}
  expect search(cubes, 5000, Capacity { ..roomy, ways: 3 }) fails Full {}
  expect search(cubes, 5000, Capacity { ..roomy, ways: 4 }).size == 4

  question = Question { ..cubes, left_terms: each(1, 2) }
  expect search(question, 5000, Capacity { ..roomy, sums: 100 }) fails Full {}
}

test "a sum's ways are stored if the budget has room, however few a window aims at" {
  // 500 is a sum of three numbers in 20,833 ways.
  (left_terms, stores_pairs) = each((1, false), (1, true), (2, false), (3, false))
  question = Question { exponent: 1, left_terms, right_terms: 3, limit: 500 }
  room = 1 << 17
  capacity = Capacity {
    ..roomy,
    stores_pairs,
    class_sums: room,
    runs: room,
    ways: room,
    sums: room,
  }

  powers = Powers(1, 500, 1)
  var crew = Crew(question, powers, [500], Planner(question), capacity, question)
  var found = [Ways(question, room)]
  _ = crew.search(powers, Window { after: [499], last: [500] }, edit found)
  expect found[0].keys.size >= 20_833
}

test "each class goes to exactly one turn" (class_count: u8, workers: Small) {
  var agenda = Agenda { idle: [Worker(cubes, roomy)], count: class_count }, next = 0
  while agenda.take_turn(workers) is some(turn) {
    expect next == turn.from and turn.from < turn.to
    expect agenda.take_turn(workers) is none  // The one worker is busy.
    next = turn.to
    agenda.idle.push(turn.worker)
  }

  expect next == class_count
}

test "a turn that ran out of room is remembered, whichever of two ends last" {
  var agenda = Agenda { idle: List.filled(2, Worker(cubes, roomy)), count: 100 }
  var turns = [try agenda.take_turn(2), try agenda.take_turn(2)]
  turns[each(0, 1)].is_full = true
  for turn in turns { agenda.end_turn(turn) }
  expect agenda.is_full and agenda.take_turn(2) is none
}
