type Small = Int where 1 <= it <= 5
type Limit = Int where 1 <= it <= 16

fn with_room(workers: Positive, crowd_bases: Size) -> Capacity {
  Capacity { workers, crowd_bases, class_sums: 1, runs: 1, ways: 1, text_bytes: 1, sums: 1 }
}

fn listed(crowds: [Crowd]) -> List<List<List<Positive>>> {
  crowds.map(crowd => {
    var ways = List<List<Positive>>()
    crowd.each_way(way => ways.push(way.list()))
    ways
  })
}

fn check_room(question: Question, base: Int, workers: Positive, uses_pairs: Bool) {
  powers = Powers(question.exponent, question.limit, 1)
  window = Window.only(powers, powers.of(base))
  table: Pairs? = if uses_pairs and pairs.are_useful(question) {
    Pairs(powers, question.most_terms(), window.last)
  } else {
    none
  }

  source = Source { powers, pairs: table, window }
  sides = listed(unstored(question, Source { ..source, pairs: none }))
  expect listed(unstored(question, source)) == sides

  bases = sides.sum(ways => ways.sum(way => way.size))
  crowds = stored(question, source, with_room(workers, bases))
  expect listed(crowds) == sides
  if bases > 0 {
    expect stored(question, source, with_room(workers, bases - 1)) fails Full {}
  }
}

test "ways that only just fit come back in the walk's order, and one base more is refused" (
  is_square: Bool,
  left_terms: Small,
  right_terms: Small,
  limit: Limit,
  base: Limit,
  workers: Small,
  uses_pairs: Bool,
) {
  question = Question { exponent: 1 + Int(is_square), left_terms, right_terms, limit }
  check_room(question, min(base, limit), workers, uses_pairs)
}

test "the same goes for higher powers, and if remainders leave some cores with no ways" {
  // If four squares add up to a multiple of 8, all of their bases are even.
  (exponent, terms, base) = each((2, 4, 60), (3, 5, 30), (4, 7, 33))
  question = Question { exponent, left_terms: 1, right_terms: terms, limit: base }
  check_room(question, base, each(2, 4), each(false, true))
}
