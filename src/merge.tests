import ./sum_lines { Selection }
import ./sums { Window }

// Merges one list of ways for each worker, from a window that ends at `last`.
fn merged(
  question: Question,
  last: [u64],
  lists: [List<List<Positive>>],
  most_bytes: Size,
  selection: Selection? = none,
) -> Text {
  powers = Powers(question.exponent, question.limit, last.size)
  found = lists.map(list => {
    var ways = Ways(question, list.size)
    ways.reset(Window { after: List.filled(last.size, 0), last }, list.size)
    for bases in list { ways.add(powers, bases) }
    ways
  })

  var pieces = List.filled(3, Piece(question, selection)), batches = List<Text>()
  each_batch(question, powers, found, edit pieces, most_bytes, piece => batches.push(piece.text()))

  // Only a batch's last line can go beyond its room.
  for batch in batches {
    expect batch.size - (batch.lines().last()?.size else 0) - 1 <= most_bytes
  }

  batches.join("")
}

const cubes = Question { exponent: 3, left_terms: 2, right_terms: 2, limit: 30 }

test "sums come out in order, even if the window is so high that they share a key" {
  expect merged(
    cubes,
    [5000, each(0, 1 << 60)],
    [[[9, 15], [9, 10], [5, 5]], [[1, 12], [2, 16]]],
    999,
  ) == "1729 = 1^3 + 12^3 = 9^3 + 10^3\n4104 = 2^3 + 16^3 = 9^3 + 15^3\n"
}

test "the highest sum is in the last piece, however far it is from the lowest" (scale: u16) {
  k = Int(scale) % 2000 + 2
  question = Question { ..cubes, limit: 12 * k }
  lists: List<List<List<Positive>>> = [[[k, 12 * k], [9, 10]], [[1, 12], [9 * k, 10 * k]]]
  sums = merged(question, [1 << 50], lists, 999).lines().map(line => "{line.cut(' ').0}")
  expect sums == ["1729", "{1729 * k.pow(3)}"]
}

test "with unequal sides, the left side comes first, and a way that was found twice counts once" {
  question = Question { exponent: 2, left_terms: 2, right_terms: 1, limit: 30 }
  expect merged(question, [999], [[[25], [15, 20]], [[7, 24], [25]]], 999)
    == "625 = 7^2 + 24^2 = 25^2\n625 = 15^2 + 20^2 = 25^2 (scaled by 5)\n"
}

test "lines that don't fit come in more batches, even within one sum" (most_bytes: u8) {
  question = Question { ..cubes, exponent: 1 }
  lists: List<List<List<Positive>>> = [[[2, 4], [2, 2], [4, 4], [3, 3]], [[1, 5], [3, 5], [1, 3]]]
  expect merged(question, [60], lists, most_bytes) == """
    4 = 1^1 + 3^1 = 2^1 + 2^1
    6 = 1^1 + 5^1 = 2^1 + 4^1
    6 = 1^1 + 5^1 = 3^1 + 3^1
    6 = 2^1 + 4^1 = 3^1 + 3^1
    8 = 3^1 + 5^1 = 4^1 + 4^1

    """
}

fn at_least(ways: u64) -> Selection { Selection { least_ways: Nat.from_u64(ways) } }

test "sums that share a key don't share their ways" {
  lists: List<List<List<Positive>>> = [[[9, 15], [9, 10], [5, 5]], [[1, 12], [2, 16]]]
  expect merged(cubes, [5000, 1 << 60], lists, 999, at_least(3)) == ""
  expect merged(cubes, [5000, 1 << 60], lists, 999, at_least(2))
    == "1729 = 1^3 + 12^3 = 9^3 + 10^3 (2 ways)\n4104 = 2^3 + 16^3 = 9^3 + 15^3 (2 ways)\n"
}

test "a sum needs a way for each side, and one that was found twice doesn't count twice" {
  question = Question { exponent: 2, left_terms: 2, right_terms: 1, limit: 30 }
  lists: List<List<List<Positive>>> = [[[25], [15, 20], [1, 7], [5, 5]], [[7, 24], [25]]]
  expect merged(question, [999], lists, 999, at_least(2))
    == "625 = 7^2 + 24^2 = 15^2 + 20^2 = 25^2 (3 ways)\n"
  expect merged(question, [999], lists, 999, at_least(4)) == ""

  swapped = Question { ..question, left_terms: 1, right_terms: 2 }
  expect merged(swapped, [999], lists, 999, at_least(2))
    == "625 = 25^2 = 7^2 + 24^2 = 15^2 + 20^2 (3 ways)\n"
}

test "a sum's line that doesn't fit goes on in the next batch" (most_bytes: u8) {
  question = Question { ..cubes, exponent: 1 }
  lists: List<List<List<Positive>>> = [[[2, 4], [2, 2], [4, 4], [3, 3]], [[1, 5], [3, 5], [1, 3]]]
  expect merged(question, [60], lists, most_bytes, at_least(2)) == """
    4 = 1^1 + 3^1 = 2^1 + 2^1 (2 ways)
    6 = 1^1 + 5^1 = 2^1 + 4^1 = 3^1 + 3^1 (3 ways)
    8 = 3^1 + 5^1 = 4^1 + 4^1 (2 ways)

    """
}

fn records_from(ways: u64) -> Selection { Selection { ..at_least(ways), only_records: true } }

test "a tie is no record, nor is a sum that a jump passed, on whichever core" (most_bytes: u8) {
  question = Question { ..cubes, exponent: 1 }
  var ways = List<List<Positive>>()
  for (sum, count) in [(4, 2), (5, 2), (8, 4), (14, 3), (15, 4), (28, 2), (29, 5), (30, 5)] {
    for base in 1..=count { ways.push([base, sum - base]) }
  }

  for (least, sums) in [(2, "4 8 29"), (3, "8 29"), (5, "29")] {
    text = merged(question, [60], [ways], most_bytes, records_from(u64(least)))
    expect text.lines().map(line => "{line.cut(' ').0}").join(" ") == sums
  }
}

test "a sum whose ways are all of one kind sets no record" {
  question = Question { exponent: 2, left_terms: 1, right_terms: 2, limit: 30 }
  lists: List<List<List<Positive>>> = [[[1, 18], [6, 17], [10, 15]], [[12, 16], [20]]]
  expect merged(question, [999], lists, 999, records_from(2))
    == "400 = 20^2 = 12^2 + 16^2 (2 ways, scaled by 4)\n"
}
