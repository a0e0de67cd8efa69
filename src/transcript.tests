import sim
import tasks

type Small = Int where 1 <= it <= 12

const firsts = Question { exponent: 1, left_terms: 2, right_terms: 2, limit: 1000 }

fn nat(number: Int) -> Nat { Nat.from_u64(u64(number)) }

// Returns a piece with one equality, whose sides have these smaller bases.
fn equality(sum: Int, left: Int, right: Int) -> Piece {
  var piece = Piece(firsts)
  piece.as_equalities().add(nat(sum), [left, sum - left], [right, sum - right])
  piece
}

test "equalities are counted at once, but their sum isn't in the range until it's reached" {
  var transcript = Transcript(firsts, none, nat(1))
  for piece in [equality(8, 1, 2), Piece(firsts), equality(8, 2, 4)] { transcript.add(piece) }
  summary = transcript.summary
  expect (summary.tally.found, summary.tally.scaled, summary.searched_to) == (2, 1, nat(7))

  transcript.reach(nat(8))
  expect transcript.summary.searched_to == nat(8)
}

type Slip = repeated_equality | lower_sum | other_kind | falling_reach

fn make(slip: Slip) {
  var transcript = Transcript(firsts, none, nat(1))
  transcript.add(equality(8, 1, 2))
  match slip {
    :repeated_equality => transcript.add(equality(8, 1, 2))
    :lower_sum => transcript.add(equality(7, 1, 2))
    :other_kind => transcript.add(Piece(firsts, Selection { least_ways: nat(2) }))
    :falling_reach => transcript.reach(nat(6))
  }
}

test "a slip in passing on equalities stops the program" {
  slip = each(Slip.all)
  sim.allow_panics(1)
  expect tasks.isolated(() => make(slip)) fails tasks.StopReport { .. }
}

fn Transcript.add_and_read_back(edit self, piece: Piece) {
  var read_back = copy @summary
  read_back.add_whole_lines(piece.text())
  @add(piece)
  expect read_back == @summary
}

test "an equality that's read back from its text counts as its piece does" (scale: Small) {
  var transcript = Transcript(firsts, none, nat(1))
  transcript.add_and_read_back(equality(5 * scale, scale, 2 * scale))
}

test "so does a sum's line, wherever an earlier piece left it" (
  scale: Small,
  extra_ways: Small,
  cut_after: Small,
  only_records: Bool,
) {
  selection = Selection { least_ways: nat(2), only_records }
  var transcript = Transcript(firsts, selection, nat(1)), piece = Piece(firsts, selection)
  for base in 1..=1 + extra_ways {
    piece.as_sums().add_way(nat(30 * scale), [base * scale, (30 - base) * scale])
    if base == cut_after { piece.spill_if_full(0, full => transcript.add(full)) }
  }

  piece.as_sums().finish_line()
  transcript.add_and_read_back(piece)
}
