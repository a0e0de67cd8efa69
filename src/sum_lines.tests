import sim
import tasks
import ./transcript { Transcript }

const firsts = Question { exponent: 1, left_terms: 2, right_terms: 2, limit: 100_000 }

const two_ways = Selection { least_ways: nat(2) }

fn nat(number: Int) -> Nat { Nat.from_u64(u64(number)) }
fn new_lines() -> SumLines { SumLines(firsts, two_ways) }
fn new_transcript() -> Transcript { Transcript(firsts, two_ways, nat(1)) }

// Adds the ways of `sum` that have these smaller bases.
fn SumLines.add_ways(edit self, sum: Int, smaller: [Positive]) {
  for base in smaller { @add_way(nat(sum), [base, sum - base]) }
}

fn SumLines.add_line(edit self, sum: Int, smaller: [Positive]) {
  @add_ways(sum, smaller)
  @finish_line()
}

test "a line goes on in the next piece, and only then is counted and in the range" {
  var lines = new_lines(), transcript = new_transcript()
  lines.add_line(4, [1, 2])
  lines.add_ways(12, [2, 4])
  transcript.add(:sums(lines))
  expect lines.text == "4 = 1^1 + 3^1 = 2^1 + 2^1 (2 ways)\n12 = 2^1 + 10^1 = 4^1 + 8^1"
  expect transcript.summary.is_within_line() and transcript.summary.searched_to == nat(11)
  expect transcript.summary.tally == Tally { found: 1, most: Record { ways: 2, sum: nat(4) } }

  lines.begin_next()
  lines.add_line(12, [6])
  transcript.add(:sums(lines))
  expect lines.text == " = 6^1 + 6^1 (3 ways, scaled by 2)\n"
  expect not transcript.summary.is_within_line() and transcript.summary.searched_to == nat(12)
  expect transcript.summary.tally
    == Tally { found: 2, scaled: 1, most: Record { ways: 3, sum: nat(12) } }
}

test "a tie for the most ways goes to the least sum, within a piece or between two" {
  var lines = new_lines(), transcript = new_transcript()
  for sums in each([[6, 7], [8, 9]], [[6, 8], [9, 11]]) {
    for sum in sums { lines.add_line(sum, [1, 2, 3]) }
    transcript.add(:sums(lines))
    lines.begin_next()
  }

  expect transcript.summary.tally == Tally { found: 4, most: Record { ways: 3, sum: nat(6) } }
}

test "a long line fills a piece whatever its room, and many short ones don't" {
  var lines = new_lines()
  for sum in 4..3000 { lines.add_line(sum, [1, 2]) }
  expect lines.text.size > most_line_bytes and not lines.is_full(1 << 30)
  lines.add_ways(10_000, List.filled_by(5000, at => at + 1))
  expect lines.is_full(1 << 30)
}

type Slip = repeated_sum | repeated_piece | lost_piece | lost_start | early_reach | falling_reach

fn make(slip: Slip) {
  var lines = new_lines(), transcript = new_transcript()
  lines.add_line(4, [1, 2])
  if slip is :repeated_sum { lines.add_line(4, [1, 2]) }
  transcript.add(:sums(lines))
  if slip is :repeated_piece { transcript.add(:sums(lines)) }
  if slip is :falling_reach { transcript.reach(nat(3)) }

  lines.begin_next()
  lines.add_ways(6, [1])
  if slip is not :lost_start { transcript.add(:sums(lines)) }
  if slip is :early_reach { transcript.reach(nat(6)) }

  lines.begin_next()
  lines.add_ways(6, [2])
  if slip is not :lost_piece { transcript.add(:sums(lines)) }

  lines.begin_next()
  lines.add_line(6, [3])
  transcript.add(:sums(lines))
}

test "a slip in passing on the pieces stops the program" {
  slip = each(Slip.all)
  sim.allow_panics(1)
  expect tasks.isolated(() => make(slip)) fails tasks.StopReport { .. }
}

const records = Selection { ..two_ways, only_records: true }

test "a record raises the ways that a line needs, in its own piece and in the next" {
  var lines = SumLines(firsts, records), transcript = Transcript(firsts, records, nat(1))
  expect not lines.is_enough(1) and lines.is_enough(2)
  lines.add_line(4, [1, 2])
  expect not lines.is_enough(2) and lines.is_enough(3)
  lines.add_line(8, [1, 2, 3, 4])
  transcript.add(:sums(lines))

  // An unfinished line is no record yet.
  lines.begin_next()
  lines.add_ways(12, [1, 2, 3, 4, 5])
  transcript.add(:sums(lines))
  expect not lines.is_enough(4) and lines.is_enough(5)
  expect transcript.next_selection() == Selection { ..records, least_ways: nat(5) }

  lines.begin_next()
  lines.add_line(12, [6])
  transcript.add(:sums(lines))
  expect transcript.next_selection() == Selection { ..records, least_ways: nat(7) }
  expect transcript.summary.tally == Tally { found: 3, most: Record { ways: 6, sum: nat(12) } }
}

type Tie = in_one_piece | in_next_piece | in_piece_that_missed_the_record

fn add_tie(tie: Tie) {
  var lines = SumLines(firsts, records), transcript = Transcript(firsts, records, nat(1))
  lines.add_line(4, [1, 2])
  if tie is not :in_one_piece { transcript.add(:sums(lines)) }
  if tie is :in_next_piece { lines.begin_next() }
  if tie is :in_piece_that_missed_the_record { lines = SumLines(firsts, records) }
  lines.add_line(5, [1, 2])
  transcript.add(:sums(lines))
}

test "a line that only ties the record stops the program" {
  tie = each(Tie.all)
  sim.allow_panics(1)
  expect tasks.isolated(() => add_tie(tie)) fails tasks.StopReport { .. }
}
