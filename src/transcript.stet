// All of the pieces that have been passed for printing. A piece has checked its own lines, so this
// checks each piece against the last, and the program stops if one is out of place.
import big { Nat }
import ./draft { Draft }
import ./lines { Lines, Statement }
import ./neighbors { sum_after, sum_before }
import ./order { Place }
import ./piece { Piece }
import ./question { Question }
import ./sum_lines { Selection, SumLines }
import ./summary { Summary }

pub type Transcript {
  question: Question,
  pub readonly summary: Summary,
  last_equality: Place? = none,

  // Its lines are in one of these, by whether they're for equalities or for sums.
  pub readonly statements: ProofOnly<List<Statement>> = proof_only([]),
  pub readonly finished: ProofOnly<List<Draft>> = proof_only([]),
}
  claim if @summary.selection is some(selection) {
    sum_lines.is_listing(@finished, @question, selection)
      and sum_lines.are_counted_by(@finished, @summary.tally)
      and @statements.size == 0
  } else {
    lines.is_listing(@statements, @question, @summary.tally) and @finished.size == 0
  }

  claim lines.is_place_of(@last_equality, @statements.last())

  // So going on from the next sum repeats no finished line.
  claim every line in @finished { line.sum.value() <= @summary.searched_to.value() }

// Begins a search at the sum `first`, which is at least 1.
pub fn Transcript.new(question: Question, selection: Selection?, first: Nat) -> Transcript {
  Transcript { question, summary: Summary { selection, searched_to: sum_before(first) } }
}

// Call this before printing the piece.
pub fn Transcript.add(edit self, piece: Piece) {
  claim Transcript.add_equalities returned _ or Transcript.add_sums returned _

  match piece {
    :equalities(more) => @add_equalities(more)
    :sums(more) => @add_sums(more)
  }
}

fn Transcript.add_equalities(edit self, piece: Lines) {
  require piece.question == @question, @summary.selection is none
  claim identical(@statements, old @statements + piece.statements)

  first = piece.first else return
  last = piece.last else panic("it has a line")
  if @last_equality is some(place) and not place.comes_before(first.sum, first.left, first.right) {
    panic("the search finds each equality once, in order")
  }

  @summary.searched_to = sum_before(last.sum)  // That sum may have more lines to come.
  @summary.tally.add(piece.tally)
  @last_equality = last
  proof lines.join_listings(@statements, piece.statements)
  @statements = proof_only(@statements + piece.statements)
}

fn Transcript.add_sums(edit self, piece: SumLines) {
  require piece.question == @question, piece.selection == @next_selection()
  claim identical(@finished, old @finished + piece.finished)

  // No line is for a sum that had been searched, or that's below the range.
  spec before = old @summary
  claim every line in piece.finished { line.sum.value() > before.searched_to.value() }

  // An unfinished line is taken up just where it was left.
  claim if before.is_within_line() and piece.start is some(start) {
    start.sum.value() == before.searched_to.value() + 1 and start.ways == before.unfinished_ways
  }

  // The range ends just before an unfinished line, so going on doesn't skip that. Otherwise it ends
  // with the last finished one.
  claim if piece.unfinished is some(line) {
    @summary.is_within_line() and @summary.searched_to.value() == line.sum.value() - 1
  } else if piece.finished.last() is some(line) {
    not @summary.is_within_line() and @summary.searched_to == line.sum
  } else {
    identical(@summary, before)
  }

  start = piece.start else return
  follows = if @summary.is_within_line() {
    start.sum == sum_after(@summary.searched_to)
  } else {
    start.sum.compare(@summary.searched_to) > 0
  }

  if not follows or start.ways != @summary.unfinished_ways {
    panic("each piece begins where the last one ended")
  }

  if piece.last_sum is some(last) { @summary.searched_to = last }
  if piece.unfinished is some(line) { @summary.searched_to = sum_before(line.sum) }
  @summary.unfinished_ways = piece.unfinished?.count else 0
  @summary.tally.add(piece.tally)
  @finished = proof_only(@finished + piece.finished)
}

// Records that no other sum up to this one gets a line.
pub fn Transcript.reach(edit self, sum: Nat) {
  claim @summary.searched_to == sum and not @summary.is_within_line()
  claim identical(@finished, old @finished) and identical(@statements, old @statements)

  if @summary.is_within_line() or sum.compare(@summary.searched_to) < 0 {
    panic("a window ends after all of its lines")
  }

  @summary.searched_to = sum
}

// Returns the selection for the next piece, if the lines are for sums.
pub fn Transcript.next_selection(self) -> Selection? {
  claim if @summary.selection is some(selection) {
    result is some(next) and selection.goes_on_as(next, @finished)
  } else {
    result is none
  }

  @summary.selection.map(selection => selection.after(@summary.tally))
}

// A new --ways is named just when there has been a record. A search that goes on as it's told picks
// the lines that this one would have.
pub proof fn going_on_picks_the_same(transcript: Transcript, selection: Selection) {
  require transcript.summary.selection == selection

  spec new_ways = transcript.summary.ways_to_go_on()
  claim (new_ways is not none) == (selection.only_records and transcript.finished.size > 0)
  spec rest = Selection { ..selection, least_ways: new_ways else selection.least_ways }
  claim selection.goes_on_as(rest, transcript.finished)
}

// The sums never fall, and no equality comes again, even with its terms reordered or its sides
// swapped.
pub proof fn nothing_is_repeated(transcript: Transcript, earlier: Int, later: Int) {
  require 0 <= earlier < later < transcript.statements.size

  spec (a, b) = (transcript.statements[earlier].place, transcript.statements[later].place)
  claim a.sum.value() <= b.sum.value()
  claim not (is_permutation(a.left, b.left) and is_permutation(a.right, b.right))
  claim not (is_permutation(a.left, b.right) and is_permutation(a.right, b.left))

  places = transcript.statements.map(statement => statement.place)
  prove order.precedes(places[earlier], places[later])
  prove transcript.statements[earlier].is_right(transcript.question)
  prove transcript.statements[later].is_right(transcript.question)
  order.is_above_is_an_order(a.left, a.right, a.left)
  order.is_above_is_an_order(a.left, a.left, a.left)
  order.is_above_is_an_order(a.right, b.right, b.right)
  lines.sorted_once(a.left, b.left)
  lines.sorted_once(a.right, b.right)
  lines.sorted_once(a.left, b.right)
  lines.sorted_once(a.right, b.left)
}
