// A line of --ways, which shows one sum with all of its ways.
//
// A line can be longer than the budget, so it's checked and written a way at a time, and only the
// last way is kept. The program stops if one is wrong.
import big { Nat }
import ./equality { divides_all }
import ./lines
import ./order { is_above }
import ./question { Positive, Question }
import ./tally { Record, Tally }

// What a line has so far.
pub type Draft {
  pub readonly question: Question,
  pub readonly sum: Nat,
  pub readonly count: Positive,
  pub readonly scale: Positive,
  last: List<Positive>,
  pub readonly ways: ProofOnly<List<List<Positive>>>,
}
  claim @count == @ways.size and @last == @ways[@count - 1]
  claim @ways[0].size == @question.left_terms
  claim every way in @ways { is_way(@question, @sum.value(), way) }
  claim every later in 0..@ways.size {
    every at in 0..later { precedes(@question, @ways[at], @ways[later]) }
  }

  // The scale is the greatest common factor of all of the bases.
  claim every way in @ways { divides_all(@scale, way) }
  claim every other: Positive {
    if every way in @ways { divides_all(other, way) } { @scale % other == 0 }
  }

spec fn is_way(question: Question, sum: Int, bases: [Positive]) -> Bool {
  (bases.size == question.left_terms or bases.size == question.right_terms)
    and bases.size <= Size.max_items()
    and bases.is_sorted()
    and question.allows(bases)
    and equality.power_sum(bases, question.exponent) == sum
}

spec fn precedes(question: Question, a: [Positive], b: [Positive]) -> Bool {
  if a.size == b.size { is_above(a, b) } else { a.size == question.left_terms }
}

// The text so far, such as "1729 = 1^3 + 12^3".
pub spec fn Draft.text(self) -> [u8] {
  signed_decimal(@sum.value()) + @ways.flat_map(way => equality.side_text(way, @question.exponent))
}

// The text that finishes it, such as " (2 ways, scaled by 2)".
pub spec fn Draft.ending(self) -> [u8] {
  mark: [u8] = if @scale > 1 { ", scaled by " + decimal(@scale) } else { [] }
  " (" + decimal(@ways.size) + " ways" + mark + ")\n"
}

// Whether it has the ways that were asked for.
pub spec fn Draft.qualifies(self, least_ways: Nat) -> Bool {
  @ways.size >= least_ways.value()
    and (any way in @ways { way.size == @question.left_terms })
    and any way in @ways { way.size == @question.right_terms }
}

pub fn is_enough(count: Size, least_ways: Nat) -> Bool {
  claim result == (count >= least_ways.value())

  least_ways.to_u64() is some(least) and u64(count) >= least
}

// Begins a line with its sum and its first way.
pub fn begin(question: Question, sum: Nat, way: [Positive], edit text: Text) -> Draft {
  claim result.question == question and result.sum == sum and result.ways == [way]
  claim text == old text + result.text()

  check_way(question, sum, way)
  if way.size != question.left_terms { panic("the left side's ways come first") }

  if sum.to_u64() is some(word) { text.add_u64(word) } else { text.add(sum.decimal()) }
  equality.add_side(edit text, way, question.exponent)
  scale = equality.common_factor(0, way)
  Draft { question, sum, count: 1, scale, last: way, ways: proof_only([way]) }
}

pub fn Draft.add(edit self, way: [Positive], edit text: Text) {
  claim @question == old @question and @sum == old @sum and @ways == old @ways + [way]
  claim text == old text + equality.side_text(way, @question.exponent)
  claim @text() == (old self).text() + equality.side_text(way, @question.exponent)

  check_way(@question, @sum, way)
  is_next = if way.size == @last.size {
    order.has_larger_bases(@last, way)
  } else {
    @last.size == @question.left_terms
  }

  if not is_next { panic("the search finds each way once, in order") }

  equality.add_side(edit text, way, @question.exponent)
  @count += 1
  @scale = equality.common_factor(@scale, way)
  @last.clear()
  @last.extend(way)
  @ways = proof_only(@ways + [way])
}

pub fn Draft.finish(self, least_ways: Nat, edit text: Text) {
  claim @qualifies(least_ways) and text == old text + @ending()

  if not is_enough(@count, least_ways) or @last.size != @question.right_terms {
    panic("the search only begins a line for a sum with enough ways")
  }

  text.add(" ({@count} ways")
  if @scale > 1 { text.add(", scaled by {@scale}") }
  text.add(")\n")
}

// Reads back the ending that `finish` wrote, for output that was cut off, so it has to follow its
// wording. The line's start may have been in an earlier piece.
pub fn read_tally(sum: Nat, text: Str) -> Tally {
  ending = text.cut_last('(').1 else panic("a finished line has an ending")
  count = ending.cut(' ').0.to_int() else panic("an ending begins with the number of ways")
  Tally { found: 1, scaled: Int(ending.contains("scaled by")), most: Record { ways: count, sum } }
}

fn check_way(question: Question, sum: Nat, bases: [Positive]) {
  claim is_way(question, sum.value(), bases)

  has_terms = bases.size == question.left_terms or bases.size == question.right_terms
  if not has_terms or not bases.is_sorted() or bases.any(base => base > question.limit) {
    panic("the search keeps to the question")
  }

  if not equality.adds_up(bases, question.exponent, sum) { panic("the search's sums are exact") }
}

// No way comes twice on a line, even with its terms reordered.
pub proof fn no_way_is_repeated(draft: Draft, earlier: Int, later: Int) {
  require 0 <= earlier < later < draft.ways.size

  spec (a, b) = (draft.ways[earlier], draft.ways[later])
  claim not is_permutation(a, b)

  lines.sorted_once(a, b)
}
