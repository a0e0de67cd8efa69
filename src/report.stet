// The lines that end the output, and say what has been searched.
import big { Nat }
import ./equality { Equality }
import ./question { Question }

pub data Tally { found: Int = 0, scaled: Int = 0 }

pub fn Tally.add(edit self, equality: Equality) {
  @found += 1
  @scaled += Int(equality.scale() > 1)
}

// Describes a search that has covered the sums from `first` to `last`.
pub fn summary(question: Question, tally: Tally, first: Nat, last: Nat) -> Text {
  var text = "# Equalities: {tally.found}, of which scaled copies: {tally.scaled}\n"
  text.add("# Fully searched: sums from {first} to {last}, with bases up to {question.limit}\n")

  unaffected = question.largest_sum_unaffected_by_limit()
  proven_last = if last.compare(unaffected) < 0 { last } else { unaffected }
  if first.compare(proven_last) <= 0 {
    text.add("# Complete for bases of any size: sums from {first} to {proven_last}\n")
  }

  text
}
