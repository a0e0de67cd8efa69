// The lines that end the output, and say what has been searched.
import big { Nat }
import ./question { Question }

pub data Tally { found: Int = 0, scaled: Int = 0 }

pub fn Tally.add(edit self, is_scaled: Bool) {
  @found += 1
  @scaled += Int(is_scaled)
}

// Describes a search that has covered the sums from `first` to `last`.
pub fn summary(question: Question, tally: Tally, first: Nat, last: Nat) -> Text {
  var text = "# Equalities: {tally.found}, of which scaled copies: {tally.scaled}\n"
  if last.compare(first) < 0 { return text + "# Fully searched: nothing\n" }
  text.add("# Fully searched: sums from {first} to {last}, with bases up to {question.limit}\n")

  unaffected = question.largest_sum_unaffected_by_limit()
  proven_last = if last.compare(unaffected) < 0 { last } else { unaffected }
  if first.compare(proven_last) <= 0 {
    text.add("# Complete for bases of any size: sums from {first} to {proven_last}\n")
  }

  text
}

pub fn resumption(last: Nat) -> Text {
  "# Stopped early. To go on, run it again with --from {last.add(Nat.from_u64(1))}\n"
}

test "a search that's stopped at once claims no range" {
  question = Question { exponent: 3, left_terms: 2, right_terms: 2, limit: 12 }
  expect summary(question, Tally {}, Nat.from_u64(5), Nat.from_u64(4))
    == "# Equalities: 0, of which scaled copies: 0\n# Fully searched: nothing\n"
}
