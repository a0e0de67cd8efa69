// The lines after the equalities, which say what has been searched.
import big { Nat }
import ./neighbors { sum_after }
import ./question { Question }
import ./sum_lines { Selection }
import ./tally { Tally }

pub fn equality_counts(tally: Tally) -> Text {
  claim result == "# Equalities: {tally.found}, of which scaled copies: {tally.scaled}\n"

  "# Equalities: {tally.found}, of which scaled copies: {tally.scaled}\n"
}

// These take its place with --ways or --records.
pub fn sum_counts(selection: Selection, tally: Tally) -> Text {
  claim result
    == (if selection.only_records { "# Records with " } else { "# Sums with " })
      + decimal(selection.least_ways.value())
      + " ways or more: {tally.found}, of which scaled copies: {tally.scaled}\n"
      + if tally.most is some(most) {
        "# Most ways: {most.ways}, first at " + decimal(most.sum.value()) + "\n"
      } else {
        ""
      }

  noun = if selection.only_records { "Records" } else { "Sums" }
  var text = "# {noun} with {selection.least_ways} ways or more: "
  text.add("{tally.found}, of which scaled copies: {tally.scaled}\n")
  if tally.most is some(most) { text.add("# Most ways: {most.ways}, first at {most.sum}\n") }
  text
}

// Describes a search that has covered the sums from `first` to `last`.
pub fn coverage(asked: Question, first: Nat, last: Nat) -> Text {
  claim result
    == if last.value() < first.value() {
      "# Fully searched: nothing\n"
    } else {
      "# Fully searched: "
        + range_text(first, last)
        + ", with bases up to {asked.limit}\n"
        + if end_of_complete_range(asked, first, last) is some(end) {
          "# Complete for bases of any size: " + range_text(first, end) + "\n"
        } else {
          ""
        }
    }

  if last.compare(first) < 0 { return "# Fully searched: nothing\n" }
  var text = "# Fully searched: sums from {first} to {last}, with bases up to {asked.limit}\n"
  if end_of_complete_range(asked, first, last) is some(end) {
    text.add("# Complete for bases of any size: sums from {first} to {end}\n")
  }

  text
}

spec fn range_text(first: Nat, last: Nat) -> [u8] {
  "sums from " + decimal(first.value()) + " to " + decimal(last.value())
}

// Returns where the part of a searched range ends that a higher limit would add nothing to.
fn end_of_complete_range(asked: Question, first: Nat, last: Nat) -> Nat? {
  claim if result is some(end) {
    first.value() <= end.value() <= last.value() and asked.is_unaffected_by_limit(end.value())
  }

  // It's cut short only where a larger base could first be used.
  spec first_affected = (asked.limit + 1).power(asked.exponent) + asked.fewest_terms() - 1
  spec reach = min(last.value(), first_affected - 1)
  claim if result is some(end) { end.value() == reach } else { reach < first.value() }

  // A limit that's far above the range may have a power that's too large to work out.
  within_range = asked.lowered_for(last)
  proof power_grows_with_base(within_range.limit + 1, asked.limit + 1, asked.exponent)
  unaffected = within_range.largest_sum_unaffected_by_limit()
  end = if last.compare(unaffected) < 0 { last } else { unaffected }
  if first.compare(end) <= 0 { end } else { none }
}

pub fn resumption(last: Nat, new_ways: Nat?) -> Text {
  claim result
    == "# Stopped early. To go on, run it again with --from "
      + decimal(last.value() + 1)
      + if new_ways is some(ways) { " --ways " + decimal(ways.value()) + "\n" } else { "\n" }

  text = "# Stopped early. To go on, run it again with --from {sum_after(last)}"
  if new_ways is some(ways) { "{text} --ways {ways}\n" } else { "{text}\n" }
}

test "a search that's stopped at once claims no range" {
  question = Question { exponent: 3, left_terms: 2, right_terms: 2, limit: 12 }
  expect equality_counts(Tally {}) + coverage(question, Nat.from_u64(5), Nat.from_u64(4))
    == "# Equalities: 0, of which scaled copies: 0\n# Fully searched: nothing\n"
}
