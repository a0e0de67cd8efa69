// The counts and the range of some output, which the closing lines give.
import big { Nat }
import ./draft
import ./equality
import ./neighbors { sum_after, sum_before }
import ./question { Question }
import ./report
import ./sum_lines { Selection }
import ./tally { Tally }

pub data Summary {
  selection: Selection? = none,  // if its lines are for sums
  tally: Tally = Tally {},

  // It has the whole of every line whose sum is in the range, and is no greater than this.
  searched_to: Nat,
  unfinished_ways: Size = 0,  // that it has of the next sum's line
}

pub fn Summary.is_within_line(self) -> Bool { @unfinished_ways > 0 }

// Returns the --ways for a search that goes on from here, if that has to change. A new search
// wouldn't otherwise know of the records so far.
pub fn Summary.ways_to_go_on(self) -> Nat? {
  selection = try @selection
  next = selection.after(@tally)
  if next == selection { none } else { next.least_ways }
}

// Adds the start of a piece that was cut off. A piece only keeps its totals, since more would take
// memory and time for every line. So the modules that worded its lines read them back.
pub fn Summary.add_whole_lines(edit self, text: Str) {
  (whole, some(_)) = text.cut_last('\n') else return
  for line in whole.split('\n') { @add_line(line) }
}

fn Summary.add_line(edit self, line: Str) {
  sum = if @is_within_line() { sum_after(@searched_to) } else { equality.read_sum(line) }
  if @selection is none {
    @tally.add(equality.read_tally(line))
    @searched_to = sum_before(sum)  // That sum may have more lines to come.
  } else {
    @tally.add(draft.read_tally(sum, line))
    (@searched_to, @unfinished_ways) = (sum, 0)
  }
}

// The search was for the sums from `first` to `last`.
pub fn Summary.closing_lines(self, asked: Question, first: Nat, last: Nat) -> Text {
  var text = match @selection {
    none => report.equality_counts(@tally)
    some(selection) => report.sum_counts(selection, @tally)
  }

  text.add(report.coverage(asked, first, @searched_to))
  if @searched_to.compare(last) < 0 { text.add(report.resumption(@searched_to, @ways_to_go_on())) }
  text
}

test "an equality only counts once its line has ended" {
  var summary = Summary { searched_to: Nat.zero() }
  summary.add_whole_lines("1729 = 1^3 + 12^3 = 9^3 + 10^3")
  expect summary.tally == Tally {} and summary.searched_to.is_zero()

  summary.add_whole_lines("13832 = 2^3 + 24^3 = 18^3 + 20^3 (scaled by 2)\n206")
  expect summary.tally == Tally { found: 1, scaled: 1 }
  expect summary.searched_to == Nat.from_u64(13_831)
}

test "a record counts even if its line began in an earlier piece" {
  records = Selection { least_ways: Nat.from_u64(2), only_records: true }
  var summary = Summary { selection: records, searched_to: Nat.from_u64(324), unfinished_ways: 2 }

  summary.add_whole_lines(" = 10^2 + 15^2 (3 ways)\n1105 = 4^2 + 33^2")
  squares = Question { exponent: 2, left_terms: 2, right_terms: 2, limit: 100 }
  expect summary.closing_lines(squares, Nat.from_u64(320), squares.largest_sum()) == """
    # Records with 2 ways or more: 1, of which scaled copies: 0
    # Most ways: 3, first at 325
    # Fully searched: sums from 320 to 325, with bases up to 100
    # Complete for bases of any size: sums from 320 to 325
    # Stopped early. To go on, run it again with --from 326 --ways 4

    """
}
