// The lines of --ways and --records, on their way out. They go in pieces, which may end after any
// whole way. Each line is checked against the one before it.
import big { Nat }
import ./draft { Draft }
import ./question { Positive, Question }
import ./tally { Record, Tally }

// A piece takes about this much of one line, so that a signal needn't wait for all of a long one.
const most_line_bytes = 65_536

// Which sums get a line.
pub data Selection { least_ways: Nat, only_records: Bool = false }

// Whether this many ways are enough for a line, after these earlier ones.
spec fn Selection.picks(self, ways: Int, earlier: [Draft]) -> Bool {
  ways >= @least_ways.value()
    and if @only_records {
      every line in earlier { ways > line.count }
    }
}

// Whether `rest` picks just the lines that this one would after the earlier ones, with no need to
// know of those.
pub spec fn Selection.goes_on_as(self, rest: Selection, earlier: [Draft]) -> Bool {
  rest.only_records == @only_records
    and every ways: Int { (ways >= rest.least_ways.value()) == @picks(ways, earlier) }
}

// Returns the selection for the sums after the lines that the tally counts.
pub fn Selection.after(self, tally: Tally) -> Selection {
  if @only_records and tally.most is some(most) {
    Selection { ..self, least_ways: Nat.from_u64(u64(most.ways) + 1) }
  } else {
    self
  }
}

// A point in the output, after this many ways of this sum's line.
pub data Position { sum: Nat, ways: Size }

pub spec fn is_listing(lines: [Draft], question: Question, selection: Selection) -> Bool {
  (every line in lines {
    line.question == question and line.qualifies(selection.least_ways)
  })
    and every later in 0..lines.size {
      every at in 0..later {
        lines[at].sum.value() < lines[later].sum.value()
          and if selection.only_records { lines[at].count < lines[later].count }
      }
    }
}

pub spec fn are_counted_by(lines: [Draft], tally: Tally) -> Bool {
  tally.found == lines.size
    and tally.scaled == lines.count(line => line.scale > 1)
    and if tally.most is some(most) { is_best_of(most, lines) } else { lines.size == 0 }
}

spec fn is_best_of(best: Record, lines: [Draft]) -> Bool {
  (any line in lines { line.count == best.ways and line.sum == best.sum }) and every line in lines {
    line.count < best.ways or (line.count == best.ways and line.sum.value() >= best.sum.value())
  }
}

// A piece that's ready to print.
pub type SumLines {
  pub readonly question: Question,
  pub readonly selection: Selection,  // which allows for any record in an earlier piece
  pub readonly text: Text = "",
  pub readonly tally: Tally = Tally {},
  pub readonly start: Position? = none,
  pub readonly last_sum: Nat? = none,  // of the lines that this piece finishes
  pub readonly unfinished: Draft? = none,
  finished_bytes: Size = 0,
  pub readonly finished: ProofOnly<List<Draft>> = proof_only([]),

  // What earlier pieces had of the first line.
  pub readonly earlier_text: ProofOnly<List<u8>> = proof_only([]),
}
  claim @earlier_text + @text
    == @finished.flat_map(line => line.text() + line.ending()) + text_so_far(@unfinished)
  claim is_listing(@finished, @question, @selection) and are_counted_by(@finished, @tally)
  claim every line in @finished {
    @start is some(start)
      and @last_sum is some(last)
      and start.sum.value() <= line.sum.value() <= last.value()
  }

  claim (@start is none) == (@last_sum is none and @unfinished is none)
  claim if @last_sum is some(last) { @finished.last() is some(line) and line.sum == last }
  claim if @unfinished is some(line) {
    line.question == @question
      and (@start is some(start) and start.sum.value() <= line.sum.value())
      and if @last_sum is some(last) { last.value() < line.sum.value() }
  }

pub spec fn text_so_far(unfinished: Draft?) -> [u8] {
  if unfinished is some(line) { line.text() } else { [] }
}

pub fn SumLines.new(question: Question, selection: Selection) -> SumLines {
  SumLines { question, selection }
}

// Makes room for a text of this size, which takes no memory until it's used.
pub fn SumLines.reserve(edit self, bytes: Size) { @text.reserve(bytes - @text.size) }

pub fn SumLines.is_full(self, most_bytes: Int) -> Bool {
  @text.size > most_bytes or @text.size - @finished_bytes > most_line_bytes
}

// Whether the next line may have this many ways.
pub fn SumLines.is_enough(self, count: Positive) -> Bool {
  claim result == @selection.picks(count, @finished)

  draft.is_enough(count, @selection.least_ways)
    and (not @selection.only_records or @tally.is_beaten_by(count))
}

// Returns the selection for the piece after this one.
pub fn SumLines.next_selection(self) -> Selection {
  claim @selection.goes_on_as(result, @finished)

  @selection.after(@tally)
}

// Drops everything, even an unfinished line.
pub fn SumLines.clear(edit self) {
  @text.clear()
  (@tally, @start, @last_sum, @unfinished, @finished_bytes) = (Tally {}, none, none, none, 0)
  (@finished, @earlier_text) = (proof_only([]), proof_only([]))
}

// Does the same, and takes another selection.
pub fn SumLines.restart(edit self, selection: Selection) {
  @clear()
  @selection = selection
}

// Becomes the next piece, which goes on with any unfinished line.
pub fn SumLines.begin_next(edit self) {
  claim @text.is_empty() and @finished.size == 0 and identical(@unfinished, old @unfinished)
  claim (old @selection).goes_on_as(@selection, old @finished)

  @selection = @next_selection()
  @text.clear()
  (@tally, @last_sum, @finished_bytes) = (Tally {}, none, 0)
  @start = @unfinished.map(line => Position { sum: line.sum, ways: line.count })
  (@finished, @earlier_text) = (proof_only([]), proof_only(text_so_far(@unfinished)))
}

// Adds a way to the unfinished line, or else begins one for this sum.
pub fn SumLines.add_way(edit self, sum: Nat, way: [Positive]) {
  claim identical(@finished, old @finished)
  claim @unfinished is some(line)
    and line.ways == if old @unfinished is some(before) { before.ways + [way] } else { [way] }

  if edit @unfinished is some(line) { return line.add(way, edit @text) }
  if @last_sum is some(last) and last.compare(sum) >= 0 {
    panic("the search finds each sum once, in order")
  }

  if @start is none { @start = Position { sum, ways: 0 } }
  @unfinished = draft.begin(@question, sum, way, edit @text)
}

pub fn SumLines.finish_line(edit self) {
  claim old @unfinished is some(line) and identical(@finished, old @finished + [line])
  claim @unfinished is none

  line = @unfinished.take() else panic("a line has been begun")
  if @selection.only_records and not @tally.is_beaten_by(line.count) {
    panic("the search only begins a line for a record")
  }

  line.finish(@selection.least_ways, edit @text)
  @finished = proof_only(@finished + [line])
  record = Record { ways: line.count, sum: line.sum }
  @tally.add(Tally { found: 1, scaled: Int(line.scale > 1), most: record })
  @last_sum = line.sum
  @finished_bytes = @text.size
}
