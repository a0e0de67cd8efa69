// What has been printed, and how far that goes. It's kept apart from the search, which can be busy
// with one window for hours, so that the output can be closed at any moment.
import big { Nat }
import io
import ./lines { Lines, Transcript }
import ./question { Question }
import ./report
import ./search { previous }

pub locked port Output = Printer { add, reach, is_over, close }

pub locked type Printer {
  asked: Question,
  first: Nat,
  last: Nat,
  transcript: Transcript,

  // Every equality whose sum is in the range, and is no greater than this, has been printed.
  searched_to: Nat,
  is_closed: Bool = false,
  loss: io.Error? = none,
}

// Nothing more can be printed.
pub data Closed {}

// Prepares for a search of the sums from `first`, which is at least 1, to `last`. Its lines are for
// the `searched` question, whose limit may be lower than the one that was asked for.
pub fn Printer.new(asked: Question, searched: Question, first: Nat, last: Nat) -> Printer {
  Printer { asked, first, last, transcript: Transcript(searched), searched_to: previous(first) }
}

// Prints the search's next lines.
pub fn Printer.add(edit self, lines: Lines) fails Closed {
  // No line is printed unchecked, or after the closing lines.
  claim before io.with_stdout(_) { Transcript.add returned _ }
  claim if old @is_closed { io.with_stdout never called }

  if @is_closed { fail Closed {} }
  last = lines.last else return
  @transcript.add(lines)
  io.with_stdout(print => print(lines.text)) catch e {
    @loss = e
    fail Closed {}
  }

  // The last sum may have more lines to come.
  @searched_to = previous(last.sum)
}

// Records that every equality up to this sum has been added.
pub fn Printer.reach(edit self, sum: Nat) fails Closed {
  claim if succeeds { @searched_to == sum }

  if @is_closed { fail Closed {} }
  @searched_to = sum
}

pub fn Printer.is_over(self) -> Bool { @loss is not none or @searched_to.compare(@last) >= 0 }

// Prints what has been searched. It fails if any output was lost.
pub fn Printer.close(edit self) fails io.Error {
  @is_closed = true
  if @loss is some(loss) { fail loss }
  io.with_stdout(print => {
    print(report.summary(@asked, @transcript.tally, @first, @searched_to))
    if not @is_over() { print(report.resumption(@searched_to)) }
  })
}
