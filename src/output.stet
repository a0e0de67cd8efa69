// What has been printed, and how far that goes. It's kept apart from the search, which can be busy
// with one window for hours, so that the output can be closed at any moment.
import big { Nat }
import io
import ./lines
import ./piece { Piece }
import ./question { Question }
import ./search { previous }
import ./sum_lines { Selection }
import ./summary { Summary }

pub locked port Output = Printer { add, reach, is_over, close }

pub locked type Printer {
  asked: Question,
  first: Nat,
  last: Nat,
  transcript: Transcript,
  written: Summary,
  is_closed: Bool = false,
  loss: io.Error? = none,
}
  claim if @transcript is :sums(transcript) { @written.searched_to == transcript.searched_to }

type Transcript = equalities(lines.Transcript) | sums(sum_lines.Transcript)

// Nothing more can be printed.
pub data Closed {}

// Prepares for a search of the sums from `first`, which is at least 1, to `last`. Its lines are for
// the `searched` question, whose limit may be lower than the one that was asked for.
pub fn Printer.new(
  asked: Question,
  searched: Question,
  first: Nat,
  last: Nat,
  selection: Selection? = none,
) -> Printer {
  searched_to = previous(first)
  if selection is some(sums) {
    transcript = sum_lines.Transcript(searched, sums, searched_to)
    written = Summary.of_sums(transcript)
    return Printer { asked, first, last, transcript: :sums(transcript), written }
  }

  written = Summary { counts: :equalities(lines.Tally {}), searched_to }
  Printer { asked, first, last, transcript: :equalities(lines.Transcript(searched)), written }
}

// Prints the search's next lines.
pub fn Printer.add(edit self, piece: Piece) fails Closed {
  // No line is printed unchecked, or after the closing lines.
  claim before io.with_stdout(_) {
    lines.Transcript.add returned _ or sum_lines.Transcript.add returned _
  }

  claim if old @is_closed { io.with_stdout never called }

  if @is_closed { fail Closed {} }
  match edit @transcript {
    :equalities(transcript) => {
      last = piece.as_equalities().last else return
      transcript.add(piece.as_equalities())

      // The last sum may have more lines to come.
      @written = Summary { counts: :equalities(transcript.tally), searched_to: previous(last.sum) }
    }
    :sums(transcript) => {
      transcript.add(piece.as_sums())
      @written = Summary.of_sums(transcript)
    }
  }

  // After a loss, no range is printed.
  io.with_stdout(print => print(piece.text())) catch e {
    @loss = e
    fail Closed {}
  }
}

// Records that every line up to this sum has been added.
pub fn Printer.reach(edit self, sum: Nat) fails Closed {
  claim if succeeds { @written.searched_to == sum }

  if @is_closed { fail Closed {} }
  if edit @transcript is :sums(transcript) { transcript.reach(sum) }
  @written.searched_to = sum
}

pub fn Printer.is_over(self) -> Bool {
  @loss is not none or @written.searched_to.compare(@last) >= 0
}

// Prints what has been searched. It fails if any output was lost.
pub fn Printer.close(edit self) fails io.Error {
  @is_closed = true
  if @loss is some(loss) { fail loss }
  io.with_stdout(print => {
    if @written.is_within_line { print(" ...\n") }
    print(@written.closing_lines(@asked, @first, @last))
  })
}
