// A piece of the output. A search has a line for each equality, or with --ways, for each sum.
import ./lines { Lines }
import ./question { Question }
import ./sum_lines { Selection, SumLines }

pub type Piece = equalities(Lines) | sums(SumLines)

pub fn Piece.new(question: Question, selection: Selection? = none) -> Piece {
  match selection {
    some(sums) => :sums(SumLines(question, sums))
    none => :equalities(Lines(question))
  }
}

pub fn Piece.as_equalities(self) -> edit Lines {
  if edit self is :equalities(lines) { lines } else { panic("a search has one kind of line") }
}

pub fn Piece.as_sums(self) -> edit SumLines {
  if edit self is :sums(lines) { lines } else { panic("a search has one kind of line") }
}

pub fn Piece.text(self) -> Str {
  match self {
    :equalities(lines) => lines.text
    :sums(lines) => lines.text
  }
}

// Returns the selection for the piece after this one, if its lines are for sums.
pub fn Piece.next_selection(self) -> Selection? {
  if self is :sums(lines) { lines.next_selection() } else { none }
}

pub fn Piece.has_record(self) -> Bool {
  self is :sums(lines) and lines.selection.only_records and not lines.text.is_empty()
}

fn Piece.is_full(self, most_bytes: Int) -> Bool {
  match self {
    :equalities(lines) => lines.text.size > most_bytes
    :sums(lines) => lines.is_full(most_bytes)
  }
}

pub fn Piece.reserve(edit self, bytes: Size) {
  match edit self {
    :equalities(lines) => lines.reserve(bytes)
    :sums(lines) => lines.reserve(bytes)
  }
}

pub fn Piece.clear(edit self) {
  match edit self {
    :equalities(lines) => lines.clear()
    :sums(lines) => lines.clear()
  }
}

// If it has outgrown its room, this passes it on, and makes it the next piece.
pub fn Piece.spill_if_full<E>(edit self, most_bytes: Int, spill: fn(Piece) fails E) {
  if not @is_full(most_bytes) { return }
  spill(self)
  match edit self {
    :equalities(lines) => lines.clear()
    :sums(lines) => lines.begin_next()
  }
}
