// What one run of the program is to print.
//
// A run has three kinds of question, which differ only in their limits:
// - `asked` has the limit that was typed. The closing lines go by it.
// - `searched` leaves out the bases whose powers are above --to. Lines are checked against it.
// - A stage's `question` has just the bases that its own sums need (stages.stet).
// Code that only knows of one calls it `question`.
import big { Nat }
import ./question { Question }
import ./sum_lines { Selection }

pub type Request {
  pub readonly asked: Question,
  pub readonly searched: Question,

  // The range of sums, whose first is at least 1.
  pub readonly first: Nat,
  pub readonly last: Nat,

  pub readonly selection: Selection?,  // if the lines are for sums, and not for equalities
}
  // Lowering the limit loses no equality in the range.
  claim @asked.is_answered_by(@searched, @last.value())

pub fn Request.new(
  asked: Question,
  searched: Question,
  take first: Nat,
  take last: Nat,
  selection: Selection?,
) -> Request {
  proved require asked.is_answered_by(searched, last.value())

  Request { asked, searched, first, last, selection }
}
