// equal-sums EXPONENT TERMS LIMIT
//
// Reads the question from the command line, and prints each equality and the range that was
// searched.
import big { Nat }
import cli
import cores
import io
import settings
import sockets
import tasks
import ./budget
import ./lines { Transcript }
import ./question { Exponent, Positive, Question }
import ./report
import ./search { Search }
import ./split { Planner, Split }

// How long the current window gets to finish after a signal. A second Ctrl-C doesn't wait.
const stop_grace = 1m

// Finds equal sums of TERMS powers, whose bases go from 1 to LIMIT. "3 2 12" finds 1729.
data Options {
  exponent: Exponent,
  terms: Positive,
  limit: Positive,
  against: Positive?,           // the number of terms on the right side, if it isn't TERMS
  from: Sum?,                   // the smallest sum to search
  to: Sum?,                     // the largest sum to search
  memory: MemorySize = "256M",  // the most memory to use
  verbose: Bool,                // say how the search is split by remainders
}

Options is cli.Cli {
  exponent as "EXPONENT",
  terms as "TERMS",
  limit as "LIMIT",
  against as "--against N",
  from as "--from SUM",
  to as "--to SUM",
  memory as "--memory SIZE"
}

// Nat's own reader has a limit on digits, and any sum that's printed has to be accepted back.
type Sum = Text where parse_sum(it) is not none, "has to be a whole number from 1 up"

fn parse_sum(text: Str) -> Nat? {
  sum = try Nat.parse_decimal(text, text.size)
  if sum.is_zero() { none } else { sum }
}

type MemorySize = Text where parse_size(it) is not none, "has to be a size, such as 64M or 2G"

fn parse_size(text: Str) -> Int? { settings.SizeBase.binary.parse_size(text) }

data EmptyRange { last: Nat }

// Returns the first and the last sum to search.
fn range(options: Options, question: Question) -> (Nat, Nat) {
  spec largest = question.largest_sum().value()
  spec from = if options.from is some(text) { value_of_digits(text, 10) } else { 1 }
  spec to = if options.to is some(text) { min(value_of_digits(text, 10), largest) } else { largest }
  claim if from <= to {
    succeeds and result.0.value() == from and result.1.value() == to
  } else {
    fails
  }

  first = parse_sum(options.from else "1") else panic("the option's type has checked it")
  var last = question.largest_sum()
  if options.to is some(text) {
    wanted = parse_sum(text) else panic("the option's type has checked it")
    if wanted.compare(last) < 0 { last = wanted }
  }

  if first.compare(last) > 0 { fail EmptyRange { last } }
  (first, last)
}

fn run(options: Options) {
  question = Question {
    exponent: options.exponent,
    left_terms: options.terms,
    right_terms: options.against else options.terms,
    limit: options.limit,
  }

  // This comes before any wide number is worked out, since just one might be too large to hold.
  budget_bytes = parse_size(options.memory) else panic("the option's type has checked it")
  capacity = budget.divide(question, budget_bytes, cores.count())
  cores.at_most(capacity.workers)

  (first, last) = range(options, question)
  split = if capacity.stores_pairs { Split.for_pairs(question) } else { Split(question, 1) }
  var search = Search(question, first, last, Planner(question, split), capacity)
  (_, received) = sockets.until_signal([:int, :term, :hup], stop_grace, () => {
    print_search(edit search, question, first, options.verbose)
  })

  if received is some(signal) { Signals.exit_with_signal(signal) }
}

data Interrupted {}

// Prints equalities until the search is done or canceled, and then what has been searched.
fn print_search(edit search: Search, question: Question, first: Nat, verbose: Bool) {
  io.with_stdout(print => {
    var transcript = Transcript(question), shown_modulus: Int? = none
    while not search.is_done() and tasks.yield_now() {
      search.advance(more => {
        // One sum can have a vast number of equalities.
        if not tasks.yield_now() { fail Interrupted {} }
        transcript.add(more)
        print(more.text)
      }) catch Interrupted {} {
        break
      }

      _ = Stdout.flush()  // If output is lost, the next print fails.

      // Every search begins with a few windows that are too narrow to split.
      modulus = search.crew.split().modulus
      is_starting = shown_modulus is none and modulus == 1 and not search.is_done()
      if verbose and not is_starting and shown_modulus != modulus {
        shown_modulus = modulus
        Log.line("searching {search.crew.class_count()} of the {modulus} remainder classes")
      }
    }

    print(report.summary(question, transcript.tally, first, search.searched_to))
    if not search.is_done() { print(report.resumption(search.searched_to)) }
  })
}

fn main() -> u8 {
  options = cli.read<Options>("equal-sums") catch e { return cli.report(e) }
  run(options) catch e {
    return match e {
      budget.TooSmall(small) => {
        needed = (small.needed_bytes / budget.mebibyte).ceil().to_fixed(0)
        io.report(2, "equal-sums: this search needs --memory {needed}M or more")
      }
      EmptyRange(empty) => io.report(2, "equal-sums: --from is above the last sum, {empty.last}")
      io.Error(lost) if lost.reason is :closed => 141  // as usual after `| head`
      io.Error(lost) => io.report(3, "equal-sums: the output is incomplete: {lost}")
    }
  }

  0
}
