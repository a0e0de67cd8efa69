// equal-sums EXPONENT TERMS LIMIT
//
// Reads the request from the command line, refuses it or starts its search, and chooses the exit
// code.
import big { Nat }
import cli
import cores
import io
import settings
import ./budget
import ./driver { Driver }
import ./machine
import ./notices
import ./question { Exponent, Positive, Question }
import ./request { Request }
import ./stages { Plan }
import ./stopping
import ./sum_lines { Selection }

// Finds equal sums of TERMS powers, whose bases go from 1 to LIMIT. "3 2 12" finds 1729.
data Options {
  exponent: Exponent,
  terms: Positive,
  limit: Positive,
  against: Positive?,           // the number of terms on the right side, if it isn't TERMS
  ways: WayCount?,              // give each sum with N ways or more one line, with all its ways
  records: Bool,                // keep only the lines of --ways (2 by default) that set a record
  from: Sum?,                   // the smallest sum to search
  to: Sum?,                     // the largest sum to search
  memory: MemorySize = "256M",  // the most memory to use
  verbose: Bool,                // say how the search is split by remainders
}

Options is cli.Cli {
  exponent as "EXPONENT",
  terms as "TERMS",
  limit as "LIMIT",
  against as "--against N",
  ways as "--ways N",
  from as "--from SUM",
  to as "--to SUM",
  memory as "--memory SIZE"
}

// Nat's own reader has a limit on digits, and any sum that's printed has to be accepted back.
type Sum = Text where parse_sum(it) is not none, "has to be a whole number from 1 up"

fn value_of(sum: Sum) -> Nat {
  claim result.value() == value_of_digits(sum, 10)

  parse_sum(sum) else panic("the option's type has checked it")
}

fn parse_sum(text: Str) -> Nat? {
  sum = try Nat.parse_decimal(text, text.size)
  if sum.is_zero() { none } else { sum }
}

type WayCount = Text where parse_way_count(it) is not none, "has to be a whole number from 2 up"

fn parse_way_count(text: Str) -> Nat? {
  count = try Nat.parse_decimal(text, text.size)
  if count.compare(Nat.from_u64(2)) < 0 { none } else { count }
}

type MemorySize = Text where parse_size(it) is not none, "has to be a size, such as 64M or 2G"

fn parse_size(text: Str) -> Int? { settings.SizeBase.binary.parse_size(text) }

data EmptyRange { last: Nat }

// Returns the first and the last sum to search.
fn range(options: Options, asked: Question) -> (Nat, Nat) {
  spec largest = asked.fewest_terms() * asked.limit.power(asked.exponent)
  spec from = if options.from is some(text) { value_of_digits(text, 10) } else { 1 }
  spec to = if options.to is some(text) { min(value_of_digits(text, 10), largest) } else { largest }
  claim if from <= to {
    succeeds and result.0.value() == from and result.1.value() == to
  } else {
    fails
  }

  first = value_of(options.from else "1")
  last = if options.to is some(text) {
    asked.last_sum_up_to(value_of(text))
  } else {
    asked.largest_sum()
  }

  if first.compare(last) > 0 { fail EmptyRange { last } }
  (first, last)
}

// Returns none if the lines are for equalities, and not for sums.
fn selection_for(options: Options) -> Selection? {
  if options.ways is none and not options.records { return none }
  least_ways = parse_way_count(options.ways else "2") else panic("the option's type has checked it")
  Selection { least_ways, only_records: options.records }
}

data BeyondMachine {}

fn run(options: Options) {
  asked = Question {
    exponent: options.exponent,
    left_terms: options.terms,
    right_terms: options.against else options.terms,
    limit: options.limit,
  }

  searched = if options.to is some(text) { asked.lowered_for(value_of(text)) } else { asked }

  // This comes before the largest sum is worked out, since even that might be too large to hold.
  budget_bytes = parse_size(options.memory) else panic("the option's type has checked it")
  _ = budget.divide(searched, budget_bytes, cores.count())
  if not machine.can_supply(budget.shared_bytes(searched)) { fail BeyondMachine {} }

  (first, last) = range(options, asked)
  plan = Plan(searched, first, budget_bytes, cores.count())
  if not machine.can_supply(plan.starting_bytes()) { fail BeyondMachine {} }
  cores.at_most(plan.most_workers())
  if plan.slowness is some(slowness) { notices.warn_of_no_shortcut(slowness) }

  request = Request(asked, searched, first, last, selection_for(options))
  stopping.run_until_signal(Driver(request, plan, options.verbose))
}

fn report_loss(lost: io.Error) -> u8 {
  if lost.reason is :closed { return 141 }  // as usual after `| head`
  io.report(3, "equal-sums: the output is incomplete: {lost}")
}

fn main() -> u8 {
  options = cli.read<Options>("equal-sums") catch e { return cli.report(e) }
  run(options) catch e {
    return match e {
      budget.TooSmall(small) => {
        io.report(
          2,
          "equal-sums: this search needs --memory {budget.size_text(small.needed_bytes)} or more",
        )
      }
      BeyondMachine(_) => {
        io.report(2, "equal-sums: this machine can't supply the memory that this search needs")
      }
      EmptyRange(empty) => io.report(2, "equal-sums: --from is above the last sum, {empty.last}")
      io.Error(lost) => report_loss(lost)
    }
  }

  0
}
