// equal-sums EXPONENT TERMS LIMIT
//
// Reads the question from the command line, and prints each equality and the range that was
// searched.
import big { Nat }
import cli
import cores
import io
import settings
import sockets
import tasks
import unix
import ./budget
import ./machine
import ./output { Output, Printer }
import ./question { Exponent, Positive, Question }
import ./request { Request }
import ./search { Progress, Search }
import ./split { Planner, Split }
import ./stages { Plan, Stage }
import ./sum_lines { Selection }

const stop_signals: List<unix.SignalKind> = [:int, :term, :hup]

// After a signal, the program is killed if even standard error is stuck for this long. A second
// Ctrl-C doesn't wait.
const stop_limit = output.grace + 5s

// Finds equal sums of TERMS powers, whose bases go from 1 to LIMIT. "3 2 12" finds 1729.
data Options {
  exponent: Exponent,
  terms: Positive,
  limit: Positive,
  against: Positive?,           // the number of terms on the right side, if it isn't TERMS
  ways: WayCount?,              // give each sum with N ways or more one line, with all its ways
  records: Bool,                // keep only the lines of --ways (2 by default) that set a record
  from: Sum?,                   // the smallest sum to search
  to: Sum?,                     // the largest sum to search
  memory: MemorySize = "256M",  // the most memory to use
  verbose: Bool,                // say how the search is split by remainders
}

Options is cli.Cli {
  exponent as "EXPONENT",
  terms as "TERMS",
  limit as "LIMIT",
  against as "--against N",
  ways as "--ways N",
  from as "--from SUM",
  to as "--to SUM",
  memory as "--memory SIZE"
}

// Nat's own reader has a limit on digits, and any sum that's printed has to be accepted back.
type Sum = Text where parse_sum(it) is not none, "has to be a whole number from 1 up"

fn value_of(sum: Sum) -> Nat {
  claim result.value() == value_of_digits(sum, 10)

  parse_sum(sum) else panic("the option's type has checked it")
}

fn parse_sum(text: Str) -> Nat? {
  sum = try Nat.parse_decimal(text, text.size)
  if sum.is_zero() { none } else { sum }
}

type WayCount = Text where parse_way_count(it) is not none, "has to be a whole number from 2 up"

fn parse_way_count(text: Str) -> Nat? {
  count = try Nat.parse_decimal(text, text.size)
  if count.compare(Nat.from_u64(2)) < 0 { none } else { count }
}

type MemorySize = Text where parse_size(it) is not none, "has to be a size, such as 64M or 2G"

fn parse_size(text: Str) -> Int? { settings.SizeBase.binary.parse_size(text) }

fn size_text(bytes: F64) -> Text { "{(bytes / budget.mebibyte).ceil().to_fixed(0)}M" }

data EmptyRange { last: Nat }

// Returns the first and the last sum to search.
fn range(options: Options, asked: Question) -> (Nat, Nat) {
  spec largest = asked.fewest_terms() * asked.limit.power(asked.exponent)
  spec from = if options.from is some(text) { value_of_digits(text, 10) } else { 1 }
  spec to = if options.to is some(text) { min(value_of_digits(text, 10), largest) } else { largest }
  claim if from <= to {
    succeeds and result.0.value() == from and result.1.value() == to
  } else {
    fails
  }

  first = value_of(options.from else "1")
  last = if options.to is some(text) {
    asked.last_sum_up_to(value_of(text))
  } else {
    asked.largest_sum()
  }

  if first.compare(last) > 0 { fail EmptyRange { last } }
  (first, last)
}

// Returns none if the lines are for equalities, and not for sums.
fn selection_for(options: Options) -> Selection? {
  if options.ways is none and not options.records { return none }
  least_ways = parse_way_count(options.ways else "2") else panic("the option's type has checked it")
  Selection { least_ways, only_records: options.records }
}

data BeyondMachine {}

fn run(options: Options) {
  asked = Question {
    exponent: options.exponent,
    left_terms: options.terms,
    right_terms: options.against else options.terms,
    limit: options.limit,
  }

  searched = if options.to is some(text) { asked.lowered_for(value_of(text)) } else { asked }

  // This comes before the largest sum is worked out, since even that might be too large to hold.
  budget_bytes = parse_size(options.memory) else panic("the option's type has checked it")
  _ = budget.divide(searched, budget_bytes, cores.count())
  if not machine.can_supply(budget.shared_bytes(searched)) { fail BeyondMachine {} }

  (first, last) = range(options, asked)
  plan = Plan(searched, first, budget_bytes, cores.count())
  if not machine.can_supply(plan.starting_bytes()) { fail BeyondMachine {} }
  cores.at_most(plan.most_workers())
  if plan.slowness is some(slow) {
    size = size_text(slow.needed_bytes)
    io.print_error(
      "equal-sums: sums from {slow.first} up will be slow without --memory {size} or more"
    )
  }

  request = Request(asked, searched, first, last, selection_for(options))
  job = Job { request, plan, verbose: options.verbose }
  printer = Printer(request, is_output_a_file())
  (_, received) = sockets.until_signal(stop_signals, stop_limit, () => {
    sockets.receive_signals(stop_signals, signals => {
      with Output = copy printer, Searcher = cores.Crew<Job>.new(1) {
        output.with_grace(() => {
          cores.with_threads(
            Searcher,
            () => watch(job, signals),
            (take started) => run_search(started),
          )
        })
      }
    })
  })

  if received is some(signal) { Signals.exit_with_signal(signal) }
}

fn is_output_a_file() -> Bool {
  stat = io.stat("/dev/stdout") catch _ { return false }  // This only affects speed.
  stat is some(found) and found.kind is :file
}

type Job { request: Request, plan: Plan, verbose: Bool }
  claim @plan.searched == @request.searched

// The search has a thread of its own, so that this one is always free to notice a signal.
locked port Searcher = cores.Crew<Job>

// Starts the search, and closes the output once that has ended or a signal has come.
fn watch(job: Job, signals: sockets.SignalQueue) {
  // If the system refuses a thread, the search still runs, and only a signal's range is lost.
  if not Searcher.start(job) { run_search(job) }
  output.close()
  if Output.is_stopped() and latest(signals) is some(signal) {
    // Returning would wait for the search's window.
    Signals.exit_with_signal(signal)
    tasks.quit(signal.exit_code())
  }
}

// The queue may begin with signals that a background job was told to ignore.
fn latest(signals: sockets.SignalQueue) -> unix.SignalKind? {
  as_cleanup(() => {
    var last: unix.SignalKind? = none
    while signals.next(wait: 0s) is some(signal) { last = signal }
    last
  })
}

fn run_search(job: Job) {
  print_equalities(job) catch output.Closed {} {}
}

fn print_equalities(job: Job) {
  var progress = Progress(job.request.searched, job.request.first, job.request.selection)
  var notices = Notices { verbose: job.verbose }
  for stage in job.plan.stages {
    var search = Search(progress, stage, job.request.last, planner_for(stage))
    finish_stage(edit search, edit notices)
    progress = search.into_progress()
  }

  // The range may go on beyond a lowered limit's largest sum, and has no equalities there.
  Output.reach(job.request.last)
}

fn planner_for(stage: Stage) -> Planner {
  question = stage.question
  split = if stage.capacity.stores_pairs { Split.for_pairs(question) } else { Split(question, 1) }
  Planner(question, split)
}

// What a search has said on standard error.
type Notices { verbose: Bool, shown_modulus: Int? = none, has_warned: Bool = false }

fn finish_stage(edit search: Search, edit notices: Notices) {
  while not search.is_done() {
    search.advance(sum => warn_once(sum, edit notices.has_warned), piece => output.add(piece))

    // Every search begins with a few windows that are too narrow to split.
    modulus = search.crew.split().modulus
    is_ending = search.is_done() and search.is_last_stage()
    is_starting = notices.shown_modulus is none and modulus == 1 and not is_ending
    if notices.verbose and not is_starting and notices.shown_modulus != modulus {
      notices.shown_modulus = modulus
      Log.line("searching {search.crew.class_count()} of the {modulus} remainder classes")
    }

    Output.reach(search.searched_to)
  }
}

// A log line would cut a long sum short.
fn warn_once(sum: Nat, edit has_warned: Bool) {
  claim has_warned and io.print_error.calls.size == Int(not old has_warned)

  if replace(edit has_warned, true) { return }
  io.print_error(
    "equal-sums: the sum {sum} has more ways than --memory can hold, so it will be slow"
  )
}

fn report_loss(lost: io.Error) -> u8 {
  if lost.reason is :closed { return 141 }  // as usual after `| head`
  io.report(3, "equal-sums: the output is incomplete: {lost}")
}

fn main() -> u8 {
  options = cli.read<Options>("equal-sums") catch e { return cli.report(e) }
  run(options) catch e {
    return match e {
      budget.TooSmall(small) => {
        io.report(
          2,
          "equal-sums: this search needs --memory {size_text(small.needed_bytes)} or more",
        )
      }
      BeyondMachine(_) => {
        io.report(2, "equal-sums: this machine can't supply the memory that this search needs")
      }
      EmptyRange(empty) => io.report(2, "equal-sums: --from is above the last sum, {empty.last}")
      io.Error(lost) => report_loss(lost)
    }
  }

  0
}
