// equal-sums EXPONENT TERMS LIMIT
//
// Reads the question from the command line, and prints each equality and the range that was
// searched.
import big { Nat }
import cli
import cores
import io
import settings
import ./budget
import ./question { Exponent, Positive, Question }
import ./report
import ./search { Search }
import ./split { Split }

// Finds equal sums of TERMS powers, whose bases go from 1 to LIMIT. "3 2 12" finds 1729.
data Options {
  exponent: Exponent,
  terms: Positive,
  limit: Positive,
  against: Positive?,           // the number of terms on the right side, if it isn't TERMS
  memory: MemorySize = "256M",  // the most memory to use
  verbose: Bool,                // say how the search is split by remainders
}

Options is cli.Cli {
  exponent as "EXPONENT",
  terms as "TERMS",
  limit as "LIMIT",
  against as "--against N",
  memory as "--memory SIZE"
}

type MemorySize = Text where parse_size(it) is not none, "has to be a size, such as 64M or 2G"

fn parse_size(text: Str) -> Int? { settings.SizeBase.binary.parse_size(text) }

fn run(options: Options) {
  question = Question {
    exponent: options.exponent,
    left_terms: options.terms,
    right_terms: options.against else options.terms,
    limit: options.limit,
  }

  // This comes before any wide number is worked out, since just one might be too large to hold.
  budget_bytes = parse_size(options.memory) else panic("the option's type has checked it")
  allowance = budget.divide(question, budget_bytes, cores.count())

  split = Split.best(question, allowance.worker_count)
  if options.verbose {
    Log.line("searching {split.class_count()} of the {split.modulus} remainder classes")
  }

  var search = Search(question, Nat.zero(), question.largest_sum(), split, allowance.capacity)
  io.with_stdout(print => {
    var tally = report.Tally {}
    while not search.is_done() {
      search.advance(equality => {
        print("{equality.line()}\n")
        tally.add(equality)
      })

      _ = Stdout.flush()
    }

    print(report.summary(question, tally, Nat.from_u64(1), search.searched_to))
  })
}

fn main() -> u8 {
  options = cli.read<Options>("equal-sums") catch e { return cli.report(e) }
  run(options) catch e {
    return match e {
      budget.TooSmall(small) => {
        needed = (small.needed_bytes / budget.mebibyte).ceil().to_fixed(0)
        io.report(2, "equal-sums: this search needs --memory {needed}M or more")
      }
      io.Error(reason) => io.report(3, "equal-sums: the output is incomplete: {reason}")
    }
  }

  0
}
