// Divides the user's memory among the tables and the workers.
//
// Sizes are generous estimates, and are floats so that no question is too large to be weighed.
import ./question { Positive, Question }
import ./worker { Capacity }

pub const mebibyte = 1_048_576.0

// The program's code, its buffers and the tables that don't grow with the question.
const program_bytes = 6.0 * mebibyte
const thread_bytes = 0.5 * mebibyte
const least_sieve_bytes = 65_536.0
const sieve_share = 0.75  // in thirds, for the sieve, a listing and the runs

// More than these would make windows take longer, and the search no faster.
const most_sieve_bytes = 512.0 * mebibyte
const most_ways = 1 << 20
const most_lookups = 1 << 27
const most_runs = 1 << 20

pub data Allowance { worker_count: Positive, capacity: Capacity }
pub data TooSmall { needed_bytes: F64 }

pub fn divide(question: Question, budget_bytes: Int, cores: Positive) -> Allowance {
  spare = F64(budget_bytes) - shared_bytes(question)
  least_work = max(least_sieve_bytes / sieve_share, way_bytes(question) / (1.0 - sieve_share))
  least_worker = worker_overhead(question) + least_work
  if spare < least_worker {
    fail TooSmall { needed_bytes: shared_bytes(question) + least_worker }
  }

  worker_count = (spare / least_worker).to_int_clamped(1, cores)
  work_bytes = spare / F64(worker_count) - worker_overhead(question)
  sieve_bytes = min(work_bytes * sieve_share, most_sieve_bytes)

  // A small question needs no more slots than it has sums.
  sum_count = F64(question.limit).pow(F64(question.most_terms()))
  Allowance {
    worker_count,
    capacity: Capacity {
      fingerprints: min(sum_count, sieve_bytes / 24.0).to_int_clamped(1, 1 << 17),
      ways: ((work_bytes - sieve_bytes) / 2.0 / way_bytes(question)).to_int_clamped(1, most_ways),
      text_bytes: ((work_bytes - sieve_bytes) / 4.0).to_int_clamped(1, 1 << 20),
      lookups: most_lookups,
      runs: (sieve_bytes / 3.0 / run_bytes(question)).to_int_clamped(1, most_runs),
    },
  }
}

fn shared_bytes(question: Question) -> F64 {
  tables = (F64(question.limit) + 1.0) * (number_bytes(question) + 25.0)
  differences =
    (F64(min(question.exponent, question.limit)) + 1.0) * list_bytes(number_bytes(question))

  // This covers the line that's being printed, and the two walks over a sum that has many ways.
  printing =
    32.0 * number_bytes(question) + 256.0 * F64(question.most_terms()) + 2.0 * walk_bytes(question)
  program_bytes + tables + differences + printing
}

fn worker_overhead(question: Question) -> F64 { thread_bytes + walk_bytes(question) }

// The stack of goals that lists the sums.
fn walk_bytes(question: Question) -> F64 {
  (F64(question.most_terms()) + 2.0) * (2.0 * list_bytes(number_bytes(question)) + 32.0)
}

// A run's row, with room for its list to grow, and then its head, on each side.
fn run_bytes(question: Question) -> F64 {
  question.term_counts().sum(terms => 16.0 * (F64(terms) + 1.0) + 40.0)
}

// The last part is for the list of ways to grow and be sorted.
fn way_bytes(question: Question) -> F64 {
  list_bytes(number_bytes(question)) + list_bytes(8.0 * F64(question.most_terms())) + 128.0
}

// The allocator rounds sizes up.
fn list_bytes(item_bytes: F64) -> F64 { 1.25 * item_bytes + 48.0 }

// At least the size of the largest sum.
fn number_bytes(question: Question) -> F64 {
  bits = F64(question.exponent) * (F64(question.limit) + 1.0).log2()
    + F64(question.fewest_terms()).log2()
  8.0 * ((bits + 1.0) / 64.0).ceil()
}
