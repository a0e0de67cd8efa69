// Divides the user's memory among the tables and the workers.
//
// Sizes are generous estimates, and are floats so that no question is too large to be weighed.
import ./packed
import ./pairs
import ./question { Positive, Question }
import ./room
import ./tails
import ./triples

const mebibyte = 1_048_576.0

// The program's code, its buffers and the tables that don't grow with the question.
const program_bytes = 6.0 * mebibyte
const thread_bytes = 0.5 * mebibyte
const least_work_bytes = 81_920.0

// A list that isn't reserved ahead may take this many times the size of its items.
const growth = 1.5

// Pairs or tails get up to these shares of the memory for work. Tails only help a wide window, so
// they have to leave room for one.
const pair_share = 0.9
const tail_share = 0.5

// Runs get up to this share of what's left for windows, and the others divide the rest.
const run_share = 0.6
const class_share = 0.45
const way_share = 0.38
const original_share = 0.02
const text_share = 0.15

// Once a sum has overflowed a window, crowds get this share, and a window's lists are that many
// times smaller. The rest is for the originals and a crowd's lines.
const crowd_share = 0.7
const window_shrinkage = 4
const huge_page_bytes = 2.0 * mebibyte

// The estimates are generous enough that these shares of them may be in use from the start.
const inherited_program_share = 0.7
const inherited_window_share = 0.1

// More than these would make windows take longer, and the search no faster.
const most_items = 1 << 26
const most_originals = 1 << 16
const most_sums = 1 << 30

// How much a search may take on in one window.
pub data Capacity {
  workers: Positive,
  stores_pairs: Bool = false,
  stores_tails: Bool = false,
  originals: Size = 0,   // ways that are kept to make scaled copies from
  class_sums: Positive,  // in one class

  // These are for a sum whose ways overflow a window, and only fit with `beside_crowds`.
  crowd_bases: Size = 0,

  // The process may already take this much when the search begins, as it may after an earlier
  // stage.
  inherited_bytes: Size = 0,

  // These are for all of the workers together.
  runs: Positive,  // of each side
  ways: Positive,
  text_bytes: Positive,
  sums: Positive,  // These need no memory. The limit keeps a window short, so results keep coming.
}

pub fn Capacity.beside_crowds(self) -> Capacity {
  Capacity {
    ..self,
    class_sums: @class_sums.ceil_div(window_shrinkage),
    runs: @runs.ceil_div(window_shrinkage),
    ways: @ways.ceil_div(window_shrinkage),
    text_bytes: @text_bytes.ceil_div(window_shrinkage),
  }
}

pub data TooSmall { needed_bytes: F64 }

// Returns the least --memory, in whole M, that has this many bytes.
pub fn size_text(bytes: F64) -> Text { "{(bytes / mebibyte).ceil().to_fixed(0)}M" }

// The program and its powers come first, then the workers, and then a shortcut's table. The lists
// that windows fill get the rest.
pub fn divide(question: Question, budget_bytes: Int, cores: Positive) -> Capacity {
  spare_bytes = F64(budget_bytes) - shared_bytes(question)
  if spare_bytes < least_worker_bytes(question) {
    fail TooSmall { needed_bytes: shared_bytes(question) + least_worker_bytes(question) }
  }

  stores_pairs = holds_pairs(question, budget_bytes, cores)
  workers = worker_count(question, spare_bytes, stores_pairs, cores)
  work_bytes = spare_bytes - F64(workers) * worker_overhead(question)
  stores_tails = holds_tails(question, work_bytes)
  window_bytes = room.usable(work_bytes - table_bytes(question, stores_pairs, stores_tails))
  runs = run_count(question, window_bytes, stores_pairs)
  beside_runs = window_bytes - F64(runs) * run_bytes(question)
  Capacity {
    workers,
    stores_pairs,
    stores_tails,
    originals: original_count(question, beside_runs * original_share),
    class_sums: count_within(beside_runs * class_share / F64(workers), sum_bytes(question)),
    crowd_bases: to_size(crowd_bytes(window_bytes, workers) / base_bytes(question)),
    inherited_bytes: to_size(inherited_bytes(question, window_bytes, stores_pairs, workers)),
    runs,
    ways: count_within(beside_runs * way_share, way_bytes(question)),
    text_bytes: count_within(beside_runs * text_share, growth),
    sums: most_sums,
  }
}

fn worker_count(
  question: Question,
  spare_bytes: F64,
  stores_pairs: Bool,
  cores: Positive,
) -> Positive {
  // Another worker is no help if it leaves the others with little room.
  useful = (spare_bytes / least_worker_bytes(question) / 1.5).to_int_clamped(1, cores)
  if not stores_pairs { return useful }

  beside_pairs = spare_bytes - least_work_for(question) - pair_room(question)
  (beside_pairs / worker_overhead(question)).to_int_clamped(1, useful)
}

pub fn holds_pairs(question: Question, budget_bytes: Int, cores: Positive) -> Bool {
  with_pairs(question, cores) is some(needed) and needed <= F64(budget_bytes)
}

fn holds_tails(question: Question, work_bytes: F64) -> Bool {
  triples.are_useful(question)
    and tail_bytes(question) <= tail_share * (work_bytes - least_work_for(question))
}

// No question has a use for both tables.
fn table_bytes(question: Question, stores_pairs: Bool, stores_tails: Bool) -> F64 {
  if stores_pairs { return pairs.most_bytes(question) }
  if stores_tails { tail_bytes(question) } else { 0.0 }
}

fn tail_bytes(question: Question) -> F64 {
  F64(question.limit) * (F64(question.limit) + 1.0) / 2.0 * tails.bytes_per_tail
}

fn run_count(question: Question, window_bytes: F64, stores_pairs: Bool) -> Positive {
  // A question with few terms has few runs. Room for just those would make every window look full.
  larger_terms = pairs.listed_terms(question, stores_pairs) - 1
  ample = F64(question.limit).pow(F64(larger_terms)) / 2.0 + 256.0
  min(ample, window_bytes * run_share / run_bytes(question)).to_int_clamped(1, most_items)
}

fn original_count(question: Question, bytes: F64) -> Size {
  // Odd powers can cancel each other, so none of their classes has only copies.
  if question.exponent % 2 == 1 { return 0 }
  min(count_within(bytes, stored_way_bytes(question)), most_originals)
}

fn inherited_bytes(
  question: Question,
  window_bytes: F64,
  stores_pairs: Bool,
  workers: Positive,
) -> F64 {
  inherited_program_share * (program_bytes + F64(workers) * thread_bytes)
    + inherited_window_share * window_bytes
    + if stores_pairs { pairs.most_bytes(question) - pairs.rounded_bytes(question) } else { 0.0 }
}

// Returns the least budget that stores pairs, or none if they'd be no use.
pub fn with_pairs(question: Question, cores: Positive) -> F64? {
  claim (result is not none) == (question.exponent > 1 and pairs.are_useful(question))

  // With an exponent of 1, every look-up would be a hit, and the ways have more need of the room.
  if question.exponent == 1 or not pairs.are_useful(question) { return none }

  // A slightly larger table isn't worth the loss of a worker.
  overhead = worker_overhead(question)
  workers = (pair_room(question) / 2.0 / overhead).to_int_clamped(1, cores)
  shared_bytes(question) + F64(workers) * overhead + least_work_for(question) + pair_room(question)
}

fn pair_room(question: Question) -> F64 { pairs.most_bytes(question) / pair_share }

fn least_work_for(question: Question) -> F64 {
  max(least_work_bytes, 8.0 * max(run_bytes(question), way_bytes(question)))
}

fn least_worker_bytes(question: Question) -> F64 {
  worker_overhead(question) + least_work_for(question)
}

// Once a worker's part of a crowd is as large as a huge page, it may take most of another.
fn crowd_bytes(window_bytes: F64, workers: Positive) -> F64 {
  bytes = window_bytes * crowd_share
  max(min(bytes, max(bytes / 2.0, huge_page_bytes)), bytes - F64(workers) * huge_page_bytes)
}

fn to_size(amount: F64) -> Size { amount.to_int_clamped(0, 1 << 56) }

fn count_within(bytes: F64, item_bytes: F64) -> Positive {
  (bytes / item_bytes).to_int_clamped(1, most_items)
}

// What a search has to have, however little else it needs.
pub fn shared_bytes(question: Question) -> F64 {
  tables = (F64(question.limit) + 1.0) * (number_bytes(question) + 4.0)
  differences =
    (F64(min(question.exponent, question.limit)) + 1.0) * list_bytes(number_bytes(question))

  // A sum that has too many ways to store takes two walks. The workers are idle then, so the second
  // uses their room.
  program_bytes + tables + differences + walk_bytes(question)
}

// The last two parts are for the line that's being checked and written, and those that it's
// compared with.
fn worker_overhead(question: Question) -> F64 {
  thread_bytes
    + 2.0 * walk_bytes(question)
    + 32.0 * number_bytes(question)
    + 192.0 * F64(question.most_terms())
}

// The stack of goals that lists the sums.
fn walk_bytes(question: Question) -> F64 {
  (F64(question.most_terms()) + 2.0) * (2.0 * list_bytes(number_bytes(question)) + 32.0)
}

// A run has a row, a class, an id and a head, on each side.
fn run_bytes(question: Question) -> F64 {
  question.term_counts().sum(terms => base_bytes(question) * (F64(terms) + 1.0) + 22.0)
}

// A sum is in a listing and a filter. Unequal sides have a second listing, and a copy of the first.
fn sum_bytes(question: Question) -> F64 {
  if question.is_balanced() { 10.0 } else { 14.0 + growth * 4.0 }
}

// A way is in the sieve's lists, is stored, and then has an entry, which is sorted.
fn way_bytes(question: Question) -> F64 { growth * 28.0 + stored_way_bytes(question) + 32.0 }

fn stored_way_bytes(question: Question) -> F64 {
  base_bytes(question) * F64(question.most_terms()) + 8.0
}

fn base_bytes(question: Question) -> F64 { F64(packed.item_bytes(question.limit)) }

// The allocator rounds sizes up.
fn list_bytes(item_bytes: F64) -> F64 { 1.25 * item_bytes + 48.0 }

// At least the size of the largest sum.
fn number_bytes(question: Question) -> F64 {
  bits = F64(question.exponent) * (F64(question.limit) + 1.0).log2()
    + F64(question.fewest_terms()).log2()
  8.0 * ((bits + 1.0) / 64.0).ceil()
}
