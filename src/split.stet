// Splits a search among workers by remainders. Equal sums leave equal remainders, so each class can
// be searched by itself.
//
// The estimates here only affect speed. Which classes are searched is up to `possible_classes`.
import ./question { Positive, Question }
import ./remainders { Modulus }

// Each class goes through all of the runs again. Finding a run costs about as much as this many
// sums.
const run_cost = 4.0

// More classes make a window take longer, which delays both results and Ctrl-C.
const least_class_cost = 0.002

// A window is only as wide as its largest class allows, so uneven classes take more windows.
const unevenness_cost = 0.25

pub type Split {
  pub readonly modulus: Modulus,
  pub readonly classes_by_worker: List<List<Int>>,
  estimated_time: F64,  // relative to that of one worker with all of the sums
}

// Tries each modulus that could pay, and returns the split that should finish first.
pub fn Split.best(question: Question, worker_count: Positive) -> Split {
  var best = Split(question, 1, worker_count)
  for modulus in 2..=largest_useful_modulus(question) {
    split = Split(question, modulus, worker_count)
    if split.estimated_time < best.estimated_time { best = split }
  }

  best
}

// A modulus above the length of a run leaves most runs empty. And trying every modulus up to m
// takes about m^3 steps, which should be well under the number of sums.
fn largest_useful_modulus(question: Question) -> Int {
  affordable = F64(question.limit).pow(F64(question.most_terms()) / 3.0) / 4.0
  min(question.limit / question.most_terms(), affordable.to_int_clamped(1, remainders.max_modulus))
}

// Deals out the possible classes, largest first, each to the worker that has the least to do.
pub fn Split.new(question: Question, modulus: Modulus, worker_count: Positive) -> Split {
  shares = class_shares(question, modulus)
  classes = remainders.possible_classes(question, modulus).sorted_by(class => -shares[class])
  class_cost = least_class_cost + run_cost * F64(question.most_terms()) / F64(question.limit)

  var classes_by_worker = List.filled(worker_count, List<Int>())
  var times = List.filled(worker_count, 0.0), longest_time = 0.0, largest_share = 0.0
  for class in classes {
    worker = times.find_min_by(time => time) else panic("there's at least one worker")
    classes_by_worker[worker].push(class)
    times[worker] += shares[class] + class_cost
    longest_time = max(longest_time, times[worker])
    largest_share = max(largest_share, shares[class])
  }

  window_time = unevenness_cost * largest_share * F64(classes.size) / F64(worker_count)
  Split { modulus, classes_by_worker, estimated_time: longest_time + window_time }
}

// Returns the fraction of the longer side's sums that falls in each class.
fn class_shares(question: Question, modulus: Modulus) -> List<F64> {
  choices = remainders.of_powers(question.exponent, modulus)
  var shares = List.filled_by(modulus, class => if class == 0 { 1.0 } else { 0.0 })
  for _ in 0..question.most_terms() {
    var next = List.filled(modulus, 0.0)
    for class, share in shares {
      for choice in choices { next[(class + choice) % modulus] += share / F64(modulus) }
    }

    shares = next
  }

  shares
}

pub fn Split.class_count(self) -> Int { @classes_by_worker.sum(classes => classes.size) }
