// Goes through the sums one window at a time, and merges what the workers find into one increasing
// stream of equalities.
import big { Nat }
import ./classes { BaseGroups, Side }
import ./equality { Equality }
import ./pace { Pace }
import ./powers { Powers }
import ./question { Positive, Question }
import ./sieve { Full }
import ./split { Split }
import ./sums { Walk, Window }
import ./worker { Capacity, Way, Worker, comes_before }

pub type Search {
  // Every equality whose sum is in the range, and is no greater than this, has been passed on.
  pub readonly searched_to: Nat,
  last: Nat,
  question: Question,
  width: Positive,
  powers: Powers,
  bases: BaseGroups,
  shorter: Side,
  workers: List<Worker>,
  most_runs: Positive,
  pace: Pace,
}

// Prepares to search the sums from `first`, which is at least 1, to `last`.
pub fn Search.new(
  question: Question,
  first: Nat,
  take last: Nat,
  split: Split,
  capacity: Capacity,
) -> Search {
  width = question.largest_sum().limbs.size
  powers = Powers(question.exponent, question.limit, width)
  Search {
    searched_to: previous(first),
    last,
    question,
    width,
    bases: BaseGroups(powers, split.modulus),
    powers,
    shorter: Side(question.fewest_terms(), question.limit),
    workers: split.classes_by_worker
      .filter(classes => not classes.is_empty())
      .map(classes => Worker(classes, capacity)),
    most_runs: capacity.runs * split.classes_by_worker.size,
    pace: Pace(),
  }
}

pub fn Search.is_done(self) -> Bool { @searched_to.compare(@last) >= 0 }

// Tries one more window, and passes on its equalities. If `emit` fails, `searched_to` is just below
// the sum that it was given.
pub fn Search.advance<E>(edit self, emit: fn(Equality) fails E) {
  left = @last.checked_sub(@searched_to) else panic("the search isn't done")
  width = if left.compare(@pace.width) < 0 { left } else { @pace.width }
  end = @searched_to.add(width)
  window = Window { after: @searched_to.low_limbs(@width), last: end.low_limbs(@width) }
  if @fill_workers(window) {
    @merge(emit)
    @searched_to = end
    loads = @workers.map(worker => worker.load) + [F64(@shorter.runs.count()) / F64(@most_runs)]
    @pace.after_fit(loads.max() else panic("there's a side"))
  } else if width == Nat.from_u64(1) {
    @emit_crowded(window, end, emit)
    @searched_to = end
  } else {
    @pace.after_overflow(width)
  }
}

// Returns false if the window holds too much.
fn Search.fill_workers(edit self, window: Window) -> Bool {
  {
    @shorter.runs.fill(@powers, window, @workers.size, @most_runs)
    @shorter.group(@bases)
    parts = @workers.size
    @workers.parallel_each((part, edit worker) => if @question.is_balanced() {
      worker.search(@powers, @bases, @shorter)
    } else {
      walk = Walk { terms: @question.most_terms(), top: @question.limit, parts, part }
      worker.search_longer(@question, @powers, @bases, @shorter, walk, window)
    })
  } catch Full {} {
    return false
  }

  true
}

// Several workers and batches may have found the same way of the shorter side.
fn Search.merge<E>(edit self, emit: fn(Equality) fails E) {
  var all = @workers.flat_map(worker => worker.ways)
  all.sort_with((a, b) => comes_before(a, b, @question.left_terms))
  all.dedup()
  for ways in all.chunks_by(way => way.sum.limbs[..]) {
    @searched_to = previous(ways[0].sum)
    emit_pairs(@question, ways, emit)
  }
}

fn previous(sum: Nat) -> Nat {
  sum.checked_sub(Nat.from_u64(1)) else panic("sums are positive")
}

// Passes on the equalities among all the ways to write one sum.
fn emit_pairs<E>(question: Question, ways: [Way], emit: fn(Equality) fails E) {
  right_start = ways.partition_point(way => way.bases.size != question.right_terms)
  for at, left in ways {
    if left.bases.size != question.left_terms { break }
    for right in ways[max(at + 1, right_start)..] {
      emit(equality_of(question, left.sum, left.bases, right.bases))
    }
  }
}

// Passes on the equalities of a sum that has too many ways to store, in the usual order. It lists
// the right sides again for each left side, which takes no memory.
fn Search.emit_crowded<E>(self, window: Window, sum: Nat, emit: fn(Equality) fails E) {
  Walk { terms: @question.left_terms, top: @question.limit }.each_way(@powers, window, left => {
    var is_past_left = not @question.is_balanced()
    Walk { terms: @question.right_terms, top: @question.limit }.each_way(@powers, window, right => {
      if is_past_left { emit(equality_of(@question, sum, left, right)) }
      if right == left { is_past_left = true }
    })
  })
}

fn equality_of(question: Question, sum: Nat, left: [Positive], right: [Positive]) -> Equality {
  Equality.checked(sum, question.exponent, left, right) else panic("the search's sums are exact")
}
