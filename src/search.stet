// Goes through the sums one window at a time, and merges what the workers find into one increasing
// stream of equalities.
import big { Nat }
import ./classes { BaseGroups, Side }
import ./merge
import ./pace { Pace }
import ./powers { Powers }
import ./question { Positive, Question }
import ./report { Lines }
import ./sieve { Full }
import ./split { Split }
import ./sums { Walk, Window }
import ./worker { Capacity, Worker }

const crowded_bytes = 65_536

pub type Search {
  // Every equality whose sum is in the range, and is no greater than this, has been passed on.
  pub readonly searched_to: Nat,
  last: Nat,
  question: Question,
  width: Positive,
  powers: Powers,
  bases: BaseGroups,
  shorter: Side,
  workers: List<Worker>,
  most_runs: Positive,
  most_bytes: Positive,
  pace: Pace,
}

// Prepares to search the sums from `first`, which is at least 1, to `last`.
pub fn Search.new(
  question: Question,
  first: Nat,
  take last: Nat,
  split: Split,
  capacity: Capacity,
) -> Search {
  width = question.largest_sum().limbs.size
  powers = Powers(question.exponent, question.limit, width)
  Search {
    searched_to: previous(first),
    last,
    question,
    width,
    bases: BaseGroups(powers, split.modulus),
    powers,
    shorter: Side(question.fewest_terms(), question.limit),
    workers: split.classes_by_worker
      .filter(classes => not classes.is_empty())
      .map(classes => Worker(question, classes, capacity)),
    most_runs: capacity.runs * split.classes_by_worker.size,
    most_bytes: capacity.text_bytes * split.classes_by_worker.size,
    pace: Pace(),
  }
}

pub fn Search.is_done(self) -> Bool { @searched_to.compare(@last) >= 0 }

// Tries one more window, and passes on its equalities. If `emit` fails, `searched_to` is just below
// the first sum that it was given.
pub fn Search.advance<E>(edit self, emit: fn(Lines) fails E) {
  left = @last.checked_sub(@searched_to) else panic("the search isn't done")
  width = if left.compare(@pace.width) < 0 { left } else { @pace.width }
  end = @searched_to.add(width)
  window = Window { after: @searched_to.low_limbs(@width), last: end.low_limbs(@width) }
  pieces = @lines_in(window) catch Full {} {
    if width == Nat.from_u64(1) {
      @emit_crowded(window, end, emit)
      @searched_to = end
    } else {
      @pace.after_overflow(width)
    }

    return
  }

  for lines in pieces {
    @searched_to = previous(lines.first_sum else continue)
    emit(lines)
  }

  @searched_to = end
  loads = @workers.map(worker => worker.load)
    + [F64(@shorter.runs.count()) / F64(@most_runs)]
    + pieces.map(lines => F64(lines.text.size * pieces.size) / F64(@most_bytes))
  @pace.after_fit(loads.max() else panic("there's a side"))
}

fn previous(sum: Nat) -> Nat {
  sum.checked_sub(Nat.from_u64(1)) else panic("sums are positive")
}

// Fails if the window holds too much.
fn Search.lines_in(edit self, window: Window) -> List<Lines> {
  @shorter.runs.fill(@powers, window, @workers.size, @most_runs)
  @shorter.group(@bases)
  parts = @workers.size
  @workers.parallel_each((part, edit worker) => if @question.is_balanced() {
    worker.search(@powers, @bases, @shorter, window)
  } else {
    walk = Walk { terms: @question.most_terms(), top: @question.limit, parts, part }
    worker.search_longer(@powers, @bases, @shorter, walk, window)
  })

  found = @workers.map(worker => worker.ways)
  merge.lines(@question, @powers, found, parts, @most_bytes)
}

// Passes on the equalities of a sum that has too many to store, in the usual order. It lists the
// right sides again for each left side, which takes no memory.
fn Search.emit_crowded<E>(self, window: Window, sum: Nat, emit: fn(Lines) fails E) {
  var lines = Lines()
  top = @question.limit
  Walk { terms: @question.left_terms, top }.each_way(@powers, window, left => {
    var is_past_left = not @question.is_balanced()
    Walk { terms: @question.right_terms, top }.each_way(@powers, window, right => {
      if is_past_left { lines.add(sum, @question.exponent, left, right) }
      if right == left { is_past_left = true }
      if lines.text.size > min(@most_bytes, crowded_bytes) { emit(replace(edit lines, Lines())) }
    })
  })

  emit(lines)
}
