// One core's part of a window: it finds the sums in its classes that may be in an equality, and
// sorts them.
import big { Nat }
import ./fingerprint
import ./question { Positive, Question }
import ./sieve { Full, Sieve }
import ./sums { Run, Tables, Window }

// One way to write a sum. Its bases go from the smallest up.
pub data Way { sum: Nat, bases: List<Positive> }

// How much a worker may take on in one window.
pub data Capacity {
  fingerprints: Positive,  // at a time, for one class
  ways: Positive,
  // These need no memory. The limit keeps a window short, so results keep coming.
  lookups: Positive,
}

pub type Worker {
  // These are in order of their sums. For one sum, the left side's come first, and those with a
  // larger base come before those without.
  pub readonly ways: List<Way> = [],

  // How much of its capacity the last window took, from 0 to 1.
  pub readonly load: F64 = 0.0,
  classes: List<Int>,
  capacity: Capacity,
  sieve: Sieve,
}

pub fn Worker.new(take classes: List<Int>, capacity: Capacity) -> Worker {
  Worker { classes, capacity, sieve: Sieve(capacity.fingerprints) }
}

// Fails if the window holds more than the worker has room for.
pub fn Worker.search(edit self, question: Question, tables: Tables, window: Window) {
  @ways.clear()
  @load = 0.0
  var lookups = 0
  for class in @classes {
    @sieve.clear()
    tables.each_run(window, class, question.fewest_terms(), run => {
      @sieve.add_run(run.start, run.fingerprints)
    })

    // With different numbers of terms, a sum of the shorter side needn't repeat. It only has to
    // turn up on the longer side.
    @load = max(@load, @sieve.load())
    if question.is_balanced() { @sieve.keep_repeats() } else { @sieve.keep_all() }
    if @sieve.is_empty() { continue }

    // The sieve doesn't know where its fingerprints came from. Listing the sums again is cheaper
    // than storing their bases would be.
    for terms in question.term_counts() {
      tables.each_run(window, class, terms, run => {
        lookups += run.fingerprints.size
        if lookups > @capacity.lookups { fail Full {} }
        collect(edit @ways, @capacity.ways, @sieve, tables, run)
      })
    }
  }

  @load = max(@load, F64(@ways.size) / F64(@capacity.ways))
  @load = max(@load, F64(lookups) / F64(@capacity.lookups))
  @ways.sort_with((a, b) => a.sum.compare(b.sum) < 0)
}

fn collect(edit ways: List<Way>, max_ways: Int, sieve: Sieve, tables: Tables, run: Run) {
  for at, term in run.fingerprints {
    if sieve.has(fingerprint.add(run.start, term)) {
      if ways.size == max_ways { fail Full {} }
      bases = run.bases(at)
      ways.push(Way { sum: tables.sum(bases), bases })
    }
  }
}
