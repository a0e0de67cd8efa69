// One core's part of a window: it finds the sums in its classes that may be in an equality, and
// sorts them.
import big { Nat }
import ./classes { BaseGroups, Listing, Side }
import ./powers { Powers }
import ./question { Positive, Question }
import ./sieve { Full, Sieve }

// One way to write a sum. Its bases go from the smallest up.
pub data Way { sum: Nat, bases: List<Positive> }

// How much a worker may take on in one window.
pub data Capacity {
  fingerprints: Positive,  // at a time, for one class
  ways: Positive,
  runs: Positive,
}

pub type Worker {
  // These are in order of their sums. For one sum, the left side's come first, and those with a
  // larger base come before those without.
  pub readonly ways: List<Way> = [],

  // How much of its capacity the last window took, from 0 to 1.
  pub readonly load: F64 = 0.0,
  classes: List<Int>,
  capacity: Capacity,
  sieve: Sieve,
  listing: Listing,
}

pub fn Worker.new(take classes: List<Int>, capacity: Capacity) -> Worker {
  Worker { classes, capacity, sieve: Sieve(capacity.fingerprints), listing: Listing() }
}

// Fails if the window holds more than the worker has room for.
pub fn Worker.search(edit self, powers: Powers, bases: BaseGroups, sides: [Side]) {
  @ways.clear()
  @load = 0.0
  shorter = sides.min_by(side => side.runs.terms) else panic("there's a side")
  for class in copy @classes {
    @listing.fill(bases, shorter, class, @capacity.fingerprints)
    @sieve.clear()
    @sieve.add_run(0, @listing.fingerprints())

    // With different numbers of terms, a sum of the shorter side needn't repeat. It only has to
    // turn up on the longer side.
    @load = max(@load, @sieve.load())
    if sides.size == 1 { @sieve.keep_repeats() } else { @sieve.keep_all() }
    if @sieve.is_empty() { continue }

    for side in sides {
      if sides.size > 1 { @listing.fill(bases, side, class, @capacity.fingerprints) }
      @load = max(@load, F64(@listing.fingerprints().size) / F64(@capacity.fingerprints))
      @collect(powers, bases, side)
    }
  }

  @load = max(@load, F64(@ways.size) / F64(@capacity.ways))
  @ways.sort_with((a, b) => comes_before(a, b, sides[0].runs.terms))
}

fn comes_before(a: Way, b: Way, left_terms: Positive) -> Bool {
  if a.sum != b.sum { return a.sum.compare(b.sum) < 0 }
  if a.bases.size != b.bases.size { return a.bases.size == left_terms }
  for at in reverse 0..a.bases.size {
    if a.bases[at] != b.bases[at] { return a.bases[at] > b.bases[at] }
  }

  false
}

fn Worker.collect(edit self, powers: Powers, groups: BaseGroups, side: Side) {
  var positions = List<u32>()
  for at, fingerprint in @listing.fingerprints() {
    if @sieve.has(fingerprint) {
      if @ways.size + positions.size == @capacity.ways { fail Full {} }
      positions.push(u32(at))
    }
  }

  var sum = List.filled(powers.width, u64(0))
  @listing.each_origin(positions, groups, side, (run, smallest) => {
    var bases = List<Positive>()
    side.runs.get(run).put_bases(smallest, edit bases)
    powers.add_up(bases, edit sum)
    @ways.push(Way { sum: Nat.from_limbs(sum), bases })
  })
}
