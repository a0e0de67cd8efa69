// One core's part of a window: it finds the sums in its classes that may be in an equality, and
// sorts them.
import ./classes { BaseGroups, Listing, Side }
import ./powers { Powers }
import ./question { Positive, Question }
import ./sieve { Full, Sieve }
import ./sums { Walk, Window }
import ./ways { Ways }

const batch_size = 16_384

// How much a worker may take on in one window.
pub data Capacity {
  fingerprints: Positive,  // at a time, for one class
  ways: Positive,
  runs: Positive,
  text_bytes: Positive,
  // These need no memory. The limit keeps a window short, so results keep coming.
  lookups: Positive,
}

pub type Worker {
  pub ways: Ways,

  // How much of its capacity the last window took, from 0 to 1.
  pub readonly load: F64 = 0.0,
  classes: List<Int>,
  capacity: Capacity,
  sieve: Sieve,
  listing: Listing,
}

pub fn Worker.new(question: Question, take classes: List<Int>, capacity: Capacity) -> Worker {
  Worker {
    ways: Ways(question),
    classes,
    capacity,
    sieve: Sieve(capacity.fingerprints),
    listing: Listing(),
  }
}

// Searches its own classes, if the sides have the same number of terms. Like `search_longer`, it
// fails if the window holds more than the worker has room for.
pub fn Worker.search(edit self, powers: Powers, bases: BaseGroups, side: Side, window: Window) {
  @ways.reset(window, @capacity.ways)
  @load = 0.0
  for class in copy @classes {
    @sift(bases, side, class)
    @sieve.keep_repeats()
    if not @sieve.is_empty() { @collect(powers, bases, side) }
  }
}

// Looks up a part of the longer side's sums among the shorter side's. They needn't be compared with
// each other, so it takes their runs a batch at a time.
pub fn Worker.search_longer(
  edit self,
  powers: Powers,
  bases: BaseGroups,
  shorter: Side,
  walk: Walk,
  window: Window,
) {
  @ways.reset(window, @capacity.ways)
  @load = 0.0
  var batch = Side(walk.terms, walk.top), lookups = 0
  walk.each_run(powers, window, run => {
    lookups += run.high - run.low
    if lookups > @capacity.lookups { fail Full {} }
    if batch.runs.add(run) == min(@capacity.runs, batch_size) {
      @search_batch(powers, bases, shorter, edit batch)
    }
  })

  @search_batch(powers, bases, shorter, edit batch)
  @load = max(@load, F64(lookups) / F64(@capacity.lookups))
}

fn Worker.search_batch(
  edit self,
  powers: Powers,
  bases: BaseGroups,
  shorter: Side,
  edit batch: Side,
) {
  batch.group(bases)
  for class in 0..bases.modulus {
    @sift(bases, shorter, class)
    @sieve.keep_all()
    if @sieve.is_empty() { continue }

    before = @ways.keys.size
    @listing.fill(bases, batch, class, @capacity.fingerprints)
    @collect(powers, bases, batch)
    if @ways.keys.size == before { continue }
    @listing.fill(bases, shorter, class, @capacity.fingerprints)
    @collect(powers, bases, shorter)
  }

  batch.runs.clear()
}

fn Worker.sift(edit self, bases: BaseGroups, side: Side, class: Int) {
  @listing.fill(bases, side, class, @capacity.fingerprints)
  @sieve.clear()
  @sieve.add_run(0, @listing.fingerprints())
  @load = max(@load, @sieve.load())
}

fn Worker.collect(edit self, powers: Powers, groups: BaseGroups, side: Side) {
  var positions = List<u32>()
  for at, fingerprint in @listing.fingerprints() {
    if @sieve.has(fingerprint) {
      if @ways.keys.size + positions.size == @capacity.ways { fail Full {} }
      positions.push(u32(at))
    }
  }

  @listing.each_way(positions, groups, side, bases => @ways.add(powers, bases))
  @load = max(@load, F64(@ways.keys.size) / F64(@capacity.ways))
}
