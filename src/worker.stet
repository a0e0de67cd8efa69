// One core's part of a window: it finds the sums in its classes that may be in an equality, and
// sorts them.
import ./classes { BaseGroups, Listing, Side }
import ./powers { Powers }
import ./question { Positive, Question }
import ./sieve { Full, Sieve }
import ./sums { Walk, Window }
import ./ways { Ways }

const batch_size = 16_384

// How much a worker may take on in one window.
pub data Capacity {
  fingerprints: Positive,  // at a time, for one class
  ways: Positive,
  runs: Positive,
  text_bytes: Positive,
  // These need no memory. The limit keeps a window short, so results keep coming.
  lookups: Positive,
}

pub type Worker {
  pub ways: Ways,

  // How much of its capacity the last window took, from 0 to 1.
  pub readonly load: F64 = 0.0,
  classes: List<Int>,
  capacity: Capacity,
  sieve: Sieve,
  listings: [Listing; 2],
}

pub fn Worker.new(question: Question, take classes: List<Int>, capacity: Capacity) -> Worker {
  Worker {
    ways: Ways(question),
    classes,
    capacity,
    sieve: Sieve(),
    listings: [Listing(), Listing()],
  }
}

// Searches its own classes, if the sides have the same number of terms. Like `search_longer`, it
// fails if the window holds more than the worker has room for.
pub fn Worker.search(edit self, powers: Powers, bases: BaseGroups, side: Side, window: Window) {
  @ways.reset(window, @capacity.ways)
  @load = 0.0
  for class in copy @classes {
    @listings[0].fill(bases, side, class, @capacity.fingerprints)
    @sieve.find_repeats(@listings[0].fingerprints(), @capacity.ways)
    @collect(powers, bases, side, 0)
  }
}

// Looks up a part of the longer side's sums among the shorter side's. They needn't be compared with
// each other, so it takes their runs a batch at a time.
pub fn Worker.search_longer(
  edit self,
  powers: Powers,
  bases: BaseGroups,
  shorter: Side,
  walk: Walk,
  window: Window,
) {
  @ways.reset(window, @capacity.ways)
  @load = 0.0
  var batch = Side(walk.terms, walk.top), lookups = 0
  walk.each_run(powers, window, run => {
    lookups += run.high - run.low
    if lookups > @capacity.lookups { fail Full {} }
    if batch.runs.add(run) == min(@capacity.runs, batch_size) {
      @search_batch(powers, bases, shorter, edit batch)
    }
  })

  @search_batch(powers, bases, shorter, edit batch)
  @load = max(@load, F64(lookups) / F64(@capacity.lookups))
}

fn Worker.search_batch(
  edit self,
  powers: Powers,
  bases: BaseGroups,
  shorter: Side,
  edit batch: Side,
) {
  batch.group(bases)
  for class in 0..bases.modulus {
    @listings[0].fill(bases, shorter, class, @capacity.fingerprints)
    if @listings[0].fingerprints().is_empty() { continue }
    @listings[1].fill(bases, batch, class, @capacity.fingerprints)
    @sieve.find_common(@listings[0].fingerprints(), @listings[1].fingerprints(), @capacity.ways)
    @collect(powers, bases, shorter, 0)
    @collect(powers, bases, batch, 1)
  }

  batch.runs.clear()
}

// Keeps the ways that the sieve matched in one of the listings.
fn Worker.collect(edit self, powers: Powers, groups: BaseGroups, side: Side, list: Int) {
  @listings[list].each_way(@sieve.matches[list], groups, side, bases => @ways.add(powers, bases))
  @load = max(@load, F64(@ways.keys.size) / F64(@capacity.ways))
  @load = max(@load, F64(@listings[list].fingerprints().size) / F64(@capacity.fingerprints))
}
