// One core's part of a window: it finds the ways to write each sum that may be in an equality. Its
// searches fail if the window holds more than it has room for.
import ./classes { BaseGroups, Listing, Side }
import ./powers { Powers }
import ./question { Positive, Question }
import ./sieve { Full, Sieve }
import ./sums { Extent, Walk, Window }
import ./ways { Ways }

// What the workers share while they search a window.
pub data Job {
  powers: read Powers,
  bases: read BaseGroups,
  shorter: read Side,  // or both sides, if they have the same number of terms
  class_room: Positive,
}

// A longer side's runs are searched as soon as there are this many of them, or of their sums.
pub data BatchSize { runs: Positive, sums: Positive }

pub type Worker {
  pub ways: Ways,

  // These describe the window so far.
  pub readonly largest_class: Int = 0,
  pub readonly longer: Extent = Extent {},

  listings: [Listing; 2],  // for the shorter side and the longer
  sieve: Sieve,
  batch: Side,
}

pub fn Worker.new(question: Question) -> Worker {
  Worker {
    ways: Ways(question),
    listings: [Listing(), Listing()],
    sieve: Sieve(),
    batch: Side(question.most_terms(), question.limit),
  }
}

pub fn Worker.begin(edit self, window: Window, most_ways: Positive) {
  @ways.reset(window, most_ways)
  (@largest_class, @longer) = (0, Extent {})
}

// Searches some classes, if the sides have the same number of terms.
pub fn Worker.search(edit self, job: Job, classes: [u16]) {
  for class in classes {
    @list_shorter(job, class)
    @sieve.find_repeats(@listings[0].fingerprints(), @ways.most)
    @listings[0].each_way(@sieve.matches[0], job.bases, job.shorter, way => {
      @ways.add(job.powers, way)
    })
  }
}

// Looks up a part of the longer side's sums among the shorter side's. They needn't be compared with
// each other, so it takes their runs a batch at a time.
pub fn Worker.search_longer(
  edit self,
  job: Job,
  classes: [u16],
  walk: Walk,
  window: Window,
  size: BatchSize,
  most_sums: Int,
) {
  var batched = Extent {}
  @batch.runs.clear()
  walk.each_run(job.powers, window, run => {
    @longer.count(run)
    if @longer.sums > most_sums { fail Full {} }
    @batch.runs.add(run)
    batched.count(run)
    if batched.runs >= size.runs or batched.sums >= size.sums {
      @search_batch(job, classes)
      batched = Extent {}
    }
  })

  @search_batch(job, classes)
}

fn Worker.search_batch(edit self, job: Job, classes: [u16]) {
  @batch.group(job.bases)
  for class in classes {
    @list_shorter(job, class)
    if @listings[0].fingerprints().is_empty() { continue }
    @listings[1].fill(job.bases, @batch, class, job.class_room)
    @sieve.find_common(@listings[0].fingerprints(), @listings[1].fingerprints(), @ways.most)
    @listings[0].each_way(@sieve.matches[0], job.bases, job.shorter, way => {
      @ways.add(job.powers, way)
    })

    @listings[1].each_way(@sieve.matches[1], job.bases, @batch, way => @ways.add(job.powers, way))
  }

  @batch.runs.clear()
}

fn Worker.list_shorter(edit self, job: Job, class: Int) {
  @listings[0].fill(job.bases, job.shorter, class, job.class_room)
  @largest_class = max(@largest_class, @listings[0].fingerprints().size)
}
