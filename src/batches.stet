// A longer side's sums are only looked up, and needn't be compared with each other. So its runs,
// which can be very many, are taken a batch at a time.
import ./classes { BaseGroups, Side }
import ./fingerprint { Fingerprint }
import ./powers { Powers }
import ./question { Positive }
import ./room { Full }
import ./sums { Extent, Walk, Window }

pub data BatchLimits {
  // A batch ends as soon as it has this many runs, or this many sums.
  runs: Positive,
  sums: Positive,
  total_sums: Positive,  // of all the batches since `reset`
}

pub type Batches { pub readonly total: Extent = Extent {}, side: Side }

pub fn Batches.new(terms: Positive, limit: Positive, most_runs: Positive) -> Batches {
  Batches { side: Side(terms, limit, most_runs) }
}

pub fn Batches.reset(edit self) { @total = Extent {} }

// Passes on the walk's runs, grouped, and with `offset` added to every fingerprint.
pub fn Batches.each<E>(
  edit self,
  powers: Powers,
  bases: BaseGroups,
  walk: Walk,
  window: Window,
  offset: Fingerprint,
  limits: BatchLimits,
  visit: fn(Side) fails E,
) {
  var batch = Extent {}
  @side.runs.clear()
  walk.each_run(powers, window, run => {
    @total.count(run)
    if @total.sums > limits.total_sums { fail Full {} }
    @side.runs.add(run)
    batch.count(run)
    if batch.runs >= limits.runs or batch.sums >= limits.sums {
      @side.group(bases, offset)
      visit(@side)
      @side.runs.clear()
      batch = Extent {}
    }
  })

  @side.group(bases, offset)
  visit(@side)
}
