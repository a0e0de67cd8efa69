// One core's part of a window: it finds the ways to write each sum that may be in an equality. Its
// searches fail if the window holds more than it has room for.
import ./batches { BatchLimits, Batches }
import ./budget { Capacity }
import ./classes { BaseGroups, Listing, Side }
import ./fingerprint
import ./pairs { Pairs }
import ./powers { Powers }
import ./question { Positive, Question }
import ./sieve { Sieve }
import ./sums { Walk, Window }
import ./triples { Triples }
import ./ways { Ways }
import ./wide

// What the workers share while they search a window.
pub data Job {
  bases: BaseGroups,
  shorter: Side,  // or both sides, if they have the same number of terms
  class_room: Positive,
}

pub type Worker {
  pub ways: Ways,

  // These describe the window so far.
  pub readonly largest_class: Int = 0,
  pub readonly longer: Batches,

  listings: [Listing; 2],  // for the shorter side and the longer
  triples: triples.Listing,
  sieve: Sieve,
}

pub fn Worker.new(question: Question, capacity: Capacity) -> Worker {
  listed_terms = pairs.listed_terms(question, capacity.stores_pairs)
  Worker {
    ways: Ways(question, 0),
    listings: [Listing(), Listing()],
    triples: triples.Listing(),
    sieve: Sieve(capacity.class_sums),
    longer: Batches(listed_terms, question.limit, capacity.runs.ceil_div(capacity.workers)),
  }
}

pub fn Worker.begin(edit self, window: Window, most_ways: Positive) {
  @ways.reset(window, most_ways)
  @largest_class = 0
  @longer.reset()
}

pub fn Worker.room_in_use(self) -> Int { @listings.sum(listing => listing.room_in_use()) }

// Searches one class, if the sides have the same number of terms.
pub fn Worker.search(edit self, powers: Powers, job: Job, class: Int) {
  @listings[0].fill(job.bases, job.shorter, class, job.class_room)
  @largest_class = max(@largest_class, @listings[0].fingerprints().size)
  @sieve.find_repeats(@listings[0].fingerprints(), @ways.most)
  @listings[0].each_way(@sieve.matches[0], job.bases, job.shorter, way => {
    @ways.add(powers, way)
  })
}

// Does the same from a table of tails.
pub fn Worker.search_triples(
  edit self,
  powers: Powers,
  job: Job,
  source: Triples,
  window: Window,
  class: Int,
) {
  @triples.fill(source, class, job.class_room)
  @largest_class = max(@largest_class, @triples.fingerprints().size)
  @sieve.find_repeats(@triples.fingerprints(), @ways.most)
  for way in @triples.ways(@sieve.matches[0], source, class, powers, window) {
    @ways.add(powers, way)
  }
}

// Looks up a part of the longer side's sums among the shorter side's.
pub fn Worker.search_longer(
  edit self,
  powers: Powers,
  job: Job,
  classes: [u16],
  walk: Walk,
  window: Window,
  limits: BatchLimits,
) {
  @longer.each(
    powers,
    job.bases,
    walk,
    window,
    0,
    limits,
    batch => for class in classes {
      @listings[0].fill(job.bases, job.shorter, class, job.class_room)
      @largest_class = max(@largest_class, @listings[0].fingerprints().size)
      if @listings[0].fingerprints().is_empty() { continue }

      @listings[1].fill(job.bases, batch, class, job.class_room)
      @sieve.find_common(@listings[0].fingerprints(), @listings[1].fingerprints(), @ways.most)
      @listings[0].each_way(@sieve.matches[0], job.bases, job.shorter, way => {
        @ways.add(powers, way)
      })

      @listings[1].each_way(@sieve.matches[1], job.bases, batch, way => @ways.add(powers, way))
    },
  )
}

// Finds a part of the ways to write the target's power. The walk leaves a pair unlisted, and only
// the classes that leave one of `pair_classes` for it are searched.
pub fn Worker.search_target(
  edit self,
  powers: Powers,
  job: Job,
  pairs: Pairs,
  pair_classes: [u16],
  walk: Walk,
  target: Positive,
  limits: BatchLimits,
) {
  sum = powers.of(target)
  window = Window.only(powers, sum)
  offset = fingerprint.negate(fingerprint.of(sum))
  target_class = Int(wide.remainder(sum, u64(job.bases.modulus)))
  found_before = @ways.keys.size
  var hits = List<u32>()
  @longer.each(powers, job.bases, walk, window, offset, limits, batch => {
    for pair_class in pair_classes {
      class = (target_class - pair_class).floor_mod(job.bases.modulus)
      @listings[1].fill(job.bases, batch, class, job.class_room)
      pairs.look_up(@listings[1].fingerprints(), edit hits)
      @listings[1].each_way(hits, job.bases, batch, larger => {
        pairs.each_completion(powers, sum, larger, way => @ways.add(powers, way))
      })
    }
  })

  if @ways.keys.size > found_before { @ways.add(powers, [target]) }
}
