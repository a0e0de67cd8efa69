// Has the workers search one window, split by remainders.
import parallel
import ./batches { BatchLimits }
import ./budget { Capacity }
import ./classes { BaseGroups, Side }
import ./copies { Originals }
import ./pace { Aim }
import ./pairs { Pairs, listed_terms }
import ./powers { Powers }
import ./question { Positive, Question }
import ./room { Full }
import ./split { Planner, Split, Work }
import ./sums { Extent, Walk, Window }
import ./triples { Triples }
import ./ways { Ways }
import ./worker { Job, Worker }

// Fewer runs than this aren't worth another core.
const steps_per_core = 500

// A batch of a longer side's runs is at least this large, if there's room, and so is its largest
// class.
const least_batch_runs = 16_384
const least_batch_class = 65_536

pub type Crew {
  planner: Planner,
  classes: List<u16>,  // that a sum can be in, or else a pair, if it has pairs

  // These describe the last window.
  pub readonly aim: Aim,
  longer: Extent = Extent {},
  uses_triples: Bool = false,

  question: Question,
  capacity: Capacity,
  pub readonly pairs: Pairs?,
  triples: Triples?,
  originals: Originals,
  job: Job,
  workers: List<Worker>,
}
  // The split keeps changing, and the classes and the groups of bases are never out of date.
  claim @planner.split.loses_nothing(
    if @pairs is none { @question } else { of_pairs(@question) },
    @classes,
  )
  claim @job.bases.modulus == @planner.split.modulus
  claim @pairs is none or (not @question.is_balanced() and @planner.split.scalings.is_empty())

fn of_pairs(question: Question) -> Question {
  Question { ..question, left_terms: 2, right_terms: 2 }
}

// No window will go beyond `last`. The `question` is one stage's. Originals are kept for the
// `searched` one, since a later stage may have their copies.
pub fn Crew.new(
  question: Question,
  powers: Powers,
  last: [u64],
  take planner: Planner,
  capacity: Capacity,
  searched: Question,
) -> Crew {
  require not capacity.stores_pairs
    or (pairs.are_useful(question) and planner.split.scalings.is_empty())

  has_pairs = capacity.stores_pairs
  Crew {
    classes: planner.split.classes(if has_pairs { of_pairs(question) } else { question }),
    job: Job {
      bases: BaseGroups(powers, planner.split.modulus),
      shorter: new_shorter(question, capacity),
      class_room: capacity.class_sums,
    },
    planner,
    aim: Aim(capacity, question.limit, 0),
    question,
    capacity,
    pairs: if has_pairs { Pairs(powers, question.most_terms(), last) } else { none },
    triples: if capacity.stores_tails {
      work = triples.typical_work(question, capacity.workers, capacity.class_sums)
      Triples(question, powers, Split.best(question, work, capacity.originals > 0))
    } else {
      none
    },
    originals: Originals(searched, last, capacity.originals),
    workers: new_workers(question, capacity),
  }
}

pub fn Crew.into_originals(take self) -> Originals { take @originals }

pub fn Crew.take_over(edit self, powers: Powers, earlier: Originals) {
  @originals.take_over(powers, earlier)
}

fn new_shorter(question: Question, capacity: Capacity) -> Side {
  Side(question.fewest_terms(), question.limit, capacity.runs, capacity.workers)
}

fn new_workers(question: Question, capacity: Capacity) -> List<Worker> {
  List.filled(capacity.workers, Worker(question, capacity))
}

// Frees the lists that windows fill, and has them leave room for crowds. The tables stay.
pub fn Crew.shrink(edit self) {
  @capacity = @capacity.beside_crowds()
  @job.shorter = new_shorter(@question, @capacity)
  @job.class_room = @capacity.class_sums
  @workers = new_workers(@question, @capacity)
}

// Puts each worker's ways in `found`, and returns how full the window was, where 1 is full. It
// fails if the window holds too much.
pub fn Crew.search(edit self, powers: Powers, window: Window, edit found: [Ways]) -> F64 {
  @uses_triples = false
  if edit @triples is some(source) {
    @uses_triples = source.prepare(powers, window, @originals.cover(window))
  }

  @swap_ways(edit found)
  load = (if @uses_triples {
    @search_triples(powers, window)
  } else {
    @search_runs(powers, window)
  }) catch Full {} {
    @swap_ways(edit found)
    fail Full {}
  }

  @swap_ways(edit found)

  // An empty window isn't planned for, so its split may be out of date.
  if load > 0.0 {
    @originals.add_copies(powers, window, @split().scalings, edit found)
  }

  largest_class = @workers.map(worker => worker.largest_class).max() else panic("there's a worker")
  way_load = @aim.ways.load(found.sum(ways => ways.keys.size))
  max(max(load, way_load), F64(largest_class) / F64(@capacity.class_sums))
}

// The workers borrow the caller's lists for each window.
fn Crew.swap_ways(edit self, edit found: [Ways]) {
  for at, edit worker in @workers { swap(edit worker.ways, edit found[at]) }
}

// These two describe the last window.
pub fn Crew.split(self) -> read Split {
  if @uses_triples and @triples is some(source) { source.split } else { @planner.split }
}

pub fn Crew.class_count(self) -> Int {
  if @uses_triples and @triples is some(source) { source.classes.size } else { @classes.size }
}

// Call this once a window's ways have been accepted, and it won't be tried again.
pub fn Crew.remember(edit self, powers: Powers, window: Window, found: [Ways]) {
  @originals.remember(powers, window, found)
}

fn Crew.begin(edit self, aim: Aim, window: Window, sums: Int) {
  @aim = aim
  if sums > aim.sums.most { fail Full {} }
  for edit worker in @workers {
    worker.begin(window, aim.ways.most.ceil_div(@capacity.workers))
  }
}

fn Crew.search_triples(edit self, powers: Powers, window: Window) -> F64 {
  sums = @triples?.estimated_sums else panic("the caller has checked")
  @begin(Aim.for_sums(@capacity, triples.wanted_sums(@question)), window, sums)

  source = @triples else panic("the caller has checked")
  share_out(edit @workers, source.classes.size, (edit worker, at) => {
    worker.search_triples(powers, @job, source, window, source.classes[at])
  })

  @aim.sums.load(sums)
}

fn Crew.search_runs(edit self, powers: Powers, window: Window) -> F64 {
  cores = (@job.shorter.runs.extent().steps / steps_per_core).clamp(1, @capacity.workers)
  @job.shorter.runs.fill(powers, window, cores)
  shorter = @job.shorter.runs.extent()
  @begin(Aim(@capacity, @question.limit, shorter.steps + @longer.steps), window, shorter.sums)
  if shorter.sums == 0 { return 0.0 }

  if @question.is_balanced() {
    @search_classes(powers, window, shorter)
  } else {
    if @pairs is none { @search_longer(powers, window, shorter) } else { @search_targets(powers) }
    @longer = Extent {}
    for worker in @workers { @longer = @longer.plus(worker.longer.total) }
  }

  max(F64(shorter.runs) / F64(@capacity.runs), @aim.sums.load(max(shorter.sums, @longer.sums)))
}

// Chooses a split for `workers` to search this much, that many times, and groups the runs by it.
fn Crew.regroup(
  edit self,
  powers: Powers,
  window: Window,
  extent: Extent,
  workers: Positive,
  times: F64,
) {
  proved require @pairs is none

  work = Work {
    runs: F64(extent.runs),
    sums: F64(extent.sums),
    workers: F64(workers),
    class_room: F64(@capacity.class_sums),
  }

  if @planner.update(work, times, @originals.cover(window)) {
    @classes = @planner.split.classes(@question)
    modulus = @planner.split.modulus
    if modulus != @job.bases.modulus { @job.bases.regroup(powers, modulus) }
  }

  @job.shorter.group(@job.bases)
}

fn Crew.search_classes(edit self, powers: Powers, window: Window, extent: Extent) {
  proved require @pairs is none

  @regroup(powers, window, extent, @capacity.workers, 1.0)
  share_out(
    edit @workers,
    @classes.size,
    (edit worker, at) => worker.search(powers, @job, @classes[at]),
  )
}

fn Crew.search_longer(edit self, powers: Powers, window: Window, shorter: Extent) {
  proved require @pairs is none

  // Each batch lists the shorter side's sums again, so it should have many more of its own. The
  // last window is the only guide to how many that will be.
  parts = @capacity.workers
  most_runs = min(max(least_batch_runs, 4 * shorter.runs), @capacity.runs.ceil_div(parts))
  batches = max(@longer.runs.ceil_div(most_runs), parts)
  expected = Extent { runs: @longer.runs / batches, sums: @longer.sums / batches }
  @regroup(powers, window, expected.plus(shorter), 1, F64(batches))

  largest_share = @planner.split.largest_share()
  wanted_sums = max(F64(least_batch_class) / largest_share, 8.0 * F64(shorter.sums))
  fitting_sums = 0.5 * F64(@capacity.class_sums) / largest_share
  limits = BatchLimits {
    runs: most_runs,
    sums: min(wanted_sums, fitting_sums).to_int_clamped(1, @aim.sums.most),
    total_sums: @aim.sums.most.ceil_div(parts),
  }

  @workers.parallel_each((part, edit worker) => {
    walk = Walk { terms: @question.most_terms(), top: @question.limit, parts, part }
    worker.search_longer(powers, @job, @classes, walk, window, limits)
  })
}

// The shorter side has one term, so its one run has the targets.
fn Crew.search_targets(edit self, powers: Powers) {
  pairs = @pairs else panic("the caller has checked")
  targets = @job.shorter.runs.get(0) else panic("the shorter side has sums")
  count = targets.high() - targets.low()
  parts = @capacity.workers.ceil_div(count)
  limits = BatchLimits {
    runs: min(least_batch_runs, @capacity.runs.ceil_div(@capacity.workers)),
    sums: min(least_batch_class, @capacity.class_sums.ceil_div(2)),
    // A narrower window wouldn't make a lone target any quicker.
    total_sums: if count == 1 {
      Int.max_value()
    } else {
      @aim.sums.most.ceil_div(@capacity.workers)
    },
  }

  whole = Walk {
    terms: listed_terms(@question, stores_pairs: true),
    top: @question.limit,
    unlisted: 2,
  }

  share_out(edit @workers, count * parts, (edit worker, at) => {
    walk = Walk { ..whole, parts, part: at % parts }
    worker.search_target(powers, @job, pairs, @classes, walk, targets.high() - at / parts, limits)
  })
}

// Runs each task from 0 to `count`. The tasks and the cores both vary in speed, so a worker takes a
// few more whenever it's free, and fewer toward the end.
fn share_out(
  edit workers: List<Worker>,
  count: Positive,
  task: pure fn(edit Worker, Int) fails Full,
) {
  // The first task tends to be much the largest, so it goes to the worker that has most room in
  // use.
  workers.sort_by(worker => worker.room_in_use())
  worker_count = workers.size
  finished = parallel.work_through(
    Agenda { idle: workers.take(), count },
    at_once: min(worker_count, count),
    next: (edit agenda) => agenda.take_turn(worker_count),
    run: (take turn) => {
      {
        for at in turn.from..turn.to { task(edit turn.worker, at) }
      } catch Full {} {
        turn.is_full = true
      }

      turn
    },
    finish: (edit agenda, take turn) => agenda.end_turn(turn),
  )

  workers = finished.idle
  if finished.is_full { fail Full {} }
}

type Agenda { idle: List<Worker>, count: Int, next: Int = 0, is_full: Bool = false }
type Turn { worker: Worker, from: Int, to: Int, is_full: Bool = false }

fn Agenda.take_turn(edit self, workers: Int) -> Turn? {
  // Each turn begins where the one before it ended, so no task is skipped or run twice.
  claim if result is some(turn) {
    turn.from == old @next and turn.to == @next
  } else {
    @next == old @next
  }

  if @is_full or @next == @count { return none }
  worker = try @idle.pop()
  from = @next
  @next += (@count - @next).ceil_div(3 * workers)
  Turn { worker, from, to: @next }
}

fn Agenda.end_turn(edit self, take turn: Turn) {
  // A turn that ran out of room has dropped sums, so one that ends after it mustn't hide that.
  claim @is_full == (old @is_full or old turn.is_full)

  if turn.is_full { @is_full = true }
  @idle.push(turn.worker)
}
