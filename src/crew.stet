// Has the workers search one window, split by remainders.
import parallel
import ./budget { Capacity }
import ./classes { BaseGroups, Side }
import ./pace { Aim }
import ./powers { Powers }
import ./question { Positive, Question }
import ./sieve { Full }
import ./split { Planner, Work }
import ./sums { Extent, Walk, Window }
import ./ways { Ways }
import ./worker { BatchSize, Job, Worker }

// Fewer runs than this aren't worth another core.
const steps_per_core = 500

// A batch of a longer side's runs is at least this large, if there's room, and so is its largest
// class.
const least_batch_runs = 16_384
const least_batch_class = 65_536

pub type Crew {
  pub readonly planner: Planner,
  pub readonly classes: List<u16>,

  // These describe the last window.
  pub readonly aim: Aim,
  longer: Extent = Extent {},

  question: Question,
  capacity: Capacity,
  bases: BaseGroups,
  shorter: Side,
  workers: List<Worker>,
}

pub fn Crew.new(
  question: Question,
  powers: Powers,
  take planner: Planner,
  capacity: Capacity,
) -> Crew {
  Crew {
    classes: planner.split.classes(question),
    bases: BaseGroups(powers, planner.split.modulus),
    planner,
    aim: Aim(capacity, 0),
    question,
    capacity,
    shorter: Side(question.fewest_terms(), question.limit),
    workers: List.filled_by(capacity.workers, _ => Worker(question)),
  }
}

// Puts each worker's ways in `found`, and returns how full the window was, where 1 is full. It
// fails if the window holds too much.
pub fn Crew.search(edit self, powers: Powers, window: Window, edit found: [Ways]) -> F64 {
  cores = (@shorter.runs.extent().steps / steps_per_core).clamp(1, @capacity.workers)
  @shorter.runs.fill(powers, window, cores, @capacity.runs)
  shorter = @shorter.runs.extent()
  @aim = Aim(@capacity, shorter.steps + @longer.steps)
  if shorter.sums > @aim.sums.most { fail Full {} }

  for at, edit worker in @workers {
    swap(edit worker.ways, edit found[at])
    worker.begin(window, @aim.ways.most.ceil_div(@capacity.workers))
  }

  if @question.is_balanced() {
    @regroup(powers, shorter, @capacity.workers, 1.0)
    @search_classes(powers)
  } else if shorter.sums > 0 {
    @search_longer(powers, window, shorter)
  }

  for at, edit worker in @workers { swap(edit worker.ways, edit found[at]) }

  largest_class = @workers.map(worker => worker.largest_class).max() else panic("there's a worker")
  sums = max(shorter.sums, @workers.sum(worker => worker.longer.sums))
  max(
    max(F64(largest_class) / F64(@capacity.class_sums), F64(shorter.runs) / F64(@capacity.runs)),
    @aim.sums.load(sums),
  )
}

// Chooses a split for `workers` to search this much, that many times, and groups the runs by it.
fn Crew.regroup(edit self, powers: Powers, extent: Extent, workers: Positive, times: F64) {
  work = Work {
    runs: F64(extent.runs),
    sums: F64(extent.sums),
    workers: F64(workers),
    class_room: F64(@capacity.class_sums),
  }

  if @planner.update(work, times) {
    @classes = @planner.split.classes(@question)
    @bases.regroup(powers, @planner.split.modulus)
  }

  @shorter.group(@bases)
}

// The classes and the cores both vary in speed, so a worker takes a few more classes whenever it's
// free, and fewer toward the end.
type Agenda { idle: List<Worker>, class_count: Int, next: Int = 0, is_full: Bool = false }
type Turn { worker: Worker, from: Int, to: Int, is_full: Bool = false }

fn Agenda.take_turn(edit self, workers: Int) -> Turn? {
  if @is_full or @next == @class_count { return none }
  worker = try @idle.pop()
  from = @next
  @next += (@class_count - @next).ceil_div(3 * workers)
  Turn { worker, from, to: @next }
}

fn Crew.search_classes(edit self, powers: Powers) {
  job = Job { powers, bases: @bases, shorter: @shorter, class_room: @capacity.class_sums }
  finished = parallel.work_through(
    Agenda { idle: @workers.take(), class_count: @classes.size },
    at_once: min(@capacity.workers, @classes.size),
    next: (edit agenda) => agenda.take_turn(@capacity.workers),
    run: (take turn) => {
      turn.worker.search(job, @classes[turn.from..turn.to]) catch Full {} { turn.is_full = true }
      turn
    },
    finish: (edit agenda, take turn) => {
      if turn.is_full { agenda.is_full = true }
      agenda.idle.push(turn.worker)
    },
  )

  @workers = finished.idle
  if finished.is_full { fail Full {} }
}

fn Crew.search_longer(edit self, powers: Powers, window: Window, shorter: Extent) {
  // Each batch lists the shorter side's sums again, so it should have many more of its own. The
  // last window is the only guide to how many that will be.
  parts = @capacity.workers
  most_runs = min(max(least_batch_runs, 4 * shorter.runs), @capacity.runs.ceil_div(parts))
  batches = max(@longer.runs.ceil_div(most_runs), parts)
  expected = Extent { runs: @longer.runs / batches, sums: @longer.sums / batches }
  @regroup(powers, expected.plus(shorter), 1, F64(batches))

  largest_share = @planner.split.largest_share()
  wanted_sums = max(F64(least_batch_class) / largest_share, 8.0 * F64(shorter.sums))
  fitting_sums = 0.5 * F64(@capacity.class_sums) / largest_share
  size = BatchSize {
    runs: most_runs,
    sums: min(wanted_sums, fitting_sums).to_int_clamped(1, @aim.sums.most),
  }

  job = Job { powers, bases: @bases, shorter: @shorter, class_room: @capacity.class_sums }
  @workers.parallel_each((part, edit worker) => {
    walk = Walk { terms: @question.most_terms(), top: @question.limit, parts, part }
    worker.search_longer(job, @classes, walk, window, size, @aim.sums.most.ceil_div(parts))
  })

  @longer = Extent {}
  for worker in @workers { @longer = @longer.plus(worker.longer) }
}
