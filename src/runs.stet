// Holds a window's runs, so that they're worked out once and not again for each remainder class.
import ./powers { Powers }
import ./question { Positive }
import ./sieve { Full }
import ./sums { Run, Walk, Window }

// Says which run, until the next `fill`.
pub type RunId = u32

pub type Runs { pub readonly terms: Positive, parts: List<Part> = [] }

// What one core listed. Each row has a run's `low`, its `high` and then its larger bases.
type Part { rows: List<Int> = [], count: Int = 0, steps: Int = 0, sum_count: Int = 0 }

pub fn Runs.new(terms: Positive) -> Runs { Runs { terms } }

// Replaces the runs with the window's, leaving out the empty ones. It fails if a core finds more
// than its share of `most`.
pub fn Runs.fill(edit self, powers: Powers, window: Window, cores: Positive, most: Positive) {
  @parts.truncate(cores)
  @parts.grow_to(cores, Part {})
  terms = @terms
  share = most / cores
  @parts.parallel_each((number, edit part) => {
    // The parts share cache lines, so this counts in a variable of its own.
    var filled = Part { rows: part.rows.take() }
    filled.rows.clear()
    Walk { terms, top: powers.limit, parts: cores, part: number }.each_run(powers, window, run => {
      filled.steps += 1
      if run.low < run.high {
        if filled.count == share { fail Full {} }
        filled.push(run)
      }
    })

    part = filled
  })
}

inline fn Part.push(edit self, run: Run) {
  @rows.push(run.low)
  @rows.push(run.high)
  for base in run.larger_bases { @rows.push(base) }
  @count += 1
  @sum_count += run.high - run.low
}

pub fn Runs.count(self) -> Int { @parts.sum(part => part.count) }
pub fn Runs.sum_count(self) -> Int { @parts.sum(part => part.sum_count) }

// Returns how many runs were looked at, including the empty ones.
pub fn Runs.steps(self) -> Int { @parts.sum(part => part.steps) }

pub inline fn Runs.get(self, id: RunId) -> Run {
  parts = u32(@parts.size)
  @row(id % parts, id / parts)
}

// This takes a run from each part in turn, so that runs of about the same length come together.
pub inline fn Runs.each(self, visit: fn(RunId, Run)) {
  for row in 0..(@parts.map(part => part.count).max() else 0) {
    for number, part in @parts {
      if row < part.count { visit(u32(row * @parts.size + number), @row(number, row)) }
    }
  }
}

inline fn Runs.row(self, part: Int, row: Int) -> Run {
  items = @parts[part].rows.chunk(row, @terms + 1)
  Run { larger_bases: items[2..], low: items[0], high: items[1] }
}
