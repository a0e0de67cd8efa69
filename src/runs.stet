// Holds a window's runs, so that they're worked out once and not again for each remainder class.
import ./packed { Packed }
import ./powers { Powers }
import ./question { Positive }
import ./room { Full }
import ./sums { Extent, Run, Walk, Window }

// Says which run, until they're replaced. The parts are numbered in turn, so that runs of about
// the same length come together.
pub type RunId = u32

pub type Runs {
  pub readonly terms: Positive,
  pub readonly most: Positive,
  limit: Positive,

  // There's one for each core, for as long as the search lasts. If they were made again for another
  // number of cores, the allocator would keep the old ones.
  parts: List<Part>,
  parts_in_use: Positive = 1,
}

// What one core listed. Each row has a run's `low`, its `high` and then its larger bases.
type Part { rows: Packed, extent: Extent = Extent {} }

pub fn Runs.new(terms: Positive, limit: Positive, most: Positive, most_cores: Positive) -> Runs {
  share = most.ceil_div(most_cores)
  parts = List.filled(most_cores, Part { rows: Packed(limit, share * (terms + 1)) })
  Runs { terms, most: share * most_cores, limit, parts }
}

// Replaces the runs with the window's, leaving out the empty ones. It uses all of the cores if
// `cores` of them haven't room, and fails if one still finds more than its share of `most`.
pub fn Runs.fill(edit self, powers: Powers, window: Window, cores: Positive) {
  @fill_parts(powers, window, cores) catch Full {} {
    if cores == @parts.size { fail Full {} }
    @fill_parts(powers, window, @parts.size)
  }
}

fn Runs.fill_parts(edit self, powers: Powers, window: Window, cores: Positive) {
  (terms, limit, share) = (@terms, @limit, @most / @parts.size)
  @clear()
  @parts_in_use = cores
  @parts[..cores].parallel_each((number, edit part) => {
    // The parts share cache lines, so this one is filled elsewhere.
    var filled = replace(edit part, Part { rows: Packed(limit, 0) })
    Walk { terms, top: limit, parts: cores, part: number }.each_run(powers, window, run => {
      if filled.extent.runs == share and run.low < run.high { fail Full {} }
      filled.add(run)
    }) catch Full {} {
      part = filled  // If it were freed here, its memory would stay with this core.
      fail Full {}
    }

    part = filled
  })
}

pub fn Runs.clear(edit self) {
  for edit part in @parts {
    part.rows.clear()
    part.extent = Extent {}
  }
}

// Adds a run, unless it's empty.
pub inline fn Runs.add(edit self, run: Run) { @parts[0].add(run) }

inline fn Part.add(edit self, run: Run) {
  @extent.count(run)
  if run.low == run.high { return }
  @rows.push(run.low)
  @rows.push(run.high)
  for base in reverse run.larger_bases { @rows.push(base) }
}

pub fn Runs.extent(self) -> Extent {
  var total = Extent {}
  for part in @parts { total = total.plus(part.extent) }
  total
}

// Every id is below this. If the parts are uneven, some numbers below it have no run.
pub fn Runs.id_limit(self) -> Int {
  @parts_in_use * (@parts.map(part => part.extent.runs).max() else panic("there's always a part"))
}

pub inline fn Runs.get(self, id: RunId) -> StoredRun? {
  parts = u32(@parts_in_use)
  part = @parts[id % parts]
  row = Int(id / parts)
  if row >= part.extent.runs { return none }
  StoredRun { rows: part.rows, start: row * (@terms + 1), terms: @terms }
}

pub type StoredRun { rows: read Packed, start: Int, pub readonly terms: Positive }

pub inline fn StoredRun.low(self) -> Int { @rows.get(@start) }
pub inline fn StoredRun.high(self) -> Int { @rows.get(@start + 1) }

// Terms count from the smallest, which is term 0, and varies.
pub inline fn StoredRun.base(self, term: Positive) -> Int { @rows.get(@start + 1 + term) }

// Sets `bases` to those of one of the run's sums, from the smallest up.
pub fn StoredRun.put_bases(self, smallest: Positive, edit bases: List<Positive>) {
  bases.clear()
  bases.push(smallest)
  for term in 1..@terms { bases.push(@base(term)) }
}

test "runs that don't fit one core's share are dealt to all of the cores" {
  (powers, window) = (Powers(1, 12, 1), Window { after: [0], last: [24] })
  var runs = Runs(2, 12, 12, 4)
  for cores in [1, 4, 2, 3] {
    runs.fill(powers, window, cores)
    expect runs.extent().runs == 12 and runs.id_limit() == 12
  }

  runs = Runs(2, 12, 8, 4)
  expect runs.fill(powers, window, each(1, 4)) fails Full {}
}
