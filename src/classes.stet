// Lists the fingerprints of a window's sums that leave one remainder.
//
// The bases are grouped by the remainders of their powers, and the runs by those of their larger
// terms. A class's sums then come from a few pairs of groups, and within a run, from bases that are
// next to each other in their group. So they're listed a vector at a time.
import ./fingerprint { Fingerprint }
import ./powers { Powers }
import ./question { Positive }
import ./room { Full }
import ./runs { RunId, Runs, StoredRun }
import ./wide

pub const max_modulus = 65_535
pub type Modulus = Int where 1 <= it <= max_modulus

// Each takes a kilobyte, out of what the budget sets aside for the program.
pub const max_groups = 1024

pub const lanes = 16
const top_level = 255
const runs_per_job = 1024

// The remainders repeat, so base `n * period + offset` is in the same group for every n. Offsets go
// from 1 to `period`.
pub type BaseGroups {
  pub readonly modulus: Modulus = 1,
  period: Positive = 1,
  has_periods: Bool = false,  // more than one
  level_size: Positive = 1,
  classes: List<u16> = [],  // each group's remainder
  groups: List<Group> = [],
  places: List<Place> = [],  // for each offset, less 1

  // Each group's are together, in order of their bases. A vector of padding comes last.
  fingerprints: List<Fingerprint> = [],
}

type Group {
  start: Int = 0,            // among the fingerprints
  offsets: List<u16> = [0],  // in order, after a 0

  // Item n is how many offsets are at most `n * level_size`. One for every offset would miss the
  // cache, so a run's ends are rounded outward to these *levels*, and it may gain a few sums from
  // the windows beside it.
  ranks: [u16; top_level + 1] = [0; top_level + 1],
  tops: [u16; top_level + 1] = [0; top_level + 1],  // the largest of those offsets
}

type Place { group: u16, rank: u16 }

pub fn BaseGroups.new(powers: Powers, modulus: Modulus) -> BaseGroups {
  var bases = BaseGroups { fingerprints: List.filled(powers.limit + lanes, 0) }

  // These take no memory until they're used, while each block that they outgrew would stay behind.
  bases.groups.reserve_exact(min(powers.limit, max_groups))
  bases.places.reserve_exact(min(powers.limit, max_modulus))
  bases.regroup(powers, modulus)
  bases
}

pub fn BaseGroups.regroup(edit self, powers: Powers, modulus: Modulus) {
  @modulus = modulus

  // Any multiple of the modulus would do. This is the least whose count fits in a u32.
  @period = min(((powers.limit >> 32) + 1).round_up(modulus), powers.limit)
  @has_periods = @period < powers.limit
  @level_size = @period.ceil_div(top_level)
  @classes.clear()
  @groups.clear()
  @places.clear()

  var numbers = Map<u16, Int>()
  for offset in 1..=@period {
    class = u16(wide.remainder(powers.of(offset), u64(modulus)))
    number = copy numbers.get_or_insert(class, @groups.size)
    if number == @groups.size {
      @classes.push(class)
      @groups.push(Group {})
    }

    edit group = @groups[number]
    @places.push(Place { group: u16(number), rank: u16(group.offsets.size - 1) })
    group.offsets.push(u16(offset))
    group.ranks[offset.ceil_div(@level_size)] += 1
  }

  var next = 0
  for edit group in @groups {
    for level in 1..=top_level {
      group.ranks[level] += group.ranks[level - 1]
      group.tops[level] = group.offsets[group.ranks[level]]
    }

    group.start = next
    for start in 0..powers.limit by @period {
      for offset in group.offsets[1..] {
        if start + offset > powers.limit { break }
        @fingerprints[next] = fingerprint.of(powers.of(start + offset))
        next += 1
      }
    }
  }
}

// A run, in the form that the inner loop wants. Each end is a number of periods and a level.
type Head {
  start: Fingerprint = 0,  // of the larger terms
  low_period: u32 = 0,
  high_period: u32 = 0,
  low_level: u8 = 0,
  high_level: u8 = 0,

  // Rounding up mustn't pass this offset, which is the next larger base's. Sums from beyond it are
  // listed by another run too, with their terms in order, and would all look like repeats.
  top_offset: u16 = 0,
}

// Returns the whole periods in a number that's below the limit, and the rest.
inline fn BaseGroups.divide(self, number: Int) -> (Int, Int) {
  if not @has_periods { return (0, number) }
  periods = number / @period
  (periods, number - periods * @period)
}

inline fn BaseGroups.class_of(self, run: StoredRun) -> Int {
  var class = 0
  for term in 1..run.terms {
    class += @classes[@places[@divide(run.base(term) - 1).1].group]
    class -= @modulus * Int(class >= @modulus)
  }

  class
}

inline fn BaseGroups.head_of(self, run: StoredRun, offset: Fingerprint) -> Head {
  var start = offset
  for term in 1..run.terms {
    (periods, rest) = @divide(run.base(term) - 1)
    place = @places[rest]
    group = @groups[place.group]
    at = periods * (group.offsets.size - 1) + place.rank
    start = fingerprint.add(start, @fingerprints[group.start + at])
  }

  (low, high) = (run.low(), run.high())
  (low_period, low_rest) = @divide(low)
  (high_period, high_rest) = @divide(high - 1)
  top = if run.terms == 1 { high } else { run.base(1) }
  Head {
    start,
    low_period: u32(low_period),
    high_period: u32(high_period),
    low_level: u8(u32(low_rest) / u32(@level_size)),
    high_level: u8(u32(high_rest) / u32(@level_size) + 1),
    top_offset: u16(min(top - high_period * @period, @period)),
  }
}

// Returns where a run's smallest bases begin and end in the group. `per_period` is how many bases
// the group has in each period. If there's only one period, a literal 0 saves the multiplications.
inline fn Group.span(self, head: Head, per_period: u16) -> (Int, Int) {
  var high = Int(@ranks[head.high_level])
  if @tops[head.high_level] > head.top_offset {
    while @offsets[high] > head.top_offset { high -= 1 }
  }

  low = Int(@ranks[head.low_level])
  (Int(head.low_period) * per_period + low, Int(head.high_period) * per_period + high)
}

// A window's sums with one number of terms. If both sides have the same number, one Side is both.
pub type Side {
  pub runs: Runs,
  classes: List<u16> = [],  // by id, with the modulus for an id that has no run

  // The runs again, in order of their larger terms' remainder.
  heads: List<Head> = [],
  ids: List<RunId> = [],
  starts: List<u32> = [],    // for each remainder, and then the end
  occupied: List<u64> = [],  // a bit for each remainder that has runs
}

pub fn Side.new(
  terms: Positive,
  limit: Positive,
  most_runs: Positive,
  cores: Positive = 1,
) -> Side {
  Side { runs: Runs(terms, limit, most_runs, cores) }
}

// Call this after the runs have changed. It's a counting sort. The offset is added to every sum's
// fingerprint.
pub fn Side.group(edit self, bases: BaseGroups, offset: Fingerprint = 0) {
  room.resize(edit @classes, @runs.id_limit(), @runs.most, 0)
  @classes.parallel_chunks(runs_per_job, (first, edit classes) => {
    for at, edit class in classes {
      class = u16(@runs.get(u32(first + at)).map(run => bases.class_of(run)) else bases.modulus)
    }
  })

  @starts.clear()
  room.grow(edit @starts, bases.modulus + 3, max_modulus + 3, 0)
  for class in @classes { @starts[Int(class) + 2] += 1 }

  @occupied.clear()
  @occupied.grow_to(bases.modulus.ceil_div(64), 0)
  for class in 0..bases.modulus {
    @occupied[class / 64] |= u64(@starts[class + 2] > 0) << (class % 64)
    @starts[class + 2] += @starts[class + 1]
  }

  room.resize(edit @ids, @runs.extent().runs, @runs.most, 0)
  for id, class in @classes {
    if class == bases.modulus { continue }
    edit next = @starts[Int(class) + 1]
    @ids[next] = u32(id)
    next += 1
  }

  room.resize(edit @heads, @ids.size, @runs.most, Head {})
  @heads.parallel_chunks(runs_per_job, (first, edit heads) => {
    for at, edit head in heads {
      head = bases.head_of(@runs.get(@ids[first + at]) else panic("it has a class"), offset)
    }
  })
}

// The sums of one class.
pub type Listing {
  buffer: List<Fingerprint> = [],
  size: Size = 0,
  useful: List<u16> = [],
  blocks: List<Block> = [],
}

// The part of a listing that came from one group of bases, and the runs from `from` to `to`.
type Block { group: Int, from: Int, to: Int, end: Int }

pub fn Listing.new() -> Listing { Listing {} }

pub fn Listing.fingerprints(self) -> [Fingerprint] { @buffer[..@size] }

pub fn Listing.room_in_use(self) -> Int { @buffer.size }

// Fails if the class has more than `most` sums.
pub fn Listing.fill(edit self, bases: BaseGroups, side: Side, class: Int, most: Positive) {
  @size = 0
  @blocks.clear()
  @useful.grow_to(bases.classes.size, 0)
  count = find_useful(bases.classes, side.occupied, u16(class), bases.modulus, edit @useful)
  for group in @useful[..count] {
    larger = other_class(class, bases.classes[group], bases.modulus)
    @blocks.push(Block { group, from: side.starts[larger], to: side.starts[larger + 1], end: 0 })
  }

  for at in 0..count {
    if @blocks.get(at + 1) is some(next) {
      side.heads.prefetch(next.from)
      side.heads.prefetch(next.from + 4)
      bases.groups.prefetch(next.group)
    }

    block = @blocks[at]
    @add_block(bases, bases.groups[block.group], side.heads[block.from..block.to], most)
    @blocks[at].end = @size
  }
}

pub inline fn other_class(total: Int, part: u16, modulus: Modulus) -> Int {
  total - part + (((total - part) >> 63) & modulus)
}

// Lists the groups of bases that have runs to complete in the class, and returns how many they are.
fn find_useful(
  groups: [u16],
  occupied: [u64],
  class: u16,
  modulus: Modulus,
  edit out: [u16],
) -> Int {
  var count = 0
  for group, smallest in groups {
    larger = other_class(class, smallest, modulus)
    out[count] = u16(group)
    count += Int((occupied[larger >> 6] >> (larger & 63)) & 1)
  }

  count
}

fn Listing.add_block(edit self, bases: BaseGroups, group: Group, heads: [Head], most: Positive) {
  loop {
    if put_sums(
      group,
      bases.fingerprints[group.start..],
      heads,
      edit @buffer,
      @size,
      bases.has_periods,
    ) is some(end) {
      @size = end
      return
    }

    if @buffer.size >= most + lanes { fail Full {} }
    size = min(@buffer.size + @buffer.size / 8 + 256, most + lanes)
    room.grow(edit @buffer, size, most + lanes, 0)
  }
}

// Writes the runs' fingerprints from `start` on, and returns where they end, or none if there's no
// room. It writes whole vectors, and the next run overwrites what's left over.
simd fn put_sums(
  group: Group,
  terms: [Fingerprint],
  heads: [Head],
  edit out: [Fingerprint],
  start: Size,
  has_periods: Bool,
) -> Size? {
  if has_periods {
    return put_runs(group, group.ranks[top_level], terms, heads, edit out, start)
  }

  put_runs(group, 0, terms, heads, edit out, start)
}

inline fn put_runs(
  group: Group,
  per_period: u16,
  terms: [Fingerprint],
  heads: [Head],
  edit out: [Fingerprint],
  start: Size,
) -> Size? {
  var end = start
  for head in heads {
    (from, to) = group.span(head, per_period)
    count = to - from
    if end > out.size - lanes { return none }
    put_row(head.start, terms[from..from + lanes], edit out[end..end + lanes])
    if not (0 <= count <= lanes) {
      if end + count > out.size - lanes { return none }
      put_rest(head.start, terms[from..to], edit out[end..end + count])
    }

    end += count
  }

  end
}

pub inline fn put_row(start: Fingerprint, terms: [Fingerprint], edit out: [Fingerprint]) {
  var row: [Fingerprint; lanes] = [0; lanes]
  for k in 0..lanes { row[k] = fingerprint.add(start, terms[k]) }
  for k in 0..lanes { out[k] = row[k] }
}

// Writes all but the first row, from the end down.
inline fn put_rest(start: Fingerprint, terms: [Fingerprint], edit out: [Fingerprint]) {
  var left = terms.size
  while left > lanes {
    put_row(start, terms[left - lanes..left], edit out[left - lanes..left])
    left = (left - 1) & -lanes
  }
}

// Passes on the bases of the sum at each of `positions`, which are in order. It leaves out the
// sums that rounding took from other windows.
pub fn Listing.each_way<E>(
  self,
  positions: [u32],
  bases: BaseGroups,
  side: Side,
  visit: fn([Positive]) fails E,
) {
  var rest = positions, block_start = 0, way = List<Positive>()
  for block in @blocks {
    group = bases.groups[block.group]
    (heads, per_period) = (side.heads[block.from..block.to], group.ranks[top_level])

    // `end` is where the last run that was passed ends in the listing, and `to` in the group.
    var passed = 0, end = block_start, to = 0
    while rest.first() is some(position) and position < block.end {
      while end <= position {
        span = group.span(heads[passed], per_period)
        (passed, end, to) = (passed + 1, end + span.1 - span.0, span.1)
      }

      at = to - (end - position)
      smallest = at / per_period * bases.period + group.offsets[at % per_period + 1]
      run = side.runs.get(side.ids[block.from + passed - 1]) else panic("each head has a run")
      if run.low() < smallest <= run.high() {
        run.put_bases(smallest, edit way)
        visit(way)
      }

      rest = rest[1..]
    }

    block_start = block.end
  }
}
