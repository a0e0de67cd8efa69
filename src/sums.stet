// Lists the sums of powers that lie in one window and leave one remainder.
//
// A sum's bases are chosen from the largest down, so each set of bases comes up once. Once all but
// the smallest are chosen, those that complete the sum are next to each other in a table, and are
// passed on together as a *run*. Nothing is kept between calls, so memory doesn't grow with the
// number of sums.
import big { Nat }
import ./fingerprint { Fingerprint }
import ./powers { Powers }
import ./question { Exponent, Positive }
import ./remainders { Modulus }
import ./wide

// The sums that are above `after` and no greater than `last`.
pub data Window { after: List<u64>, last: List<u64> }

pub data Run {
  larger_bases: [Int],  // from the largest down
  start: Fingerprint,   // of the sum of their powers
  smallest_bases: [Int],
  fingerprints: [Fingerprint],  // of the powers of `smallest_bases`
}

// Returns the bases of one of the run's sums, from the smallest up.
pub fn Run.bases(self, at: Int) -> List<Positive> {
  larger = @larger_bases
  List.filled_by(larger.size + 1, i => if i == 0 {
    @smallest_bases[at]
  } else {
    larger[larger.size - i]
  })
}

pub type Tables {
  powers: Powers,
  modulus: Modulus,
  classes: List<u8>,  // the remainder of each base's power
  fingerprints: List<Fingerprint>,

  // The bases again, by class and then by size, and their fingerprints in that order.
  grouped_bases: List<Int>,
  grouped_fingerprints: List<Fingerprint>,
  group_starts: List<Int>,

  // Item `class * (modulus + 1) + n` is how many of the bases from 1 to n are in that class.
  tallies: List<u16>,
}

pub fn Tables.new(
  exponent: Exponent,
  limit: Positive,
  width: Positive,
  modulus: Modulus,
) -> Tables {
  powers = Powers(exponent, limit, width)
  cycle = remainders.of_powers(exponent, modulus)
  classes = List.filled_by(limit + 1, base => u8(cycle[base % modulus]))
  fingerprints = List.filled_by(limit + 1, base => fingerprint.of(powers.of(base)))

  var grouped_bases = List<Int>(), group_starts = List<Int>(), tallies = List<u16>()
  grouped_bases.reserve_exact(limit)
  tallies.reserve_exact(modulus * (modulus + 1))
  for class in 0..modulus {
    group_starts.push(grouped_bases.size)
    for base in 1..=limit {
      if classes[base] == class { grouped_bases.push(base) }
    }

    var tally: u16 = 0
    tallies.push(tally)
    for base in 1..=modulus {
      tally += u16(cycle[base % modulus] == class)
      tallies.push(tally)
    }
  }

  grouped_fingerprints = grouped_bases.map(base => fingerprints[base])
  Tables {
    powers,
    modulus,
    classes,
    fingerprints,
    grouped_bases,
    grouped_fingerprints,
    group_starts,
    tallies,
  }
}

pub fn Tables.sum(self, bases: [Positive]) -> Nat {
  var total = List.filled(@powers.width, u64(0))
  for base in bases { wide.add(edit total, @powers.of(base)) }
  Nat.from_limbs(total)
}

// What the terms that are still to be chosen have to add up to.
type Goal {
  after: List<u64>,  // Their sum has to be above this.
  room: List<u64>,   // This bounds the next power, and leaves 1 for each term after it.
  class: Int,
  start: Fingerprint = 0,  // of the terms that have been chosen
  floor: Int = 0,          // The next base has to be above this.
}

// Passes on every sum of `terms` powers that's in the window and the class. The runs come in
// descending order of their larger bases.
pub fn Tables.each_run<E>(
  self,
  window: Window,
  class: Int,
  terms: Positive,
  visit: fn(Run) fails E,
) {
  var whole = Goal { after: window.after, room: window.last, class }
  var other_terms = List.filled(@powers.width, u64(0))
  other_terms[0] = u64(terms - 1)
  wide.subtract_or_zero(edit whole.room, window.last, other_terms)
  if terms == 1 {
    top = @powers.root(whole.room, @powers.limit)
    visit(@run([], 0, class, @powers.root(whole.after, top), top))
    return
  }

  // This is a depth-first search with a stack of its own, since the user chooses the depth. Each
  // base counts down to its goal's floor.
  var goals = List.filled(terms, whole), bases = List.filled(terms - 1, 0), depth = 0
  bases[0] = @open(edit goals[0], terms, @powers.limit)
  while depth >= 0 {
    if bases[depth] == goals[depth].floor {
      depth -= 1
      if depth >= 0 { bases[depth] -= 1 }
    } else if depth == terms - 2 {
      @each_last_pair(goals[depth], edit goals[depth + 1], edit bases, visit)
    } else {
      @choose(goals[depth], bases[depth], edit goals[depth + 1])
      depth += 1
      bases[depth] = @open(edit goals[depth], terms - depth, bases[depth - 1])
    }
  }
}

// Passes on the bases of each way to write the window's last sum, which has to be its only one.
pub fn Tables.each_way<E>(self, window: Window, terms: Positive, visit: fn([Positive]) fails E) {
  @each_run(window, Int(wide.remainder(window.last, u64(@modulus))), terms, run => {
    for at in 0..run.smallest_bases.size { visit(run.bases(at)) }
  })
}

// Sets the goal's floor, and returns the largest base that its next term could have.
fn Tables.open(self, edit goal: Goal, terms_left: Int, previous_base: Int) -> Int {
  top = @powers.root(goal.room, previous_base)

  // The next term is the largest that's left, so it has to be at least their average.
  var average = copy goal.after
  wide.divide(edit average, u64(terms_left))
  goal.floor = @powers.root(average, top)
  top
}

// Works out what's left of a goal once `base` has been chosen.
inline fn Tables.choose(self, goal: Goal, base: Int, edit rest: Goal) {
  power = @powers.of(base)
  wide.subtract_or_zero(edit rest.after, goal.after, power)
  wide.subtract_or_zero(edit rest.room, goal.room, power)
  wide.add(edit rest.room, @powers.of(1))
  class = goal.class - @classes[base]
  rest.class = class + @modulus * Int(class < 0)
  rest.start = fingerprint.add(goal.start, @fingerprints[base])
}

// Counts the last of `bases` down to the goal's floor, with a run for each. As it falls, the bounds
// on the smallest base only rise, so they're moved along and not searched for.
fn Tables.each_last_pair<E>(
  self,
  goal: Goal,
  edit rest: Goal,
  edit bases: [Int],
  visit: fn(Run) fails E,
) {
  last = bases.size - 1
  @choose(goal, bases[last], edit rest)
  var low = @powers.root(rest.after, bases[last]), high = @powers.root(rest.room, bases[last])
  for base in reverse goal.floor + 1..=bases[last] {
    bases[last] = base
    @choose(goal, base, edit rest)
    low = @powers.root_from(min(low, base), rest.after, base)
    high = @powers.root_from(max(low, min(high, base)), rest.room, base)
    if low < high { visit(@run(bases, rest.start, rest.class, low, high)) }
  }

  bases[last] = goal.floor
}

// Returns the run whose smallest bases are those of the class that are above `low`, up to `high`.
inline fn Tables.run(
  self,
  larger_bases: [Int],
  start: Fingerprint,
  class: Int,
  low: Int,
  high: Int,
) -> Run {
  (from, to) = (@group_position(class, low), @group_position(class, high))
  Run {
    larger_bases,
    start,
    smallest_bases: @grouped_bases[from..to],
    fingerprints: @grouped_fingerprints[from..to],
  }
}

// Returns where the class's first base above `base` is, among the grouped bases.
inline fn Tables.group_position(self, class: Int, base: Int) -> Int {
  tallies = @tallies[class * (@modulus + 1)..]
  @group_starts[class] + base / @modulus * tallies[@modulus] + tallies[base % @modulus]
}
