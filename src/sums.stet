// Lists the sums of powers that lie in one window.
//
// A sum's bases are chosen from the largest down, so each set of bases comes up once. Once all but
// the smallest are chosen, those that complete the sum are consecutive, and are passed on together
// as a *run*. Nothing is kept between calls, so memory doesn't grow with the number of sums.
import big
import ./powers { Powers, is_root }
import ./question { Positive, power_sum }
import ./wide { value }

// The sums that are above `after` and no greater than `last`.
pub data Window { after: List<u64>, last: List<u64> }

pub spec fn Window.holds(self, sum: Int) -> Bool { value(@after) < sum <= value(@last) }

pub fn Window.has(self, sum: [u64]) -> Bool {
  claim result == @holds(value(sum))

  not wide.is_at_most(sum, @after) and wide.is_at_most(sum, @last)
}

// Returns the window that has just this sum.
pub fn Window.only(powers: Powers, sum: [u64]) -> Window {
  claim value(result.last) == value(sum) and value(result.after) == max(value(sum) - 1, 0)

  proof wide.power_of_one(powers.exponent)
  var after = copy sum
  wide.subtract_or_zero(edit after, sum, powers.of(1))
  Window { after, last: sum }
}

// The sums whose smallest base is above `low` and no greater than `high`. There may be none.
pub data Run {
  larger_bases: [Int],  // from the largest down
  low: Int,
  high: Int,
}

// How much a walk has listed.
pub data Extent {
  steps: Int = 0,  // all of the runs
  runs: Int = 0,   // those that aren't empty
  sums: Int = 0,
}

pub inline fn Extent.count(edit self, run: Run) {
  @steps += 1
  @runs += Int(run.low < run.high)
  @sums += run.high - run.low
}

pub fn Extent.plus(self, other: Extent) -> Extent {
  Extent { steps: @steps + other.steps, runs: @runs + other.runs, sums: @sums + other.sums }
}

// Which of a window's sums to list.
pub data Walk {
  terms: Positive,
  top: Int,  // No base is above this.

  // The sums have this many more terms, which are their smallest. Room is left for them, but they
  // aren't chosen, so a run's smallest base is the one before them.
  unlisted: Size = 0,

  // One term's bases are dealt out in turn to this many walks, which cores can take at once.
  parts: Positive = 1,
  part: Size = 0,
}

// What the terms that are still to be chosen have to add up to.
type Goal {
  after: List<u64>,  // Their sum has to be above this.
  room: List<u64>,   // This bounds the next power, and leaves 1 for each term after it.
  floor: Int = 0,    // The next base has to be above this.
  step: Int = 1,     // The next base counts down by this.
}

// Whether these bases, from the smallest up, would meet the goal.
spec fn Goal.admits(self, bases: [Positive], exponent: Int) -> Bool {
  bases.size > 0
    and bases.is_sorted()
    and value(@after) < power_sum(bases, exponent) <= value(@room) + bases.size - 1
}

spec fn Goal.has_width(self, width: Int) -> Bool { @after.size == width and @room.size == width }

fn Goal.whole(powers: Powers, window: Window, terms: Positive) -> Goal {
  claim every bases: List<Positive> {
    if bases.size == terms
        and bases.is_sorted()
        and window.holds(power_sum(bases, powers.exponent)) {
      result.admits(bases, powers.exponent)
    }
  }

  var whole = Goal { after: window.after, room: window.last }
  var others = List.filled(powers.width, u64(0))
  others[0] = u64(terms - 1)
  proof big.value_of_zeros(others[1..])
  wide.subtract_or_zero(edit whole.room, window.last, others)
  whole
}

// Returns the bounds on the largest base of a sum of this many terms.
pub fn Window.largest_bases(self, powers: Powers, terms: Positive) -> (Int, Int) {
  claim every bases: List<Positive> {
    if bases.size == terms
        and bases.is_sorted()
        and bases[terms - 1] <= powers.limit
        and @holds(power_sum(bases, powers.exponent)) {
      result.0 < bases[terms - 1] <= result.1
    }
  }

  var whole = Goal.whole(powers, self, terms), scratch = copy @last
  top = whole.open(powers, terms, powers.limit, edit scratch)
  (whole.floor, top)
}

// Passes on the window's runs, in descending order of their larger bases.
pub fn Walk.each_run<E>(self, powers: Powers, window: Window, visit: fn(Run) fails E) {
  all_terms = @terms + @unlisted
  var whole = Goal.whole(powers, window, all_terms), scratch = List.filled(powers.width, u64(0))
  top = whole.open(powers, all_terms, @top, edit scratch)
  if @terms == 1 {
    if @part == 0 { visit(Run { larger_bases: [], low: whole.floor, high: top }) }
    return
  }

  // This is a depth-first search with a stack of its own, since the user chooses the depth. Each
  // base counts down to its goal's floor.
  var goals = List.filled(@terms, whole), bases = List.filled(@terms - 1, 0), depth = 0

  // With many terms, a window may have too few largest bases to go around.
  dealt = @terms / 2 - 1
  goals[dealt].step = @parts
  bases[0] = if dealt == 0 { top - @part } else { top }
  while depth >= 0 {
    if bases[depth] <= goals[depth].floor {
      depth -= 1
      if depth >= 0 { bases[depth] -= goals[depth].step }
    } else if depth == bases.size - 1 {
      // The usual widths get their own copies of the loop.
      match powers.width {
        1 => @each_last_pair(powers, 1, goals[depth], edit goals[depth + 1], edit bases, visit)
        2 => @each_last_pair(powers, 2, goals[depth], edit goals[depth + 1], edit bases, visit)
        n => @each_last_pair(powers, n, goals[depth], edit goals[depth + 1], edit bases, visit)
      }
    } else {
      choose(goals[depth], powers.of(bases[depth]), powers.of(1), edit goals[depth + 1])
      depth += 1
      bases[depth] = goals[depth].open(powers, all_terms - depth, bases[depth - 1], edit scratch)

      // The first base has the most sums, so the parts take turns to get it.
      if depth == dealt { bases[depth] -= (@part + bases[..depth].sum()) % @parts }
    }
  }
}

// Passes on the bases of each of the window's sums. If it has just one sum, they come in
// descending order of their larger bases.
pub fn Walk.each_way<E>(self, powers: Powers, window: Window, visit: fn([Positive]) fails E) {
  var bases = List<Positive>()
  @each_run(powers, window, run => {
    for smallest in run.low + 1..=run.high {
      bases.clear()
      bases.push(smallest)
      for base in reverse run.larger_bases { bases.push(base) }
      visit(bases)
    }
  })
}

// Sets the goal's floor, and returns the largest base that its next term could have.
fn Goal.open(
  edit self,
  powers: Powers,
  terms_left: Int,
  previous_base: Int,
  edit average: [u64],
) -> Int {
  // No base that could meet the goal is left out.
  claim every bases: List<Positive> {
    if bases.size == terms_left
        and @admits(bases, powers.exponent)
        and bases[terms_left - 1] <= previous_base {
      @floor < bases[terms_left - 1] <= result
    }
  }

  claim @after == old @after and @room == old @room

  top = powers.root(@room, previous_base)

  // The next term is the largest that's left, so it has to be at least their average.
  average.copy_from(@after)
  wide.divide(edit average, u64(terms_left))
  @floor = powers.root(average, top)
  prove every bases: List<Positive> {
    if bases.size == terms_left
        and @admits(bases, powers.exponent)
        and bases[terms_left - 1] <= previous_base {
      @floor < bases[terms_left - 1] <= top
    }
  } by {
    @bounds_largest_base(bases, powers.exponent, @floor, top, previous_base, top)
  }

  top
}

proof fn Goal.bounds_largest_base(
  self,
  bases: [Positive],
  exponent: Int,
  low: Int,
  high: Int,
  top: Int,
  low_top: Int,
) {
  require @admits(bases, exponent), bases[bases.size - 1] <= top
  require is_root(high, value(@room), exponent, top)
  require is_root(low, value(@after) / bases.size, exponent, low_top)
  claim low < bases[bases.size - 1] <= high

  largest = bases[bases.size - 1]
  if largest > high { power_grows_with_base(high + 1, largest, exponent) }
  question.sum_is_at_most(bases, exponent, largest)
  if largest <= low { power_grows_with_base(largest, low, exponent) }
}

// Works out what's left of a goal once a term with this power has been chosen.
inline fn choose(goal: Goal, power: [u64], one: [u64], edit rest: Goal) {
  spec has_one_width =
    goal.has_width(power.size) and (old rest).has_width(power.size) and one.size == power.size
  claim if has_one_width {
    rest.has_width(power.size)
      and value(rest.after) == max(value(goal.after) - value(power), 0)
      and value(rest.room) == max(value(goal.room) - value(power), 0) + value(one)
  }

  width = power.size
  wide.subtract_or_zero(edit rest.after[..width], goal.after[..width], power)
  wide.subtract_or_zero(edit rest.room[..width], goal.room[..width], power)
  wide.add(edit rest.room[..width], one[..width])
}

// Returns the bounds on a run's smallest base, once `base` has been chosen before it. It's quicker
// if they're near the guesses.
inline fn Walk.bounds_after(
  self,
  powers: Powers,
  width: Positive,
  goal: Goal,
  edit rest: Goal,
  base: Int,
  guesses: (Int, Int),
) -> (Int, Int) {
  // No base that could meet the goal is left out.
  spec has_one_width =
    width == powers.width and goal.has_width(width) and (old rest).has_width(width)
  claim every bases: List<Positive> {
    if has_one_width
        and bases.size == @unlisted + 2
        and goal.admits(bases, powers.exponent)
        and bases[@unlisted + 1] == base {
      result.0 < bases[@unlisted] <= result.1
    }
  }

  choose(goal, powers.of(base)[..width], powers.of(1), edit rest)
  spec remaining = rest

  // The next term is at least the average of itself and the unlisted ones.
  if @unlisted > 0 { wide.divide(edit rest.after, u64(@unlisted + 1)) }

  low = powers.root_near(width, guesses.0, rest.after[..width], base)
  high = powers.root_near(width, guesses.1, rest.room[..width], base)
  prove every bases: List<Positive> {
    if has_one_width
        and bases.size == @unlisted + 2
        and goal.admits(bases, powers.exponent)
        and bases[@unlisted + 1] == base {
      low < bases[@unlisted] <= high
    }
  } by {
    spec smaller = bases[..@unlisted + 1]
    remaining.bounds_largest_base(smaller, powers.exponent, low, high, base, base)
  }

  (low, max(low, high))
}

// Counts the last of `bases` down to the goal's floor, with a run for each. As it falls, the bounds
// on the smallest base move smoothly, so each is looked for where its last move would take it.
inline fn Walk.each_last_pair<E>(
  self,
  powers: Powers,
  width: Positive,
  goal: Goal,
  edit rest: Goal,
  edit bases: [Int],
  visit: fn(Run) fails E,
) {
  last = bases.size - 1
  var low = 0, high = 0, low_move = 0, high_move = 0, count = 0
  while bases[last] > goal.floor {
    base = bases[last]
    guesses = (low + low_move, high + high_move)
    (next_low, next_high) = @bounds_after(powers, width, goal, edit rest, base, guesses)
    if count > 0 { (low_move, high_move) = (next_low - low, next_high - high) }
    (low, high, count) = (next_low, next_high, count + 1)
    visit(Run { larger_bases: bases, low, high })
    bases[last] = base - goal.step
  }
}
