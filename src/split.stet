// Splits a search by remainders. Equal sums leave equal remainders, so each class can be searched
// by itself.
//
// The best modulus is one where powers leave few remainders and their sums leave many. The classes
// are then small enough for the cache, while each run is cut into few pieces. It depends on how
// many sums a window has, so it changes as the search goes on.
//
// The estimates here only affect speed. Which classes are searched is up to `possible_classes` and
// `copies.scaling`.
import ./classes
import ./copies { Scaling }
import ./question { Exponent, Positive, Question, power_sum }
import ./remainders

// Smaller lists would take more memory than the budget allows for each tail.
const least_class_tails = 512.0

// A factor is only tried if its powers leave about this many remainders or fewer, since each one
// cuts a run into another piece. The exact number only affects speed. It admits every prime power
// up to 23, whatever the exponent, and their products go beyond the largest modulus.
const most_remainders = 24

// These times are in nanoseconds.
const sum_time = 0.8
const piece_time = 2.5   // for the part of a run that's in one class
const block_time = 30.0  // for a group of runs with a group of bases
const class_time = 200.0
const group_time = 1.5  // to see whether a group of bases adds to a class
const base_time = 5.0   // to put a base in its group

// To keep a sum out of the largest class, and so save its memory, is worth this much in a window.
const memory_time = 10.0

// A sum takes this much longer each time that its class doubles beyond the cache.
const cached_sums = 8000.0
const doubling_time = 0.25

// The modulus is a product of factors that have no common divisor.
pub type Split {
  pub readonly modulus: classes.Modulus = 1,
  factors: List<remainders.Modulus> = [],
  pub readonly scalings: List<Scaling> = [],  // for the factors whose class 0 is left out
  shape: Shape = Shape {},
}
  claim every factor in @factors { @modulus % factor == 0 }

// How a modulus divides the longer side's sums. A product's numbers are the products of these.
type Shape {
  classes: F64 = 1.0,  // that are possible, as are all of the classes below
  base_groups: F64 = 1.0,
  run_groups: F64 = 1.0,
  pieces: F64 = 1.0,  // of an average run
  total_share: F64 = 1.0,
  typical_share: F64 = 1.0,  // of the class that an average sum is in
  largest_share: F64 = 1.0,
}

fn Shape.times(self, other: Shape) -> Shape {
  Shape {
    classes: @classes * other.classes,
    base_groups: @base_groups * other.base_groups,
    run_groups: @run_groups * other.run_groups,
    pieces: @pieces * other.pieces,
    total_share: @total_share * other.total_share,
    typical_share: @typical_share * other.typical_share,
    largest_share: @largest_share * other.largest_share,
  }
}

pub fn Split.new(
  question: Question,
  modulus: remainders.Modulus,
  skips_copies: Bool = false,
) -> Split {
  choices = power_shares(question.exponent, modulus)
  run_shares = sum_shares(choices, question.most_terms() - 1, modulus)
  var shares = sum_shares(choices, question.most_terms(), modulus)
  var shorter = if question.is_balanced() {
    copy shares
  } else {
    sum_shares(choices, question.fewest_terms(), modulus)
  }

  var scalings = List<Scaling>()
  if skips_copies and copies.scaling(question, modulus) is some(scaling) {
    scalings.push(scaling)
    shorter[0] = 0.0
  }

  var pieces = 0.0
  for class, share in run_shares {
    pieces += share
      * F64(choices.count((choice, _) => shorter[wrap(class + choice, modulus)] > 0.0))
    if shorter[class] == 0.0 { shares[class] = 0.0 }
  }

  shape = Shape {
    classes: F64(shares.count(share => share > 0.0)),
    base_groups: F64(choices.size),
    run_groups: F64(run_shares.count(share => share > 0.0)),
    pieces,
    total_share: shares.sum(),
    typical_share: shares.sum(share => share * share) / max(shares.sum(), F64.epsilon()),
    largest_share: shares.max_by(share => share) else panic("there's a class"),
  }

  Split { modulus, factors: [modulus], scalings, shape }
}

// Returns the fraction of the powers that falls in each class that has any.
fn power_shares(exponent: Exponent, modulus: remainders.Modulus) -> Map<Int, F64> {
  var shares = Map<Int, F64>()
  for class in remainders.of_powers(exponent, modulus) {
    shares.get_or_insert(class, 0.0) += 1.0 / F64(modulus)
  }

  shares
}

fn sum_shares(choices: Map<Int, F64>, terms: Int, modulus: remainders.Modulus) -> List<F64> {
  var shares = List.filled_by(modulus, class => if class == 0 { 1.0 } else { 0.0 })
  for _ in 0..terms {
    var next = List.filled(modulus, 0.0)
    for class, share in shares {
      if share == 0.0 { continue }
      for choice, chance in choices { next[wrap(class + choice, modulus)] += share * chance }
    }

    shares = next
  }

  shares
}

// Returns the split for a search that looks up pairs. Its only use there is to discard the sums
// that leave a remainder which no pair has.
pub fn Split.for_pairs(question: Question) -> Split {
  run_length = question.limit / (3 * question.most_terms())
  var best: remainders.Modulus = 1, least = piece_time + F64(run_length) * sum_time
  for modulus in 2..=min(run_length, remainders.max_modulus) {
    choices = power_shares(question.exponent, modulus)
    var time = F64(choices.size) * piece_time
    if time >= least { continue }

    pair_shares = sum_shares(choices, 2, modulus)
    for class, share in sum_shares(choices, question.most_terms() - 2, modulus) {
      for target, chance in choices {
        is_kept = pair_shares[wrap(target + modulus - class, modulus)] > 0.0
        if is_kept { time += share * chance * F64(run_length) * sum_time }
      }
    }

    if time < least { (best, least) = (modulus, time) }
  }

  Split(question, best)
}

fn wrap(total: Int, modulus: Int) -> Int { total - modulus * Int(total >= modulus) }

pub fn Split.times(self, other: Split) -> Split {
  prove every factor in @factors { @modulus * other.modulus % factor == 0 }
  prove every factor in other.factors { @modulus * other.modulus % factor == 0 }

  Split {
    modulus: @modulus * other.modulus,
    factors: copy @factors + other.factors,
    scalings: copy @scalings + other.scalings,
    shape: @shape.times(other.shape),
  }
}

pub fn Split.with_rule(self, question: Question, skips_copies: Bool) -> Split {
  var split = Split {}
  for factor in @factors { split = split.times(Split(question, factor, skips_copies)) }
  split
}

// Whether every equality's sum is in one of the classes, or else in that of a scaling, which is
// filled in from copies.
pub spec fn Split.loses_nothing(self, question: Question, kept: [u16]) -> Bool {
  opaque

  every left: List<Positive> {
    every right: List<Positive> {
      if question.is_equality(left, right) {
        @accounts_for(power_sum(left, question.exponent), kept)
      }
    }
  }
}

spec fn Split.accounts_for(self, sum: Int, kept: [u16]) -> Bool {
  (any class in kept { class == sum % @modulus })
    or any scaling in @scalings { sum % scaling.modulus == 0 }
}

// Returns the classes that are possible for every factor, apart from those of the scalings.
pub fn Split.classes(self, question: Question) -> List<u16> {
  claim @loses_nothing(question, result)

  var kept = List.filled_by(@modulus, class => u16(class))
  prove every left: List<Positive> { @accounts_for(power_sum(left, question.exponent), kept) } by {
    prove kept[power_sum(left, question.exponent) % @modulus]
      == power_sum(left, question.exponent) % @modulus
  }

  for factor in @factors {
    // Each factor divides the modulus, so a sum and its class leave the same remainder by it.
    invariant @loses_nothing(question, kept)

    possible = remainders.possible_classes(question, factor)
    var is_possible = List.filled(factor, false)
    for at, class in possible {
      invariant every done in possible[..at] { 0 <= done < factor and is_possible[done] }

      is_possible[class] = true
    }

    if @scalings.any(scaling => scaling.modulus == factor) { is_possible[0] = false }
    kept.retain(class => is_possible[class % u16(factor)])
  }

  kept
}

pub fn Split.largest_share(self) -> F64 { @shape.largest_share }

// Returns how many classes the sums of one term fewer can be in.
pub fn Split.run_groups(self) -> F64 { @shape.run_groups }

// The runs that are grouped at one time, and what there is to search them with.
pub data Work {
  runs: F64,
  sums: F64,
  workers: F64,
  class_room: F64,
  tails: F64? = none,  // If there's a table of this many, a run has a piece in each of its classes.
}

fn Shape.time(self, modulus: Int, work: Work) -> F64 {
  doublings = max(work.sums * @typical_share / cached_sums, 1.0).log2()
  per_sum = sum_time + doubling_time * doublings
  var listing = @pieces * (work.runs * piece_time + min(work.runs, @run_groups) * block_time)
  if work.tails is some(tails) {
    if @run_groups > 1.0 + tails / least_class_tails { return F64.infinity() }
    listing = work.runs * @run_groups * block_time
  }

  total = work.sums * @total_share * per_sum
    + listing
    + @classes * (class_time + @base_groups * group_time)
    + F64(modulus) * work.workers * group_time

  // The other workers may have to wait for the largest class. And if that nearly fills its room, it
  // keeps the windows from growing.
  largest = work.sums * @largest_share
  crowding = max(1.5 * largest / work.class_room, 1.0)
  (max(total, largest * per_sum * work.workers) + largest * memory_time) * crowding
}

// Decides when to change the split, and to what.
pub type Planner {
  pub readonly split: Split,
  question: Question,
  regroup_time: F64,
  skips_copies: Bool = false,

  // These are worked out as they're needed, so a small search pays for few.
  factors: List<Split> = [],
  next_factor: Int = 2,

  best: Split,
  planned_for: Work? = none,
  lost_time: F64 = 0.0,  // by not having changed to the best
}

pub fn Planner.new(question: Question, split: Split = Split {}) -> Planner {
  Planner.starting_at(question, split, F64(question.limit) * base_time)
}

// It changes once it has lost as much time as regrouping the bases would take.
pub fn Planner.starting_at(question: Question, split: Split, regroup_time: F64) -> Planner {
  Planner { split, question, regroup_time, best: split }
}

// Prepares to do `work` that many times, and returns whether the split has changed.
pub fn Planner.update(edit self, work: Work, times: F64, skips_copies: Bool) -> Bool {
  claim result or identical(@split, old @split)

  is_new_rule = skips_copies != @skips_copies
  if is_new_rule {
    split = @split.with_rule(@question, skips_copies)
    self = Planner { ..Planner.starting_at(@question, split, @regroup_time), skips_copies }
  }

  if not (@planned_for is some(before)
      and is_near(before.runs, work.runs)
      and is_near(before.sums, work.sums)) {
    @plan(work)
  }

  loss = @split.shape.time(@split.modulus, work) - @best.shape.time(@best.modulus, work)
  @lost_time = max(@lost_time + loss * times, 0.0)
  if @lost_time <= @regroup_time { return is_new_rule }
  (@split, @lost_time) = (@best, 0.0)
  true
}

// Returns the best split for work that's always about the same.
pub fn Split.best(question: Question, work: Work, skips_copies: Bool) -> Split {
  var planner = Planner { ..Planner(question), skips_copies }
  planner.plan(work)
  planner.best
}

fn is_near(a: F64, b: F64) -> Bool { max(a, b) <= 1.4 * min(a, b) }

fn Planner.plan(edit self, work: Work) {
  top = (work.sums * sum_time / class_time).to_int_clamped(1, classes.max_modulus)
  while @next_factor <= min(top, remainders.max_modulus) {
    if is_useful(@question, @next_factor) {
      @factors.push(Split(@question, @next_factor, @skips_copies))
    }

    @next_factor += 1
  }

  @best = best_multiple(1, Shape {}, @factors, top, work).1
  @planned_for = work
}

// Small factors are enough to reach any size, so a large one has to merge many powers.
fn is_useful(question: Question, factor: remainders.Modulus) -> Bool {
  var prime = 2, power = 1
  while factor % prime != 0 { prime += 1 }
  while power < factor { power *= prime }

  // Of the bases that the prime doesn't divide, this many have powers with each remainder.
  merged = question.exponent.gcd(factor - factor / prime)
  power == factor and factor <= min(most_remainders * merged, question.limit)
}

// Returns the least time that any multiple of `modulus` up to `top` would take, and what to
// multiply it by.
fn best_multiple(
  modulus: Positive,
  shape: Shape,
  factors: [Split],
  top: Int,
  work: Work,
) -> (F64, Split) {
  var least = shape.time(modulus, work), best = Split {}
  for at, factor in factors {
    product = modulus * factor.modulus
    if product > top { break }
    if modulus.gcd(factor.modulus) > 1 { continue }
    if shape.base_groups * factor.shape.base_groups > F64(classes.max_groups) { continue }

    (time, rest) = best_multiple(product, shape.times(factor.shape), factors[at + 1..], top, work)
    if time < least { (least, best) = (time, factor.times(rest)) }
  }

  (least, best)
}
