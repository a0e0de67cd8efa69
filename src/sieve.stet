// Finds the few fingerprints that match among a class's thousands.
//
// A filter that fits in the fastest cache turns nearly all of them away, and the *suspects* that it
// lets through are compared in full.
import masks
import ./filter { Filter, are_in_order, is_repeat, lists }
import ./fingerprint { Fingerprint }
import ./question { Positive }

part proofs/sieve

// A position has to fit in 31 bits.
pub const max_items = 1 << 30

// One scan looks for this many suspects. A few scans are quicker than a second filter.
const suspects_per_scan = 22
const most_scans = 5
const slots = 32

pub type Sieve {
  // These are the last call's positions, in order, for its first list and its second.
  pub readonly matches: [List<u32>; 2] = [[], []],

  filter: Filter,
  suspects: List<u32> = [],
  wanted: List<Fingerprint> = [],
  candidates: List<Candidate> = [],
}

// From the top bit down, it has a fingerprint, a bit that says which list, and a position.
type Candidate = u64

pub fn Sieve.new(most_items: Positive) -> Sieve { Sieve { filter: Filter(words_for(most_items)) } }

// Whether the positions include those of every two equal items.
pub spec fn has_repeats(positions: [u32], items: [Fingerprint]) -> Bool {
  every later in 0..items.size {
    every at in 0..later {
      if items[at] == items[later] { lists(positions, at) and lists(positions, later) }
    }
  }
}

// Finds the items that are equal to another. It fails if there are more than `most` suspects.
pub fn Sieve.find_repeats(edit self, items: [Fingerprint], most: Size) {
  claim if succeeds { has_repeats(@matches[0], items) }
  claim if succeeds { @matches[0].is_sorted() }

  @clear()
  @filter.reset(words_for(items.size))
  @filter.add_and_compare(items, edit @suspects, most)

  var left = @suspects.size
  if left <= most_scans * suspects_per_scan {
    while left > 0 {
      some_suspects = @suspects[..left].last_items(suspects_per_scan)
      add_earlier_copies(items, some_suspects, edit @matches[0])
      left -= some_suspects.size
    }

    proof pairs_cover_repeats(@matches[0], items, @suspects)
  } else {
    for at in @suspects { @wanted.push(items[at]) }

    @add_candidates(items, 0, most)
    @keep_candidates(false)
    prove every later in 0..items.size {
      every at in 0..later {
        if items[at] == items[later] { lists(@matches[0], at) and lists(@matches[0], later) }
      }
    }
  }

  spec unsorted = @matches[0]
  @matches[0].sort()
  @matches[0].dedup()
  prove every at in unsorted { @matches[0].has(at) }
}

// Finds the items of each list that are in the other, and fails likewise.
pub fn Sieve.find_common(edit self, few: [Fingerprint], many: [Fingerprint], most: Size) {
  claim if succeeds {
    every at in 0..few.size {
      every other in 0..many.size {
        if few[at] == many[other] { lists(@matches[0], at) and lists(@matches[1], other) }
      }
    }
  }

  claim if succeeds { @matches[0].is_sorted() and @matches[1].is_sorted() }

  @clear()
  @wanted.extend(few)
  @add_candidates(many, 1, most)
  spec from_many = @candidates
  if @candidates.is_empty() { return }

  @wanted.clear()
  for number, candidate in @candidates {
    invariant every done in @candidates[..number] {
      every item: Fingerprint {
        if item_of(done) == item { @wanted.has(item) }
      }
    }

    @wanted.push(u32(item_of(candidate)))
  }

  spec wanted = @wanted
  @add_candidates(few, 0, most)
  spec candidates = @candidates
  @keep_candidates(true)
  spec unsorted = @matches
  @matches[0].sort()
  @matches[1].sort()
  prove every at in 0..few.size {
    every other in 0..many.size {
      if few[at] == many[other] { lists(@matches[0], at) and lists(@matches[1], other) }
    }
  } by {
    spec (a, b) = (candidate_for(few[at], 0, at), candidate_for(many[other], 1, other))
    prove from_many.has(b) and wanted.has(few[at])
    prove candidates.has(a) and candidates.has(b)
    prove is_kept(unsorted, a) and is_kept(unsorted, b)
  }
}

fn Sieve.clear(edit self) {
  @matches[0].clear()
  @matches[1].clear()
  @suspects.clear()
  @wanted.clear()
  @candidates.clear()
}

// This is rounded up to a power of two, so it comes to about a word for each item.
fn words_for(items: Int) -> Positive { items * 2 / 3 + 1 }

inline fn candidate_for(item: Fingerprint, list: u64, at: Int) -> Candidate {
  require list <= 1, 0 <= at < max_items
  claim item_of(result) == item and list_of(result) == list and position_of(result) == at

  (u64(item) << 32) | (list << 31) | u64(at)
}

fn item_of(candidate: Candidate) -> u64 { candidate >> 32 }
fn list_of(candidate: Candidate) -> Int { Int((candidate >> 31) & 1) }
fn position_of(candidate: Candidate) -> u32 { u32(candidate & 0x7fff_ffff) }

// Adds the items that seem to be wanted.
fn Sieve.add_candidates(edit self, items: [Fingerprint], list: u64, most: Size) {
  require items.size <= max_items, list <= 1
  claim if succeeds {
    every candidate in old @candidates { @candidates.has(candidate) }
  }

  claim if succeeds {
    every at, item in items {
      if (old @wanted).has(item) { @candidates.has(candidate_for(item, list, at)) }
    }
  }

  @filter.reset(words_for(max(@wanted.size, min(16 * @wanted.size, items.size))))
  @filter.add(@wanted)
  @filter.look_up(items, edit @suspects, most - @candidates.size)
  for at in @suspects { @candidates.push(candidate_for(items[at], list, at)) }
}

spec fn is_kept(matches: [List<u32>; 2], candidate: Candidate) -> Bool {
  matches[list_of(candidate)].has(position_of(candidate))
}

fn is_match(a: Candidate, b: Candidate, across_lists: Bool) -> Bool {
  item_of(a) == item_of(b) and if across_lists { list_of(a) != list_of(b) } else { a != b }
}

// Keeps each fingerprint's candidates if the first and the last of them match. They're sorted, so
// those two do if any do.
fn Sieve.keep_candidates(edit self, across_lists: Bool) {
  claim every a in old @candidates {
    every b in old @candidates {
      if is_match(a, b, across_lists) { is_kept(@matches, a) }
    }
  }

  @candidates.sort()
  var start = 0
  while start < @candidates.size {
    invariant start == 0
      or start == @candidates.size
      or item_of(@candidates[start - 1]) != item_of(@candidates[start])
    invariant every i in 0..start {
      every b in @candidates {
        if is_match(@candidates[i], b, across_lists) { is_kept(@matches, @candidates[i]) }
      }
    }

    first = @candidates[start]
    var end = start + 1
    while end < @candidates.size and item_of(@candidates[end]) == item_of(first) {
      invariant start < end <= @candidates.size and item_of(@candidates[end - 1]) == item_of(first)

      end += 1
    }

    if is_match(first, @candidates[end - 1], across_lists) {
      keep_all(@candidates[start..end], edit @matches)
    }

    start = end
  }
}

inline fn keep_all(candidates: [Candidate], edit matches: [List<u32>; 2]) {
  claim every candidate in candidates { is_kept(matches, candidate) }
  claim every other: Candidate {
    if is_kept(old matches, other) { is_kept(matches, other) }
  }

  for candidate in candidates { matches[list_of(candidate)].push(position_of(candidate)) }
}

// Adds the position of each item that a later suspect repeats, and that suspect's.
//
// The suspects are dealt by their low bits into a table that fits in registers. Each slot has the
// bits on which its suspects agree, so a vector of items can be tested against all of them at once.
fn add_earlier_copies(items: [Fingerprint], suspects: [u32], edit matches: List<u32>) {
  proved require are_in_order(suspects, 0, items.size) and 1 <= suspects.size <= slots
  claim keeps(old matches, matches)
  claim every later in suspects { is_paired(matches, items, later) }

  table = SuspectTable(items, suspects)
  earlier = items[..suspects[suspects.size - 1]]
  var done = 0
  while done < earlier.size {
    invariant every at in 0..min(done, earlier.size) { is_settled(matches, items, suspects, at) }

    (start, found) = next_hits(earlier, done, table)
    var hits = found
    while hits != 0 {
      invariant every at in 0..min(start + 64, earlier.size) {
        has_bit(hits, at - start) or is_settled(matches, items, suspects, at)
      }

      at = start + masks.first_set_bit(hits)
      hits = masks.clear_first_set_bit(hits)
      add_next_copy(items, suspects, table, at, edit matches)
    }

    done = start + 64
  }
}

// Adds `at` and the first suspect that repeats its item, if there is one.
inline fn add_next_copy(
  items: [Fingerprint],
  suspects: [u32],
  table: SuspectTable,
  at: Int,
  edit matches: List<u32>,
) {
  proved require are_in_order(suspects, 0, items.size) and table.has_all(items, suspects)
  claim keeps(old matches, matches) and is_settled(matches, items, suspects, at)

  var members = u64(table.members[slot_of(items[at])])
  while members != 0 {
    invariant every number, later in suspects {
      if later > at and items[later] == items[at] { has_bit(members, number) }
    }

    later = suspects[masks.first_set_bit(members)]
    if later > at and items[later] == items[at] {
      matches.extend([u32(at), later])
      return
    }

    members = masks.clear_first_set_bit(members)
  }
}

// An empty slot has bits that no fingerprint does.
type SuspectTable {
  agreed: [u32; slots] = [u32.max_value(); slots],
  bits: [u32; slots] = [u32.max_value(); slots],
  members: [u32; slots] = [0; slots],  // a bit for each suspect
}

fn SuspectTable.new(items: [Fingerprint], suspects: [u32]) -> SuspectTable {
  claim result.has_all(items, suspects)

  var table = SuspectTable {}
  for number, at in suspects {
    invariant table.has_all(items, suspects[..number])

    (item, slot) = (items[at], slot_of(items[at]))
    spec before = table
    if table.members[slot] != 0 { table.agreed[slot] &= ~(table.bits[slot] ^ item) }
    table.bits[slot] = item & table.agreed[slot]
    table.members[slot] |= u32(1) << number
    prove every done in 0..number { table.has(items[suspects[done]], done) } by {
      prove before.has(items[suspects[..number][done]], done)
      still_fits(before.agreed[slot], before.bits[slot], item, items[suspects[done]])
    }
  }

  table
}

// Returns where the next 64 items start that have any that fit the table, and a bit for each one.
simd fn next_hits(items: [Fingerprint], start: Size, table: SuspectTable) -> (Int, u64) {
  claim start <= result.0
  claim every at in start..min(result.0 + 64, items.size) {
    if table.fits(items[at]) { has_bit(result.1, at - result.0) }
  }

  var agreed = [u32(0); slots], bits = [u32(0); slots]
  for k in 0..slots { agreed[k] = table.agreed[k] }
  for k in 0..slots { bits[k] = table.bits[k] }

  var at = start
  while at + 64 <= items.size {
    invariant start <= at
      and every done in start..min(at, items.size) { not table.fits(items[done]) }

    part = items[at..at + 64]
    var misfits = [u32(0); 64], least = [u32(0); 16]
    for k in 0..64 { misfits[k] = misfit(agreed, bits, part[k]) }
    for k in 0..16 {
      least[k] = min(min(misfits[k], misfits[k + 16]), min(misfits[k + 32], misfits[k + 48]))
    }

    if masks.bitmask_x16(k => least[k] == 0) != 0 {
      return (at, masks.bitmask_x64(k => misfits[k] == 0))
    }

    at += 64
  }

  var hits: u64 = 0
  for k, item in items[at..] { hits |= u64(misfit(agreed, bits, item) == 0) << k }

  (at, hits)
}

inline fn misfit(agreed: [u32; slots], bits: [u32; slots], item: Fingerprint) -> u32 {
  (item & agreed[slot_of(item)]) ^ bits[slot_of(item)]
}

inline fn slot_of(item: Fingerprint) -> Int { Int(item & (slots - 1)) }
