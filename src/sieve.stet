// Finds the few fingerprints that match among a class's thousands.
//
// A filter that fits in the fastest cache turns nearly all of them away, and the *suspects* that it
// lets through are compared in full.
import masks
import ./filter { Filter }
import ./fingerprint { Fingerprint }
import ./question { Positive }
import ./room { Full }

// A position has to fit in 31 bits.
pub const max_items = 1 << 30

// One scan looks for this many suspects. A few scans are quicker than a second filter.
const suspects_per_scan = 22
const most_scans = 5
const slots = 32

pub type Sieve {
  // These are the last call's positions, in order, for its first list and its second.
  pub readonly matches: [List<u32>; 2] = [[], []],

  filter: Filter,
  suspects: List<u32> = [],
  wanted: List<Fingerprint> = [],
  candidates: List<Candidate> = [],
}

// From the top bit down, it has a fingerprint, a bit that says which list, and a position.
type Candidate = u64

pub fn Sieve.new(most_items: Positive) -> Sieve { Sieve { filter: Filter(words_for(most_items)) } }

// Finds the items that are equal to another. It fails if there are more than `most` suspects.
pub fn Sieve.find_repeats(edit self, items: [Fingerprint], most: Size) {
  @clear()
  @filter.reset(words_for(items.size))
  @filter.add_and_compare(items, edit @suspects, most)

  var left = @suspects.size
  if left <= most_scans * suspects_per_scan {
    while left > 0 {
      some_suspects = @suspects[..left].last_items(suspects_per_scan)
      add_earlier_copies(items, some_suspects, edit @matches[0])
      left -= some_suspects.size
    }
  } else {
    for at in @suspects { @wanted.push(items[at]) }
    @add_candidates(items, 0, most)
    @keep_candidates((first, last) => first != last)
  }

  @matches[0].sort()
  @matches[0].dedup()
}

// Finds the items of each list that are in the other, and fails likewise.
pub fn Sieve.find_common(edit self, few: [Fingerprint], many: [Fingerprint], most: Size) {
  @clear()
  @wanted.extend(few)
  @add_candidates(many, 1, most)
  if @candidates.is_empty() { return }

  @wanted.clear()
  for candidate in @candidates { @wanted.push(u32(candidate >> 32)) }
  @add_candidates(few, 0, most)
  @keep_candidates((first, last) => list_of(first) != list_of(last))
  for edit positions in @matches { positions.sort() }
}

fn Sieve.clear(edit self) {
  for edit positions in @matches { positions.clear() }
  @suspects.clear()
  @wanted.clear()
  @candidates.clear()
}

// This is rounded up to a power of two, so it comes to about a word for each item.
fn words_for(items: Int) -> Positive { items * 2 / 3 + 1 }

fn list_of(candidate: Candidate) -> Int { Int((candidate >> 31) & 1) }

// Adds the items that seem to be wanted.
fn Sieve.add_candidates(edit self, items: [Fingerprint], list: u64, most: Size) {
  require items.size <= max_items

  @filter.reset(words_for(max(@wanted.size, min(16 * @wanted.size, items.size))))
  @filter.add(@wanted)
  @filter.look_up(items, edit @suspects, most - @candidates.size)
  for at in @suspects {
    @candidates.push((u64(items[at]) << 32) | (list << 31) | u64(at))
  }
}

// Keeps each fingerprint's candidates if `is_match` accepts the first and the last of them.
fn Sieve.keep_candidates(edit self, is_match: fn(Candidate, Candidate) -> Bool) {
  @candidates.sort()
  var rest = @candidates[..]
  while rest.first() is some(first) {
    count = rest.find_where(other => other >> 32 != first >> 32) else rest.size
    if is_match(first, rest[count - 1]) {
      for candidate in rest[..count] {
        @matches[list_of(candidate)].push(u32(candidate & 0x7fff_ffff))
      }
    }

    rest = rest[count..]
  }
}

// Adds the position of each item that a later suspect repeats, and that suspect's.
//
// The suspects are dealt by their low bits into a table that fits in registers. Each slot has the
// bits on which its suspects agree, so a vector of items can be tested against all of them at once.
fn add_earlier_copies(items: [Fingerprint], suspects: [u32], edit matches: List<u32>) {
  var table = SuspectTable {}
  for number, at in suspects {
    (item, slot) = (items[at], Int(items[at] % slots))
    if table.members[slot] != 0 { table.agreed[slot] &= ~(table.bits[slot] ^ item) }
    table.bits[slot] = item & table.agreed[slot]
    table.members[slot] |= u32(1) << number
  }

  earlier = items[..suspects[suspects.size - 1]]
  var done = 0
  while done < earlier.size {
    (start, found) = next_hits(earlier, done, table)
    var hits = found
    while hits != 0 {
      at = start + masks.first_set_bit(hits)
      hits = masks.clear_first_set_bit(hits)
      var members = u64(table.members[items[at] % slots])
      while members != 0 {
        later = suspects[masks.first_set_bit(members)]
        members = masks.clear_first_set_bit(members)
        if later > at and items[later] == items[at] {
          matches.extend([u32(at), later])
          break
        }
      }
    }

    done = start + 64
  }
}

// An empty slot has bits that no fingerprint does.
type SuspectTable {
  agreed: [u32; slots] = [u32.max_value(); slots],
  bits: [u32; slots] = [u32.max_value(); slots],
  members: [u32; slots] = [0; slots],  // a bit for each suspect
}

// Returns where the next 64 items start that have any that fit the table, and a bit for each one.
simd fn next_hits(items: [Fingerprint], start: Size, table: SuspectTable) -> (Int, u64) {
  var agreed = [u32(0); slots], bits = [u32(0); slots]
  for k in 0..slots { agreed[k] = table.agreed[k] }
  for k in 0..slots { bits[k] = table.bits[k] }

  var at = start
  while at + 64 <= items.size {
    part = items[at..at + 64]
    var misfits = [u32(0); 64], least = [u32(0); 16]
    for k in 0..64 { misfits[k] = misfit(agreed, bits, part[k]) }
    for k in 0..16 {
      least[k] = min(min(misfits[k], misfits[k + 16]), min(misfits[k + 32], misfits[k + 48]))
    }

    if masks.bitmask_x16(k => least[k] == 0) != 0 {
      return (at, masks.bitmask_x64(k => misfits[k] == 0))
    }

    at += 64
  }

  var hits: u64 = 0
  for k, item in items[at..] { hits |= u64(misfit(agreed, bits, item) == 0) << k }
  (at, hits)
}

inline fn misfit(agreed: [u32; slots], bits: [u32; slots], item: Fingerprint) -> u32 {
  (item & agreed[Int(item & (slots - 1))]) ^ bits[Int(item & (slots - 1))]
}
