// Finds the few fingerprints that match among a class's thousands.
//
// A filter that fits in the fastest cache turns nearly all of them away, and the *suspects* that it
// lets through are compared in full.
import masks
import ./filter { Filter }
import ./fingerprint { Fingerprint }
import ./question { Positive }

// There was no room for something. The search then tries a narrower range of sums.
pub data Full {}

// A position has to fit in 31 bits.
pub const max_items = 1 << 30

// Scanning for each suspect is quicker than a second filter, up to about this many.
const most_scans = 32

pub type Sieve {
  // These are the last call's positions, in order, for its first list and its second.
  pub readonly matches: [List<u32>; 2] = [[], []],

  filter: Filter,
  suspects: List<u32> = [],
  wanted: List<Fingerprint> = [],
  candidates: List<Candidate> = [],
}

// From the top bit down, it has a fingerprint, a bit that says which list, and a position.
type Candidate = u64

pub fn Sieve.new() -> Sieve { Sieve { filter: Filter() } }

// Finds the items that are equal to another. It fails if there are more than `most` suspects.
pub fn Sieve.find_repeats(edit self, items: [Fingerprint], most: Positive) {
  @clear()
  @filter.reset(words_for(items.size))
  @filter.add(items, at => {
    if @suspects.size == most { fail Full {} }
    @suspects.push(u32(at))
  })

  if @suspects.size <= most_scans {
    for at in @suspects {
      first = first_equal(items, items[at])
      if first < at { @matches[0].extend([u32(first), at]) }
    }
  } else {
    for at in @suspects { @wanted.push(items[at]) }
    @add_candidates(items, 0, most)
    @keep_candidates((first, last) => first != last)
  }

  @matches[0].sort()
  @matches[0].dedup()
}

// Finds the items of each list that are in the other, and fails likewise.
pub fn Sieve.find_common(edit self, few: [Fingerprint], many: [Fingerprint], most: Positive) {
  @clear()
  @wanted.extend(few)
  @add_candidates(many, 1, most)
  if @candidates.is_empty() { return }

  @wanted.clear()
  for candidate in @candidates { @wanted.push(u32(candidate >> 32)) }
  @add_candidates(few, 0, most)
  @keep_candidates((first, last) => list_of(first) != list_of(last))
  for edit positions in @matches { positions.sort() }
}

fn Sieve.clear(edit self) {
  for edit positions in @matches { positions.clear() }
  @suspects.clear()
  @wanted.clear()
  @candidates.clear()
}

// This is rounded up to a power of two, so it comes to about a word for each item.
fn words_for(items: Int) -> Positive { items * 2 / 3 + 1 }

fn list_of(candidate: Candidate) -> Int { Int((candidate >> 31) & 1) }

// Adds the items that seem to be wanted.
fn Sieve.add_candidates(edit self, items: [Fingerprint], list: u64, most: Positive) {
  require items.size <= max_items

  @filter.reset(words_for(max(@wanted.size, min(16 * @wanted.size, items.size))))
  @filter.add(@wanted, _ => {})
  @filter.look_up(items, at => {
    if @candidates.size == most { fail Full {} }
    @candidates.push((u64(items[at]) << 32) | (list << 31) | u64(at))
  })
}

// Keeps each fingerprint's candidates if `is_match` accepts the first and the last of them.
fn Sieve.keep_candidates(edit self, is_match: fn(Candidate, Candidate) -> Bool) {
  @candidates.sort()
  var rest = @candidates[..]
  while rest.first() is some(first) {
    count = rest.find_where(other => other >> 32 != first >> 32) else rest.size
    if is_match(first, rest[count - 1]) {
      for candidate in rest[..count] {
        @matches[list_of(candidate)].push(u32(candidate & 0x7fff_ffff))
      }
    }

    rest = rest[count..]
  }
}

// Returns the position of the first item that's `wanted`, which has to be there.
simd fn first_equal(items: [Fingerprint], wanted: Fingerprint) -> Int {
  var at: Size = 0
  while at + 64 <= items.size {
    part = items[at..at + 64]
    var least = [u32(0); 16]
    for k in 0..16 {
      least[k] = min(
        min(part[k] ^ wanted, part[k + 16] ^ wanted),
        min(part[k + 32] ^ wanted, part[k + 48] ^ wanted),
      )
    }

    if masks.bitmask_x16(k => least[k] == 0) != 0 {
      return at + masks.first_set_bit(masks.bitmask_x64(k => part[k] == wanted))
    }

    at += 64
  }

  at + (items[at..].find(wanted) else panic("a suspect is one of the items"))
}
