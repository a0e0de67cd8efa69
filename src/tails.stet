// A table of every *tail*, which is the sum of a side's two smallest terms. It's in order of
// remainder class, and then roughly of size.
import parallel
import ./classes { Modulus }
import ./fingerprint { Fingerprint, of_value }
import ./powers { Powers }
import ./question { Exponent, Positive }
import ./wide { value }

part proofs/tails

// A base has to fit in a u16. A table for a higher limit would take over 16 GB.
pub const max_limit = 65_535
pub const bytes_per_tail = 9.0

// Lists are read a vector at a time, so each has this many more items.
pub const padding = 64

const key_bits = 61
const fraction_bits = 8

// Divides the tails by size into about equally full *levels*. It goes by their keys, which are
// their top bits, and a larger key is never on a lower level.
pub type Levels { pub readonly count: Positive, dropped_bits: Size, by_magnitude: List<u16> }
  claim @by_magnitude.is_sorted()

pub fn Levels.new(powers: Powers, exponent: Exponent, count: Positive) -> Levels {
  // Keys are exact for any number up to three times the largest power.
  claim result.has_keys_up_to(3 * powers.limit.power(powers.exponent))

  largest = powers.of(powers.limit)
  dropped_bits = max(wide.bit_width(largest) - key_bits, 0)
  proof shift_of_sum(dropped_bits, key_bits)

  // The number of tails up to a size grows as the square of its root.
  top = magnitude(2 * Int(wide.word_from(largest, dropped_bits)))
  var by_magnitude = List<u16>()
  for level in 0..count {
    invariant by_magnitude.is_sorted() and every lower in by_magnitude { lower <= level }

    doublings = (F64(level + 1) / F64(count)).log2() * F64(exponent) / 2.0
    last = (F64(top) + doublings * F64(1 << fraction_bits)).to_int_clamped(0, top)
    by_magnitude.grow_to(last + 1, u16(level))
  }

  Levels { count, dropped_bits, by_magnitude }
}

pub spec fn Levels.has_keys_up_to(self, number: Int) -> Bool {
  number < (1 << 63) * (1 << @dropped_bits)
}

pub spec fn Levels.key_for(self, number: Int) -> Int { number / (1 << @dropped_bits) }

pub fn Levels.key(self, number: [u64]) -> Int {
  claim result >= 0
  claim if @has_keys_up_to(value(number)) { result == @key_for(value(number)) }

  proof quotient_bound(value(number), 1 << @dropped_bits, 1 << 63)
  Int(wide.word_from(number, @dropped_bits))
}

// A tail's key is the sum of its terms', which may be 1 less than the key of its value.
pub spec fn Levels.tail_key(self, exponent: Int, smaller: Int, top: Int) -> Int {
  @key_for(smaller.power(exponent)) + @key_for(top.power(exponent))
}

// A key that's too large for any tail counts as being above every level.
pub spec fn Levels.level_for(self, key: Int) -> Int {
  opaque

  if key < 0 { return -1 }
  if key >= 1 << 63 { return 1 << 16 }
  if @by_magnitude.get(magnitude(key)) is some(level) { level } else { 1 << 16 }
}

pub inline fn Levels.of(self, key: Int) -> u16 {
  claim result == @level_for(key)

  @by_magnitude[magnitude(key)]
}

// This is a rough logarithm: the place of the top bit, and then the next few bits.
inline fn magnitude(key: Int) -> Int {
  require key >= 0

  number = u64(key) + 1
  zeros = number.leading_zeros()
  ((62 - zeros) << fraction_bits) + Int((number <<% zeros) >> (63 - fraction_bits))
}

// The tails of one class, by level.
pub data Tails {
  starts: List<u32>,  // of each level, and then the end
  fingerprints: List<Fingerprint>,
  tops: List<u16>,  // the larger base of each
}

pub spec fn Tails.has(self, level: Int, tail: Int, top: Int) -> Bool {
  opaque

  0 <= level < @starts.size - 1 and any at in Int(@starts[level])..Int(@starts[level + 1]) {
    at < @fingerprints.size and at < @tops.size and @fingerprints[at] == tail and @tops[at] == top
  }
}

pub type Table {
  // These are for each base.
  pub readonly base_classes: List<u16>,
  pub readonly base_fingerprints: List<Fingerprint>,

  pub readonly lists: List<Tails>,
  pub readonly list_numbers: List<u16>,  // for each class, or `lists.size` if it has no tails
}

// Whether the tail with these bases is in its class's list, on its level, with its fingerprint.
pub spec fn Table.has(self, levels: Levels, exponent: Int, smaller: Int, top: Int) -> Bool {
  sum = smaller.power(exponent) + top.power(exponent)
  @list_numbers.size > 0
    and @list_numbers.get(sum % @list_numbers.size) is some(number)
    and @lists.get(number) is some(tails)
    and tails.has(levels.level_for(levels.tail_key(exponent, smaller, top)), of_value(sum), top)
}

pub fn Table.new(powers: Powers, modulus: Modulus, levels: Levels) -> Table {
  claim result.list_numbers.size == modulus
  claim every top in 1..powers.limit + 1 {
    every smaller in 1..top + 1 {
      if levels.has_keys_up_to(powers.limit.power(powers.exponent)) {
        result.has(levels, powers.exponent, smaller, top)
      }
    }
  }

  claim result.base_classes.size == powers.limit + 1
    and result.base_fingerprints.size == powers.limit + 1
  claim every base in 0..powers.limit + 1 {
    result.base_classes[base] == base.power(powers.exponent) % modulus
      and result.base_fingerprints[base] == of_value(base.power(powers.exponent))
  }

  count = powers.limit + 1
  base_classes = List.filled_by(count, base => u16(wide.remainder(powers.of(base), u64(modulus))))
  base_fingerprints = List.filled_by(count, base => fingerprint.of(powers.of(base)))
  terms = List.filled_by(powers.limit, at => Term {
    base: u16(at + 1),
    class: base_classes[at + 1],
    fingerprint: base_fingerprints[at + 1],
    key: levels.key(powers.of(at + 1)),
  })

  groups = grouped(terms)
  sources = sources_by_class(groups, modulus)
  classes = sources.keys()
  var list_numbers = List.filled(modulus, u16(classes.size))
  for number, class in classes {
    invariant every done in classes[..number] {
      0 <= done < modulus and list_numbers[done] < number and classes[list_numbers[done]] == done
    }

    list_numbers[class] = u16(number)
  }

  lists = parallel.map(classes, class => class_tails(groups, sources[class], levels))
  table = Table { base_classes, base_fingerprints, lists, list_numbers }
  prove every top in 1..powers.limit + 1 {
    every smaller in 1..top + 1 {
      if levels.has_keys_up_to(powers.limit.power(powers.exponent)) {
        table.has(levels, powers.exponent, smaller, top)
      }
    }
  } by {
    spec (a, b) = (terms[top - 1], terms[smaller - 1])
    spec (of_a, of_b) = (top.power(powers.exponent), smaller.power(powers.exponent))
    power_grows_with_base(top, powers.limit, powers.exponent)
    power_grows_with_base(smaller, powers.limit, powers.exponent)
    fingerprint.follows_sums(of_a, of_b, a.fingerprint, b.fingerprint)
    prove is_grouped(groups, a) and is_grouped(groups, b)
    spec first = groups.find_where(group => group.key == a.class and group.value.has(a)) else 0
    spec second = groups.find_where(group => group.key == b.class and group.value.has(b)) else 0
    spec class = (of_a + of_b) % modulus
    prove class == (a.class + b.class) % modulus
    prove is_source(sources, groups, modulus, first, second)
    prove classes.has(class) and classes[table.list_numbers[class]] == class
    prove has_tails_of(table.lists[table.list_numbers[class]], groups, levels, first, second)
    prove a.key + b.key == levels.tail_key(powers.exponent, smaller, top)
  }

  table
}

type Term { base: u16, class: u16, fingerprint: Fingerprint, key: Int }
type Group = MapEntry<u16, List<Term>>
type Entry { fingerprint: Fingerprint, top: u16, level: u16 }

fn grouped(terms: [Term]) -> List<Group> {
  proved require are_in_order(terms)
  claim every term in terms { is_grouped(result, term) }
  claim every group in result { are_in_order(group.value) }

  terms.group_by(term => term.class).entry_list()
}

// Returns the pairs of groups that make up each class.
fn sources_by_class(groups: [Group], modulus: Modulus) -> Map<Int, List<(u16, u16)>> {
  claim every first in 0..groups.size {
    every second in 0..groups.size { is_source(result, groups, modulus, first, second) }
  }

  var sources = Map<Int, List<(u16, u16)>>()
  for first, larger in groups {
    invariant every i in 0..first {
      every j in 0..groups.size { is_source(sources, groups, modulus, i, j) }
    }

    for second, smaller in groups {
      invariant every i in 0..first {
        every j in 0..groups.size { is_source(sources, groups, modulus, i, j) }
      }

      invariant every j in 0..second { is_source(sources, groups, modulus, first, j) }

      class = (Int(larger.key) + smaller.key) % modulus
      sources.get_or_insert(class, []).push((u16(first), u16(second)))
    }
  }

  sources
}

fn class_tails(groups: [Group], sources: [(u16, u16)], levels: Levels) -> Tails {
  proved require every group in groups { are_in_order(group.value) }
  claim every source in sources { has_tails_of(result, groups, levels, source.0, source.1) }

  var entries = List<Entry>()
  for (first, second) in sources {
    add_entries(groups[first].value, groups[second].value, levels, edit entries)
  }

  sorted_by_level(entries, levels.count)
}

fn add_entries(larger: [Term], smaller: [Term], levels: Levels, edit entries: List<Entry>) {
  proved require are_in_order(smaller)
  claim has_entries(entries, larger, smaller, levels)
  claim every entry in old entries { entries.has(entry) }

  for top in larger {
    for other in smaller {
      if other.base > top.base { break }
      entries.push(Entry {
        fingerprint: fingerprint.add(top.fingerprint, other.fingerprint),
        top: top.base,
        level: levels.of(top.key + other.key),
      })
    }
  }
}

// This is a counting sort.
fn sorted_by_level(entries: [Entry], level_count: Positive) -> Tails {
  claim every entry in entries { result.has(entry.level, entry.fingerprint, entry.top) }

  var starts = starts_ahead(entries, level_count)
  var fingerprints: List<Fingerprint> = List.filled(entries.size + padding, 0)
  var tops: List<u16> = List.filled(entries.size + padding, 0)
  for number, entry in entries {
    invariant starts.size == level_count + 2 and starts[0] == 0
    invariant every level in 0..level_count {
      starts[level + 1] == below(entries, level) + on(entries[..number], level)
    }

    invariant every done in 0..number {
      fingerprints.get(place(entries, done)) == entries[done].fingerprint
        and tops.get(place(entries, done)) == entries[done].top
    }

    prove every done in 0..number { place(entries, done) != place(entries, number) } by {
      places_differ(entries, done, number)
    }

    next = starts[Int(entry.level) + 1]
    fingerprints[next] = entry.fingerprint
    tops[next] = entry.top
    starts[Int(entry.level) + 1] = next + 1
  }

  prove every level in 0..level_count + 1 { starts[level] == below(entries, level) }

  tails = Tails { starts, fingerprints, tops }
  prove every at, entry in entries { tails.has(entry.level, entry.fingerprint, entry.top) } by {
    place_is_on_level(entries, at)
  }

  tails
}

// Returns where each level starts, but one item further on, where it can count up to its end.
fn starts_ahead(entries: [Entry], level_count: Positive) -> List<u32> {
  claim result.size == level_count + 2 and result[0] == 0
  claim every level in 0..level_count + 1 { result[level + 1] == below(entries, level) }
  claim every entry in entries { entry.level < level_count }

  var starts: List<u32> = List.filled(level_count + 2, 0)
  for number, entry in entries {
    invariant starts.size == level_count + 2 and starts[0] == 0 and starts[1] == 0
    invariant every done in entries[..number] { done.level < level_count }

    starts[Int(entry.level) + 2] += 1
  }

  for level in 0..level_count {
    invariant every later in level..level_count { starts[later + 2] == on(entries, later) }

    starts[level + 2] += starts[level + 1]
  }

  starts
}

// A tail's smaller base isn't stored. This passes on each one that has the right fingerprint.
pub fn Table.each_smaller_base(self, tail: Fingerprint, top: Positive, visit: fn(Positive)) {
  wanted = fingerprint.add(tail, fingerprint.negate(@base_fingerprints[top]))
  var base = 0
  while @base_fingerprints[base + 1..top + 1].find(wanted) is some(skipped) {
    base += skipped + 1
    visit(base)
  }
}
