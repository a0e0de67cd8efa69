// A table of every *tail*, which is the sum of a side's two smallest terms. It's in order of
// remainder class, and then roughly of size.
import parallel
import ./classes { Modulus }
import ./fingerprint { Fingerprint }
import ./powers { Powers }
import ./question { Exponent, Positive }
import ./wide

// A base has to fit in a u16. A table for a higher limit would take over 16 GB.
pub const max_limit = 65_535
pub const bytes_per_tail = 9.0

// Lists are read a vector at a time, so each has this many more items.
pub const padding = 64

const key_bits = 61
const fraction_bits = 8

// Divides the tails by size into about equally full *levels*. It goes by their keys, which are
// their top bits, and a larger key is never on a lower level.
pub type Levels { pub readonly count: Positive, dropped_bits: Size, by_magnitude: List<u16> }

pub fn Levels.new(powers: Powers, exponent: Exponent, count: Positive) -> Levels {
  var levels = Levels {
    count,
    dropped_bits: max(wide.bit_width(powers.of(powers.limit)) - key_bits, 0),
    by_magnitude: [],
  }

  // The number of tails up to a size grows as the square of its root.
  top = magnitude(2 * levels.key(powers.of(powers.limit)))
  for level in 1..=count {
    doublings = (F64(level) / F64(count)).log2() * F64(exponent) / 2.0
    last = (F64(top) + doublings * F64(1 << fraction_bits)).to_int_clamped(0, top)
    levels.by_magnitude.grow_to(last + 1, u16(level - 1))
  }

  levels
}

// The number can be up to three times the largest power.
pub fn Levels.key(self, number: [u64]) -> Int { Int(wide.word_from(number, @dropped_bits)) }

// A tail's key is the sum of its terms', which may be 1 less than the key of its value.
pub inline fn Levels.of(self, key: Int) -> u16 { @by_magnitude[magnitude(key)] }

// This is a rough logarithm, from the top bits of a float.
inline fn magnitude(key: Int) -> Int {
  Int(F64(key + 1).bits() >> (52 - fraction_bits)) - (1023 << fraction_bits)
}

// The tails of one class, by level.
pub data Tails {
  starts: List<u32>,  // of each level, and then the end
  fingerprints: List<Fingerprint>,
  tops: List<u16>,  // the larger base of each
}

pub type Table {
  // These are for each base.
  pub readonly base_classes: List<u16>,
  pub readonly base_fingerprints: List<Fingerprint>,

  pub readonly lists: List<Tails>,
  pub readonly list_numbers: List<u16>,  // for each class, or `lists.size` if it has no tails
}

pub fn Table.new(powers: Powers, modulus: Modulus, levels: Levels) -> Table {
  count = powers.limit + 1
  base_classes = List.filled_by(count, base => u16(wide.remainder(powers.of(base), u64(modulus))))
  base_fingerprints = List.filled_by(count, base => fingerprint.of(powers.of(base)))
  groups = List
    .filled_by(powers.limit, at => Term {
      base: u16(at + 1),
      fingerprint: base_fingerprints[at + 1],
      key: levels.key(powers.of(at + 1)),
    })
    .group_by(term => base_classes[term.base])
    .entry_list()

  // These are the pairs of groups that make up each class.
  var sources = Map<Int, List<(u16, u16)>>()
  for first, larger in groups {
    for second, smaller in groups {
      class = (Int(larger.key) + smaller.key) % modulus
      sources.get_or_insert(class, []).push((u16(first), u16(second)))
    }
  }

  classes = sources.keys()
  var list_numbers = List.filled(modulus, u16(classes.size))
  for number, class in classes { list_numbers[class] = u16(number) }
  lists = parallel.map(classes, class => {
    var entries = List<Entry>()
    for (first, second) in sources[class] {
      add_entries(groups[first].value, groups[second].value, levels, edit entries)
    }

    sorted_by_level(entries, levels.count)
  })

  Table { base_classes, base_fingerprints, lists, list_numbers }
}

type Term { base: u16, fingerprint: Fingerprint, key: Int }
type Entry { fingerprint: Fingerprint, top: u16, level: u16 }

fn add_entries(larger: [Term], smaller: [Term], levels: Levels, edit entries: List<Entry>) {
  for top in larger {
    for other in smaller {
      if other.base > top.base { break }
      entries.push(Entry {
        fingerprint: fingerprint.add(top.fingerprint, other.fingerprint),
        top: top.base,
        level: levels.of(top.key + other.key),
      })
    }
  }
}

// This is a counting sort.
fn sorted_by_level(entries: [Entry], level_count: Positive) -> Tails {
  var tails = Tails {
    starts: List.filled(level_count + 2, 0),
    fingerprints: List.filled(entries.size + padding, 0),
    tops: List.filled(entries.size + padding, 0),
  }

  for entry in entries { tails.starts[Int(entry.level) + 2] += 1 }
  for level in 0..level_count { tails.starts[level + 2] += tails.starts[level + 1] }
  for entry in entries {
    edit next = tails.starts[Int(entry.level) + 1]
    tails.fingerprints[next] = entry.fingerprint
    tails.tops[next] = entry.top
    next += 1
  }

  tails
}

// A tail's smaller base isn't stored. This passes on each one that has the right fingerprint.
pub fn Table.each_smaller_base(self, tail: Fingerprint, top: Positive, visit: fn(Positive)) {
  wanted = fingerprint.add(tail, fingerprint.negate(@base_fingerprints[top]))
  var base = 0
  while @base_fingerprints[base + 1..top + 1].find(wanted) is some(skipped) {
    base += skipped + 1
    visit(base)
  }
}
