// A Bloom filter of fingerprints: a set that may also seem to have a few that weren't added.
//
// A fingerprint's low bits choose a word, and its high bits a few *marks* in that word. Marks are
// worked out a vector at a time, which leaves one load and one store for each fingerprint.
import ./fingerprint { Fingerprint }
import ./question { Positive }
import ./room

const block = 64
const half = block / 2

// There are no more fingerprints than this, so more words would go unused.
const max_words = 1 << fingerprint.bits

pub type Filter { words: List<u32> = [0], most_words: Positive }

pub fn Filter.new(most_words: Positive) -> Filter { Filter { most_words } }

// Empties it, and gives it the least power of two words that's at least `words`. With a word for
// each fingerprint, it lets through about one other in 400.
pub fn Filter.reset(edit self, words: Positive) {
  @words.clear()
  room.grow(edit @words, rounded(words), rounded(@most_words), 0)
}

fn rounded(words: Positive) -> Int { min(1 << u64(words - 1).bit_width(), max_words) }

inline fn marks_of(item: Fingerprint) -> u32 {
  u32(0x9).rotate_left(Int((item >> 26) & 31))
    | u32(0x1).rotate_left(Int((item >> 21) & 31))
    | u32(0x81).rotate_left(Int((item >> 16) & 31))
}

// Adds the items, and passes on the position of each that seemed to be there already.
pub fn Filter.add<E>(edit self, items: [Fingerprint], visit: fn(Int) fails E) {
  var hits = Hits {}, done = 0
  while done < items.size {
    done = add_some(edit @words, items, done, edit hits)
    for at in hits.positions[..hits.count] { visit(at) }
  }
}

// Passes on the position of each item that seems to be there.
pub fn Filter.look_up<E>(self, items: [Fingerprint], visit: fn(Int) fails E) {
  var hits = Hits {}, done = 0
  while done < items.size {
    done = look_up_some(@words, items, done, edit hits)
    for at in hits.positions[..hits.count] { visit(at) }
  }
}

pub fn Filter.has(self, item: Fingerprint) -> Bool {
  (marks_of(item) & ~@words[Int(item) & (@words.size - 1)]) == 0
}

// The inner loops call nothing, so that they keep their registers. They go from `start` until this
// may not have room for another block, and return how far they got.
type Hits { positions: [Int; 2 * block] = [0; 2 * block], count: Size = 0 }

simd fn add_some(edit words: [u32], items: [Fingerprint], start: Size, edit hits: Hits) -> Size {
  require 1 <= words.size <= max_words

  last = u32(words.size - 1)
  test_some(items, start, edit hits, (item, marks) => {
    before = words[Int(item & last)]
    after = before | marks
    words[Int(item & last)] = after
    after == before
  })
}

simd fn look_up_some(words: [u32], items: [Fingerprint], start: Size, edit hits: Hits) -> Size {
  require 1 <= words.size <= max_words

  last = u32(words.size - 1)
  test_some(items, start, edit hits, (item, marks) => (marks & ~words[Int(item & last)]) == 0)
}

inline fn test_some(
  items: [Fingerprint],
  start: Size,
  edit hits: Hits,
  is_hit: fn(Fingerprint, u32) -> Bool,
) -> Size {
  var at = start, count: Size = 0
  if at + block <= items.size {
    // Reading a mark just after its vector was stored is slow, so they're worked out a block ahead.
    var first = marks_from(items, at), second = marks_from(items, at + half)
    while at + block <= items.size and count <= block {
      next = min(at + block, items.size - block)
      test_half(items, at, first, edit hits.positions, edit count, is_hit)
      first = marks_from(items, next)
      test_half(items, at + half, second, edit hits.positions, edit count, is_hit)
      second = marks_from(items, next + half)
      at += block
    }
  }

  while at < items.size and count <= block {
    hits.positions[count] = at
    count += Int(is_hit(items[at], marks_of(items[at])))
    at += 1
  }

  hits.count = count
  at
}

inline fn marks_from(items: [Fingerprint], at: Size) -> [u32; half] {
  part = items[at..at + half]
  var marks = [u32(0); half]
  for k in 0..half { marks[k] = marks_of(part[k]) }
  marks
}

inline fn test_half(
  items: [Fingerprint],
  at: Size,
  marks: [u32; half],
  edit positions: [Int],
  edit count: Size,
  is_hit: fn(Fingerprint, u32) -> Bool,
) {
  part = items[at..at + half]
  for k in 0..half {
    if is_hit(part[k], marks[k]) {
      positions[count] = at + k
      count += 1
    }
  }
}

test "it has all that was added, and little else" {
  count = each(0, 1, 31, 32, 33, 1000)
  items = List.filled_by(count + 1000, n => fingerprint.of([u64(n * n * n)]))
  var filter = Filter(1000), early = 0, found = List<Int>(), repeated = List<Int>()
  filter.reset(1000)
  filter.add(items[..count], _ => { early += 1 })
  filter.look_up(items, at => found.push(at))
  filter.add(items[..count], at => repeated.push(at))
  expect repeated == List.filled_by(count, at => at) and found.starts_with(repeated)
  expect found.all(at => filter.has(items[at]))
  expect early < 10 and found.size < count + 10
}
