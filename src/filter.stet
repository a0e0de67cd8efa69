// A Bloom filter of fingerprints: a set that may also seem to have a few that weren't added.
//
// A fingerprint's low bits choose a word, and its high bits a few *marks* in that word. Marks are
// worked out a vector at a time, which leaves one load and one store for each fingerprint.
import ./fingerprint { Fingerprint }
import ./question { Positive }
import ./room { Full }

const block = 64
const half = block / 2

// There are no more fingerprints than this, so more words would go unused.
const max_words = 1 << fingerprint.bits

pub type Filter { words: List<u32> = [0], most_words: Positive }

pub fn Filter.new(most_words: Positive) -> Filter { Filter { most_words } }

// Empties it, and gives it the least power of two words that's at least `words`. With a word for
// each fingerprint, it lets through about one other in 400.
pub fn Filter.reset(edit self, words: Positive) {
  @words.clear()
  room.grow(edit @words, rounded(words), rounded(@most_words), 0)
}

pub fn Filter.byte_count(self) -> Int { 4 * @words.size }

// Returns what `byte_count` would be after a reset to this many words.
pub fn bytes_for(words: Positive) -> Int { 4 * rounded(words) }

fn rounded(words: Positive) -> Int { min(1 << u64(words - 1).bit_width(), max_words) }

inline fn marks_of(item: Fingerprint) -> u32 {
  u32(0x9).rotate_left(Int((item >> 26) & 31))
    | u32(0x1).rotate_left(Int((item >> 21) & 31))
    | u32(0x81).rotate_left(Int((item >> 16) & 31))
}

// Whether the item seems to be there.
pub spec fn Filter.holds(self, item: Fingerprint) -> Bool { is_marked(@words, item) }

spec fn is_marked(words: [u32], item: Fingerprint) -> Bool {
  opaque

  1 <= words.size <= max_words and (marks_of(item) & ~words[Int(item & u32(words.size - 1))]) == 0
}

spec fn keeps_marks(before: [u32], after: [u32]) -> Bool {
  after.size == before.size and every item: Fingerprint {
    if is_marked(before, item) { is_marked(after, item) }
  }
}

pub spec fn is_repeat(items: [Fingerprint], at: Int) -> Bool {
  0 <= at < items.size and any earlier in 0..at { items[earlier] == items[at] }
}

// Whether each position is above the one before it, and all are from `start` up to `end`.
pub spec fn are_in_order(positions: [u32], start: Int, end: Int) -> Bool {
  (every at in positions { start <= at < end }) and every j in 0..positions.size {
    every i in 0..j { positions[i] < positions[j] }
  }
}

pub spec fn lists(positions: [u32], wanted: Int) -> Bool {
  any at in positions { at == wanted }
}

pub fn Filter.add(edit self, items: [Fingerprint]) {
  claim every item in items { @holds(item) }
  claim every item: Fingerprint {
    if (old self).holds(item) { @holds(item) }
  }

  var hits = Hits {}, done = 0
  while done < items.size { done = add_some(edit @words, items, done, edit hits) }
}

// Adds the items, and sets `suspects` to the positions of those that seemed to be there already. It
// fails if they're more than `most`.
pub fn Filter.add_and_compare(
  edit self,
  items: [Fingerprint],
  edit suspects: List<u32>,
  most: Size,
) {
  claim if succeeds { are_in_order(suspects, 0, items.size) }
  claim if succeeds {
    every at in 0..items.size {
      if is_repeat(items, at) { lists(suspects, at) }
    }
  }

  var hits = Hits {}, done = 0
  suspects.clear()
  while done < items.size {
    invariant 0 <= done <= items.size and are_in_order(suspects, 0, done)

    done = add_some(edit @words, items, done, edit hits)
    hits.add_to(edit suspects, most)
  }
}

// Sets `found` to the positions of the items that seem to be there, and fails likewise.
pub fn Filter.look_up(self, items: [Fingerprint], edit found: List<u32>, most: Size) {
  claim if succeeds {
    every at, item in items {
      if @holds(item) { lists(found, at) }
    }
  }

  var hits = Hits {}, done = 0
  found.clear()
  while done < items.size {
    done = look_up_some(@words, items, done, edit hits)
    hits.add_to(edit found, most)
  }
}

pub fn Filter.has(self, item: Fingerprint) -> Bool {
  claim if @holds(item) { result }

  (marks_of(item) & ~@words[Int(item & u32(@words.size - 1))]) == 0
}

// The inner loops call nothing, so that they keep their registers. They go from `start` until this
// may not have room for another block, and return how far they got.
type Hits { positions: [u32; 2 * block] = [0; 2 * block], count: Size = 0 }

spec fn Hits.listed(self) -> [u32] { @positions[..min(@count, 2 * block)] }

fn Hits.add_to(self, edit positions: List<u32>, most: Size) {
  claim if succeeds { positions == old positions + @listed() }
  claim if succeeds {
    every at: Int {
      if lists(old positions, at) or lists(@listed(), at) { lists(positions, at) }
    }
  }

  if positions.size + @count > most { fail Full {} }
  positions.extend(@positions[..@count])
}

inline fn note(edit positions: [u32; 2 * block], edit count: Size, at: Int) {
  claim count == old count + 1 and count <= 2 * block
  claim positions[..count] == (old positions)[..old count] + [u32(at)]
  claim lists(positions[..count], at)
  claim every other: Int {
    if lists((old positions)[..old count], other) { lists(positions[..count], other) }
  }

  positions[count] = u32(at)
  count += 1
}

simd fn add_some(edit words: [u32], items: [Fingerprint], start: Size, edit hits: Hits) -> Size {
  require 1 <= words.size <= max_words
  proved require start <= items.size and every at in 0..start { is_marked(words, items[at]) }
  claim start <= result <= items.size and keeps_marks(old words, words)
  claim every at in 0..result { is_marked(words, items[at]) }
  claim every at in start..result {
    if is_repeat(items, at) { lists(hits.listed(), at) }
  }

  claim are_in_order(hits.listed(), start, result)

  last = u32(words.size - 1)
  var count: Size = 0
  spec var next = Int(start)
  end = each_with_marks(items, start, (at, item, marks) => {
    invariant start <= next <= items.size and count <= 2 * block and keeps_marks(old words, words)
    invariant every done in 0..next { is_marked(words, items[done]) }
    invariant every done in start..next {
      if is_repeat(items, done) { lists(hits.positions[..count], done) }
    }

    invariant are_in_order(hits.positions[..count], start, next)

    prove at == next and item == items[at] and marks == marks_of(item)
    if mark(edit words, last, item, marks) { note(edit hits.positions, edit count, at) }
    spec next += 1
    count
  })

  hits.count = count
  end
}

// Returns whether the marks were all there already.
inline fn mark(edit words: [u32], last: u32, item: Fingerprint, marks: u32) -> Bool {
  proved require words.size == last + 1, words.size <= max_words, marks == marks_of(item)
  claim result == is_marked(old words, item)
  claim is_marked(words, item) and keeps_marks(old words, words)

  before = words[Int(item & last)]
  after = before | marks
  prove every other: u32 {
    if (other & ~before) == 0 { (other & ~after) == 0 }
  }

  words[Int(item & last)] = after
  after == before
}

simd fn look_up_some(words: [u32], items: [Fingerprint], start: Size, edit hits: Hits) -> Size {
  require 1 <= words.size <= max_words
  proved require start <= items.size
  claim start <= result <= items.size
  claim every at in start..result {
    if is_marked(words, items[at]) { lists(hits.listed(), at) }
  }

  last = u32(words.size - 1)
  var count: Size = 0
  spec var next = Int(start)
  end = each_with_marks(items, start, (at, item, marks) => {
    invariant start <= next <= items.size and count <= 2 * block
    invariant every done in start..next {
      if is_marked(words, items[done]) { lists(hits.positions[..count], done) }
    }

    prove at == next and item == items[at] and marks == marks_of(item)
    if (marks & ~words[Int(item & last)]) == 0 { note(edit hits.positions, edit count, at) }
    spec next += 1
    count
  })

  hits.count = count
  end
}

// Passes on each item's position, the item and its marks. `visit` returns the hits so far.
inline fn each_with_marks(
  items: [Fingerprint],
  start: Size,
  visit: fn(Int, Fingerprint, u32) -> Size,
) -> Size {
  var at = start, count: Size = 0
  if at + block <= items.size {
    // Reading a mark just after its vector was stored is slow, so they're worked out a block ahead.
    var first = marks_from(items, at), second = marks_from(items, at + half)
    while at + block <= items.size and count <= block {
      invariant if at + block <= items.size {
        are_marks(first, items, at) and are_marks(second, items, at + half)
      }

      next = min(at + block, items.size - block)
      _ = visit_half(items, at, first, visit)
      first = marks_from(items, next)
      count = visit_half(items, at + half, second, visit)
      second = marks_from(items, next + half)
      at += block
    }
  }

  while at < items.size and count <= block {
    count = visit(at, items[at], marks_of(items[at]))
    at += 1
  }

  at
}

spec fn are_marks(marks: [u32; half], items: [Fingerprint], at: Int) -> Bool {
  0 <= at <= items.size - half and every k in 0..half { marks[k] == marks_of(items[at + k]) }
}

inline fn marks_from(items: [Fingerprint], at: Size) -> [u32; half] {
  claim are_marks(result, items, at)

  part = items[at..at + half]
  var marks = [u32(0); half]
  for k in 0..half { marks[k] = marks_of(part[k]) }
  marks
}

inline fn visit_half(
  items: [Fingerprint],
  at: Size,
  marks: [u32; half],
  visit: fn(Int, Fingerprint, u32) -> Size,
) -> Size {
  part = items[at..at + half]
  var count: Size = 0
  for k in 0..half { count = visit(at + k, part[k], marks[k]) }
  count
}

test "it has all that was added, and little else" {
  count = each(0, 1, 31, 32, 33, 1000)
  items = List.filled_by(count + 1000, n => fingerprint.of([u64(n * n * n)]))
  var filter = Filter(1000), early = List<u32>(), found = List<u32>(), repeated = List<u32>()
  filter.reset(1000)
  filter.add_and_compare(items[..count], edit early, count)
  filter.look_up(items, edit found, items.size)
  filter.add_and_compare(items[..count], edit repeated, count)
  expect repeated == List.filled_by(count, at => u32(at)) and found.starts_with(repeated)
  expect found.all(at => filter.has(items[at]))
  expect early.size < 10 and found.size < count + 10
}
