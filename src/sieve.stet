// Finds the few fingerprints that repeat among millions.
//
// One large hash table would miss the cache for every sum. So fingerprints are first dealt into
// buckets by their top bits, and each bucket is then thinned with a bitmap that fits in the cache.
import ./fingerprint { Fingerprint }
import ./question { Positive }

// There was no room for something. The search then tries a narrower range of sums.
pub data Full {}

const preferred_bucket_size = 8192
const max_bucket_bits = 10  // Writing to more buckets at once would miss the cache.
const marks_per_fingerprint = 16

// Use it in rounds: `clear`, `add_run` any number of times, `keep_repeats` or `keep_all`, and then
// ask `has`.
pub type Sieve {
  slots: List<u64>,
  bucket_size: Int,
  bucket_shift: Int,
  ends: List<Int>,  // each bucket's first free slot
  marks: List<u64>,
  mark_mask: u64 = 0,
  kept_count: Int = 0,  // The kept fingerprints are sorted, at the start of the slots.
}

pub fn Sieve.new(capacity: Positive) -> Sieve {
  bucket_bits = min(u64(capacity / (2 * preferred_bucket_size)).bit_width(), max_bucket_bits)
  bucket_size = capacity >> bucket_bits
  Sieve {
    slots: List.filled(bucket_size << bucket_bits, 0),
    bucket_size,
    bucket_shift: fingerprint.bits - bucket_bits,
    ends: List.filled_by(1 << bucket_bits, bucket => bucket * bucket_size),
    marks: List.filled(2 * mark_words(bucket_size), 0),
  }
}

// Returns how many fingerprints a sieve of this size can hold. Its bitmaps are sized for one
// bucket, so they take up to half of a small sieve and little of a large one.
pub fn Sieve.capacity_within(bytes: F64) -> Positive {
  require bytes >= 1024.0

  slot_bytes = max(0.49 * bytes - 64.0, 0.99 * bytes - F64(32 * preferred_bucket_size))
  (slot_bytes / 8.0).to_int() else panic("a budget fits in an Int")
}

// Returns the size of a bitmap for this many fingerprints, which is a power of two.
fn mark_words(count: Int) -> Int { 1 << u64(count * marks_per_fingerprint / 64).bit_width() }

pub fn Sieve.clear(edit self) {
  for bucket, edit end in @ends { end = bucket * @bucket_size }
}

// Adds the fingerprint of `start` plus each of `terms`.
pub fn Sieve.add_run(edit self, start: Fingerprint, terms: [Fingerprint]) {
  for term in terms {
    total = fingerprint.add(start, term)
    bucket = Int(total >> @bucket_shift)
    end = @ends[bucket]
    if end == (bucket + 1) * @bucket_size { fail Full {} }
    @slots[end] = total
    @slots.prefetch(end + 16)  // There are too many buckets for the processor to follow.
    @ends[bucket] = end + 1
  }
}

// Returns how full the fullest bucket is, from 0 to 1.
pub fn Sieve.load(self) -> F64 {
  var most = 0
  for bucket, end in @ends { most = max(most, end - bucket * @bucket_size) }
  F64(most) / F64(@bucket_size)
}

// Keeps the fingerprints that were added more than once.
pub fn Sieve.keep_repeats(edit self) {
  @kept_count = 0
  for bucket in 0..@ends.size {
    start = bucket * @bucket_size
    var end = @ends[bucket]
    for shift in [0, 26] {
      end = start + thin(edit @slots[start..end], edit @marks, shift)
    }

    @slots[start..end].sort()
    var previous: u64? = none
    for at in start..end - 1 {
      slot = @slots[at]
      if slot == @slots[at + 1] and previous != slot { @keep(slot) }
      previous = slot
    }
  }

  @mark_kept()
}

// Keeps every fingerprint that was added.
pub fn Sieve.keep_all(edit self) {
  @kept_count = 0
  for bucket in 0..@ends.size {
    start = bucket * @bucket_size
    @slots[start..@ends[bucket]].sort()
    for at in start..@ends[bucket] { @keep(@slots[at]) }
  }

  @mark_kept()
}

// This never overwrites a slot that's still to be read, since each one is kept at most once.
fn Sieve.keep(edit self, slot: u64) {
  @slots[@kept_count] = slot
  @kept_count += 1
}

// Moves the slots that share a mark with another to the front, and returns how many they are. A
// slot's mark is chosen by its bits from `shift` up, so those include every repeat.
fn thin(edit slots: [u64], edit marks: [u64], shift: Int) -> Int {
  words = mark_words(slots.size)
  mask = u64(words - 1)

  // Each word of marks that were seen once is followed by a word of those that were seen again.
  marks[..2 * words].fill(0)
  for slot in slots {
    mark = slot >> shift
    at = 2 * Int((mark >> 6) & mask)
    bit = u64(1) << (mark & 63)
    marks[at + 1] |= marks[at] & bit
    marks[at] |= bit
  }

  var count = 0
  for from in 0..slots.size {
    slot = slots[from]
    mark = slot >> shift
    slots[count] = slot
    count += Int((marks[2 * Int((mark >> 6) & mask) + 1] >> (mark & 63)) & 1)
  }

  count
}

// Marks the kept fingerprints, so that `has` can turn most others away without a search.
fn Sieve.mark_kept(edit self) {
  words = min(mark_words(16 * @kept_count), @marks.size)
  @mark_mask = u64(words - 1)
  @marks[..words].fill(0)
  for slot in @slots[..@kept_count] {
    @marks[Int((slot >> 6) & @mark_mask)] |= u64(1) << (slot & 63)
  }
}

pub fn Sieve.is_empty(self) -> Bool { @kept_count == 0 }

pub inline fn Sieve.has(self, wanted: Fingerprint) -> Bool {
  is_marked = (@marks[Int((wanted >> 6) & @mark_mask)] >> (wanted & 63)) & 1 == 1
  is_marked and @was_kept(wanted)
}

fn Sieve.was_kept(self, wanted: Fingerprint) -> Bool {
  kept = @slots[..@kept_count]
  kept.get(kept.partition_point(slot => slot < wanted)) == wanted
}
