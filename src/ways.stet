// The ways to write a sum that one worker has picked out of a window, in no order.
import ./packed { Packed }
import ./powers { Powers }
import ./question { Positive, Question }
import ./room { Full }
import ./sums { Window }
import ./wide

const key_bits = 62

pub type Ways {
  // A key is the top bits of a sum, so a smaller key means a smaller sum.
  pub readonly keys: List<Int> = [],
  dropped_bits: Int = 0,

  // Each row goes from the smallest base up, and the shorter side's start with zeros.
  rows: Packed,
  row_size: Positive,
  capacity: Size,               // in any window
  pub readonly most: Size = 0,  // in this one
  sum: List<u64> = [],
}

pub fn Ways.new(question: Question, capacity: Size) -> Ways {
  Ways {
    capacity,
    rows: Packed(question.limit, capacity * question.most_terms()),
    row_size: question.most_terms(),
  }
}

// Empties the list, to take up to `most` ways from this window.
pub fn Ways.reset(edit self, window: Window, most: Size) {
  @keys.clear()
  @rows.clear()
  @dropped_bits = max(wide.bit_width(window.last) - key_bits, 0)
  @most = most
  @sum.grow_to(window.last.size, 0)
}

pub fn Ways.key_of(self, sum: [u64]) -> Int { Int(wide.word_from(sum, @dropped_bits)) }

pub fn Ways.add(edit self, powers: Powers, bases: [Positive]) {
  if @keys.size == @most { fail Full {} }
  powers.add_up(bases, edit @sum)
  room.grow(edit @keys, @keys.size + 1, @capacity, @key_of(@sum))
  for _ in bases.size..@row_size { @rows.push(0) }
  for base in bases { @rows.push(base) }
}

// Sets `bases` to those of one way, from the smallest up.
pub inline fn Ways.put_bases(self, row: Int, edit bases: List<Positive>) {
  bases.clear()
  for at in row * @row_size..(row + 1) * @row_size {
    if Positive.of(@rows.get(at)) is some(base) { bases.push(base) }
  }
}
