// The ways to write a sum that one worker has picked out of a window, in no order.
import ./packed { Packed }
import ./powers { Powers }
import ./question { Exponent, Positive, Question, power_sum }
import ./room { Full }
import ./sums { Window }
import ./wide

const key_bits = 62

pub type Ways {
  // A key is the top bits of a sum, so a smaller key means a smaller sum.
  pub readonly keys: List<Int> = [],
  dropped_bits: Int = 0,

  // Each row goes from the smallest base up, and the shorter side's start with zeros.
  rows: Packed,
  row_size: Positive,
  capacity: Size,               // in any window
  pub readonly most: Size = 0,  // in this one
  sum: List<u64> = [],
  pub readonly exponent: Exponent,
  pub readonly listed: ProofOnly<List<List<Positive>>> = proof_only([]),
}
  claim @dropped_bits >= 0
    and @keys.size == @listed.size
    and @rows.items.size == @listed.size * @row_size
  claim every row, bases in @listed { is_row(@rows.items, @row_size, row, bases) }
  claim every row, bases in @listed {
    @keys[row] == key(power_sum(bases, @exponent), @dropped_bits)
  }

spec fn is_row(items: [Int], row_size: Int, row: Int, bases: [Positive]) -> Bool {
  opaque

  (start, end) = (row * row_size, (row + 1) * row_size)
  0 <= start <= end - bases.size
    and end <= items.size
    and (every at in start..end - bases.size { items[at] == 0 })
    and every at in end - bases.size..end { items[at] == bases[at - (end - bases.size)] }
}

spec fn key(sum: Int, dropped_bits: Int) -> Int { sum / (1 << max(dropped_bits, 0)) % (1 << 64) }

// Whether its keys are in the order of their sums, up to this one.
pub spec fn Ways.has_keys_up_to(self, sum: Int) -> Bool {
  sum < 1 << (max(@dropped_bits, 0) + key_bits)
}

pub spec fn Ways.key_for(self, sum: Int) -> Int { key(sum, @dropped_bits) }

pub proof fn Ways.keys_follow_sums(self, low: Int, high: Int) {
  require 0 <= low <= high, @has_keys_up_to(high)
  claim @key_for(low) <= @key_for(high)

  quotient_bound(high, 1 << @dropped_bits, 1 << key_bits)
}

pub fn Ways.new(question: Question, capacity: Size) -> Ways {
  Ways {
    exponent: question.exponent,
    capacity,
    rows: Packed(question.limit, capacity * question.most_terms()),
    row_size: question.most_terms(),
  }
}

// Empties the list, to take up to `most` ways from this window.
pub fn Ways.reset(edit self, window: Window, most: Size) {
  claim @listed.size == 0 and @has_keys_up_to(wide.value(window.last))

  @keys.clear()
  @listed = proof_only([])
  @rows.clear()
  @dropped_bits = max(wide.bit_width(window.last) - key_bits, 0)
  @most = most
  @sum.grow_to(window.last.size, 0)
}

pub fn Ways.key_of(self, sum: [u64]) -> Int {
  claim result == @key_for(wide.value(sum))

  Int(wide.word_from(sum, @dropped_bits))
}

pub fn Ways.add(edit self, powers: Powers, bases: [Positive]) {
  require bases.size <= @row_size, powers.exponent == @exponent
  claim @listed == if succeeds { old @listed + [bases] } else { old @listed }

  if @keys.size == @most { fail Full {} }
  powers.add_up(bases, edit @sum)
  room.grow(edit @keys, @keys.size + 1, @capacity, @key_of(@sum))
  add_row(edit @rows, @row_size, bases)

  @listed = proof_only(@listed + [bases])
}

inline fn add_row(edit rows: Packed, row_size: Positive, bases: [Positive]) {
  require bases.size <= row_size
  spec start = (old rows).items.size
  spec zeros = row_size - bases.size
  claim rows.items.size == start + row_size and (old rows).items.is_prefix_of(rows.items)
  claim every at in start..start + zeros { rows.items[at] == 0 }
  claim every at in start + zeros..start + row_size {
    rows.items[at] == bases[at - (start + zeros)]
  }

  for done in 0..row_size - bases.size {
    invariant every at in start..start + done { rows.items[at] == 0 }

    rows.push(0)
  }

  for done, base in bases {
    invariant rows.items.size == start + zeros + done and (old rows).items.is_prefix_of(rows.items)
    invariant every at in start + zeros..rows.items.size {
      rows.items[at] == bases[at - (start + zeros)]
    }

    rows.push(base)
  }
}

// Sets `bases` to those of one way, from the smallest up.
pub inline fn Ways.put_bases(self, row: Int, edit bases: List<Positive>) {
  claim if 0 <= row < @listed.size { bases == @listed[row] }

  bases.clear()
  spec is_listed = 0 <= row < @listed.size
  spec way = @listed.get(row) else []
  for at in row * @row_size..(row + 1) * @row_size {
    invariant if is_listed {
      bases == way[..max(at - ((row + 1) * @row_size - way.size), 0)]
    }

    if Positive.of(@rows.get(at)) is some(base) { bases.push(base) }
  }
}
