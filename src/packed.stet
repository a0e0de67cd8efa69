// A list of bases, each of which takes only as many bytes as the limit does.
import ./question { Positive }
import ./room

// A base is read and written as a whole word, so the last one has this much after it.
const padding = 8
const growth = 256

pub type Packed {
  pub readonly size: Size = 0,
  item_bytes: Int,
  mask: u64,
  most: Size,
  bytes: List<u8> = [],
  pub readonly items: ProofOnly<List<Int>> = proof_only([]),
}
  claim 1 <= @item_bytes <= 8 and @mask == (1 << (8 * @item_bytes)) - 1 and @items.size == @size
  claim every at, item in @items { is_stored(@bytes, at * @item_bytes, @mask, item) }

spec fn is_stored(bytes: [u8], start: Int, mask: u64, item: Int) -> Bool {
  opaque

  0 <= start <= bytes.size - padding and (bytes.load_le64(start) & mask) == item
}

// Writing the next number changes only the bytes that the mask leaves out.
proof fn stays_stored(
  before: [u8],
  after: [u8],
  item_bytes: Int,
  mask: u64,
  at: Int,
  size: Int,
  item: Int,
) {
  require 1 <= item_bytes <= 8, mask == (1 << (8 * item_bytes)) - 1, 0 <= at < size
  require is_stored(before, at * item_bytes, mask, item), before.size <= after.size
  require every k in 0..min(size * item_bytes, before.size) { after[k] == before[k] }
  claim is_stored(after, at * item_bytes, mask, item)

  start = at * item_bytes
  prove every k in start..start + item_bytes { after[k] == before[k] }
  prove (after.load_le64(start) & mask) == (before.load_le64(start) & mask)
}

pub fn item_bytes(limit: Positive) -> Int { u64(limit).bit_width().ceil_div(8) }

// Makes a list for up to `most` numbers from 0 to `limit`.
pub fn Packed.new(limit: Positive, most: Size) -> Packed {
  claim result.items.size == 0

  Packed {
    most,
    item_bytes: item_bytes(limit),
    mask: u64.max_value() >> (64 - 8 * item_bytes(limit)),
  }
}

// Makes a list that takes the place of freed ones, and leaves no memory behind. It reserves no
// further ahead than that needs, since a budget may be more than the machine has.
pub fn Packed.transient(limit: Positive) -> Packed {
  var packed = Packed(limit, 0)
  packed.bytes.reserve_exact(room.unkept_bytes)
  packed
}

pub fn Packed.clear(edit self) {
  claim @items.size == 0

  (@size, @items) = (0, proof_only([]))
}

pub inline fn Packed.push(edit self, number: Int) {
  require u64(number) <= @mask
  claim @items == old @items + [number]

  at = @size * @item_bytes
  if at + padding > @bytes.size {
    room.grow(edit @bytes, at + growth, @most * @item_bytes + growth, 0)
  }

  @bytes.store_le64(at, u64(number))
  prove every done in 0..@size { is_stored(@bytes, done * @item_bytes, @mask, @items[done]) } by {
    stays_stored(old @bytes, @bytes, @item_bytes, @mask, done, @size, @items[done])
  }

  @size += 1
  @items = proof_only(@items + [number])
}

pub inline fn Packed.get(self, at: Int) -> Int {
  require 0 <= at < @size
  claim result == @items[at]

  Int(@bytes.load_le64(at * @item_bytes) & @mask)
}

test "numbers of any size are read back" (limit: Positive, shift: u8, choices: List<u64>) {
  top = max(limit >> (shift % 63), 1)
  numbers = [top, 0] + choices.map(choice => Int(choice % u64(top))) + [top]
  var packed = Packed(top, numbers.size)
  packed.push(top)
  packed.clear()
  for number in numbers { packed.push(number) }
  expect List.filled_by(packed.size, at => packed.get(at)) == numbers
}
