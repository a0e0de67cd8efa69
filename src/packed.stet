// A list of bases, each of which takes only as many bytes as the limit does.
import ./question { Positive }
import ./room

// A base is read and written as a whole word, so the last one has this much after it.
const padding = 8
const growth = 256

pub type Packed {
  pub readonly size: Size = 0,
  item_bytes: Int,
  mask: u64,
  most: Size,
  bytes: List<u8> = [],
}

pub fn item_bytes(limit: Positive) -> Int { u64(limit).bit_width().ceil_div(8) }

// Makes a list for up to `most` numbers from 0 to `limit`.
pub fn Packed.new(limit: Positive, most: Size) -> Packed {
  Packed {
    most,
    item_bytes: item_bytes(limit),
    mask: u64.max_value() >> (64 - 8 * item_bytes(limit)),
  }
}

pub fn Packed.clear(edit self) { @size = 0 }

pub inline fn Packed.push(edit self, number: Int) {
  require u64(number) <= @mask

  at = @size * @item_bytes
  if at + padding > @bytes.size {
    room.grow(edit @bytes, at + growth, @most * @item_bytes + growth, 0)
  }

  @bytes.store_le64(at, u64(number))
  @size += 1
}

pub inline fn Packed.get(self, at: Int) -> Int {
  require 0 <= at < @size

  Int(@bytes.load_le64(at * @item_bytes) & @mask)
}

test "numbers of any size are read back" (limit: Positive, shift: u8, choices: List<u64>) {
  top = max(limit >> (shift % 63), 1)
  numbers = [top, 0] + choices.map(choice => Int(choice % u64(top))) + [top]
  var packed = Packed(top, numbers.size)
  packed.push(top)
  packed.clear()
  for number in numbers { packed.push(number) }
  expect List.filled_by(packed.size, at => packed.get(at)) == numbers
}
