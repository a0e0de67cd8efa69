// The lists that a window fills are kept for the next, and each has a limit from the budget.
import net
import runtime
import tasks

// There was no room for something. The search then tries a narrower range of sums.
pub data Full {}

const small_size = 4096

// A far larger block may be given huge pages, which take 2 MB each however little is used.
const medium_size = 1 << 20
const far_larger = 8

// The allocator keeps freed blocks for the thread that freed them, but never one this large.
// Reserving one makes it give back those that it has kept, and one grows without being copied.
pub const unkept_bytes = 64 << 20
const largest_kept_bytes = 30 << 20

// Has the allocator give back what has been freed, if the process takes more than `most_bytes`.
pub fn give_back(most_bytes: Size) {
  if not is_above(:resident, most_bytes) { return }

  // It ignores a few megabytes, unless they're joined by the first of these blocks.
  for bytes in [largest_kept_bytes, unkept_bytes] {
    var block = List<u8>()
    block.reserve_exact(bytes)
  }

  // That's usually enough. If not, it gives back the rest in a second or two.
  tasks.limit_waits(5s, () => {
    while is_above(:resident, most_bytes) and is_above(:memory_idle, 1 << 20) {
      if tasks.sleep(5ms) is not :woke { break }
    }
  })
}

fn is_above(metric: net.Metric, bytes: Int) -> Bool {
  runtime.read(metric) is some(measured) and measured > bytes
}

// Grows a list that will never need more than `most` items. Once it isn't small, it reserves far
// ahead. That takes no memory until it's used, while each small block that it outgrew would stay
// behind. But `most` may be more than the machine has, so it stops at a block that needs no
// copying.
pub fn grow<T: Plain>(edit items: List<T>, size: Int, most: Int, item: T) {
  claim items.size == max(size, (old items).size)
    and identical(items[..(old items).size], old items)
  claim every at in (old items).size..items.size { identical(items[at], item) }

  if size > max(items.size, small_size) {
    is_medium = size <= medium_size and far_larger * medium_size <= most
    ahead = if is_medium { medium_size } else { min(most, unkept_bytes) }
    items.reserve_exact(ahead - items.size)
  }

  items.grow_to(size, item)
}

pub fn resize<T: Plain>(edit items: List<T>, size: Int, most: Int, item: T) {
  items.truncate(size)
  grow(edit items, size, most, item)
}

// Returns how much of `bytes` lists can fill, allowing for the medium blocks that they outgrow.
pub fn usable(bytes: F64) -> F64 {
  max(min(bytes, F64(far_larger * medium_size)), bytes * F64(far_larger) / F64(far_larger + 1))
}

test "resizing keeps the items that still fit" {
  var items: List<Int> = [1, 2]
  size = each(1, 3, small_size + 1)
  resize(edit items, size, 2 * small_size, 7)
  expect items == List.filled_by(size, at => if at < 2 { at + 1 } else { 7 })
}

test "a list that has outgrown its medium block can be asked for less" {
  var items = List<u8>()
  for size in [medium_size, medium_size + 1, medium_size] {
    grow(edit items, size, far_larger * medium_size, 0)
  }

  expect items.size == medium_size + 1
}
