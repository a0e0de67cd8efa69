// The lists that a window fills are kept for the next, and each has a limit from the budget.

// There was no room for something. The search then tries a narrower range of sums.
pub data Full {}

const small_size = 4096

// Grows a list that will never need more than `most` items. Once it isn't small, it reserves them
// all. Those take no memory until they're used, while each block that it outgrew would stay behind.
pub fn grow<T: Plain>(edit items: List<T>, size: Int, most: Int, item: T) {
  if size > small_size { items.reserve_exact(most - items.size) }
  items.grow_to(size, item)
}

pub fn resize<T: Plain>(edit items: List<T>, size: Int, most: Int, item: T) {
  items.truncate(size)
  grow(edit items, size, most, item)
}

test "resizing keeps the items that still fit" {
  var items: List<Int> = [1, 2]
  size = each(1, 3, small_size + 1)
  resize(edit items, size, 2 * small_size, 7)
  expect items == List.filled_by(size, at => if at < 2 { at + 1 } else { 7 })
}
