part of sieve

spec fn keeps(before: [u32], after: [u32]) -> Bool {
  every at in before { after.has(at) }
}

// Whether the positions have the item at `at`, if the one at `later` repeats it, and have that one
// too if it's the next that does.
spec fn has_pair(positions: [u32], items: [Fingerprint], at: Int, later: Int) -> Bool {
  if 0 <= at < later < items.size and items[at] == items[later] {
    lists(positions, at)
      and (lists(positions, later) or any between in at + 1..later { items[between] == items[at] })
  }
}

spec fn is_paired(positions: [u32], items: [Fingerprint], later: Int) -> Bool {
  every at in 0..later { has_pair(positions, items, at, later) }
}

spec fn is_settled(positions: [u32], items: [Fingerprint], suspects: [u32], at: Int) -> Bool {
  every later in suspects { has_pair(positions, items, at, later) }
}

proof fn pairs_cover_repeats(positions: [u32], items: [Fingerprint], suspects: [u32]) {
  require every later in suspects { is_paired(positions, items, later) }
  require every at in 0..items.size {
    if is_repeat(items, at) { lists(suspects, at) }
  }

  claim has_repeats(positions, items)

  prove every later in 0..items.size {
    every at in 0..later {
      if items[at] == items[later] { lists(positions, at) and lists(positions, later) }
    }
  } by {
    prove is_repeat(items, later) and is_paired(positions, items, later)
    prove has_pair(positions, items, at, later)
    nearest = items[..later].find_last_where(item => item == items[later]) else at
    prove has_pair(positions, items, nearest, later)
  }
}

// In sorted candidates, if two with one fingerprint match, then so do the first and the last.
proof fn ends_decide(
  candidates: [Candidate],
  start: Int,
  end: Int,
  i: Int,
  j: Int,
  across_lists: Bool,
) {
  require candidates.is_sorted(), 0 <= start <= i < end <= candidates.size, 0 <= j < candidates.size
  require item_of(candidates[start]) == item_of(candidates[end - 1])
  require start == 0 or item_of(candidates[start - 1]) != item_of(candidates[start])
  require end == candidates.size or item_of(candidates[end]) != item_of(candidates[start])
  claim if is_match(candidates[i], candidates[j], across_lists) {
    is_match(candidates[start], candidates[end - 1], across_lists)
  }

  prove candidates[start] <= candidates[i] <= candidates[end - 1]

  if j < start {
    prove candidates[j] <= candidates[start - 1] <= candidates[start]
  } else if j >= end {
    prove candidates[end - 1] <= candidates[end] <= candidates[j]
  } else {
    prove candidates[start] <= candidates[j] <= candidates[end - 1]
  }
}

spec fn SuspectTable.fits(self, item: Fingerprint) -> Bool { misfit(@agreed, @bits, item) == 0 }

spec fn SuspectTable.has(self, item: Fingerprint, number: Int) -> Bool {
  @fits(item) and has_bit(@members[slot_of(item)], number)
}

spec fn SuspectTable.has_all(self, items: [Fingerprint], suspects: [u32]) -> Bool {
  every number, at in suspects { at < items.size and @has(items[at], number) }
}

proof fn still_fits(agreed: u32, bits: u32, added: u32, item: u32) {
  claim if ((item & agreed) ^ bits) == 0 {
    ((item & (agreed & ~(bits ^ added))) ^ (added & (agreed & ~(bits ^ added)))) == 0
  }
}

proof fn gains_bit(members: u32, added: Int, number: Int) {
  require 0 <= added < 32, 0 <= number < 32
  claim has_bit(members | (u32(1) <<% added), number)
    == (has_bit(members, number) or number == added)
  claim if has_bit(members, number) { members != 0 }
}
