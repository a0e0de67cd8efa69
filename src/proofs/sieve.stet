part of sieve

spec fn keeps(before: [u32], after: [u32]) -> Bool {
  every at in before { after.has(at) }
}

// Whether the positions have the item at `at`, if the one at `later` repeats it, and have that one
// too if it's the next that does.
spec fn has_pair(positions: [u32], items: [Fingerprint], at: Int, later: Int) -> Bool {
  if 0 <= at < later < items.size and items[at] == items[later] {
    lists(positions, at)
      and (lists(positions, later) or any between in at + 1..later { items[between] == items[at] })
  }
}

spec fn is_paired(positions: [u32], items: [Fingerprint], later: Int) -> Bool {
  every at in 0..later { has_pair(positions, items, at, later) }
}

spec fn is_settled(positions: [u32], items: [Fingerprint], suspects: [u32], at: Int) -> Bool {
  every later in suspects { has_pair(positions, items, at, later) }
}

proof fn pairs_cover_repeats(positions: [u32], items: [Fingerprint], suspects: [u32]) {
  require every later in suspects { is_paired(positions, items, later) }
  require every at in 0..items.size {
    if is_repeat(items, at) { lists(suspects, at) }
  }

  claim has_repeats(positions, items)
}

spec fn SuspectTable.fits(self, item: Fingerprint) -> Bool { misfit(@agreed, @bits, item) == 0 }

spec fn SuspectTable.has(self, item: Fingerprint, number: Int) -> Bool {
  @fits(item) and has_bit(@members[slot_of(item)], number)
}

spec fn SuspectTable.has_all(self, items: [Fingerprint], suspects: [u32]) -> Bool {
  every number, at in suspects { at < items.size and @has(items[at], number) }
}

proof fn still_fits(agreed: u32, bits: u32, added: u32, item: u32) {
  claim if ((item & agreed) ^ bits) == 0 {
    ((item & (agreed & ~(bits ^ added))) ^ (added & (agreed & ~(bits ^ added)))) == 0
  }
}
