part of tails

proof fn magnitude_grows(low: Int, high: Int) {
  require 0 <= low <= high < 1 << 63
  claim 0 <= magnitude(low) <= magnitude(high)
}

pub proof fn Levels.follow_keys(self, low: Int, high: Int) {
  require low <= high
  claim @level_for(low) <= @level_for(high)

  if 0 <= low and high < 1 << 63 { magnitude_grows(low, high) }
}

spec fn are_in_order(terms: [Term]) -> Bool {
  every j in 0..terms.size {
    every i in 0..j { terms[i].base <= terms[j].base }
  }
}

spec fn is_grouped(groups: [Group], term: Term) -> Bool {
  any group in groups { group.key == term.class and group.value.has(term) }
}

spec fn is_source(
  sources: Map<Int, List<(u16, u16)>>,
  groups: [Group],
  modulus: Modulus,
  first: Int,
  second: Int,
) -> Bool {
  0 <= first < groups.size
    and 0 <= second < groups.size
    and sources.get((groups[first].key + groups[second].key) % modulus) is some(pairs)
    and any pair in pairs { pair.0 == first and pair.1 == second }
}

spec fn has_entry(entries: [Entry], top: Term, other: Term, levels: Levels) -> Bool {
  other.base > top.base or any entry in entries {
    entry.fingerprint == fingerprint.add(top.fingerprint, other.fingerprint)
      and entry.top == top.base
      and entry.level == levels.level_for(top.key + other.key)
  }
}

spec fn has_entries(entries: [Entry], larger: [Term], smaller: [Term], levels: Levels) -> Bool {
  every top in larger {
    every other in smaller { has_entry(entries, top, other, levels) }
  }
}

spec fn has_tails_of(
  tails: Tails,
  groups: [Group],
  levels: Levels,
  first: Int,
  second: Int,
) -> Bool {
  0 <= first < groups.size and 0 <= second < groups.size and every top in groups[first].value {
    every other in groups[second].value {
      other.base > top.base
        or tails.has(
          levels.level_for(top.key + other.key),
          fingerprint.add(top.fingerprint, other.fingerprint),
          top.base,
        )
    }
  }
}

spec fn below(entries: [Entry], level: Int) -> Int { entries.count(entry => entry.level < level) }
spec fn on(entries: [Entry], level: Int) -> Int { entries.count(entry => entry.level == level) }

// Where the counting sort puts this entry.
spec fn place(entries: [Entry], at: Int) -> Int {
  entry = entries.get(at) else return -1
  below(entries, entry.level) + on(entries[..at], entry.level)
}

proof fn place_is_on_level(entries: [Entry], at: Int) {
  require 0 <= at < entries.size
  claim below(entries, entries[at].level)
    <= place(entries, at)
    < below(entries, entries[at].level + 1)
}

proof fn places_differ(entries: [Entry], earlier: Int, later: Int) {
  require 0 <= earlier < later < entries.size
  claim place(entries, earlier) != place(entries, later)

  place_is_on_level(entries, earlier)
}

pub proof fn Levels.keys_grow(self, low: Int, high: Int) {
  require 0 <= low <= high
  claim 0 <= @key_for(low) <= @key_for(high)
}

pub proof fn Levels.keys_add_up(self, a: Int, b: Int) {
  require a >= 0, b >= 0
  claim @key_for(a + b) - 1 <= @key_for(a) + @key_for(b) <= @key_for(a + b)
}
