// The ways to write one sum, when they've overflowed a window's lists.
//
// A window spends most of its memory on telling many sums apart, and gives each worker a share. One
// sum needs none of that. Its ways come out of the walk in order, so only their bases are stored.
import big { Nat }
import ./budget { Capacity }
import ./draft
import ./order
import ./packed { Packed }
import ./pairs { Pairs }
import ./powers { Powers }
import ./question { Positive, Question }
import ./room { Full }
import ./sums { Walk, Window }

// The ways of one side. With no parts, they aren't stored, and are listed again each time.
pub type Crowd { terms: Positive, parts: List<Part>? }

// What one core listed, in order. It goes on counting ways once its rows have no room for them.
type Part { rows: Packed, room: Size, count: Size = 0 }

// Returns a crowd for each of the question's term counts. It fails only if they have more bases in
// all than the budget holds.
pub fn stored(
  question: Question,
  powers: Powers,
  pairs: Pairs?,
  window: Window,
  capacity: Capacity,
) -> List<Crowd> {
  var crowds = List<Crowd>(), spare_bases = capacity.crowd_bases
  for terms in question.term_counts() {
    most = spare_bases / terms
    even_shares: List<Size> = List.filled(capacity.workers, most / capacity.workers)
    var parts = list_parts(powers, pairs, window, terms, even_shares, most)

    // Remainders can leave one core with nearly all of the ways.
    if parts.any(part => part.count > part.room) {
      counts = parts.map(part => part.count)
      parts.clear()
      parts = list_parts(powers, pairs, window, terms, counts, most)
    }

    spare_bases -= terms * parts.sum(part => part.count)
    crowds.push(Crowd { terms, parts })
  }

  crowds
}

// Returns crowds that take no memory, and are listed on one core.
pub fn unstored(question: Question) -> List<Crowd> {
  question.term_counts().map(terms => Crowd { terms, parts: none })
}

// Fails if the parts count more than `most` ways in all.
fn list_parts(
  powers: Powers,
  pairs: Pairs?,
  window: Window,
  terms: Positive,
  rooms: [Size],
  most: Size,
) -> List<Part> {
  var parts = rooms.map(room => Part { rows: Packed.transient(powers.limit), room })
  parts.parallel_each((number, edit part) => {
    // The parts share cache lines, so this one is filled elsewhere.
    var filled = replace(edit part, Part { rows: Packed(powers.limit, 0), room: 0 })
    walk = Walk { terms, top: powers.limit, parts: rooms.size, part: number }
    list_ways(powers, pairs, walk, window, way => filled.add(way, most))
    part = filled
  })

  if parts.sum(part => part.count) > most { fail Full {} }
  parts
}

fn list_ways<E>(
  powers: Powers,
  pairs: Pairs?,
  walk: Walk,
  window: Window,
  visit: fn([Positive]) fails E,
) {
  if walk.terms > 2 and pairs is some(table) {
    table.each_way(powers, walk, window, visit)
  } else {
    walk.each_way(powers, window, visit)
  }
}

fn Part.add(edit self, way: [Positive], most: Size) {
  if @count == most { fail Full {} }
  @count += 1
  if @count > @room { return }
  for base in way { @rows.push(base) }
}

// Sets `way` to the one in this row, or empties it if there are no more.
fn Part.put_way(self, row: Int, terms: Positive, edit way: List<Positive>) {
  way.clear()
  if row == @count { return }
  for at in row * terms..(row + 1) * terms { way.push(@rows.get(at)) }
}

// Passes on each way, in descending order of their larger bases.
pub fn Crowd.each_way<E>(
  self,
  powers: Powers,
  pairs: Pairs?,
  window: Window,
  visit: fn([Positive]) fails E,
) {
  some(parts) = @parts
    else return list_ways(powers, pairs, Walk { terms: @terms, top: powers.limit }, window, visit)

  var rows = List.filled(parts.size, 0), heads = List.filled(parts.size, List<Positive>())
  for at, part in parts { part.put_way(0, @terms, edit heads[at]) }
  for _ in 0..parts.sum(part => part.count) {
    var first = 0
    for at in 1..heads.size {
      if heads[first].is_empty() or order.has_larger_bases(heads[at], heads[first]) { first = at }
    }

    visit(heads[first])
    rows[first] += 1
    parts[first].put_way(rows[first], @terms, edit heads[first])
  }
}

data Enough {}

// Whether each crowd has a way, and they have `least_ways` in all. It stops counting as soon as it
// can, since there may be far too many to wait for.
pub fn have_enough_ways(
  crowds: [Crowd],
  powers: Powers,
  pairs: Pairs?,
  window: Window,
  least_ways: Nat,
) -> Bool {
  var count: Size = 0
  for crowd in crowds {
    count_before = count
    crowd.each_way(powers, pairs, window, _ => {
      count += 1
      if draft.is_enough(count, least_ways) { fail Enough {} }
    }) catch Enough {} {}

    if count == count_before { return false }
  }

  draft.is_enough(count, least_ways)
}
