// The ways to write one sum, when they've overflowed a window's lists.
//
// A window spends most of its memory on telling many sums apart, and gives each worker a share. One
// sum needs none of that. Its ways come out of the walk in order, so only their bases are stored.
import big { Nat }
import ./budget { Capacity }
import ./draft
import ./order
import ./packed { Packed }
import ./pairs { Pairs }
import ./piece { Piece }
import ./powers { Powers }
import ./question { Positive, Question }
import ./room { Full }
import ./sums { Walk, Window }

// The window of one sum, and the tables to list its ways from.
pub data Source { powers: read Powers, pairs: read Pairs?, window: read Window }

// The ways of one side. With no parts, they aren't stored, and are listed again each time.
pub type Crowd { source: Source, terms: Positive, parts: List<Part>? }

// What one core listed, in order. It goes on counting ways once its rows have no room for them.
type Part { rows: Packed, room: Size, count: Size = 0 }

// Returns a crowd for each of the question's term counts. It fails only if they have more bases in
// all than the budget holds.
pub fn stored(question: Question, source: Source, capacity: Capacity) -> List<Crowd> {
  var crowds = List<Crowd>(), spare_bases = capacity.crowd_bases
  for terms in question.term_counts() {
    most = spare_bases / terms
    even_shares: List<Size> = List.filled(capacity.workers, most / capacity.workers)
    var parts = list_parts(source, terms, even_shares, most)

    // Remainders can leave one core with nearly all of the ways.
    if parts.any(part => part.count > part.room) {
      counts = parts.map(part => part.count)
      parts.clear()
      parts = list_parts(source, terms, counts, most)
    }

    spare_bases -= terms * parts.sum(part => part.count)
    crowds.push(Crowd { source, terms, parts })
  }

  crowds
}

// Returns crowds that take no memory, and are listed on one core.
pub fn unstored(question: Question, source: Source) -> List<Crowd> {
  question.term_counts().map(terms => Crowd { source, terms, parts: none })
}

// Fails if the parts count more than `most` ways in all.
fn list_parts(source: Source, terms: Positive, rooms: [Size], most: Size) -> List<Part> {
  limit = source.powers.limit
  var parts = rooms.map(room => Part { rows: Packed.transient(limit), room })
  parts.parallel_each((number, edit part) => {
    // The parts share cache lines, so this one is filled elsewhere.
    var filled = replace(edit part, Part { rows: Packed(limit, 0), room: 0 })
    walk = Walk { terms, top: limit, parts: rooms.size, part: number }
    source.each_way(walk, way => filled.add(way, most))
    part = filled
  })

  if parts.sum(part => part.count) > most { fail Full {} }
  parts
}

fn Source.each_way<E>(self, walk: Walk, visit: fn([Positive]) fails E) {
  if walk.terms > 2 and @pairs is some(table) {
    table.each_way(@powers, walk, @window, visit)
  } else {
    walk.each_way(@powers, @window, visit)
  }
}

fn Part.add(edit self, way: [Positive], most: Size) {
  if @count == most { fail Full {} }
  @count += 1
  if @count > @room { return }
  for base in way { @rows.push(base) }
}

// Sets `way` to the one in this row, or empties it if there are no more.
fn Part.put_way(self, row: Int, terms: Positive, edit way: List<Positive>) {
  way.clear()
  if row == @count { return }
  for at in row * terms..(row + 1) * terms { way.push(@rows.get(at)) }
}

// Passes on each way, in descending order of their larger bases.
fn Crowd.each_way<E>(self, visit: fn([Positive]) fails E) {
  some(parts) =
    @parts else return @source.each_way(Walk { terms: @terms, top: @source.powers.limit }, visit)

  var rows = List.filled(parts.size, 0), heads = List.filled(parts.size, List<Positive>())
  for at, part in parts { part.put_way(0, @terms, edit heads[at]) }
  for _ in 0..parts.sum(part => part.count) {
    var first = 0
    for at in 1..heads.size {
      if heads[first].is_empty() or order.has_larger_bases(heads[at], heads[first]) { first = at }
    }

    visit(heads[first])
    rows[first] += 1
    parts[first].put_way(rows[first], @terms, edit heads[first])
  }
}

// Adds the sum's lines, and gives the piece to `spill` whenever it's full.
pub fn add_lines<E>(
  crowds: [Crowd],
  sum: Nat,
  edit piece: Piece,
  most_bytes: Int,
  spill: fn(Piece) fails E,
) {
  match piece.next_selection() {
    none => each_equality(crowds, (left, right) => {
      piece.as_equalities().add(sum, left, right)
      piece.spill_if_full(most_bytes, spill)
    })
    some(selection) => if have_enough_ways(crowds, selection.least_ways) {
      for crowd in crowds {
        crowd.each_way(way => {
          piece.spill_if_full(most_bytes, spill)
          piece.as_sums().add_way(sum, way)
        })
      }

      piece.as_sums().finish_line()
    }
  }
}

// Passes on the two sides of each equality, in the order of their lines.
fn each_equality<E>(crowds: [Crowd], visit: fn([Positive], [Positive]) fails E) {
  crowds[0].each_way(left => {
    // If one crowd has both sides, a way is only paired with those after it.
    var is_past_left = crowds.size > 1
    crowds[crowds.size - 1].each_way(right => {
      if is_past_left { visit(left, right) }
      if right == left { is_past_left = true }
    })
  })
}

data Enough {}

// Whether each crowd has a way, and they have `least_ways` in all. It stops counting as soon as it
// can, since there may be far too many to wait for.
fn have_enough_ways(crowds: [Crowd], least_ways: Nat) -> Bool {
  var count: Size = 0
  for crowd in crowds {
    count_before = count
    crowd.each_way(_ => {
      count += 1
      if draft.is_enough(count, least_ways) { fail Enough {} }
    }) catch Enough {} {}

    if count == count_before { return false }
  }

  draft.is_enough(count, least_ways)
}
