// Merges the ways that the workers found into lines, in increasing order of their sums. Each core
// takes a stretch of the sums, and sorts, checks and writes it.
import big { Nat }
import ./piece { Piece }
import ./powers { Powers }
import ./question { Positive, Question }
import ./room { Full }
import ./ways { Ways }
import ./wide

type Entry { key: Int, list: u32, row: u32 }

// Passes on the lines in batches of up to about `most_bytes`, which it writes in the pieces.
pub fn each_batch<E>(
  question: Question,
  powers: Powers,
  found: [Ways],
  edit pieces: [Piece],
  most_bytes: Size,
  emit: fn(Piece) fails E,
) {
  for edit piece in pieces { piece.reserve(most_bytes) }
  write(question, powers, found, edit pieces, most_bytes) catch Full {} {
    // One core writes them all, and so can pass them on as it goes.
    var merger =
      Merger(question, powers, found, most_bytes, replace(edit pieces[0], Piece(question)))
    merger.add_stretch(0, Int.max_value(), emit)
    pieces[0] = merger.piece
    return emit(pieces[0])
  }

  for piece in pieces { emit(piece) }
}

// Replaces the pieces with the lines. It fails if one is full, or if they have to be written in
// order.
fn write(
  question: Question,
  powers: Powers,
  found: [Ways],
  edit pieces: [Piece],
  most_bytes: Size,
) {
  lowest = found.filter_map(ways => ways.keys.min()).min() else 0
  highest = found.filter_map(ways => ways.keys.max()).max() else 0
  stretch = (highest - lowest) / pieces.size + 1
  pieces.parallel_each((part, edit piece) => {
    var merger = Merger(question, powers, found, most_bytes, replace(edit piece, Piece(question)))
    merger.add_stretch(lowest + part * stretch, stretch, _ => fail Full {}) catch Full {} {
      piece = merger.piece  // Its room is kept for the next window.
      fail Full {}
    }

    piece = merger.piece
  })

  // A core doesn't know of the records that the others find, but few windows have any.
  if pieces.count(piece => piece.has_record()) > 1 { fail Full {} }
}

fn entries_from(found: [Ways], first_key: Int, key_count: Int) -> List<Entry> {
  var entries = List<Entry>(), count = 0
  size = found.sum(ways => ways.keys.count(key => first_key <= key < first_key + key_count))
  entries.grow_to(size + 1, Entry { key: 0, list: 0, row: 0 })
  for list, ways in found {
    for row, key in ways.keys {
      // A branch here would be unpredictable.
      entries[count] = Entry { key, list: u32(list), row: u32(row) }
      count += Int((first_key <= key) & (key < first_key + key_count))
    }
  }

  entries.truncate(count)
  entries
}

type Merger {
  question: Question,
  powers: read Powers,
  found: [Ways],
  most_bytes: Int,
  piece: Piece,

  // Entries are unpacked into these, two at a time.
  left: Way,
  right: Way,
}

type Way { bases: List<Positive> = [], sum: List<u64> }

fn Merger.new(
  question: Question,
  powers: Powers,
  found: [Ways],
  most_bytes: Int,
  take piece: Piece,
) -> Merger {
  piece.clear()
  way = Way { sum: List.filled(powers.width, 0) }
  Merger { question, powers, found, most_bytes, piece, left: way, right: way }
}

fn Way.unpack(edit self, powers: Powers, found: [Ways], entry: Entry) {
  found[entry.list].put_bases(entry.row, edit @bases)
  powers.add_up(@bases, edit @sum)
}

// Adds the lines of a stretch of keys, and gives the piece to `spill` whenever it's full.
fn Merger.add_stretch<E>(edit self, first_key: Int, key_count: Int, spill: fn(Piece) fails E) {
  var entries = entries_from(@found, first_key, key_count)
  entries.sort_by_int(entry => entry.key)

  var start = 0
  while start < entries.size {
    var end = start + 1
    while end < entries.size and entries[end].key == entries[start].key { end += 1 }
    if end > start + 1 { @add_key(edit entries[start..end], spill) }
    start = end
  }
}

// Adds the lines for the entries of one key, which nearly always have one sum.
fn Merger.add_key<E>(edit self, edit entries: [Entry], spill: fn(Piece) fails E) {
  if @piece is :sums(lines) and not lines.is_enough(entries.size) { return }
  entries.sort_with((a, b) => @comes_before(a, b))

  // Several workers and batches may have found the same way of the shorter side.
  var count = entries.size
  if not @question.is_balanced() {
    count = 1
    for at in 1..entries.size {
      entries[count] = entries[at]
      count += Int(@comes_before(entries[count - 1], entries[at]))
    }
  }

  match @piece {
    :equalities(_) => @add_equalities(entries[..count], spill)
    :sums(_) => @add_sums(entries[..count], spill)
  }
}

fn Merger.add_equalities<E>(edit self, entries: [Entry], spill: fn(Piece) fails E) {
  var right_start = 0
  for at in 0..entries.size - 1 {
    @left.unpack(@powers, @found, entries[at])
    if @left.bases.size != @question.left_terms { continue }
    sum = Nat.from_limbs(@left.sum)
    for other in max(at + 1, right_start)..entries.size {
      @right.unpack(@powers, @found, entries[other])
      if @right.sum != @left.sum { break }
      if @right.bases.size != @question.right_terms {
        right_start = other + 1
        continue
      }

      @piece.as_equalities().add(sum, @left.bases, @right.bases)
      @piece.spill_if_full(@most_bytes, spill)
    }
  }
}

// Adds a line for each sum that has enough ways, with at least one for each side.
fn Merger.add_sums<E>(edit self, entries: [Entry], spill: fn(Piece) fails E) {
  var start = 0
  while start < entries.size {
    @left.unpack(@powers, @found, entries[start])
    var end = start + 1, last_terms = @left.bases.size
    while end < entries.size {
      @right.unpack(@powers, @found, entries[end])
      if @right.sum != @left.sum { break }
      (end, last_terms) = (end + 1, @right.bases.size)
    }

    has_both_sides =
      @left.bases.size == @question.left_terms and last_terms == @question.right_terms
    if has_both_sides and @piece.as_sums().is_enough(end - start) {
      sum = Nat.from_limbs(@left.sum)
      for entry in entries[start..end] {
        @piece.spill_if_full(@most_bytes, spill)
        @found[entry.list].put_bases(entry.row, edit @right.bases)
        @piece.as_sums().add_way(sum, @right.bases)
      }

      @piece.as_sums().finish_line()
    }

    start = end
  }
}

// For one sum, the left side's ways come first, and those with a larger base before those without.
fn Merger.comes_before(edit self, first: Entry, second: Entry) -> Bool {
  @left.unpack(@powers, @found, first)
  @right.unpack(@powers, @found, second)
  if @left.sum != @right.sum { return wide.is_at_most(@left.sum, @right.sum) }
  if @left.bases.size != @right.bases.size { return @left.bases.size == @question.left_terms }
  for at in reverse 0..@left.bases.size {
    if @left.bases[at] != @right.bases[at] { return @left.bases[at] > @right.bases[at] }
  }

  false
}
