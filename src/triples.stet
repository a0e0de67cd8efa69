// Lists a class's sums of three terms from a table of tails.
//
// With three terms, a window has many runs and most are short, so small classes cut them into
// pieces of two or three sums. Here a piece has all of the tails that follow one largest base,
// which is dozens. But the table takes memory, and a narrow window is still better off with runs.
import masks
import ./classes { lanes, other_class, put_row }
import ./fingerprint { Fingerprint }
import ./powers { Powers }
import ./question { Positive, Question, power_sum }
import ./room { Full }
import ./split { Split, Work }
import ./sums { Window }
import ./tails { Levels, Table, Tails, padding }
import ./wide { value }

// A window should use each tail about this many times.
const sums_per_tail = 16
const tails_per_level = 5  // in each class

// A piece is rounded outward to whole levels, which only pays if it has at least this many.
const least_levels = 4

// The sums whose largest base is up to b grow as b^3, so on average it's this share of the limit.
const typical_top_share = 0.75

// Roughly how much of its wanted sums a window has. The pace aims a little higher, but by an
// estimate that's rounded up to whole levels. This only affects speed.
const typical_load = 0.6

pub fn are_useful(question: Question) -> Bool {
  question.is_balanced() and question.left_terms == 3 and question.limit <= tails.max_limit
}

pub type Triples {
  pub readonly split: Split,
  pub readonly classes: List<u16> = [],
  question: Question,
  levels: Levels,
  table: Table? = none,  // until a window needs it

  // These describe the window.
  pub readonly estimated_sums: Int = 0,
  heads: List<Head> = [],
  skips_copies: Bool? = none,
}
  // The classes are chosen for the first window that needs them, and are never out of date.
  claim @skips_copies is none or @split.loses_nothing(@question, @classes)
  claim @levels.has_keys_up_to(3 * @question.limit.power(@question.exponent))

// A largest base. Its tails are on the levels from `low` up to `high`, and from `mixed` on they're
// among others that have a larger base of their own.
type Head { base: u16, low: u16, mixed: u16, high: u16 }

pub fn Triples.new(question: Question, powers: Powers, take split: Split) -> Triples {
  require powers.exponent == question.exponent, powers.limit == question.limit

  per_class = F64(tail_count(question)) / split.run_groups()
  level_count = (per_class / F64(tails_per_level)).to_int_clamped(1, u16.max_value())
  Triples { split, question, levels: Levels(powers, question.exponent, level_count) }
}

pub fn wanted_sums(question: Question) -> Positive { sums_per_tail * tail_count(question) }

fn tail_count(question: Question) -> Positive { question.limit * (question.limit + 1) / 2 }

// Describes an average window, to choose a split for. It has a run for each largest base, whose
// power is from a third of the sum to all of it.
pub fn typical_work(question: Question, workers: Positive, class_room: Positive) -> Work {
  Work {
    runs: typical_top_share * F64(question.limit)
      * (1.0 - F64(3).pow(-1.0 / F64(question.exponent))),
    sums: typical_load * F64(wanted_sums(question)),
    workers: F64(workers),
    class_room: F64(class_room),
    tails: F64(tail_count(question)),
  }
}

// Prepares to list the window's classes, unless it's too narrow, and returns whether it did.
pub fn Triples.prepare(edit self, powers: Powers, window: Window, skips_copies: Bool) -> Bool {
  require powers.exponent == @question.exponent, powers.limit == @question.limit
  claim if result { @skips_copies == skips_copies }

  // Each of the window's sums has a head, whose levels take in that of its tail.
  claim if value(window.last) <= 3 * @question.limit.power(@question.exponent) {
    every way: [Positive; 3] {
      if is_in(window, powers, way) {
        any head in @heads { head.leads_to(way, @levels, powers.exponent) }
      }
    }
  }

  var rest = copy window.last
  (floor, top) = window.largest_bases(powers, 3)
  @heads.clear()
  for base in floor + 1..top + 1 {
    invariant if @levels.has_keys_up_to(value(window.last)) {
      every way: [Positive; 3] {
        if is_in(window, powers, way) and floor < way[2] < base {
          any head in @heads { head.leads_to(way, @levels, powers.exponent) }
        }
      }
    }

    @heads.push(Head(powers, @levels, window, base, edit rest))
  }

  prove every way: [Positive; 3] {
    if is_in(window, powers, way) { floor < way[2] <= top }
  } by {
    spec bases: List<Positive> = [way[0], way[1], way[2]]
    prove bases.is_sorted() and power_sum(bases, powers.exponent) == sum_of(way, powers.exponent)
  }

  level_count = @heads.sum(head => Int(head.high - head.low))
  if level_count <= least_levels * @heads.size { return false }
  @estimated_sums = level_count * tail_count(@question) / @levels.count
  if @table is none { @table = Table(powers, @split.modulus, @levels) }
  if @skips_copies != skips_copies {
    @skips_copies = skips_copies
    @split = @split.with_rule(@question, skips_copies)
    @classes = @split.classes(@question)
  }

  true
}

spec fn sum_of(way: [Positive; 3], exponent: Int) -> Int {
  way[0].power(exponent) + way[1].power(exponent) + way[2].power(exponent)
}

spec fn is_in(window: Window, powers: Powers, way: [Positive; 3]) -> Bool {
  way[0] <= way[1] <= way[2] <= powers.limit and window.holds(sum_of(way, powers.exponent))
}

spec fn Head.leads_to(self, way: [Positive; 3], levels: Levels, exponent: Int) -> Bool {
  @base == way[2] and @low <= levels.level_for(levels.tail_key(exponent, way[0], way[1])) < @high
}

fn Head.new(powers: Powers, levels: Levels, window: Window, base: Int, edit rest: [u64]) -> Head {
  claim every way: [Positive; 3] {
    if levels.has_keys_up_to(value(window.last)) and is_in(window, powers, way) and way[2] == base {
      result.leads_to(way, levels, powers.exponent)
    }
  }

  key = levels.key(powers.of(base))
  wide.subtract_or_zero(edit rest, window.after, powers.of(base))
  spec above = value(rest)
  low_key = max(levels.key(rest) - 1, 0)
  wide.subtract_or_zero(edit rest, window.last, powers.of(base))
  high_key = min(levels.key(rest), 2 * key)
  (low, high) = (levels.of(low_key), levels.of(high_key) + 1)
  prove every way: [Positive; 3] {
    if levels.has_keys_up_to(value(window.last)) and is_in(window, powers, way) and way[2] == base {
      low <= levels.level_for(levels.tail_key(powers.exponent, way[0], way[1])) < high
    }
  } by {
    spec (a, b) = (way[0].power(powers.exponent), way[1].power(powers.exponent))
    power_grows_with_base(way[0], base, powers.exponent)
    power_grows_with_base(way[1], base, powers.exponent)
    levels.keys_add_up(a, b)
    levels.keys_grow(above, a + b)
    levels.keys_grow(a + b, value(rest))
    levels.keys_grow(a, base.power(powers.exponent))
    levels.keys_grow(b, base.power(powers.exponent))
    levels.follow_keys(low_key, levels.key_for(a) + levels.key_for(b))
    levels.follow_keys(levels.key_for(a) + levels.key_for(b), high_key)
  }

  Head { base: u16(base), low, mixed: levels.of(key).clamp(low, high), high }
}

// The sums of one class.
pub type Listing { buffer: List<Fingerprint> = [], size: Size = 0, pieces: List<Piece> = [] }

// One head's sums: its levels' places in a list of tails, and where it ends in the listing.
type Piece {
  head: u16 = 0,
  list: u16 = 0,
  from: u32 = 0,
  mixed: u32 = 0,
  to: u32 = 0,
  end: u32 = 0,
}

pub fn Listing.new() -> Listing { Listing {} }

pub fn Listing.fingerprints(self) -> [Fingerprint] { @buffer[..@size] }

// Fails if the class may have more than `most` sums. The table is far larger than the cache, so
// each pass fetches what the next will read.
pub fn Listing.fill(edit self, triples: Triples, class: Int, most: Positive) {
  table = triples.table else panic("the window has been prepared")
  @pieces.grow_to(triples.heads.size, Piece {})
  var count = 0, total = 0
  for at, head in triples.heads {
    list =
      table.list_numbers[other_class(class, table.base_classes[head.base], triples.split.modulus)]
    @pieces[count] = Piece { head: u16(at), list }
    count += Int(list < table.lists.size)
  }

  @pieces.truncate(count)
  for piece in @pieces {
    table.lists[piece.list].starts.prefetch(triples.heads[piece.head].low)
    table.lists[piece.list].starts.prefetch(triples.heads[piece.head].high)
  }

  for edit piece in @pieces {
    (starts, head) = (table.lists[piece.list].starts[..], triples.heads[piece.head])
    (piece.from, piece.mixed, piece.to) = (starts[head.low], starts[head.mixed], starts[head.high])
    total += piece.to - piece.from
  }

  if total > most { fail Full {} }
  room.grow(edit @buffer, total + padding, most + padding, 0)
  @size = put_sums(table, triples.heads, edit @pieces, edit @buffer)
}

simd fn put_sums(
  table: Table,
  heads: [Head],
  edit pieces: [Piece],
  edit out: [Fingerprint],
) -> Size {
  var end = 0
  for number in 0..pieces.size {
    if pieces.get(number + 2) is some(later) { prefetch(table.lists[later.list], later) }

    piece = pieces[number]
    tails = table.lists[piece.list]
    base = heads[piece.head].base
    start = table.base_fingerprints[base]
    count = Int(piece.mixed - piece.from)
    put_rows(
      start,
      tails.fingerprints[piece.from..][..count + lanes],
      edit out[end..][..count + lanes],
    )
    end += count

    each_mixed(tails, piece, base, tail => {
      out[end] = fingerprint.add(start, tails.fingerprints[tail])
      end += 1
    })

    pieces[number].end = u32(end)
  }

  end
}

// The last row's worth is padding, and may or may not be written.
inline fn put_rows(start: Fingerprint, terms: [Fingerprint], edit out: [Fingerprint]) {
  for at in 0..terms.size - lanes by lanes {
    put_row(start, terms[at..at + lanes], edit out[at..at + lanes])
  }
}

inline fn prefetch(tails: Tails, piece: Piece) {
  for at in Int(piece.from)..Int(piece.to) + lanes - 1 by lanes { tails.fingerprints.prefetch(at) }
  for at in Int(piece.mixed)..Int(piece.to) by 64 {
    for line in 0..3 { tails.tops.prefetch(at + 32 * line) }
  }
}

// Passes on the place of each of the piece's mixed tails that can follow `base`.
inline fn each_mixed(tails: Tails, piece: Piece, base: u16, visit: fn(Int)) {
  for at in Int(piece.mixed)..Int(piece.to) by 64 {
    tops = tails.tops[at..at + 64]
    var kept = masks.bitmask_x64(k => tops[k] <= base)
    kept &= u64.max_value() >> max(at + 64 - piece.to, 0)
    while kept != 0 {
      visit(at + masks.first_set_bit(kept))
      kept = masks.clear_first_set_bit(kept)
    }
  }
}

// Returns the bases of the sum at each of `positions`, from the smallest up. It leaves out the sums
// that rounding took from other windows.
pub fn Listing.ways(
  self,
  positions: [u32],
  triples: Triples,
  class: Int,
  powers: Powers,
  window: Window,
) -> List<[Positive; 3]> {
  table = triples.table else panic("the window has been prepared")
  var ways = List<[Positive; 3]>(), sum = copy window.last
  for position in positions {
    number = @pieces.partition_point(piece => piece.end <= position)
    piece = @pieces[number]
    tails = table.lists[piece.list]
    base = triples.heads[piece.head].base

    // This would be its place in the list, if no mixed tail had been left out.
    unmixed = Int(piece.from) + position - (@pieces.get(number - 1)?.end else 0)
    var at = unmixed, next = Int(piece.mixed)
    each_mixed(tails, piece, base, tail => {
      if next == unmixed { at = tail }
      next += 1
    })

    top = Int(tails.tops[at])
    table.each_smaller_base(tails.fingerprints[at], top, smallest => {
      way: [Positive; 3] = [smallest, top, Int(base)]
      powers.add_up(way, edit sum)
      if window.has(sum) and wide.remainder(sum, u64(triples.split.modulus)) == class {
        ways.push(way)
      }
    })
  }

  // If two bases' powers share a fingerprint, each one's position has led to both.
  ways.sort()
  ways.dedup()
  ways
}
