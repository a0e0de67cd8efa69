// A table of wide powers, built by finite differences.
import big { Nat }
import ./question { Exponent, Positive, power_sum }
import ./wide { value, weight }

part proofs/powers

const near_steps = 24

// It has a row of `width` words for each base from 0 to `limit`.
pub type Powers {
  pub readonly exponent: Exponent,
  pub readonly width: Positive,
  pub readonly limit: Positive,
  words: List<u64>,
}
  claim is_table(@words, @width, @exponent, @limit + 1)

spec fn is_table(words: [u64], width: Int, exponent: Int, rows: Int) -> Bool {
  opaque

  width > 0
    and words.size == rows * width
    and every base in 0..rows { row_value(words, width, base) == base.power(exponent) }
}

spec fn row_value(words: [u64], width: Int, row: Int) -> Int {
  start = row * width
  if 0 <= start <= start + width <= words.size { value(words[start..start + width]) } else { -1 }
}

pub fn Powers.new(exponent: Exponent, limit: Positive, width: Positive) -> Powers {
  proved require limit.power(exponent) < weight(width)
  claim result.exponent == exponent and result.limit == limit and result.width == width

  proof power_grows_with_base(min(exponent, limit), limit, exponent)
  var differences = differences_at_zero(exponent, min(exponent, limit), width)
  var words = List<u64>()
  words.reserve_exact((limit + 1) * width)
  words.extend(differences[0])
  for base in 1..limit + 1 {
    invariant every order in 0..min(exponent, limit - base + 1) + 1 {
      value(differences[order]) == difference(exponent, order, base - 1)
    }

    // A difference of order j takes j steps to reach the powers. Those that would arrive after the
    // last base are left alone, since they might not fit.
    for order in 0..min(exponent, limit - base + 1) {
      invariant every done in 0..order {
        value(differences[done]) == difference(exponent, done, base)
      }

      wide.add(edit differences[order], differences[order + 1])
    }

    // The difference whose order is the exponent never changes.
    proof differences_run_out(exponent, exponent + 1, base - 1)
    proof gains_row(words, differences[0], exponent, base)
    words.extend(differences[0])
  }

  Powers { exponent, width, limit, words }
}

// Returns the forward differences of x^exponent at x = 0, of each order from 0 to `top_order`.
fn differences_at_zero(exponent: Exponent, top_order: Int, width: Positive) -> List<List<u64>> {
  proved require top_order >= 0 and top_order.power(exponent) < weight(width)
  claim result.size == top_order + 1
  claim every order, row in result {
    row.size == width and value(row) == difference(exponent, order, 0)
  }

  prove every x in 0..top_order + 1 { x.power(exponent) < weight(width) } by {
    power_grows_with_base(x, top_order, exponent)
  }

  var rows = List.filled_by(top_order + 1, x => power_of(x, exponent, width))
  var gap = List.filled(width, u64(0))
  for order in 1..top_order + 1 {
    for x in reverse order..top_order + 1 {
      invariant every at, row in rows {
        row.size == width
          and value(row) == entry(exponent, if at < x { order - 1 } else { order }, at)
      }

      proof differences_are_not_negative(exponent, order, x - order)
      wide.subtract_or_zero(edit gap, rows[x], rows[x - 1])
      rows[x].copy_from(gap)
    }
  }

  rows
}

fn power_of(base: Int, exponent: Exponent, width: Positive) -> List<u64> {
  claim result.size == width
  claim if base.power(exponent) < weight(width) { value(result) == base.power(exponent) }

  proof wide.same_power(base, exponent)
  proof wide.weight_is_shift(width)
  Nat.from_u64(u64(base)).pow(exponent).low_limbs(width)
}

pub inline fn Powers.of(self, base: Int) -> [u64] {
  claim 0 <= base <= @limit and result.size == @width
  claim value(result) == base.power(@exponent)

  @words[base * @width..][..@width]
}

// Sets `total` to the sum of the bases' powers.
pub inline fn Powers.add_up(self, bases: [Positive], edit total: [u64]) {
  claim value(total) == power_sum(bases, @exponent)

  total.fill(0)
  proof big.value_of_zeros(total)
  for base in bases { wide.add(edit total, @of(base)) }
}

// Whether `root` is the largest base up to `top` whose power is at most `bound`. It may be 0.
pub spec fn is_root(root: Int, bound: Int, exponent: Int, top: Int) -> Bool {
  0 <= root <= max(top, 0)
    and root.power(exponent) <= bound
    and (root >= top or bound < (root + 1).power(exponent))
}

pub fn Powers.root(self, bound: [u64], top: Int) -> Int {
  claim is_root(result, value(bound), @exponent, top)

  var low = 0, high = top
  while low < high {
    invariant 0 <= low <= max(high, 0) and high <= top and low.power(@exponent) <= value(bound)
    invariant high == top or (low <= high and value(bound) < (high + 1).power(@exponent))

    middle = (low + high + 1) / 2
    if wide.is_at_most(@of(middle), bound) { low = middle } else { high = middle - 1 }
  }

  low
}

// Returns the same root, and is quicker if it's near `guess`. `bound` has `width` words, and if
// that's a literal, the loops over them are compiled away.
pub inline fn Powers.root_near(self, width: Positive, guess: Int, bound: [u64], top: Int) -> Int {
  claim if width == @width { is_root(result, value(bound), @exponent, top) }

  var base = guess.clamp(0, top)
  for _ in 0..near_steps {
    proof reads_row(@words, @width, @exponent, @limit + 1, base)
    if not wide.is_at_most(@words.chunk(base, width), bound) {
      base -= 1
    } else if base < top and wide.is_at_most(@words.chunk(base + 1, width), bound) {
      base += 1
    } else {
      return base
    }
  }

  @root(bound, top)
}
