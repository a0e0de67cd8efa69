// A table of wide powers, built by finite differences.
import big { Nat }
import ./question { Exponent, Positive }
import ./wide

const near_steps = 24

// It has a row of `width` words for each base from 0 to `limit`.
pub type Powers { pub readonly width: Positive, pub readonly limit: Positive, words: List<u64> }

// `width` has to be enough for the limit's power.
pub fn Powers.new(exponent: Exponent, limit: Positive, width: Positive) -> Powers {
  var differences = differences_at_zero(exponent, min(exponent, limit), width)
  var words = List<u64>()
  words.reserve_exact((limit + 1) * width)
  words.extend(differences[0])
  for base in 1..=limit {
    // A difference of order j takes j steps to reach the powers. Those that would arrive after the
    // last base are left alone, since they might not fit.
    for order in 0..min(exponent, limit - base + 1) {
      wide.add(edit differences[order], differences[order + 1])
    }

    words.extend(differences[0])
  }

  Powers { width, limit, words }
}

// Returns the forward differences of x^exponent at x = 0, of each order from 0 to `top_order`.
fn differences_at_zero(exponent: Exponent, top_order: Int, width: Positive) -> List<List<u64>> {
  var rows = List.filled_by(top_order + 1, x => Nat.from_u64(u64(x)).pow(exponent).low_limbs(width))
  var difference = List.filled(width, u64(0))
  for order in 1..=top_order {
    for x in reverse order..=top_order {
      wide.subtract_or_zero(edit difference, rows[x], rows[x - 1])  // It's never negative.
      rows[x].copy_from(difference)
    }
  }

  rows
}

pub inline fn Powers.of(self, base: Int) -> [u64] { @words[base * @width..][..@width] }

// Sets `total` to the sum of the bases' powers.
pub inline fn Powers.add_up(self, bases: [Positive], edit total: [u64]) {
  total.fill(0)
  for base in bases { wide.add(edit total, @of(base)) }
}

// Returns the largest base up to `top` whose power is at most `bound`, which may be 0.
pub fn Powers.root(self, bound: [u64], top: Int) -> Int {
  var low = 0, high = top
  while low < high {
    middle = (low + high + 1) / 2
    if wide.is_at_most(@of(middle), bound) { low = middle } else { high = middle - 1 }
  }

  low
}

// Returns the same root, and is quicker if it's near `guess`. `bound` has `width` words, and if
// that's a literal, the loops over them are compiled away.
pub inline fn Powers.root_near(self, width: Positive, guess: Int, bound: [u64], top: Int) -> Int {
  var base = guess.clamp(0, top)
  for _ in 0..near_steps {
    if not wide.is_at_most(@words.chunk(base, width), bound) {
      base -= 1
    } else if base < top and wide.is_at_most(@words.chunk(base + 1, width), bound) {
      base += 1
    } else {
      return base
    }
  }

  @root(bound, top)
}
