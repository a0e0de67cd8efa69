part of powers

// The forward difference of this order of x^exponent, at x.
spec fn difference(exponent: Int, order: Int, x: Int) -> Int {
  decreases order

  if order <= 0 { return x.power(exponent) }
  difference(exponent, order - 1, x + 1) - difference(exponent, order - 1, x)
}

// What row `x` holds once `differences_at_zero` has made this many passes.
spec fn entry(exponent: Int, passes: Int, x: Int) -> Int {
  if x <= passes { difference(exponent, x, 0) } else { difference(exponent, passes, x - passes) }
}

// This is the product rule, since x^n is x times x^(n - 1).
proof fn product_rule(exponent: Int, order: Int, x: Int) {
  require exponent >= 1, order >= 0
  decreases order
  claim difference(exponent, order, x)
    == (x + order) * difference(exponent - 1, order, x)
      + order * difference(exponent - 1, order - 1, x)

  if order > 0 {
    product_rule(exponent, order - 1, x)
    product_rule(exponent, order - 1, x + 1)
  }
}

proof fn differences_run_out(exponent: Int, order: Int, x: Int) {
  require 0 <= exponent < order
  decreases exponent + order
  claim difference(exponent, order, x) == 0

  if exponent > 0 {
    product_rule(exponent, order, x)
    differences_run_out(exponent - 1, order, x)
    differences_run_out(exponent - 1, order - 1, x)
  } else if order > 1 {
    differences_run_out(0, order - 1, x)
    differences_run_out(0, order - 1, x + 1)
  }
}

proof fn differences_are_not_negative(exponent: Int, order: Int, x: Int) {
  require exponent >= 0, order >= 0, x >= 0
  decreases exponent
  claim difference(exponent, order, x) >= 0

  if order > 0 and exponent == 0 { differences_run_out(0, order, x) }
  if order > 0 and exponent > 0 {
    product_rule(exponent, order, x)
    differences_are_not_negative(exponent - 1, order, x)
    differences_are_not_negative(exponent - 1, order - 1, x)
  }
}

proof fn gains_row(words: [u64], row: [u64], exponent: Int, rows: Int) {
  require rows >= 0, row.size > 0, value(row) == rows.power(exponent)
  require (rows == 0 and words.size == 0) or is_table(words, row.size, exponent, rows)
  claim is_table(words + row, row.size, exponent, rows + 1)
}

proof fn reads_row(words: [u64], width: Int, exponent: Int, rows: Int, base: Int) {
  require is_table(words, width, exponent, rows)
  claim width > 0
    and (0 <= base * width and base * width + width <= words.size) == (0 <= base < rows)
  claim if 0 <= base < rows { row_value(words, width, base) == base.power(exponent) }
}
