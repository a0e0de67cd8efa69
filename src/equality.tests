fn line_for(sum: Str, exponent: Exponent, left: [Positive], right: [Positive]) -> Text? {
  number = Nat.parse_decimal(sum) else panic("the sum is in decimal")
  equality = try Equality.checked(number, exponent, left, right)
  var text = ""
  is_marked = equality.add_line(edit text) > 1
  expect is_marked == text.contains("scaled")
  expect text.pop() == '\n'
  text
}

test "a true equality is shown with its sum" {
  expect line_for("1729", 3, [1, 12], [9, 10]) == "1729 = 1^3 + 12^3 = 9^3 + 10^3"
  expect line_for("216", 3, [6], [3, 4, 5]) == "216 = 6^3 = 3^3 + 4^3 + 5^3"
}

test "a sum may be wider than a word" {
  expect line_for("31858749840007945920321", 4, [422481], [95800, 217519, 414560]) is not none
  expect line_for("31858749840007945920321", 4, [422481], [95801, 217519, 414560]) is none
}

test "a false equality is refused" {
  expect line_for("1729", 3, [1, 12], [9, 11]) is none
  expect line_for("1729", 3, [2, 12], [9, 10]) is none
  expect line_for("1730", 3, [1, 12], [9, 10]) is none
  expect line_for("18446744073709553345", 3, [1, 12], [9, 10]) is none  // 2^64 + 1729

  // These would hold if a power, or a side's total, wrapped around at 2^64.
  expect line_for("25", 2, [3, 4], [5, 1 << 32]) is none
  expect line_for("1", 63, [1], [1, 2, 2]) is none
}

test "reordering a side makes no equality" {
  expect line_for("1729", 3, [1, 12], [12, 1]) is none
  expect line_for("1729", 3, [1, 12], [1, 12]) is none
}

test "a scaled copy is marked with its whole factor" {
  expect line_for("373464", 3, [6, 72], [54, 60])
    == "373464 = 6^3 + 72^3 = 54^3 + 60^3 (scaled by 6)"
}

test "a factor of just one side isn't a scale" {
  expect line_for("4104", 3, [2, 16], [9, 15]) == "4104 = 2^3 + 16^3 = 9^3 + 15^3"
}
