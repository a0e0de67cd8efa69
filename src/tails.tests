type Small = Int where 1 <= it <= 12

test "each tail is in its class once, on about the level of its value" (
  exponent: Small,
  is_wide: Bool,
  limit: Small,
  modulus: Small,
  level_count: Small,
) {
  power = if is_wide { exponent + 20 } else { exponent }
  powers = Powers(power, limit, 2)
  levels = Levels(powers, power, level_count)
  table = Table(powers, modulus, levels)

  var listed = List<(Int, Int)>(), sum = [u64(0); 2]
  for class, number in table.list_numbers {
    tails = table.lists.get(number) else continue
    for level in 0..level_count {
      for at in tails.starts[level]..tails.starts[level + 1] {
        top = Int(tails.tops[at])
        table.each_smaller_base(tails.fingerprints[at], top, smaller => {
          powers.add_up([smaller, top], edit sum)
          expect wide.remainder(sum, u64(modulus)) == class
          key = levels.key(powers.of(smaller)) + levels.key(powers.of(top))
          expect levels.of(key) == level and key <= levels.key(sum) <= key + 1
          listed.push((top, smaller))
        })
      }
    }
  }

  expect levels.by_magnitude.is_sorted()
  expect listed.size == limit * (limit + 1) / 2 and Set.of(listed).size == listed.size
}

test "if bases share a fingerprint, a tail leads to each of them" {
  table = Table {
    base_classes: [],
    base_fingerprints: [0, 7, 9, 7, 5, 7],
    lists: [],
    list_numbers: [],
  }

  var bases = List<Int>()
  table.each_smaller_base(7 + 5, 4, base => bases.push(base))
  expect bases == [1, 3]
}
