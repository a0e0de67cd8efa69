type Small = Int where 1 <= it <= 6
type SmallModulus = Int where 1 <= it <= 16

fn factor_for(exponent: Small, terms: Small, modulus: Modulus) -> Int? {
  scaling(Question { exponent, left_terms: 1, right_terms: terms, limit: 100 }, modulus)?.factor
}

test "the well-known classes of copies are recognized" {
  expect factor_for(4, 2, 3) == 3 and factor_for(4, 2, 4) == 2 and factor_for(4, 4, 5) == 5
  expect factor_for(6, 3, 7) == 7 and factor_for(6, 3, 9) == 3
  expect factor_for(4, 2, each(1, 2, 17)) is none
  expect factor_for(6, 3, 3) is none and factor_for(3, 2, each(7, 8, 9)) is none
}

test "a scaling holds for every sum in its class" (exponent: Small, modulus: SmallModulus) {
  factor = factor_for(exponent, 3, modulus) else return
  for a in 1..=modulus {
    for b in 0..=a {
      for c in 0..=b {
        if [a, b, c].sum(base => base.pow(exponent)) % modulus == 0 {
          expect [a, b, c].all(base => base % factor == 0)
        }
      }
    }
  }
}

test "a window isn't covered if its originals were left out, or didn't fit" {
  question = Question { exponent: 2, left_terms: 2, right_terms: 2, limit: 100 }
  (first, most, covered) = each((0, 2, 200), (1, 2, 0), (0, 1, 0))
  (powers, window) = (Powers(2, 100, 1), Window { after: [u64(first)], last: [50] })
  var ways = Ways(question, 2), originals = Originals(question, [20_000], most)
  ways.reset(window, 2)
  ways.add(powers, [1, 7])
  ways.add(powers, [5, 5])
  originals.remember(powers, window, [ways])
  expect originals.cover(Window { after: [0], last: [u64(covered) + 3] })
  expect not originals.cover(Window { after: [0], last: [u64(covered) + 4] })
}
