type Small = Int where 1 <= it <= 4
type Terms = Int where 1 <= it <= 6
type Limit = Int where 1 <= it <= 9

// Lists every set of bases, each from the largest down.
fn all_bases(terms: Int, limit: Int) -> List<List<Int>> {
  if terms == 0 { return [[]] }
  var all = List<List<Int>>()
  for base in 1..=limit {
    for rest in all_bases(terms - 1, base) { all.push([base] + rest) }
  }

  all
}

test "the parts of a walk have each sum of the window once" (
  exponent: Small,
  terms: Terms,
  limit: Limit,
  parts: Small,
  first: u16,
  size: u16,
) {
  largest = terms * limit.pow(exponent)
  after = Int(first) % (largest + 1)
  last = after + Int(size) % (largest + 2)
  window = Window { after: [u64(after), 0], last: [u64(last), 0] }
  powers = Powers(exponent, limit + 1, 2)

  var listed = List<List<Int>>()
  for part in 0..parts {
    Walk { terms, top: limit, parts, part }.each_way(powers, window, bases => {
      listed.push(bases.reversed().map(base => Int(base)))
    })
  }

  expect listed.sorted()
    == all_bases(terms, limit).filter(bases => after < bases.sum(b => b.pow(exponent)) <= last)
}

test "many terms need no deep recursion, and lead to no dead ends" {
  var count = 0
  window = Window { after: [50_002], last: [50_003] }
  Walk { terms: 50_000, top: 50 }.each_way(Powers(1, 50, 1), window, _ => { count += 1 })
  expect count == 3  // The extra 3 is 3, 2 + 1 or 1 + 1 + 1.
}
