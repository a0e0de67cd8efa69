type Small = Int where 1 <= it <= 4
type Limit = Int where 1 <= it <= 9
type SmallModulus = Int where 1 <= it <= 12

// Lists every set of bases, each from the largest down.
fn all_bases(terms: Int, limit: Int) -> List<List<Int>> {
  if terms == 0 { return [[]] }
  var all = List<List<Int>>()
  for base in 1..=limit {
    for rest in all_bases(terms - 1, base) { all.push([base] + rest) }
  }

  all
}

test "the runs have each sum of the window and the class once, with its fingerprint" (
  exponent: Small,
  terms: Small,
  limit: Limit,
  modulus: SmallModulus,
  first: u16,
  size: u16,
) {
  largest = terms * limit.pow(exponent)
  after = Int(first) % (largest + 1)
  last = after + Int(size) % (largest + 2)
  window = Window { after: [u64(after), 0], last: [u64(last), 0] }
  tables = Tables(exponent, limit, 2, modulus)

  var listed = List<List<Int>>()
  for class in 0..modulus {
    tables.each_run(window, class, terms, run => {
      for at, smallest in run.smallest_bases {
        bases = run.larger_bases.list() + [smallest]
        sum = bases.sum(base => base.pow(exponent))
        expect sum % modulus == class
        expect fingerprint.add(run.start, run.fingerprints[at]) == fingerprint.of([u64(sum)])
        listed.push(bases)
      }
    })
  }

  expect listed.sorted()
    == all_bases(terms, limit).filter(bases => after < bases.sum(b => b.pow(exponent)) <= last)
}

test "many terms need no deep recursion, and lead to no dead ends" {
  var count = 0
  window = Window { after: [50_002], last: [50_003] }
  Tables(1, 50, 1, 1).each_run(window, 0, 50_000, run => { count += run.smallest_bases.size })
  expect count == 3  // The extra 3 is 3, 2 + 1 or 1 + 1 + 1.
}
