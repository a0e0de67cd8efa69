import ./sums { Walk, Window }

type Small = Int where 1 <= it <= 4
type Limit = Int where 1 <= it <= 9
type SmallModulus = Int where 1 <= it <= 12

// Checks that the classes have each of the window's sums once, with its fingerprint, and returns
// all of the fingerprints that were listed.
fn expect_listed(
  powers: Powers,
  terms: Positive,
  window: Window,
  modulus: Modulus,
  cores: Positive,
) -> List<Fingerprint> {
  groups = BaseGroups(powers, modulus)
  var side = Side(terms, powers.limit, 100_000, 4)
  side.runs.fill(powers, window, cores)
  side.group(groups)

  var listing = Listing(), all = List<Fingerprint>(), listed = List<List<Positive>>()
  for class in 0..modulus {
    listing.fill(groups, side, class, 100_000)
    all.extend(listing.fingerprints())
    for position, found in listing.fingerprints() {
      listing.each_way([u32(position)], groups, side, bases => {
        var sum = [u64(0)]
        powers.add_up(bases, edit sum)
        expect sum[0] % u64(modulus) == class and found == fingerprint.of(sum)
        listed.push(bases)
      })
    }
  }

  var expected = List<List<Positive>>()
  Walk { terms, top: powers.limit }.each_way(powers, window, bases => expected.push(bases))
  expect listed.sorted() == expected.sorted()
  all
}

test "each sum of the window is in its class once, with its fingerprint" (
  exponent: Small,
  terms: Small,
  limit: Limit,
  modulus: SmallModulus,
  cores: Small,
  first: u16,
  size: u16,
) {
  largest = terms * limit.pow(exponent)
  after = Int(first) % (largest + 1)
  window = Window { after: [u64(after)], last: [u64(after + Int(size) % (largest + 2))] }
  _ = expect_listed(Powers(exponent, limit, 1), terms, window, modulus, cores)
}

test "rounding a run's ends loses no sum, and lists none with its terms reordered" {
  // No two of these sums are equal.
  window = Window { after: [u64(690).pow(5)], last: [u64(694).pow(5)] }
  all = expect_listed(Powers(5, 700, 1), each(1, 2), window, each(3, 275, 341, 1025), 2)
  expect Set.of(all).size == all.size
}

test "a class that's too large says so" {
  powers = Powers(1, 100, 1)
  groups = BaseGroups(powers, 1)
  var side = Side(1, 100, 1), listing = Listing()
  side.runs.fill(powers, Window { after: [0], last: [100] }, 1)
  side.group(groups)
  expect listing.fill(groups, side, 0, 50) fails Full {}
  listing.fill(groups, side, 0, 100)
  expect listing.fingerprints().size == 100
}
