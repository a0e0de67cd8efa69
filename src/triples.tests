import ./sums { Walk }

type Small = Int where 1 <= it <= 7
type Limit = Int where 12 <= it <= 20

// Checks that the classes have each of the window's sums once, with its fingerprint.
fn expect_listed(triples: Triples, powers: Powers, window: Window) {
  var listing = Listing(), listed = List<List<Positive>>(), sum = copy window.last
  for class in triples.classes {
    listing.fill(triples, class, 100_000)
    for position, found in listing.fingerprints() {
      for way in listing.ways([u32(position)], triples, class, powers, window) {
        powers.add_up(way, edit sum)
        expect found == fingerprint.of(sum)
        listed.push(way.list())
      }
    }
  }

  var expected = List<List<Positive>>()
  Walk { terms: 3, top: powers.limit }.each_way(powers, window, bases => expected.push(bases))
  expect listed.sorted() == expected.sorted()
}

test "a window that's wide enough has each sum in its class once" (
  exponent: Small,
  limit: Limit,
  modulus: Small,
  first: u32,
  gap: u32,
) {
  question = Question { exponent, left_terms: 3, right_terms: 3, limit }
  power = u64(limit).pow(exponent)
  window = Window { after: [first % power], last: [3 * power - gap % (2 * power)] }
  powers = Powers(exponent, limit, 1)
  var triples = Triples(question, powers, Split(question, modulus))
  if triples.prepare(powers, window, false) { expect_listed(triples, powers, window) }
}

test "so does one whose sums are wider than their keys, and lie on its ends" {
  question = Question { exponent: each(13, 40), left_terms: 3, right_terms: 3, limit: 36 }
  powers = Powers(question.exponent, 36, 4)
  var first = [u64(0); 4], last = [u64(0); 4]
  powers.add_up([11, 19, 20], edit first)
  powers.add_up([31, 33, 35], edit last)
  window = Window { after: Window.only(powers, first).after, last }
  var triples = Triples(question, powers, Split(question, each(1, 5)))
  expect not triples.prepare(powers, Window.only(powers, last), false)
  expect triples.prepare(powers, window, false)
  expect_listed(triples, powers, window)

  var listing = Listing()
  expect listing.fill(triples, 0, 10) fails Full {}
}
