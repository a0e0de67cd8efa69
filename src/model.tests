// A slow and obvious version of the whole search, written from the spec. It calls nothing of the
// program's: it tries every ordered list of bases, and compares every two sums.
import big { Nat }

type Side { sum: Nat, bases: List<Int> }

// Returns the line of every equality, by increasing sum. Within a sum, larger bases come first.
pub fn lines(exponent: Size, left_terms: Int, right_terms: Int, limit: Int) -> List<Text> {
  var rights = Map<List<u64>, List<Side>>()
  for right in sides(exponent, right_terms, limit) {
    rights.get_or_insert(right.sum.limbs, []).push(right)
  }

  var found = List<Text>()
  for left in sides(exponent, left_terms, limit) {
    matches = rights.get(left.sum.limbs) else continue
    for right in matches {
      if left_terms != right_terms or left.bases.reversed() > right.bases.reversed() {
        found.push(line(exponent, left, right))
      }
    }
  }

  found
}

// Returns the lines of --ways, by increasing sum.
pub fn sum_lines(
  exponent: Size,
  left_terms: Int,
  right_terms: Int,
  limit: Int,
  least_ways: Int,
) -> List<Text> {
  var ways_by_sum = Map<List<u64>, List<Side>>()
  for terms in Set.of([left_terms, right_terms]) {
    for side in sides(exponent, terms, limit) {
      ways_by_sum.get_or_insert(side.sum.limbs, []).push(side)
    }
  }

  var found = List<Text>()
  for _, ways in ways_by_sum {
    sizes = ways.map(way => way.bases.size)
    if ways.size < least_ways or not sizes.has(left_terms) or not sizes.has(right_terms) {
      continue
    }

    var mark = ""
    for factor in 2..=limit {
      if ways.all(way => way.bases.all(base => base % factor == 0)) {
        mark = ", scaled by {factor}"
      }
    }

    written = ways.map(way => way.bases.map(base => "{base}^{exponent}").join(" + ")).join(" = ")
    found.push("{ways[0].sum} = {written} ({ways.size} ways{mark})")
  }

  found
}

// Returns the lines of --records, given those of --ways.
pub fn records(lines: [Text]) -> List<Text> {
  counts = lines.map(line => line.count(" = "))
  var kept = List<Text>()
  for at, line in lines {
    if counts[..at].all(earlier => counts[at] > earlier) { kept.push(line) }
  }

  kept
}

fn sides(exponent: Size, terms: Int, limit: Int) -> List<Side> {
  var lists: List<List<Int>> = [[]]
  for _ in 0..terms {
    var longer = Set<List<Int>>()
    for list in lists {
      for base in 1..=limit { longer.add((list + [base]).sorted()) }
    }

    lists = longer.keys()
  }

  var all = List<Side>()
  for bases in lists.sorted_by(list => list.reversed()).reversed() {
    var sum = Nat.zero()
    for base in bases { sum = sum.add(Nat.from_u64(u64(base)).pow(exponent)) }
    all.push(Side { sum, bases })
  }

  all.sort_with((a, b) => a.sum.compare(b.sum) < 0)
  all
}

fn line(exponent: Int, left: Side, right: Side) -> Text {
  written = [left, right].map(side => side.bases.map(base => "{base}^{exponent}").join(" + "))
  var mark = ""
  for factor in 2..=left.bases[0] {
    if (left.bases + right.bases).all(base => base % factor == 0) { mark = " (scaled by {factor})" }
  }

  "{left.sum} = {written[0]} = {written[1]}{mark}"
}
