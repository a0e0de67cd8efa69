// The order of the output: by increasing sum, and then with larger bases first.
import big { Nat }
import ./question { Positive }

// What decides where an equality comes. Each side lists its bases from the smallest up.
pub data Place { sum: Nat, left: List<Positive>, right: List<Positive> }

// Whether `a` has the larger base, at the highest term where they differ.
pub spec fn is_above(a: [Positive], b: [Positive]) -> Bool {
  a.size == b.size and any at in 0..a.size { a[at] > b[at] and agree_after(a, b, at) }
}

spec fn agree_after(a: [Positive], b: [Positive], at: Int) -> Bool {
  every higher in max(at + 1, 0)..min(a.size, b.size) { a[higher] == b[higher] }
}

pub spec fn precedes(a: Place, b: Place) -> Bool {
  opaque

  if a.sum.value() != b.sum.value() { return a.sum.value() < b.sum.value() }
  if a.left != b.left { is_above(a.left, b.left) } else { is_above(a.right, b.right) }
}

pub spec fn are_in_order(places: [Place]) -> Bool {
  every later in 0..places.size {
    every at in 0..later { precedes(places[at], places[later]) }
  }
}

pub fn has_larger_bases(a: [Positive], b: [Positive]) -> Bool {
  claim result == is_above(a, b)

  if a.size != b.size { return false }
  for at in reverse 0..a.size {
    if a[at] != b[at] { return a[at] > b[at] }
  }

  false
}

pub fn Place.comes_before(self, sum: Nat, left: [Positive], right: [Positive]) -> Bool {
  claim result == precedes(self, Place { sum, left, right })

  by_sum = @sum.compare(sum)
  if by_sum != 0 { return by_sum < 0 }
  if @left != left { has_larger_bases(@left, left) } else { has_larger_bases(@right, right) }
}

// This reuses its lists, since it's done for every line.
pub fn Place.move_to(edit self, sum: Nat, left: [Positive], right: [Positive]) {
  claim self == Place { sum, left, right }

  if @sum != sum { @sum = sum }
  @left.clear()
  @left.extend(left)
  @right.clear()
  @right.extend(right)
}

pub proof fn is_above_is_an_order(a: [Positive], b: [Positive], c: [Positive]) {
  claim if is_above(a, b) { a != b }
  claim if is_above(a, b) and is_above(b, c) { is_above(a, c) }
}

// So it's enough to compare each equality with the one before it.
pub proof fn join_in_order(earlier: [Place], later: [Place]) {
  require are_in_order(earlier), are_in_order(later)
  require earlier.size == 0 or later.size == 0 or precedes(earlier[earlier.size - 1], later[0])
  claim are_in_order(earlier + later)

  prove every i in 0..earlier.size {
    every j in 0..later.size { precedes(earlier[i], later[j]) }
  }
}

test "a smaller sum comes first, and then larger bases, and nothing comes before itself" {
  (low, high) = (Nat.from_u64(5), Nat.from_u64(1).shl(64))
  places = [
    Place { sum: low, left: [1, 2], right: [1, 1] },
    Place { sum: high, left: [1, 9], right: [3, 8] },
    Place { sum: high, left: [1, 9], right: [2, 8] },
    Place { sum: high, left: [1, 9], right: [7, 7] },
    Place { sum: high, left: [3, 8], right: [2, 8] },
  ]

  for i, a in places {
    for j, b in places { expect a.comes_before(b.sum, b.left, b.right) == (i < j) }
  }
}
