// The lines of equalities, on their way out. The search only proposes them. Each is checked here,
// by itself and against the one before it, and the program stops if one is wrong.
import big { Nat }
import ./equality { Equality }
import ./order { Place, are_in_order, is_above }
import ./question { Positive, Question }
import ./tally { Tally }

// What a line says.
pub data Statement { place: Place, scale: Int }

pub spec fn Statement.is_right(self, question: Question) -> Bool {
  opaque

  (left, right) = (@place.left, @place.right)
  equality.power_sum(left, question.exponent) == @place.sum.value()
    and equality.power_sum(right, question.exponent) == @place.sum.value()
    and left.is_sorted()
    and right.is_sorted()
    and has_shape(question, left, right)
    and (@scale > 1) == equality.is_scaled_copy(left, right)
}

spec fn has_shape(question: Question, left: [Positive], right: [Positive]) -> Bool {
  left.size == question.left_terms
    and right.size == question.right_terms
    and question.allows(left)
    and question.allows(right)
    and (left.size != right.size or is_above(left, right))
}

spec fn Statement.line(self, exponent: Int) -> [u8] {
  equality.line(@place.sum.value(), exponent, @place.left, @place.right, @scale)
}

pub spec fn is_listing(statements: [Statement], question: Question, tally: Tally) -> Bool {
  (every statement in statements { statement.is_right(question) })
    and are_in_order(statements.map(statement => statement.place))
    and tally.found == statements.size
    and tally.scaled == statements.count(statement => statement.scale > 1)
}

pub spec fn is_place_of(place: Place?, statement: Statement?) -> Bool {
  if statement is some(s) { place is some(p) and p == s.place } else { place is none }
}

// Equalities that are ready to print.
pub type Lines {
  pub readonly question: Question,
  pub readonly text: Text = "",
  pub readonly tally: Tally = Tally {},
  pub readonly first: Place? = none,
  pub readonly last: Place? = none,
  pub readonly statements: ProofOnly<List<Statement>> = proof_only([]),
}
  claim @text == @statements.flat_map(statement => statement.line(@question.exponent))
  claim is_listing(@statements, @question, @tally)
  claim is_place_of(@first, @statements.first()) and is_place_of(@last, @statements.last())

pub fn Lines.new(question: Question) -> Lines { Lines { question } }

pub fn Lines.clear(edit self) {
  @text.clear()
  (@tally, @first, @last) = (Tally {}, none, none)
  @statements = proof_only([])
}

// Makes room for a text of this size, which takes no memory until it's used.
pub fn Lines.reserve(edit self, bytes: Size) { @text.reserve(bytes - @text.size) }

pub fn Lines.add(edit self, sum: Nat, left: [Positive], right: [Positive]) {
  claim @statements.size == (old @statements).size + 1
    and (old @statements).is_prefix_of(@statements)
  claim @statements[@statements.size - 1].place == Place { sum, left, right }

  checked =
    Equality.checked(sum, @question.exponent, left, right) else panic("the search's sums are exact")
  if not fits(@question, left, right) { panic("the search keeps to the question") }

  if edit @last is some(place) {
    if not place.comes_before(sum, left, right) {
      panic("the search finds each equality once, in order")
    }

    place.move_to(sum, left, right)
  } else {
    @last = Place { sum, left, right }
    @first = @last
  }

  scale = checked.add_line(edit @text)
  @tally.found += 1
  @tally.scaled += Int(scale > 1)

  spec statement = Statement { place: Place { sum, left, right }, scale }
  proof join_listings(@statements, [statement])
  @statements = proof_only(@statements + [statement])
}

fn fits(question: Question, left: [Positive], right: [Positive]) -> Bool {
  claim result == has_shape(question, left, right)

  left.size == question.left_terms
    and right.size == question.right_terms
    and left.all(base => base <= question.limit)
    and right.all(base => base <= question.limit)
    and (left.size != right.size or order.has_larger_bases(left, right))
}

pub proof fn sorted_once(a: [Positive], b: [Positive]) {
  require a.is_sorted(), b.is_sorted()
  claim if is_permutation(a, b) { a == b }

  if is_permutation(a, b) { permutation_sorted(a, b, (x, y) => x < y) }
}

pub proof fn join_listings(earlier: [Statement], later: [Statement]) {
  require are_in_order(earlier.map(statement => statement.place))
  require are_in_order(later.map(statement => statement.place))
  require earlier.size == 0
    or later.size == 0
    or order.precedes(earlier[earlier.size - 1].place, later[0].place)
  claim are_in_order((earlier + later).map(statement => statement.place))

  order.join_in_order(
    earlier.map(statement => statement.place),
    later.map(statement => statement.place),
  )
}
