type Small = Int where 1 <= it <= 6
type Limit = Int where 1 <= it <= 30_000
type Cores = Int where 1 <= it <= 64

const one = Nat.from_u64(1)

fn Plan.is_quick(self) -> Bool {
  @slowness is none and @stages.all(stage => stage.capacity.stores_pairs)
}

test "a sum has the shortcut just when the lowest limit for it would, and it's told if not" (
  exponent: Small,
  terms: Small,
  limit: Limit,
  base: Limit,
  kibibytes: u16,
  more: u16,
  cores: Cores,
) {
  question = Question { exponent: 1 + exponent, left_terms: 1, right_terms: 2 + terms, limit }
  lowest = Question { ..question, limit: 1 + base % limit }
  (sum, budget_bytes) = (lowest.largest_sum(), (7500 + Int(kibibytes)) << 10)
  plan = Plan(question, one, budget_bytes, cores)
  stage = try plan.stages.first_where(stage => stage.question.limit >= lowest.limit)
  expect stage.capacity.stores_pairs == Plan(lowest, one, budget_bytes, cores).is_quick()

  // Its table isn't much larger than it needs.
  if stage.capacity.stores_pairs {
    expect stage.question.limit <= max(2 * lowest.limit, least_limit)
  }

  some(slow) = plan.slowness else {
    expect plan.is_quick()
    return
  }

  expect stage.capacity.stores_pairs == (sum.compare(slow.first) < 0)
  enough = (try slow.needed_bytes.ceil().to_int()) + (Int(more) << 8)
  expect Plan(question, one, enough, cores).is_quick()
}

test "there's no stage for the sums below the range" {
  question = Question { exponent: 5, left_terms: 4, right_terms: 1, limit: 4000 }
  plan = Plan(question, Nat.from_u64(1000).pow(5), 256 << 20, 4)
  expect plan.stages.map(stage => stage.question.limit) == [1000, 2000, 4000]
}

test "a search that no budget gives the shortcut has one stage, and no warning" {
  (exponent, left_terms, right_terms) = each((1, 1, 4), (5, 1, 2), (5, 2, 4), (5, 3, 3))
  plan = Plan(Question { exponent, left_terms, right_terms, limit: 10_000 }, one, 7 << 20, 4)
  expect plan.stages.size == 1 and plan.slowness is none
}
