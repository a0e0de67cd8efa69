// Divides a search into stages, each with a higher limit than the last.
//
// Against a single power, the table of pairs grows with the square of the limit. A low sum only
// needs a low limit, so it can have the shortcut, and soon, however high the search goes on to be.
// Any other search has one stage.
import big { Nat }
import ./budget { Capacity }
import ./pairs
import ./question { Positive, Question }
import ./split { Planner, Split }

// A table for a lower limit than this takes no time or room to speak of.
const least_limit = 32

// The last stage may have room for only one worker. An earlier one may have this many more, whose
// idle threads then come out of what the budget sets aside for the program.
const spare_workers = 8

// It goes up to its question's largest sum, or to the end of the range.
pub data Stage { question: Question, capacity: Capacity }

// Returns a planner with the split that the stage begins with.
pub fn Stage.planner(self) -> Planner {
  split = if @capacity.stores_pairs { Split.for_pairs(@question) } else { Split(@question, 1) }
  Planner(@question, split)
}

// Sums from `first` up won't have the shortcut, though a budget of `needed_bytes` would hold it.
pub data Slowness { first: Nat, needed_bytes: F64 }

pub type Plan {
  pub readonly searched: Question,
  pub readonly stages: List<Stage>,
  pub readonly slowness: Slowness?,
}
  claim @stages.last() is some(stage) and stage.question == @searched

  // A stage's limit loses none of its equalities.
  claim every stage in @stages { @searched.is_begun_by(stage.question) }

// Plans a search that begins at the sum `first`.
pub fn Plan.new(searched: Question, first: Nat, budget_bytes: Int, cores: Positive) -> Plan {
  claim if succeeds { result.searched == searched }

  last_stage = Stage { question: searched, capacity: budget.divide(searched, budget_bytes, cores) }
  var stages: List<Stage> = [last_stage], slowness: Slowness? = none
  needed_bytes = budget.with_pairs(searched, cores) else return Plan { searched, stages, slowness }

  var limit = highest_with_pairs(searched, budget_bytes, cores)
  if limit == searched.limit {
    limit = halved(limit)
  } else {
    beyond = Question { ..searched, limit: limit + 1 }.largest_sum()
    slowness = Slowness {
      first: if first.compare(beyond) > 0 { first } else { beyond },
      needed_bytes,
    }
  }

  early_cores = min(cores, last_stage.capacity.workers + spare_workers)
  while limit > 0 {
    question = Question { ..searched, limit }
    proof searched.lower_limit_begins_it(question)
    if question.largest_sum().compare(first) < 0 { break }
    capacity = budget.divide(question, budget_bytes, early_cores)
    stages.insert(0, Stage { question, capacity })
    limit = halved(limit)
  }

  Plan { searched, stages, slowness }
}

// Returns the limit of the stage before, or 0 if there's none.
fn halved(limit: Int) -> Int {
  if limit < least_limit { 0 } else { limit / 2 }
}

// Returns the highest limit, up to the searched one, whose pairs fit in the budget. It may be 0.
fn highest_with_pairs(searched: Question, budget_bytes: Int, cores: Positive) -> Int {
  claim 0 <= result <= searched.limit

  var low = 0, high: Int = searched.limit
  while low < high {
    limit = high - (high - low) / 2
    if budget.holds_pairs(Question { ..searched, limit }, budget_bytes, cores) {
      low = limit
    } else {
      high = limit - 1
    }
  }

  low
}

pub fn Plan.most_workers(self) -> Positive {
  @stages.map(stage => stage.capacity.workers).max() else panic("there's a stage")
}

// What the search takes before its first window.
pub fn Plan.starting_bytes(self) -> F64 {
  Stage { question, capacity } = @stages[0]
  budget.shared_bytes(question)
    + if capacity.stores_pairs { pairs.rounded_bytes(question) } else { 0.0 }
}
