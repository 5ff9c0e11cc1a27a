// What a request may draw, in one definition for all five kinds.

import ../core/draws { is_subset }
import ../core/rules { Request }
import ./counting { runs, runs_below }
import ./shuffles { one_run_for_an_order, permits_order }
import ./subsets { product, runs_for_a_subset }

pub spec fn permits(request: Request, outcome: [Int]) -> Bool {
  match request {
    :integer(count) => outcome.size == 1 and 0 <= outcome[0] < count
    :shuffle(_) | :derangement(_) | :pool(_, _) => permits_order(request, outcome)
    :subset(population, count) => count <= population and is_subset(outcome, population, count)
  }
}

// How many runs of picks lead to each permitted outcome.
pub spec fn runs_for_each(request: Request) -> Int {
  if request is :subset(population, count) { product(0, min(count, population - count)) } else { 1 }
}

pub proof fn runs_for_an_outcome(request: Request, outcome: [Int]) {
  require permits(request, outcome)
  claim runs(request, [], outcome) == runs_for_each(request) > 0

  match request {
    :integer(count) => one_run_for_an_integer(request, count, outcome)
    :shuffle(_) | :derangement(_) | :pool(_, _) => one_run_for_an_order(request, outcome)
    :subset(population, count) => {
      runs_for_a_subset(population, count, outcome)
      product_is_positive(min(count, population - count))
    }
  }
}

proof fn one_run_for_an_integer(request: Request, limit: Int, outcome: [Int]) {
  require request is :integer(_), outcome.size == 1, outcome[0] >= 0, limit >= 0
  claim runs_below(request, [], limit, outcome) == if outcome[0] < limit { 1 } else { 0 }

  if limit > 0 { one_run_for_an_integer(request, limit - 1, outcome) }
}

pub proof fn product_is_positive(high: Int) {
  claim product(0, high) > 0
  decreases max(high, 0)

  if high > 0 { product_is_positive(high - 1) }
}
