// Floyd's algorithm has m! runs of picks that lead to each set of m positions.
//
// Say that c of the wanted positions are below a step's highest option, and d of those are still
// free. If the highest is wanted too, then c + 1 picks are right, and c goes up. Otherwise d picks
// are right, and d goes down. So (c + 1) × … × m × d! runs remain, and at the start d is c.

import ../core/draws { count_below, is_subset, one_higher, sorted_is_filtered }
import ../core/rules { Natural, Request, members, steps }
import ./counting { runs, runs_below }

pub proof fn runs_for_a_subset(population: Natural, count: Natural, subset: [Int]) {
  require count <= population, is_subset(subset, population, count)
  claim runs(:subset(population, count), [], subset) == product(0, min(count, population - count))

  goal = Goal {
    request: :subset(population, count),
    population,
    subset,
    is_kept: count <= population - count,
  }

  sorted_is_filtered(subset, subset, population)
  members_add_up(subset, population)
  runs_after(goal, [])
  wanted_grows_slowly(goal, goal.highest([]), population)
  products_join(goal.wanted_below(goal.highest([])), goal.picks())
}

// The product of the numbers above low, up to and including high.
pub spec fn product(low: Int, high: Int) -> Int {
  decreases max(high - low, 0)

  if high <= low { 1 } else { product(low, high - 1) * high }
}

// A subset to be reached. The picks are either of the positions that it keeps, or of the others.
spec data Goal { request: Request, population: Int, subset: List<Int>, is_kept: Bool }

spec fn Goal.is_valid(self) -> Bool {
  @request is :subset(population, count)
    and population == @population
    and 0 <= count <= population
    and @is_kept == (count <= population - count)
    and @subset == members(@subset, population, true)
    and @wanted_below(population) == @picks()
}

spec fn Goal.picks(self) -> Int { steps(@request) }
spec fn Goal.highest(self, choices: [Int]) -> Int { @population - @picks() + choices.size }
spec fn Goal.wants(self, position: Int) -> Bool { @subset.has(position) == @is_kept }

spec fn Goal.wants_all(self, choices: [Int]) -> Bool {
  every position in choices { @wants(position) }
}

spec fn Goal.wanted_below(self, limit: Int) -> Int { members(@subset, limit, @is_kept).size }

spec fn Goal.is_reachable(self, choices: [Int]) -> Bool {
  choices.size <= @picks()
    and choices.all_distinct(position => position)
    and every position in choices { 0 <= position < @highest(choices) }
}

// How many runs remain after some number of right picks.
spec fn Goal.runs_left(self, made: Int) -> Int {
  wanted = @wanted_below(@population - @picks() + made)
  product(wanted, @picks()) * product(0, wanted - made)
}

// How many of the picks below a limit are right.
spec fn Goal.right_picks(self, choices: [Int], limit: Int) -> Int {
  if limit <= 0 { return 0 }
  choice = if choices.has(limit - 1) { @highest(choices) } else { limit - 1 }
  @right_picks(choices, limit - 1) + if @wants(choice) { 1 } else { 0 }
}

proof fn runs_after(goal: Goal, choices: [Int]) {
  require goal.is_valid(), goal.is_reachable(choices)
  claim runs(goal.request, choices, goal.subset)
    == if goal.wants_all(choices) { goal.runs_left(choices.size) } else { 0 }
  decreases (goal.picks() - choices.size, goal.population + 1)

  if choices.size == goal.picks() {
    is_reached(goal, choices)
    return
  }

  highest = goal.highest(choices)
  runs_among(goal, choices, highest + 1)
  if goal.wants_all(choices) {
    count_right_picks(goal, choices, highest)
    one_step_of_runs(goal, choices.size, goal.right_picks(choices, highest + 1))
  }
}

proof fn runs_among(goal: Goal, choices: [Int], limit: Int) {
  require goal.is_valid(), goal.is_reachable(choices), choices.size < goal.picks()
  require 0 <= limit <= goal.highest(choices) + 1
  claim runs_below(goal.request, choices, limit, goal.subset)
    == if goal.wants_all(choices) {
      goal.right_picks(choices, limit) * goal.runs_left(choices.size + 1)
    } else {
      0
    }

  decreases (goal.picks() - choices.size, limit)

  if limit == 0 { return }
  runs_among(goal, choices, limit - 1)
  choice = if choices.has(limit - 1) { goal.highest(choices) } else { limit - 1 }
  runs_after(goal, choices + [choice])
}

proof fn count_right_picks(goal: Goal, choices: [Int], limit: Int) {
  require goal.is_reachable(choices), goal.wants_all(choices), limit >= 0
  claim goal.right_picks(choices, limit)
    == goal.wanted_below(limit)
      - if goal.wants(goal.highest(choices)) { 0 } else { count_below(choices, limit) }

  if limit == 0 { return }
  count_right_picks(goal, choices, limit - 1)
}

proof fn one_step_of_runs(goal: Goal, made: Int, right: Int) {
  spec highest = goal.population - goal.picks() + made
  spec wanted = goal.wanted_below(highest)

  require goal.is_valid(), 0 <= made < goal.picks()
  require right == if goal.wants(highest) { wanted + 1 } else { wanted - made }

  claim goal.runs_left(made) == right * goal.runs_left(made + 1)

  wanted_grows_slowly(goal, highest + 1, goal.population)
  if goal.wants(highest) { first_factor(wanted, goal.picks()) }
}

// Once all the picks are made, they give the subset just if each of them was right.
proof fn is_reached(goal: Goal, choices: [Int]) {
  require goal.is_valid(), goal.is_reachable(choices), choices.size == goal.picks()
  claim (members(choices, goal.population, goal.is_kept) == goal.subset) == goal.wants_all(choices)

  members_have(choices, goal.population, goal.is_kept)
  if goal.wants_all(choices) { none_are_missed(goal, choices, goal.population) }
}

proof fn none_are_missed(goal: Goal, choices: [Int], limit: Int) {
  require goal.is_reachable(choices), goal.wants_all(choices), limit >= 0
  claim count_below(choices, limit) <= goal.wanted_below(limit)
  claim if count_below(choices, limit) == goal.wanted_below(limit) {
    members(choices, limit, goal.is_kept) == members(goal.subset, limit, true)
  }

  if limit == 0 { return }
  none_are_missed(goal, choices, limit - 1)
  one_higher(choices, limit - 1)
}

proof fn wanted_grows_slowly(goal: Goal, low: Int, high: Int) {
  require low <= high
  claim 0 <= goal.wanted_below(high) - goal.wanted_below(low) <= high - low
}

proof fn members_have(choices: [Int], limit: Int, were_chosen: Bool) {
  claim every position in members(choices, limit, were_chosen) { position < limit }
  claim every position in 0..limit {
    members(choices, limit, were_chosen).has(position) == (choices.has(position) == were_chosen)
  }
}

proof fn members_add_up(choices: [Int], limit: Int) {
  require limit >= 0
  claim members(choices, limit, true).size + members(choices, limit, false).size == limit
}

proof fn first_factor(low: Int, high: Int) {
  require low < high
  claim product(low, high) == (low + 1) * product(low + 1, high)
  decreases high - low

  if low + 1 < high { first_factor(low, high - 1) }
}

proof fn products_join(middle: Int, high: Int) {
  require 0 <= middle <= high
  claim product(middle, high) * product(0, middle) == product(0, high)
}
