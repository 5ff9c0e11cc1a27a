// Bounds the bits that a draw reads, on average over all the strings of any one length.
//
// A pick takes at most one bit more than its digits. A draw that starts again costs as much as a
// new one, by induction on the bits. To stay in whole numbers, each bound is multiplied by the
// number of strings, and by the number of runs of picks that remain.

import ../core/rules { Request, options, steps, steps_before_a_read, with_pick }
import ./reaching { doublings, fewest_from }
import ./rolls { Roll, accepted, bit_is_read, finished, pick_begins, rejected, total_after }

// The bits that all the strings of this length give to a draw that has made these choices.
pub spec fn spent_after(request: Request, choices: [Int], length: Int) -> Int {
  require length >= 0

  length * (1 << length) - total_after(request, choices, length, :bits_left)
}

// The same, over the values below a limit.
spec fn spent_in(roll: Roll, limit: Int, length: Int) -> Int {
  require length >= 0

  limit * length * (1 << length) - roll.total(limit, length, :bits_left)
}

// What the picks from this step on may take on average, if the draw doesn't start again.
pub spec fn allowance(request: Request, step: Int) -> Int {
  fewest_from(request, step) + max(steps(request) - step, 0)
}

// How many runs of picks there are from this step on.
pub spec fn all_runs(request: Request, step: Int) -> Int {
  claim result >= 1
  decreases max(steps(request) - step, 0)

  if step >= steps(request) {
    1
  } else {
    max(options(request, step), 1) * all_runs(request, step + 1)
  }
}

// How many of those make the draw start again.
pub spec fn restarts(request: Request, choices: [Int]) -> Int {
  claim result >= 0
  decreases (max(steps(request) - choices.size, 0), max(options(request, choices.size), 1) + 1)

  if choices.size >= steps(request) { return 0 }
  restarts_below(request, choices, max(options(request, choices.size), 1))
}

// The same, for the runs whose next pick is below a limit.
pub spec fn restarts_below(request: Request, choices: [Int], limit: Int) -> Int {
  require choices.size < steps(request)
  claim result >= 0
  decreases (max(steps(request) - choices.size, 0), max(limit, 0))

  if limit <= 0 { return 0 }
  next = with_pick(request, choices, limit - 1)
  restarts_below(request, choices, limit - 1)
    + if next.is_empty() { all_runs(request, choices.size + 1) } else { restarts(request, next) }
}

// The bound for a draw that has made these choices, if starting again costs the whole budget.
pub spec fn bound(request: Request, choices: [Int], budget: Int) -> Int {
  all_runs(request, choices.size) * allowance(request, choices.size)
    + budget * restarts(request, choices)
}

// Whether a budget pays for one try, and for the chance of having to start again.
pub spec fn is_enough(request: Request, budget: Int) -> Bool {
  budget >= 0 and bound(request, [], budget) <= all_runs(request, 0) * budget
}

pub proof fn stays_in_budget(request: Request, length: Int, budget: Int) {
  require length >= 0, is_enough(request, budget)
  claim spent_after(request, [], length) <= (1 << length) * budget
  decreases (length, steps_before_a_read(request, []), 3, 0)

  cost_after(request, [], length, budget)
  cancel(
    all_runs(request, 0),
    spent_after(request, [], length),
    1 << length,
    bound(request, [], budget),
    budget,
  )
}

proof fn cancel(runs: Int, spent: Int, strings: Int, bound: Int, budget: Int) {
  require runs >= 1, strings >= 0, runs * spent <= strings * bound, bound <= runs * budget
  claim spent <= strings * budget
}

proof fn cost_after(request: Request, choices: [Int], length: Int, budget: Int) {
  require length >= 0, is_enough(request, budget)
  claim all_runs(request, choices.size) * spent_after(request, choices, length)
    <= (1 << length) * bound(request, choices, budget)
  decreases (length, steps_before_a_read(request, choices), 2, 0)

  if choices.size >= steps(request) {
    finished(request, choices, length, :bits_left)
    return
  }

  roll = Roll { request, choices, range: 1 }
  pick_begins(roll, length, :bits_left)
  cost_in_roll(roll, length, budget)
}

// The part of a roll's bound that's for what comes after its pick.
spec fn bound_after_pick(roll: Roll, budget: Int) -> Int {
  all_runs(roll.request, roll.choices.size) * allowance(roll.request, roll.choices.size + 1)
    + budget * restarts(roll.request, roll.choices)
}

proof fn cost_in_roll(roll: Roll, length: Int, budget: Int) {
  require roll.is_valid(),
    roll.range < 2 * roll.count(),
    length >= 0,
    is_enough(roll.request, budget)

  spec runs = all_runs(roll.request, roll.choices.size)
  spec later = bound_after_pick(roll, budget)
  claim runs * spent_in(roll, roll.range, length)
    <= (1 << length) * roll.range * (runs * (doublings(roll.range, roll.count()) + 1) + later)

  decreases (length, roll.rank(), roll.range, roll.count() + 1)

  range = roll.range
  count = roll.count()
  if range >= count {
    excess = Roll { ..roll, range: range - count }
    cost_if_accepted(roll, count, length, budget)
    rejected(roll, range, length, :bits_left)
    cost_in_roll(excess, length, budget)
    few_doublings(range - count, count)
    mul_monotonic((range - count) * doublings(range - count, count), count, runs * (1 << length))
    prove runs * spent_in(roll, count, length) <= (1 << length) * count * later
  } else {
    bit_is_read(roll, range, length, :bits_left)
    if length > 0 {
      doubled = Roll { ..roll, range: 2 * range }
      cost_in_roll(doubled, length - 1, budget)
      prove 1 << length == 2 * (1 << (length - 1))
      prove spent_in(roll, range, length)
        == spent_in(doubled, 2 * range, length - 1) + range * (1 << length)
    }
  }
}

spec fn bound_if_accepted(roll: Roll, limit: Int, budget: Int) -> Int {
  require roll.is_valid()

  next = roll.choices.size + 1
  limit * all_runs(roll.request, next) * allowance(roll.request, next)
    + budget * restarts_below(roll.request, roll.choices, limit)
}

proof fn cost_if_accepted(roll: Roll, limit: Int, length: Int, budget: Int) {
  require roll.is_valid(), length >= 0, is_enough(roll.request, budget)
  require 0 <= limit <= roll.count() <= roll.range

  spec runs = all_runs(roll.request, roll.choices.size + 1)
  claim runs * spent_in(roll, limit, length)
    <= (1 << length) * bound_if_accepted(roll, limit, budget)

  decreases (length, roll.rank(), roll.range, limit)

  if limit == 0 { return }
  cost_if_accepted(roll, limit - 1, length, budget)
  accepted(roll, limit - 1, length, :bits_left)
  next = with_pick(roll.request, roll.choices, limit - 1)
  spent = spent_after(roll.request, next, length)
  prove spent_in(roll, limit, length) == spent_in(roll, limit - 1, length) + spent
  if next.is_empty() {
    stays_in_budget(roll.request, length, budget)
    mul_monotonic(spent, (1 << length) * budget, runs)
    mul_nonnegative(runs * (1 << length), allowance(roll.request, roll.choices.size + 1))
  } else {
    cost_after(roll.request, next, length, budget)
  }
}

// A small excess takes many bits to grow back, but it's that much less likely.
proof fn few_doublings(range: Int, count: Int) {
  require 0 <= range < count
  claim range * doublings(range, count) <= count
  decreases count - range

  if 0 < range and 2 * range < count { few_doublings(2 * range, count) }
}

pub proof fn one_try_is_cheap(request: Request, length: Int) {
  require request is not :derangement(_), length >= 0
  claim spent_after(request, [], length) <= (1 << length) * allowance(request, 0)

  only_derangements_restart(request, [])
  stays_in_budget(request, length, allowance(request, 0))
}

proof fn only_derangements_restart(request: Request, choices: [Int]) {
  require request is not :derangement(_)
  claim restarts(request, choices) == 0
  decreases (max(steps(request) - choices.size, 0), max(options(request, choices.size), 1) + 1)

  if choices.size < steps(request) {
    none_restart_below(request, choices, max(options(request, choices.size), 1))
  }
}

proof fn none_restart_below(request: Request, choices: [Int], limit: Int) {
  require request is not :derangement(_), choices.size < steps(request), limit >= 0
  claim restarts_below(request, choices, limit) == 0
  decreases (max(steps(request) - choices.size, 0), limit)

  if limit == 0 { return }
  none_restart_below(request, choices, limit - 1)
}
