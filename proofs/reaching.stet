// If a run of picks leads to an outcome, then so does a string of bits: the one that writes each of
// those picks in binary, so that none is rejected.

import ../core/rules { Request, options, steps, with_pick }
import ./counting { odds_after, runs, runs_below }
import ./rolls { Roll, accepted, bit_is_read, pick_begins, rejected }

// How many times a range has to be doubled to reach a count.
pub spec fn doublings(range: Int, count: Int) -> Int {
  claim result >= 0
  decreases max(count - range, 0)

  if 0 < range < count { 1 + doublings(2 * range, count) } else { 0 }
}

// The bits that a draw reads from this step on, if nothing is rejected.
pub spec fn fewest_from(request: Request, step: Int) -> Int {
  claim result >= 0
  decreases max(steps(request) - step, 0)

  if step >= steps(request) { return 0 }
  doublings(1, options(request, step)) + fewest_from(request, step + 1)
}

pub proof fn a_run_has_a_string(request: Request, choices: [Int], length: Int, outcome: [Int]) {
  require runs(request, choices, outcome) > 0, length >= fewest_from(request, choices.size)
  claim odds_after(request, choices, length, outcome) > 0
  decreases (max(steps(request) - choices.size, 0), 2, 0)

  if choices.size >= steps(request) { return }

  roll = Roll { request, choices, range: 1 }
  pick_begins(roll, length, :reaching(outcome))
  reached_in_roll(roll, length, outcome)
}

proof fn reached_in_roll(roll: Roll, length: Int, outcome: [Int]) {
  require roll.is_valid(), roll.range >= 1, runs(roll.request, roll.choices, outcome) > 0
  require length
    >= doublings(roll.range, roll.count()) + fewest_from(roll.request, roll.choices.size + 1)
  claim roll.total(roll.range, length, :reaching(outcome)) > 0
  decreases (max(steps(roll.request) - roll.choices.size, 0), 1, length)

  if roll.range >= roll.count() {
    reached_if_accepted(roll, roll.count(), length, outcome)
    rejected(roll, roll.range, length, :reaching(outcome))
  } else {
    bit_is_read(roll, roll.range, length, :reaching(outcome))
    reached_in_roll(Roll { ..roll, range: 2 * roll.range }, length - 1, outcome)
  }
}

proof fn reached_if_accepted(roll: Roll, limit: Int, length: Int, outcome: [Int]) {
  require roll.is_valid(), 0 <= limit <= roll.count() <= roll.range
  require length >= fewest_from(roll.request, roll.choices.size + 1)
  require runs_below(roll.request, roll.choices, limit, outcome) > 0
  claim roll.total(limit, length, :reaching(outcome)) > 0
  decreases (max(steps(roll.request) - roll.choices.size, 0), 0, limit)

  accepted(roll, limit - 1, length, :reaching(outcome))
  if runs_below(roll.request, roll.choices, limit - 1, outcome) > 0 {
    reached_if_accepted(roll, limit - 1, length, outcome)
  } else {
    a_run_has_a_string(
      roll.request,
      with_pick(roll.request, roll.choices, limit - 1),
      length,
      outcome,
    )
  }
}

// The binary digits that it takes to tell this many options apart, which is log2(count), rounded
// up.
pub spec fn digits(count: Int) -> Int { doublings(1, count) }

// The sum of those for each count above low, up to and including high.
pub spec fn digits_between(low: Int, high: Int) -> Int {
  decreases max(high - low, 0)

  if high <= low { 0 } else { digits_between(low, high - 1) + digits(high) }
}

pub proof fn doublings_are_a_logarithm(range: Int, count: Int) {
  require 0 < range < 2 * count
  claim count <= range * (1 << doublings(range, count)) < 2 * count
  decreases max(count - range, 0)

  if range < count { doublings_are_a_logarithm(2 * range, count) }
}

pub proof fn fewest_are_digits(request: Request, step: Int) {
  require step >= 0
  claim fewest_from(request, step) == match request {
    :integer(count) => if step == 0 { digits(count) } else { 0 }
    :shuffle(_) | :derangement(_) => digits_between(0, steps(request) - step)
    :subset(population, _) => digits_between(population - steps(request) + step, population)
    :pool(left, _) => digits_between(left - steps(request), left - step)
  }

  decreases max(steps(request) - step, 0)

  if step >= steps(request) { return }
  fewest_are_digits(request, step + 1)
}
