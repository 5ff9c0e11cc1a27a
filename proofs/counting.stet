// Reduces fairness to counting picks: if as many runs of picks lead to one outcome as to another,
// then so do as many strings of bits, of every length.
//
// The odds of a run of picks depend only on how many steps it has, and not on what was picked. So
// partway through a draw, the gap between two outcomes' odds is the gap between their numbers of
// runs, times a weight. A draw that starts again adds nothing to the gap, by induction on the bits.

import ../core/rules { Count, Request, options, outcome_of, steps, steps_before_a_read, with_pick }
import ./rolls {
  Roll, accepted, bit_is_read, finished, pick_begins, rejected, strings, total_after,
}

// How many strings of this length take a draw from these choices to the outcome.
pub spec fn odds_after(request: Request, choices: [Int], length: Int, outcome: [Int]) -> Int {
  total_after(request, choices, length, :reaching(outcome))
}

// How many runs of picks take a draw from these choices to the outcome, without starting again.
pub spec fn runs(request: Request, choices: [Int], outcome: [Int]) -> Int {
  decreases (max(steps(request) - choices.size, 0), max(options(request, choices.size), 0) + 1)

  if choices.size >= steps(request) {
    return if outcome_of(request, choices) == outcome { 1 } else { 0 }
  }

  runs_below(request, choices, options(request, choices.size), outcome)
}

// The same, for the runs whose next pick is below a limit.
pub spec fn runs_below(request: Request, choices: [Int], limit: Int, outcome: [Int]) -> Int {
  require choices.size < steps(request)
  decreases (max(steps(request) - choices.size, 0), max(limit, 0))

  if limit <= 0 { return 0 }
  next = with_pick(request, choices, limit - 1)
  runs_below(request, choices, limit - 1, outcome)
    + if next.is_empty() { 0 } else { runs(request, next, outcome) }
}

pub proof fn equal_runs_give_equal_odds(request: Request, length: Int, a: [Int], b: [Int]) {
  require length >= 0, runs(request, [], a) == runs(request, [], b)
  claim odds_after(request, [], length, a) == odds_after(request, [], length, b)

  gap_after(request, [], length, a, b)
}

// An integer's odds are exactly its share of the strings, rounded down, so no fair way of drawing
// it could run out less often.
pub proof fn odds_of_an_integer(count: Count, length: Int, value: Int) {
  require length >= 0, 0 <= value < count
  claim odds_after(:integer(count), [], length, [value]) == (1 << length) / count

  roll = Roll { request: :integer(count), choices: [], range: 1 }
  pick_begins(roll, length, :reaching([value]))
  total_of_an_integer(roll, length, value)
}

// The odds of one run of picks from this step on, starting from any value below range.
spec fn weight(request: Request, step: Int, range: Int, length: Int) -> Int {
  decreases (max(length, 0), max(steps(request) - step, 0), max(range, 0))

  if step >= steps(request) or step < 0 { return strings(length).size }
  count = options(request, step)
  if range >= count {
    weight(request, step + 1, 1, length) + weight(request, step, range - count, length)
  } else if length > 0 {
    weight(request, step, 2 * range, length - 1)
  } else {
    0
  }
}

proof fn gap_after(request: Request, choices: [Int], length: Int, a: [Int], b: [Int]) {
  require length >= 0, runs(request, [], a) == runs(request, [], b)
  claim odds_after(request, choices, length, a) - odds_after(request, choices, length, b)
    == (runs(request, choices, a) - runs(request, choices, b))
      * weight(request, choices.size, 1, length)
  decreases (length, steps_before_a_read(request, choices), 2, 0)

  if choices.size >= steps(request) {
    finished(request, choices, length, :reaching(a))
    finished(request, choices, length, :reaching(b))  // The gap needs this of both outcomes.
    return
  }

  roll = Roll { request, choices, range: 1 }
  pick_begins(roll, length, :reaching(a))
  pick_begins(roll, length, :reaching(b))
  gap_in_roll(roll, length, a, b)
}

proof fn gap_in_roll(roll: Roll, length: Int, a: [Int], b: [Int]) {
  require roll.is_valid(), length >= 0, runs(roll.request, [], a) == runs(roll.request, [], b)
  claim roll.total(roll.range, length, :reaching(a)) - roll.total(roll.range, length, :reaching(b))
    == (runs(roll.request, roll.choices, a) - runs(roll.request, roll.choices, b))
      * weight(roll.request, roll.choices.size, roll.range, length)
  decreases (length, roll.rank(), roll.range, roll.count() + 1)

  range = roll.range
  if range >= roll.count() {
    gap_if_accepted(roll, roll.count(), length, a, b)
    rejected(roll, range, length, :reaching(a))
    rejected(roll, range, length, :reaching(b))  // The gap needs this of both outcomes.
    gap_in_roll(Roll { ..roll, range: range - roll.count() }, length, a, b)
  } else {
    bit_is_read(roll, range, length, :reaching(a))
    bit_is_read(roll, range, length, :reaching(b))  // The gap needs this of both outcomes.
    if length > 0 {
      gap_in_roll(Roll { ..roll, range: 2 * range }, length - 1, a, b)
    }
  }
}

proof fn gap_if_accepted(roll: Roll, limit: Int, length: Int, a: [Int], b: [Int]) {
  require roll.is_valid(), length >= 0, runs(roll.request, [], a) == runs(roll.request, [], b)
  require 0 <= limit <= roll.count() <= roll.range
  claim roll.total(limit, length, :reaching(a)) - roll.total(limit, length, :reaching(b))
    == (
      runs_below(roll.request, roll.choices, limit, a)
        - runs_below(roll.request, roll.choices, limit, b)
    ) * weight(roll.request, roll.choices.size + 1, 1, length)
  decreases (length, roll.rank(), roll.range, limit)

  if limit == 0 { return }
  gap_if_accepted(roll, limit - 1, length, a, b)
  accepted(roll, limit - 1, length, :reaching(a))
  accepted(roll, limit - 1, length, :reaching(b))  // The gap needs this of both outcomes.
  gap_after(roll.request, with_pick(roll.request, roll.choices, limit - 1), length, a, b)
}

proof fn total_of_an_integer(roll: Roll, length: Int, value: Int) {
  require roll.request is :integer(_), roll.choices.is_empty(), roll.range >= 0
  require length >= 0, 0 <= value < roll.count()
  claim roll.total(roll.range, length, :reaching([value]))
    == roll.range * (1 << length) / roll.count()
  decreases (length, roll.range)

  if roll.range >= roll.count() {
    one_value_is_accepted(roll, roll.count(), length, value)
    rejected(roll, roll.range, length, :reaching([value]))
    total_of_an_integer(Roll { ..roll, range: roll.range - roll.count() }, length, value)
  } else {
    bit_is_read(roll, roll.range, length, :reaching([value]))
    if length > 0 {
      total_of_an_integer(Roll { ..roll, range: 2 * roll.range }, length - 1, value)
    }
  }
}

proof fn one_value_is_accepted(roll: Roll, limit: Int, length: Int, value: Int) {
  require roll.request is :integer(_), roll.choices.is_empty()
  require length >= 0, value >= 0, 0 <= limit <= roll.count() <= roll.range
  claim roll.total(limit, length, :reaching([value])) == if value < limit { 1 << length } else { 0 }

  if limit == 0 { return }
  one_value_is_accepted(roll, limit - 1, length, value)
  accepted(roll, limit - 1, length, :reaching([value]))
  finished(roll.request, [limit - 1], length, :reaching([value]))
}
