// Reduces fairness to counting picks: if as many runs of picks lead to one outcome as to another,
// then so do as many strings of bits, of every length.
//
// The odds of a run of picks depend only on how many steps it has, and not on what was picked. So
// partway through a draw, the gap between two outcomes' odds is the gap between their numbers of
// runs, times a weight. A draw that starts again adds nothing to the gap, by induction on the bits.

import ../core/rules {
  Count, Request, drawn_after, options, outcome_of, picked, steps, steps_before_a_read, with_pick,
}

// Each string of bits that has this length, once.
pub spec fn strings(length: Int) -> [List<Bool>] {
  claim if length >= 0 { result.size == 1 << length }

  if length <= 0 { return [[]] }
  starting_with(false, strings(length - 1)) + starting_with(true, strings(length - 1))
}

pub spec fn starting_with(bit: Bool, rests: [List<Bool>]) -> [List<Bool>] {
  rests.map(rest => [bit] + rest)
}

// How many strings of this length take a draw from these choices to the outcome.
pub spec fn odds_after(request: Request, choices: [Int], length: Int, outcome: [Int]) -> Int {
  strings(length).count(bits => leads_to(request, choices, bits, outcome))
}

pub spec fn leads_to(request: Request, choices: [Int], bits: [Bool], outcome: [Int]) -> Bool {
  drawn_after(request, choices, bits) is some(found) and found.outcome == outcome
}

// How many runs of picks take a draw from these choices to the outcome, without starting again.
pub spec fn runs(request: Request, choices: [Int], outcome: [Int]) -> Int {
  decreases (max(steps(request) - choices.size, 0), max(options(request, choices.size), 0) + 1)

  if choices.size >= steps(request) {
    return if outcome_of(request, choices) == outcome { 1 } else { 0 }
  }

  runs_below(request, choices, options(request, choices.size), outcome)
}

// The same, for the runs whose next pick is below a limit.
pub spec fn runs_below(request: Request, choices: [Int], limit: Int, outcome: [Int]) -> Int {
  require choices.size < steps(request)
  decreases (max(steps(request) - choices.size, 0), max(limit, 0))

  if limit <= 0 { return 0 }
  next = with_pick(request, choices, limit - 1)
  runs_below(request, choices, limit - 1, outcome)
    + if next.is_empty() { 0 } else { runs(request, next, outcome) }
}

pub proof fn equal_runs_give_equal_odds(request: Request, length: Int, a: [Int], b: [Int]) {
  require length >= 0, runs(request, [], a) == runs(request, [], b)
  claim odds_after(request, [], length, a) == odds_after(request, [], length, b)

  gap_after(request, [], length, a, b)
}

// An integer's odds are exactly its share of the strings, rounded down, so no fair way of drawing
// it could run out less often.
pub proof fn odds_of_an_integer(count: Count, length: Int, value: Int) {
  require length >= 0, 0 <= value < count
  claim odds_after(:integer(count), [], length, [value]) == (1 << length) / count

  roll = Roll { request: :integer(count), choices: [], range: 1 }
  pick_begins(roll, length, [value])
  total_of_an_integer(roll, length, value)
}

// The odds of one run of picks from this step on, starting from any value below range.
spec fn weight(request: Request, step: Int, range: Int, length: Int) -> Int {
  decreases (max(length, 0), max(steps(request) - step, 0), max(range, 0))

  if step >= steps(request) or step < 0 { return strings(length).size }
  count = options(request, step)
  if range >= count {
    weight(request, step + 1, 1, length) + weight(request, step, range - count, length)
  } else if length > 0 {
    weight(request, step, 2 * range, length - 1)
  } else {
    0
  }
}

// A draw that's partway through a pick, which so far has some value below range.
spec data Roll { request: Request, choices: List<Int>, range: Int }

spec fn Roll.is_valid(self) -> Bool { @choices.size < steps(@request) and @range >= 0 }

spec fn Roll.count(self) -> Int { max(options(@request, @choices.size), 1) }

spec fn Roll.leads_to(self, value: Int, bits: [Bool], outcome: [Int]) -> Bool {
  picked(@count(), @range, value, bits) is some(pick)
    and leads_to(@request, with_pick(@request, @choices, pick.value), pick.rest, outcome)
}

spec fn Roll.odds(self, value: Int, length: Int, outcome: [Int]) -> Int {
  strings(length).count(bits => @leads_to(value, bits, outcome))
}

// The total odds, over the values below a limit.
spec fn Roll.total(self, limit: Int, length: Int, outcome: [Int]) -> Int {
  if limit <= 0 {
    0
  } else {
    @total(limit - 1, length, outcome) + @odds(limit - 1, length, outcome)
  }
}

proof fn gap_after(request: Request, choices: [Int], length: Int, a: [Int], b: [Int]) {
  require length >= 0, runs(request, [], a) == runs(request, [], b)
  claim odds_after(request, choices, length, a) - odds_after(request, choices, length, b)
    == (runs(request, choices, a) - runs(request, choices, b))
      * weight(request, choices.size, 1, length)
  decreases (length, steps_before_a_read(request, choices), 2, 0)

  if choices.size >= steps(request) {
    finished(request, choices, length, a)
    finished(request, choices, length, b)  // The gap needs this of both outcomes.
    return
  }

  roll = Roll { request, choices, range: 1 }
  pick_begins(roll, length, a)
  pick_begins(roll, length, b)
  gap_in_roll(roll, length, a, b)
}

spec fn Roll.rank(self) -> Int {
  if @range == 1 {
    steps_before_a_read(@request, @choices)
  } else {
    max(steps(@request) - @choices.size, 0) + 1
  }
}

proof fn gap_in_roll(roll: Roll, length: Int, a: [Int], b: [Int]) {
  require roll.is_valid(), length >= 0, runs(roll.request, [], a) == runs(roll.request, [], b)
  claim roll.total(roll.range, length, a) - roll.total(roll.range, length, b)
    == (runs(roll.request, roll.choices, a) - runs(roll.request, roll.choices, b))
      * weight(roll.request, roll.choices.size, roll.range, length)
  decreases (length, roll.rank(), roll.range, roll.count() + 1)

  range = roll.range
  if range >= roll.count() {
    gap_if_accepted(roll, roll.count(), length, a, b)
    rejected(roll, range, length, a)
    rejected(roll, range, length, b)  // The gap needs this of both outcomes.
    gap_in_roll(Roll { ..roll, range: range - roll.count() }, length, a, b)
  } else {
    bit_is_read(roll, range, length, a)
    bit_is_read(roll, range, length, b)  // The gap needs this of both outcomes.
    if length > 0 {
      gap_in_roll(Roll { ..roll, range: 2 * range }, length - 1, a, b)
    }
  }
}

proof fn gap_if_accepted(roll: Roll, limit: Int, length: Int, a: [Int], b: [Int]) {
  require roll.is_valid(), length >= 0, runs(roll.request, [], a) == runs(roll.request, [], b)
  require 0 <= limit <= roll.count() <= roll.range
  claim roll.total(limit, length, a) - roll.total(limit, length, b)
    == (
      runs_below(roll.request, roll.choices, limit, a)
        - runs_below(roll.request, roll.choices, limit, b)
    ) * weight(roll.request, roll.choices.size + 1, 1, length)
  decreases (length, roll.rank(), roll.range, limit)

  if limit == 0 { return }
  gap_if_accepted(roll, limit - 1, length, a, b)
  accepted(roll, limit - 1, length, a)
  accepted(roll, limit - 1, length, b)
  gap_after(roll.request, with_pick(roll.request, roll.choices, limit - 1), length, a, b)
}

proof fn finished(request: Request, choices: [Int], length: Int, outcome: [Int]) {
  require choices.size >= steps(request)
  claim odds_after(request, choices, length, outcome)
    == if outcome_of(request, choices) == outcome { strings(length).size } else { 0 }
}

proof fn pick_begins(roll: Roll, length: Int, outcome: [Int]) {
  require roll.is_valid(), roll.range == 1
  claim odds_after(roll.request, roll.choices, length, outcome) == roll.total(1, length, outcome)
}

proof fn accepted(roll: Roll, value: Int, length: Int, outcome: [Int]) {
  require value < roll.count() <= roll.range
  claim roll.odds(value, length, outcome)
    == odds_after(roll.request, with_pick(roll.request, roll.choices, value), length, outcome)
}

proof fn rejected(roll: Roll, limit: Int, length: Int, outcome: [Int]) {
  require roll.count() <= limit <= roll.range

  spec excess = Roll { ..roll, range: roll.range - roll.count() }
  claim roll.total(limit, length, outcome)
    == roll.total(roll.count(), length, outcome)
      + excess.total(limit - roll.count(), length, outcome)

  if limit == roll.count() { return }
  rejected(roll, limit - 1, length, outcome)
  prove roll.odds(limit - 1, length, outcome)
    == excess.odds(limit - 1 - roll.count(), length, outcome)
}

proof fn bit_is_read(roll: Roll, limit: Int, length: Int, outcome: [Int]) {
  require 0 <= limit <= roll.range < roll.count(), length >= 0

  spec doubled = Roll { ..roll, range: 2 * roll.range }
  claim roll.total(limit, length, outcome)
    == if length == 0 { 0 } else { doubled.total(2 * limit, length - 1, outcome) }

  if limit == 0 { return }
  bit_is_read(roll, limit - 1, length, outcome)
  if length > 0 { split_on_first_bit(roll, limit - 1, length, outcome) }
}

proof fn split_on_first_bit(roll: Roll, value: Int, length: Int, outcome: [Int]) {
  require roll.range < roll.count(), length > 0

  spec doubled = Roll { ..roll, range: 2 * roll.range }
  claim roll.odds(value, length, outcome)
    == doubled.odds(2 * value, length - 1, outcome)
      + doubled.odds(2 * value + 1, length - 1, outcome)

  same_after_bit(roll, value, false, strings(length - 1), outcome)
  same_after_bit(roll, value, true, strings(length - 1), outcome)
}

proof fn same_after_bit(roll: Roll, value: Int, bit: Bool, rests: [List<Bool>], outcome: [Int]) {
  require roll.range < roll.count()

  spec doubled = Roll { ..roll, range: 2 * roll.range }
  spec next = 2 * value + if bit { 1 } else { 0 }
  claim starting_with(bit, rests).count(bits => roll.leads_to(value, bits, outcome))
    == rests.count(bits => doubled.leads_to(next, bits, outcome))
}

proof fn total_of_an_integer(roll: Roll, length: Int, value: Int) {
  require roll.request is :integer(_), roll.choices.is_empty(), roll.range >= 0
  require length >= 0, 0 <= value < roll.count()
  claim roll.total(roll.range, length, [value]) == roll.range * (1 << length) / roll.count()
  decreases (length, roll.range)

  if roll.range >= roll.count() {
    one_value_is_accepted(roll, roll.count(), length, value)
    rejected(roll, roll.range, length, [value])
    total_of_an_integer(Roll { ..roll, range: roll.range - roll.count() }, length, value)
  } else {
    bit_is_read(roll, roll.range, length, [value])
    if length > 0 {
      total_of_an_integer(Roll { ..roll, range: 2 * roll.range }, length - 1, value)
    }
  }
}

proof fn one_value_is_accepted(roll: Roll, limit: Int, length: Int, value: Int) {
  require roll.request is :integer(_), roll.choices.is_empty()
  require length >= 0, value >= 0, 0 <= limit <= roll.count() <= roll.range
  claim roll.total(limit, length, [value]) == if value < limit { 1 << length } else { 0 }

  if limit == 0 { return }
  one_value_is_accepted(roll, limit - 1, length, value)
  accepted(roll, limit - 1, length, [value])
  finished(roll.request, [limit - 1], length, [value])
}
